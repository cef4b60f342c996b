// Counts of the shelves, each of which says what was really there. All of this is for storekeepers.
import calls { Edit, Seen }
import time { Date }
import server/backend { Now, Tx, User }
import ../share/amounts { Amount, Portion, max_count_lines }
import ../share/clock { KitchenTime, Minute }
import ./access
import ./definitions
import ./food { Part }
import ./ingredients { Ingredient }
import ./leftovers
import ./lots { Counted, Lot }
import ./meanwhile { Question }
import ./roles { Role }
import ./state { Count, CountLine, State, frozen_amount }
import ./stretches { minute_number }

// The page gives each new line an `id` that no other line of its count has had.
pub data Line { key id: Int, amount: Amount, use_by: Date, written_off: Portion = 0 }

// One ingredient on a sheet. It has no lines if none is left.
pub data Entry { key ingredient_id: Text, lines: List<Line> }

// An ingredient that was skipped has no entry.
pub data Sheet { date: Date, time: Minute, entries: List<Entry> }

// ## Making a count

pub type Timing = as_on_sheet | present

// Which time to save a sheet with, given the question that has this `stamp`.
pub data Answer { stamp: Text, timing: Timing }

fn Sheet.question(self, db: State, present: KitchenTime) -> Question? {
  ingredient_ids = @entries.map(entry => entry.ingredient_id)
  meanwhile.question_for(db, ingredient_ids, minute_number(@date.day_number(), @time), present)
}

// What has to be answered before this sheet is saved, if anything.
export query question(user: User, db: State, now: Now, sheet: Sheet) -> Question? {
  claim if succeeds { user.role >= Role.storekeeper.rank() }

  access.permit(user.role, :keep_store)
  sheet.question(db, db.clock(now))
}

export mutation save(edit db: State, edit tx: Tx, sheet: Sheet, answer: Answer? = none) {
  claim identical(db, State { ..old db, counts: db.counts })

  // A sheet is never saved unasked if it could matter when the shelves were looked at.
  claim if succeeds and answer is none {
    every entry in sheet.entries {
      definitions.is_still_since(
        old db,
        entry.ingredient_id,
        definitions.minute_of(sheet.date, sheet.time),
        (old db).clock(tx.now),
      )
    }
  }

  access.permit(tx.role, :keep_store)
  (entries, present) = (sheet.entries, db.clock(tx.now))
  if entries.is_empty() { fail calls.invalid("Count at least one ingredient.") }

  // If more has happened since the question was asked, it's asked again.
  if sheet.question(db, present) is some(asked) and answer?.stamp != asked.stamp {
    fail calls.invalid("Food has arrived, been served or been frozen since this sheet's time.")
      .with_code("stale_sheet")
  }

  (date, time): (Date, Minute) = if answer?.timing == :present {
    (present.date, present.minute())
  } else {
    (sheet.date, sheet.time)
  }

  check_has_come(date, time, present)
  for at, Entry { ingredient_id, lines } in entries {
    invariant every id: Text {
      if (old db).counts.row(id) is some(count) { db.counts.row(id) == some(count) }
    }

    invariant every id: Text {
      if (old db).counts.row(id) is none and db.counts.row(id) is some(count) {
        every line in count.lines { line.freezings.is_empty() }
      }
    }

    id = tx.new_id()
    check_minute_is_free(db, id, ingredient_id, date, time)
    checked = checked_lines(ingredients.find(db, ingredient_id).name, date, lines, "entries[{at}].")
    if checked.any(line => line.written_off > 0) {
      fail calls.invalid("Count only what's there. Nothing is written off a new count.")
    }

    db.counts.insert(id, Count { ingredient_id, date, time, lines: checked })
  }
}

fn check_has_come(date: Date, time: Minute, present: KitchenTime) {
  if not present.has_reached(date, time) {
    field: Str = if date > present.date { "date" } else { "time" }
    fail calls.invalid(
      "That's still to come. Give the time that the shelves were counted.",
      field: field,
    )
  }
}

fn check_minute_is_free(db: State, id: Str, ingredient_id: Text, date: Date, time: Minute) {
  (other_id, _) = db.counts.find(it => it.minute, (ingredient_id, date.at(time))) else return
  if other_id != id {
    name = ingredients.find(db, ingredient_id).name
    fail calls.invalid(
      "{name} already has a count at that minute. Correct that one, or choose another time."
    )
  }
}

// `place` leads to the lines in the form, so that a refusal is shown at its field.
fn checked_lines(name: Str, date: Date, lines: [Line], place: Str) -> List<CountLine> {
  claim if succeeds {
    every line in result { line.freezings.is_empty() }
  }

  if lines.size > max_count_lines {
    fail calls.invalid("A count of {name} can have up to {max_count_lines} lines.")
  }

  var checked = List<CountLine>(), ids = Set<Int>()
  for at, Line { id, amount, use_by, written_off } in lines {
    if not ids.add(id) { fail calls.invalid("A line of {name} is listed twice.") }
    if use_by < date {
      fail calls.invalid(
        "That's before the day of the count. Leave out {name} that has spoiled.",
        field: "{place}lines[{at}].use_by",
      )
    }

    if amount < written_off {
      fail calls.invalid(
        "A line can't be less than what's written off it.",
        field: "{place}lines[{at}].amount",
      )
    }

    checked.push(CountLine { id, amount, use_by, written_off })
  }

  checked
}

// ## Putting one right

pub data Record { date: Date, time: Minute, lines: List<Line> }
pub data SavedCount { key id: Text, ingredient: Ingredient, record: Record }

fn Record.new(count: Count) -> Record {
  lines = count.lines.map(it => Line {
    id: it.id,
    amount: it.amount,
    use_by: it.use_by,
    written_off: it.written_off,
  })

  Record { date: count.date, time: count.time, lines }
}

fn SavedCount.new(db: State, id: Str, count: Count) -> SavedCount {
  ingredient = Ingredient(count.ingredient_id, ingredients.find(db, count.ingredient_id))
  SavedCount { id, ingredient, record: Record(count) }
}

pub fn find(db: State, id: Str) -> Count {
  db.counts.get(id) else fail calls.not_found("That count has been deleted.")
}

pub fn find_line(count: Count, line_id: Int) -> Size {
  count.lines.find_where(line => line.id == line_id)
    else fail calls.not_found("That line has been taken off its count.")
}

export query one(user: User, db: State, id: Text) -> SavedCount {
  claim if succeeds { user.role >= Role.storekeeper.rank() }

  access.permit(user.role, :keep_store)
  SavedCount(db, id, find(db, id))
}

export mutation correct(edit db: State, edit tx: Tx, id: Text, change: Edit<Record>) -> Record {
  claim identical(db, State { ..old db, counts: db.counts })

  access.permit(tx.role, :keep_store)
  (saved, present) = (find(db, id), db.clock(tx.now))
  corrected = change.over(Record(saved))
  Record { date, time, lines } = corrected
  check_has_come(date, time, present)
  check_minute_is_free(db, id, saved.ingredient_id, date, time)
  checked = checked_lines(ingredients.find(db, saved.ingredient_id).name, date, lines, "")
  put(edit db, id, Count { ..saved, date, time, lines: with_freezings(checked, saved) }, present)
  corrected
}

// The form doesn't have the freezings, so each line keeps those that were saved with it.
fn with_freezings(lines: [CountLine], saved: Count) -> List<CountLine> {
  claim if succeeds {
    every line in result {
      line.freezings.is_empty() or any was in saved.lines {
        was.id == line.id and identical(was.freezings, line.freezings)
      }
    }
  }

  var kept = List<CountLine>()
  for at, line in lines {
    freezings = saved.lines.first_where(it => it.id == line.id)?.freezings else []
    if line.amount < line.written_off + frozen_amount(freezings) {
      fail calls.invalid(
        "That's less than what's frozen and written off. Undo the freezing or correct it first, or remove the line and add it again.",
        field: "lines[{at}].amount",
      )
    }

    kept.push(CountLine { ..line, freezings })
  }

  kept
}

export mutation write_off(edit db: State, edit tx: Tx, seen: Seen<Lot>, amount: Amount) {
  access.permit(tx.role, :keep_store)
  Counted { count_id, line_id } = seen.value.counted else fail calls.not_found()
  var count = find(db, count_id)
  at = find_line(count, line_id)
  present = db.clock(tx.now)
  lot = lots.current(db, Part { source: :line(count_id, at) }, present)
  seen.check_unchanged(lot)
  if amount > lot.left {
    fail lots.too_little_left(db, count.ingredient_id, lot.left, "amount")
  }

  count.lines[at].written_off += amount
  put(edit db, count_id, count, present)
}

pub fn put(edit db: State, id: Str, count: Count, present: KitchenTime) {
  if leftovers.overdraft_of(db, id, count, present) is some(over) {
    fail lots.too_little_left(db, count.ingredient_id, over.left, "lines[{over.line}].written_off")
  }

  db.counts.put(id, count)
}

export mutation remove(edit db: State, edit tx: Tx, seen: Seen<SavedCount>) {
  claim identical(db, State { ..old db, counts: db.counts })
  claim db.counts.differs_only_at(old db.counts, seen.value.id)
  claim if succeeds { db.counts.row(seen.value.id) is none }

  access.permit(tx.role, :keep_store)
  id = seen.value.id
  saved = db.counts.get(id) else return
  seen.check_unchanged(SavedCount(db, id, saved))
  db.counts.remove(id)
}
