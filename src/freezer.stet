// Freezing part of a gift, or of a count's line. All of this is for storekeepers.
import calls { Edit, Seen }
import time { Date }
import server/backend { Tx }
import ../share/amounts { Amount, Portion, Quantity, amount_text }
import ../share/clock { KitchenTime }
import ./access
import ./counts
import ./gifts
import ./ingredients
import ./leftovers
import ./lots { Lot }
import ./roles { Role }
import ./state { CountLine, Freezing, Gift, State }
import ./plan_inputs

// The gift or the line that a lot is part of. `id` and `line` name it as a Supply's do.
data Source {
  ingredient_id: Text,
  id: Text,
  line: Size?,
  written_off: Portion,
  freezings: List<Freezing>,
}

fn Source.new(db: State, lot: Lot) -> Source {
  if lot.counted is some(counted) {
    count = counts.find(db, counted.count_id)
    line = counts.find_line(count, counted.line_id)
    CountLine { written_off, freezings, .. } = count.lines[line]
    return Source {
      ingredient_id: count.ingredient_id,
      id: counted.count_id,
      line,
      written_off,
      freezings,
    }
  }

  id = lot.frozen?.source_id else lot.id
  Gift { ingredient_id, written_off, freezings, .. } = gifts.find(db, id)
  Source { ingredient_id, id, line: none, written_off, freezings }
}

// The store's row for one of its freezings, or else for the part that isn't frozen.
fn Source.lot(self, db: State, freezing: Size?, present: KitchenTime) -> Lot {
  left = leftovers.left_of_part(db, @ingredient_id, @id, @line, freezing, present)
  Lot.of_part(db, @id, @line, freezing, left)
}

fn Source.save(self, edit db: State, present: KitchenTime) {
  match @line {
    some(at) => {
      var count = counts.find(db, @id)
      count.lines[at] = CountLine {
        ..count.lines[at],
        written_off: @written_off,
        freezings: @freezings,
      }

      counts.put(edit db, @id, count, present)
    }
    none => db.gifts.put(@id, Gift {
      ..gifts.find(db, @id),
      written_off: @written_off,
      freezings: @freezings,
    })
  }
}

// A meal that was served after the food's own date may have had it from the freezer. A freezing
// that's entered later than that passes over the meal, and so would count its share again.
fn Source.check_is_in_time(self, db: State, use_by: Date, entered: KitchenTime) {
  if plan_inputs.has_meal_between(db, @ingredient_id, use_by, entered) {
    fail calls.invalid(
      "A meal that needs this has been served since its use-by date, and may have had some. Count the shelves instead."
    )
  }
}

// Since it's limited to what's left, this never changes what the served meals have had.
export mutation freeze(edit db: State, edit tx: Tx, seen: Seen<Lot>, amount: Amount, use_by: Date) {
  claim if succeeds { tx.role >= Role.storekeeper.rank() }
  claim identical(db, State { ..old db, gifts: db.gifts, counts: db.counts })

  access.permit(tx.role, :keep_store)
  if seen.value.frozen is not none { fail calls.invalid("That's already frozen.") }
  var source = Source(db, seen.value)
  present = db.clock(tx.now)
  lot = source.lot(db, none, present)
  seen.check_unchanged(lot)
  source.check_is_in_time(db, lot.arrival.use_by, present)
  if amount > lot.left {
    fail lots.too_little_left(db, source.ingredient_id, lot.left, "amount")
  }

  if use_by <= lot.arrival.use_by {
    fail calls.invalid("The new use-by date has to be later than the old one.", field: "use_by")
  }

  source.freezings.push(Freezing { id: tx.new_id(), amount, use_by, entered: present })
  source.save(edit db, present)
}

fn Source.find(self, id: Str) -> Size {
  @freezings.find_where(it => it.id == id)
    else fail calls.not_found("That freezing has been undone.")
}

// Returns the position of the freezing that someone saw, and refuses if it has changed since.
fn Source.find_unchanged(self, db: State, seen: Seen<Lot>, present: KitchenTime) -> Size {
  at = @find(seen.value.id)
  seen.check_unchanged(@lot(db, at, present))
  at
}

// `written_off` is here so that a mistaken write-off can be put right too.
pub data Record { amount: Amount, use_by: Date, written_off: Portion }

// Only what's left can be written off, and that goes by the new amount and date. `field` is the one
// that's at fault if there's too little.
fn Source.amend(edit self, db: State, at: Size, record: Record, present: KitchenTime, field: Str) {
  (was, Record { amount, use_by, written_off }) = (copy @freezings[at], record)
  if written_off > was.written_off {
    more: Quantity = amount - was.amount
    left = leftovers.left_of_freezing(db, @ingredient_id, @id, @line, at, more, use_by, present)
    if written_off - was.written_off > left {
      fail lots.too_little_left(db, @ingredient_id, left, field)
    }
  }

  spec saved = @freezings
  @freezings[at] = Freezing { ..was, amount, use_by, written_off }
  prove every other, freezing in @freezings { other == at or saved.has(freezing) }
}

export mutation write_off(edit db: State, edit tx: Tx, seen: Seen<Lot>, amount: Amount) {
  claim if succeeds { tx.role >= Role.storekeeper.rank() }
  claim identical(db, State { ..old db, gifts: db.gifts, counts: db.counts })

  access.permit(tx.role, :keep_store)
  var source = Source(db, seen.value)
  present = db.clock(tx.now)
  at = source.find_unchanged(db, seen, present)
  was = copy source.freezings[at]
  spilled = Record { amount: was.amount, use_by: was.use_by, written_off: was.written_off + amount }
  source.amend(db, at, spilled, present, "amount")
  source.save(edit db, present)
}

// The freezing keeps the time that it was entered, so the meals since then have had it as it's
// corrected. `lot` only says which one it is.
export mutation correct(edit db: State, edit tx: Tx, lot: Lot, change: Edit<Record>) -> Record {
  claim if succeeds { tx.role >= Role.storekeeper.rank() }
  claim identical(db, State { ..old db, gifts: db.gifts, counts: db.counts })

  access.permit(tx.role, :keep_store)
  var source = Source(db, lot)
  (at, present) = (source.find(lot.id), db.clock(tx.now))
  Freezing { amount, use_by, entered, written_off, .. } = copy source.freezings[at]
  corrected = change.over(Record { amount, use_by, written_off })
  rest = source.lot(db, none, present)
  if corrected.use_by <= rest.arrival.use_by {
    fail calls.invalid(
      "That has to be later than the food's own use-by date, which is {rest.arrival.use_by}.",
      field: "use_by",
    )
  }

  if corrected.written_off > corrected.amount {
    fail calls.invalid("More can't be written off than was frozen.")
  }

  if corrected.amount > amount {
    source.check_is_in_time(db, rest.arrival.use_by, entered)
    if corrected.amount - amount > rest.left {
      left = amount_text(rest.left, ingredients.find(db, source.ingredient_id).unit)
      fail calls.invalid("Only {left} more is left unfrozen.", field: "amount")
    }
  }

  source.amend(db, at, corrected, present, "written_off")
  source.save(edit db, present)
  corrected
}

// For a freezing that was entered by mistake. What was written off it is still gone.
export mutation undo(edit db: State, edit tx: Tx, seen: Seen<Lot>) {
  claim if succeeds { tx.role >= Role.storekeeper.rank() }
  claim identical(db, State { ..old db, gifts: db.gifts, counts: db.counts })

  access.permit(tx.role, :keep_store)
  var source = Source(db, seen.value)
  present = db.clock(tx.now)
  at = source.find_unchanged(db, seen, present)
  undone = source.freezings.remove(at)
  source.written_off += undone.written_off
  source.save(edit db, present)
}
