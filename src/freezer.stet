// Freezing part of a gift, or of a count's line. All of this is for storekeepers.
import calls { Edit, Seen }
import time { Date }
import server/backend { Tx }
import ../share/amounts { Amount, Portion, Quantity, amount_text }
import ../share/clock { KitchenTime }
import ./access
import ./counts
import ./definitions
import ./food { Part, Row, Source }
import ./ingredients
import ./leftovers
import ./lots { Lot }
import ./plan_inputs
import ./roles { Role }
import ./state { Freezing, State }

fn save(edit db: State, row: Row, present: KitchenTime) {
  match row {
    :gift(id, gift) => db.gifts.put(id, gift)
    :count(id, count) => counts.put(edit db, id, count, present)
  }
}

// A meal that was served after the food's own date may have had it from the freezer. A freezing
// that's entered later than that passes over the meal, and so would count its share again.
fn check_is_in_time(db: State, source: Source, entered: KitchenTime) {
  if plan_inputs.has_meal_between(db, source.ingredient_id(db), source.own_date(db), entered) {
    fail calls.invalid(
      "A meal that needs this has been served since its use-by date, and may have had some. Count the shelves instead."
    )
  }
}

// Since it's limited to what's left, this never changes what the served meals have had.
export mutation freeze(edit db: State, edit tx: Tx, seen: Seen<Lot>, amount: Amount, use_by: Date) {
  claim if succeeds { tx.role >= Role.storekeeper.rank() }
  claim identical(db, State { ..old db, gifts: db.gifts, counts: db.counts })

  access.permit(tx.role, :keep_store)
  if seen.value.frozen is not none { fail calls.invalid("That's already frozen.") }
  source = seen.value.find_source(db)
  present = db.clock(tx.now)
  lot = lots.current(db, Part { source }, present)
  seen.check_unchanged(lot)
  check_is_in_time(db, source, present)
  if amount > lot.left {
    fail lots.too_little_left(db, source.ingredient_id(db), lot.left, "amount")
  }

  if use_by <= lot.arrival.use_by {
    fail calls.invalid("The new use-by date has to be later than the old one.", field: "use_by")
  }

  var freezings = source.freezings(db)
  freezings.push(Freezing { id: tx.new_id(), amount, use_by, entered: present })
  save(edit db, source.with_freezings(db, freezings), present)
}

// Returns the freezing's position.
fn find(db: State, source: Source, id: Str) -> Size {
  source.freezings(db).find_where(it => it.id == id)
    else fail calls.not_found("That freezing has been undone.")
}

// Returns the position of the freezing that someone saw, and refuses if it has changed since.
fn find_unchanged(db: State, source: Source, seen: Seen<Lot>, present: KitchenTime) -> Size {
  at = find(db, source, seen.value.id)
  seen.check_unchanged(lots.current(db, Part { source, freezing: at }, present))
  at
}

// `written_off` is here so that a mistaken write-off can be put right too.
pub data Record { amount: Amount, use_by: Date, written_off: Portion }

// Returns the source's freezings, with one changed to this record. Only what's left can be written
// off, and that goes by the new amount and date. `field` is the one that's at fault if there's too
// little.
fn amended(
  db: State,
  source: Source,
  at: Size,
  record: Record,
  present: KitchenTime,
  field: Str,
) -> List<Freezing> {
  spec saved = source.freezings(db)
  claim if succeeds {
    result.size == saved.size
      and at < saved.size
      and every other, freezing in result { other == at or saved.has(freezing) }
  }

  claim if succeeds {
    result[at] == Freezing {
      ..saved[at],
      amount: record.amount,
      use_by: record.use_by,
      written_off: record.written_off,
    }
  }

  claim if succeeds and record.written_off > saved[at].written_off {
    record.written_off - saved[at].written_off <= leftovers.left_of(
      db,
      Part { source, freezing: at },
      present,
      supposing: source.refrozen(db, at, record.amount, record.use_by),
    )
  }

  var freezings = source.freezings(db)
  (was, Record { amount, use_by, written_off }) = (copy freezings[at], record)
  part = Part { source, freezing: at }
  if written_off > was.written_off {
    left = leftovers.left_of(db, part, present, supposing: source.refrozen(db, at, amount, use_by))
    if written_off - was.written_off > left {
      fail lots.too_little_left(db, source.ingredient_id(db), left, field)
    }
  }

  freezings[at] = Freezing { ..was, amount, use_by, written_off }
  freezings
}

export mutation write_off(edit db: State, edit tx: Tx, seen: Seen<Lot>, amount: Amount) {
  claim if succeeds { tx.role >= Role.storekeeper.rank() }
  claim identical(db, State { ..old db, gifts: db.gifts, counts: db.counts })

  access.permit(tx.role, :keep_store)
  source = seen.value.find_source(db)
  present = db.clock(tx.now)
  at = find_unchanged(db, source, seen, present)
  was = copy source.freezings(db)[at]
  spilled = Record { amount: was.amount, use_by: was.use_by, written_off: was.written_off + amount }
  freezings = amended(db, source, at, spilled, present, "amount")
  save(edit db, source.with_freezings(db, freezings), present)
}

// A freezing is made larger only by food that could have been frozen when it was `entered`, and
// that's still left.
fn check_can_grow(
  db: State,
  source: Source,
  more: Quantity,
  entered: KitchenTime,
  present: KitchenTime,
) {
  claim if succeeds {
    more <= leftovers.left_of(db, Part { source }, present)
      and not definitions.is_used_between(
        db,
        source.ingredient_id(db),
        source.own_date(db),
        entered,
      )
  }

  check_is_in_time(db, source, entered)
  left = leftovers.left_of(db, Part { source }, present)
  if more > left {
    unit = ingredients.find(db, source.ingredient_id(db)).unit
    fail calls.invalid("Only {amount_text(left, unit)} more is left unfrozen.", field: "amount")
  }
}

// The freezing keeps the time that it was entered, so the meals since then have had it as it's
// corrected. `lot` only says which one it is.
export mutation correct(edit db: State, edit tx: Tx, lot: Lot, change: Edit<Record>) -> Record {
  claim if succeeds { tx.role >= Role.storekeeper.rank() }
  claim identical(db, State { ..old db, gifts: db.gifts, counts: db.counts })

  access.permit(tx.role, :keep_store)
  source = lot.find_source(db)
  (at, present) = (find(db, source, lot.id), db.clock(tx.now))
  Freezing { amount, use_by, entered, written_off, .. } = copy source.freezings(db)[at]
  corrected = change.over(Record { amount, use_by, written_off })
  own_date = source.own_date(db)
  if corrected.use_by <= own_date {
    fail calls.invalid(
      "That has to be later than the food's own use-by date, which is {own_date}.",
      field: "use_by",
    )
  }

  if corrected.written_off > corrected.amount {
    fail calls.invalid("More can't be written off than was frozen.")
  }

  if corrected.amount > amount {
    check_can_grow(db, source, corrected.amount - amount, entered, present)
  }

  freezings = amended(db, source, at, corrected, present, "written_off")
  save(edit db, source.with_freezings(db, freezings), present)
  corrected
}

// For a freezing that was entered by mistake. What was written off it is still gone.
export mutation undo(edit db: State, edit tx: Tx, seen: Seen<Lot>) {
  claim if succeeds { tx.role >= Role.storekeeper.rank() }
  claim identical(db, State { ..old db, gifts: db.gifts, counts: db.counts })

  access.permit(tx.role, :keep_store)
  source = seen.value.find_source(db)
  present = db.clock(tx.now)
  at = find_unchanged(db, source, seen, present)
  var freezings = source.freezings(db)
  spec saved = freezings
  undone = freezings.remove(at)

  // This is for the store's rules.
  prove every freezing in freezings { saved.has(freezing) }
  save(edit db, source.with_freezings(db, freezings, returned: undone.written_off), present)
}
