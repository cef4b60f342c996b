// Freezing part of a gift, or of a count's line. All of this is for storekeepers.
import calls { Seen }
import time { Date }
import server/backend { Tx }
import ../share/amounts { Amount, Portion }
import ../share/clock { KitchenTime }
import ./access
import ./counts
import ./gifts { Lot }
import ./plan
import ./roles { Role }
import ./state { CountLine, Freezing, Gift, State }

// The gift or the line that a lot is part of. `id` and `line` name it as a Supply's do.
data Source {
  ingredient_id: Text,
  id: Text,
  line: Size?,
  written_off: Portion,
  freezings: List<Freezing>,
}

fn Source.new(db: State, lot: Lot) -> Source {
  if lot.counted is some(counted) {
    count = counts.find(db, counted.count_id)
    line = counts.find_line(count, counted.line_id)
    CountLine { written_off, freezings, .. } = count.lines[line]
    return Source {
      ingredient_id: count.ingredient_id,
      id: counted.count_id,
      line,
      written_off,
      freezings,
    }
  }

  id = lot.frozen?.source_id else lot.id
  Gift { ingredient_id, written_off, freezings, .. } = gifts.find(db, id)
  Source { ingredient_id, id, line: none, written_off, freezings }
}

// The store's row for one of its freezings, or else for the part that isn't frozen.
fn Source.lot(self, db: State, freezing: Size?, present: KitchenTime) -> Lot {
  left = plan.left_of_part(db, @ingredient_id, @id, @line, freezing, present)
  Lot.of_part(db, @id, @line, freezing, left)
}

fn Source.save(self, edit db: State, present: KitchenTime) {
  match @line {
    some(at) => {
      var count = counts.find(db, @id)
      count.lines[at] = CountLine {
        ..count.lines[at],
        written_off: @written_off,
        freezings: @freezings,
      }

      counts.put(edit db, @id, count, present)
    }
    none => db.gifts.put(@id, Gift {
      ..gifts.find(db, @id),
      written_off: @written_off,
      freezings: @freezings,
    })
  }
}

// Since it's limited to what's left, this never changes what the served meals have had.
export mutation freeze(edit db: State, edit tx: Tx, seen: Seen<Lot>, amount: Amount, use_by: Date) {
  claim if succeeds { tx.role >= Role.storekeeper.rank() }
  claim identical(db, State { ..old db, gifts: db.gifts, counts: db.counts })

  access.permit(tx.role, :keep_store)
  if seen.value.frozen is not none { fail calls.invalid("That's already frozen.") }
  var source = Source(db, seen.value)
  present = db.clock(tx.now)
  lot = source.lot(db, none, present)
  seen.check_unchanged(lot)

  // Such a meal may have had this food from the freezer, and the records can't say how much.
  if plan.has_meal_between(db, source.ingredient_id, lot.arrival.use_by, present) {
    fail calls.invalid(
      "A meal that needs this has been served since its use-by date, and may have had some. Count the shelves instead."
    )
  }

  if amount > lot.left {
    fail gifts.too_little_left(db, source.ingredient_id, lot.left, "amount")
  }

  if use_by <= lot.arrival.use_by {
    fail calls.invalid("The new use-by date has to be later than the old one.", field: "use_by")
  }

  source.freezings.push(Freezing { id: tx.new_id(), amount, use_by, entered: present })
  source.save(edit db, present)
}

// Returns the position of the freezing that someone saw, and refuses if it has changed since.
fn Source.find_unchanged(self, db: State, seen: Seen<Lot>, present: KitchenTime) -> Size {
  at = @freezings.find_where(it => it.id == seen.value.id)
    else fail calls.not_found("That freezing has been undone.")
  seen.check_unchanged(@lot(db, at, present))
  at
}

export mutation write_off(edit db: State, edit tx: Tx, seen: Seen<Lot>, amount: Amount) {
  claim if succeeds { tx.role >= Role.storekeeper.rank() }
  claim identical(db, State { ..old db, gifts: db.gifts, counts: db.counts })

  access.permit(tx.role, :keep_store)
  var source = Source(db, seen.value)
  present = db.clock(tx.now)
  at = source.find_unchanged(db, seen, present)
  left = seen.value.left
  if amount > left {
    fail gifts.too_little_left(db, source.ingredient_id, left, "amount")
  }

  spec saved = source.freezings
  source.freezings[at].written_off += amount
  prove saved.find_where(it => it.id == source.freezings[at].id) == at
  prove every other, freezing in source.freezings { other == at or saved.has(freezing) }
  source.save(edit db, present)
}

// For a freezing that was entered by mistake. What was written off it is still gone.
export mutation undo(edit db: State, edit tx: Tx, seen: Seen<Lot>) {
  claim if succeeds { tx.role >= Role.storekeeper.rank() }
  claim identical(db, State { ..old db, gifts: db.gifts, counts: db.counts })

  access.permit(tx.role, :keep_store)
  var source = Source(db, seen.value)
  present = db.clock(tx.now)
  at = source.find_unchanged(db, seen, present)
  undone = source.freezings.remove(at)
  source.written_off += undone.written_off
  source.save(edit db, present)
}
