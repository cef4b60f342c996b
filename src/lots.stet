// The rows of the store as a storekeeper sees them: gifts, counted food and freezings alike.
import calls
import time { Date }
import ../share/amounts { Amount, Portion, Quantity, amount_text }
import ../share/clock { KitchenTime }
import ./counts
import ./definitions
import ./food { Part, Source }
import ./gifts { Arrival }
import ./ingredients { Ingredient }
import ./leftovers
import ./plan
import ./rows
import ./state { Count, CountLine, Freezing, Gift, State }
import ./stretches { Stretch }

// Names one line of a count.
pub data Counted { count_id: Text, line_id: Int }

// How much was frozen, and the id of the lot that it was taken from.
pub data FrozenPart { source_id: Text, amount: Amount }

// A gift as it stands now, or else `counted` food, which arrived at the time of its count. `left`
// is what should still be on the shelf. Each `frozen` part of either is a lot of its own, whose
// `arrival` differs only in its use-by date.
//
// This is the form that the page is sent. `find_source` says which food it is on the server, and
// `lot_facts.kind_of` on the page.
pub data Lot {
  key id: Text,
  arrival: Arrival,
  written_off: Portion,
  left: Quantity,
  counted: Counted? = none,
  frozen: FrozenPart? = none,
}

// `reserved` is the part of what's left that coming meals will use.
pub data ListedLot { lot: Lot, ingredient: Ingredient, reserved: Quantity }

// A lot is finished once nothing is left of it, or this long after its use-by date, which gives
// time to throw it out.
const days_remembered = 14

fn Lot.new(id: Str, gift: Gift, left: Quantity) -> Lot {
  Lot { id, arrival: Arrival(gift), written_off: gift.written_off, left }
}

fn Lot.of_line(count_id: Str, count: Count, at: Size, left: Quantity) -> Lot {
  CountLine { id, amount, use_by, written_off, freezings: _ } = count.lines[at]
  Lot {
    id: "{count_id}-{id}",
    arrival: Arrival { amount, arrived: count.date, arrived_at: count.time, use_by },
    written_off,
    left,
    counted: Counted { count_id, line_id: id },
  }
}

// The lot for one part, as it stands now.
pub fn current(db: State, part: Part, present: KitchenTime) -> Lot {
  Lot.of_part(db, part, leftovers.left_of(db, part, present))
}

fn Lot.of_part(db: State, part: Part, left: Quantity) -> Lot {
  found = match part.source {
    :gift(id) =>
      db.gifts.read(id, gift => Lot(id, gift, left).narrowed(gift.freezings, part.freezing))
    :line(id, at) => db.counts.read(id, count => {
      Lot.of_line(id, count, at, left).narrowed(count.lines[at].freezings, part.freezing)
    })
  }

  found else panic("its row has just been read")
}

// Narrows the lot of a gift or a line to one of its freezings, if one is named.
fn Lot.narrowed(take self, freezings: [Freezing], freezing: Size?) -> Lot {
  Freezing { id, amount, use_by, written_off, .. } = freezings[freezing else return self]
  Lot {
    ..self,
    id,
    arrival: Arrival { ..@arrival, use_by },
    written_off,
    frozen: FrozenPart { source_id: @id, amount },
  }
}

// The gift or the line that a lot from the page is part of. It's refused if that has gone.
pub fn Lot.find_source(self, db: State) -> Source {
  if @counted is some(Counted { count_id, line_id }) {
    return :line(count_id, counts.find_line(counts.find(db, count_id), line_id))
  }

  id = @frozen?.source_id else @id
  _ = gifts.find(db, id)
  :gift(id)
}

fn Lot.is_finished(self, today: Date) -> Bool {
  @left == 0 or time.days_between(@arrival.use_by, today) > days_remembered
}

// Lists the lots that spoil soonest first. Of an ingredient's counts, it has only the latest.
pub fn in_store(db: State, present: KitchenTime, with_finished: Bool) -> List<ListedLot> {
  claim if succeeds and with_finished {
    every ingredient in ingredients.all(db) { lists_every_gift(db, ingredient.id, result) }
  }

  listed = ingredients.all(db)
  var lots = List<ListedLot>()
  for at, ingredient in listed {
    invariant every done in listed[..at] { lists_every_gift(db, done.id, lots) }

    lots.append(lots_of(db, ingredient, present))
  }

  lots
    .filter(it => with_finished or not it.lot.is_finished(present.date))
    .sorted_by(it => it.lot.arrival.use_by)
}

pub spec fn lists_every_gift(db: State, ingredient_id: Str, lots: [ListedLot]) -> Bool {
  every id: Text {
    if db.gifts.row(id) is some(gift) and gift.ingredient_id == ingredient_id {
      any it in lots { it.lot.id == id }
    }
  }
}

fn lots_of(db: State, ingredient: Ingredient, present: KitchenTime) -> List<ListedLot> {
  claim if succeeds { lists_every_gift(db, ingredient.id, result) }

  latest = plan.for_ingredient(db, ingredient.id, present)
  fates = leftovers.fates_of(latest)
  var lots = List<ListedLot>()
  for at, supply in latest.supplies {
    invariant every earlier in latest.supplies[..at] {
      if earlier.origin is :store(part) and part.source is :gift(id) and part.freezing is none {
        any it in lots { it.lot.id == id }
      }
    }

    :store(part) = supply.origin else continue
    lot = Lot.of_part(db, part, fates[at].left())
    lots.push(ListedLot { lot, ingredient, reserved: fates[at].reserved })
  }

  lots + replaced_gifts(db, ingredient)
}

// The gifts that came by the time of the latest count, of which nothing is left.
fn replaced_gifts(db: State, ingredient: Ingredient) -> List<ListedLot> {
  claim every id: Text {
    if db.gifts.row(id) is some(gift)
        and gift.ingredient_id == ingredient.id
        and not definitions.is_gift_in_stretch(db, ingredient.id, none, id) {
      any it in result { it.lot.id == id }
    }
  }

  marks = stretches.marks_of(db, ingredient.id)
  latest = Stretch(marks, none)
  proof stretches.is_as_counted(db, ingredient.id, marks, latest)
  if latest.opening is none { return [] }
  replaced = rows.gifts_of(db, ingredient.id)
    .filter(((_, gift)) => not latest.holds(gift.arrived.day_number(), gift.arrived_at))
  prove every id: Text {
    if db.gifts.row(id) is some(gift)
        and gift.ingredient_id == ingredient.id
        and not latest.holds(gift.arrived.day_number(), gift.arrived_at) {
      any row in replaced { row.0 == id }
    }
  }

  // Their freezings are listed too, since one may have to be put right before a correction.
  frozen = replaced.flat_map(((id, gift)) => {
    List.filled_by(gift.freezings.size, at => Lot(id, gift, 0).narrowed(gift.freezings, at))
  })

  lots = replaced.map(((id, gift)) => Lot(id, gift, 0)) + frozen
  lots.map(lot => ListedLot { lot, ingredient, reserved: 0 })
}

// The refusal for taking more from a lot than it has.
pub fn too_little_left(
  db: State,
  ingredient_id: Str,
  left: Quantity,
  field: Str,
) -> calls.CallError {
  unit = ingredients.find(db, ingredient_id).unit
  calls.invalid("Only {amount_text(left, unit)} of this is left.", field: field)
}
