// The store: what has arrived or been counted, and what's left of it. All of this is for
// storekeepers.
import calls { Edit, Seen }
import time { Date, TimeOfDay }
import server/backend { Now, Tx, User }
import ../share/amounts { Amount, Portion, Quantity, amount_text }
import ../share/clock { KitchenTime, Minute }
import ./access
import ./definitions
import ./deliveries
import ./ingredients { Ingredient }
import ./leftovers
import ./meals
import ./plan
import ./pledge_rules { Progress, progress_of, unaccounted }
import ./roles { Role }
import ./rows
import ./state { Count, CountLine, Delivery, Freezing, Gift, State, frozen_amount }
import ./stretches { Stretch }

pub data Arrival { amount: Amount, arrived: Date, arrived_at: Minute, use_by: Date }

// Names one line of a count.
pub data Counted { count_id: Text, line_id: Int }

// How much was frozen, and the id of the lot that it was taken from.
pub data FrozenPart { source_id: Text, amount: Amount }

// A gift as it stands now, or else `counted` food, which arrived at the time of its count. `left`
// is what should still be on the shelf. Each `frozen` part of either is a lot of its own, whose
// `arrival` differs only in its use-by date.
pub data Lot {
  key id: Text,
  arrival: Arrival,
  written_off: Portion,
  left: Quantity,
  counted: Counted? = none,
  frozen: FrozenPart? = none,
}

// `reserved` is the part of what's left that coming meals will use.
pub data ListedLot { lot: Lot, ingredient: Ingredient, reserved: Quantity }

// A lot is finished once nothing is left of it, or this long after its use-by date, which gives
// time to throw it out.
const days_remembered = 14

fn Arrival.new(gift: Gift) -> Arrival {
  Arrival {
    amount: gift.amount,
    arrived: gift.arrived,
    arrived_at: gift.arrived_at,
    use_by: gift.use_by,
  }
}

fn Lot.new(id: Str, gift: Gift, left: Quantity) -> Lot {
  Lot { id, arrival: Arrival(gift), written_off: gift.written_off, left }
}

pub fn Lot.of_line(count_id: Str, count: Count, at: Size, left: Quantity) -> Lot {
  CountLine { id, amount, use_by, written_off, freezings: _ } = count.lines[at]
  Lot {
    id: "{count_id}-{id}",
    arrival: Arrival { amount, arrived: count.date, arrived_at: count.time, use_by },
    written_off,
    left,
    counted: Counted { count_id, line_id: id },
  }
}

// The lot for a supply that's in the store.
pub fn Lot.of_part(db: State, id: Str, line: Size?, freezing: Size?, left: Quantity) -> Lot {
  found = match line {
    some(at) => db.counts.read(id, count => {
      Lot.of_line(id, count, at, left).part(count.lines[at].freezings, freezing)
    })
    none => db.gifts.read(id, gift => Lot(id, gift, left).part(gift.freezings, freezing))
  }

  found else panic("its row has just been read")
}

fn Lot.part(take self, freezings: [Freezing], freezing: Size?) -> Lot {
  Freezing { id, amount, use_by, written_off, .. } = freezings[freezing else return self]
  Lot {
    ..self,
    id,
    arrival: Arrival { ..@arrival, use_by },
    written_off,
    frozen: FrozenPart { source_id: @id, amount },
  }
}

fn Lot.is_finished(self, today: Date) -> Bool {
  @left == 0 or time.days_between(@arrival.use_by, today) > days_remembered
}

// Lists the lots that spoil soonest first. Of an ingredient's counts, it has only the latest.
export query list(user: User, db: State, now: Now, with_finished: Bool) -> List<ListedLot> {
  // A record can only be corrected or deleted from this list, so none is ever out of reach.
  claim if succeeds and with_finished {
    every ingredient in ingredients.all(db) { lists_every_gift(db, ingredient.id, result) }
  }

  claim if succeeds { user.role >= Role.storekeeper.rank() }

  access.permit(user.role, :keep_store)
  present = db.clock(now)
  listed = ingredients.all(db)
  var lots = List<ListedLot>()
  for at, ingredient in listed {
    invariant every done in listed[..at] { lists_every_gift(db, done.id, lots) }

    lots.append(lots_of(db, ingredient, present))
  }

  lots
    .filter(it => with_finished or not it.lot.is_finished(present.date))
    .sorted_by(it => it.lot.arrival.use_by)
}

spec fn lists_every_gift(db: State, ingredient_id: Str, lots: [ListedLot]) -> Bool {
  every id: Text {
    if db.gifts.row(id) is some(gift) and gift.ingredient_id == ingredient_id {
      any it in lots { it.lot.id == id }
    }
  }
}

fn lots_of(db: State, ingredient: Ingredient, present: KitchenTime) -> List<ListedLot> {
  claim if succeeds { lists_every_gift(db, ingredient.id, result) }

  current = plan.for_ingredient(db, ingredient.id, present)
  fates = leftovers.fates_of(current)
  var lots = List<ListedLot>()
  for at, supply in current.supplies {
    invariant every earlier in current.supplies[..at] {
      earlier.is_pledge
        or earlier.line is not none
        or earlier.freezing is not none
        or any it in lots { it.lot.id == earlier.id }
    }

    if supply.is_pledge { continue }
    lot = Lot.of_part(db, supply.id, supply.line, supply.freezing, fates[at].left())
    lots.push(ListedLot { lot, ingredient, reserved: fates[at].reserved })
  }

  lots + replaced_gifts(db, ingredient)
}

// The gifts that came by the time of the latest count, of which nothing is left.
fn replaced_gifts(db: State, ingredient: Ingredient) -> List<ListedLot> {
  claim every id: Text {
    if db.gifts.row(id) is some(gift)
        and gift.ingredient_id == ingredient.id
        and not definitions.is_gift_in_stretch(db, ingredient.id, none, id) {
      any it in result { it.lot.id == id }
    }
  }

  marks = stretches.marks_of(db, ingredient.id)
  latest = Stretch(marks, none)
  proof stretches.is_as_counted(db, ingredient.id, marks, latest)
  if latest.opening is none { return [] }
  replaced = rows.gifts_of(db, ingredient.id)
    .filter(((_, gift)) => not latest.holds(gift.arrived.day_number(), gift.arrived_at))
  prove every id: Text {
    if db.gifts.row(id) is some(gift)
        and gift.ingredient_id == ingredient.id
        and not latest.holds(gift.arrived.day_number(), gift.arrived_at) {
      any row in replaced { row.0 == id }
    }
  }

  // Their freezings are listed too, since one may have to be put right before a correction.
  frozen = replaced.flat_map(((id, gift)) => {
    List.filled_by(gift.freezings.size, at => Lot(id, gift, 0).part(gift.freezings, at))
  })

  lots = replaced.map(((id, gift)) => Lot(id, gift, 0)) + frozen
  lots.map(lot => ListedLot { lot, ingredient, reserved: 0 })
}

pub fn find(db: State, id: Str) -> Gift {
  db.gifts.get(id) else fail calls.not_found("That gift has been deleted.")
}

fn current_lot(db: State, id: Str, gift: Gift, present: KitchenTime) -> Lot {
  Lot(id, gift, leftovers.left_of(db, id, gift, present))
}

pub fn Arrival.check(self, present: KitchenTime) {
  claim succeeds
    == ((@arrived, @arrived_at) <= (present.date, present.time) and @arrived <= @use_by)

  if not present.has_reached(@arrived, @arrived_at) {
    field: Str = if @arrived > present.date { "arrived" } else { "arrived_at" }
    fail calls.invalid("That's still to come. Record a gift once it has arrived.", field: field)
  }

  if @use_by < @arrived {
    fail calls.invalid("The use-by date can't be before the day it arrived.", field: "use_by")
  }
}

pub data MissedMeal { title: Text, served_at: TimeOfDay }

// The meals of its day that a gift would be too late for. The morning's gifts are often recorded
// later, and naming those meals prompts for the real time.
export query missed_meals(
  user: User,
  db: State,
  now: Now,
  ingredient_id: Text,
  arrived: KitchenTime,
) -> List<MissedMeal> {
  access.permit(user.role, :keep_store)
  meals.served_on(db, arrived.date, db.clock(now))
    .filter(
      meal => meal.served_at < arrived.time
        and meal.needs.any(need => need.ingredient_id == ingredient_id)
    )
    .map(meal => MissedMeal { title: meal.title, served_at: meal.served_at })
}

// The time of the count that already includes a gift which arrived at this time, if there is one.
export query including_count(
  user: User,
  db: State,
  ingredient_id: Text,
  arrived: KitchenTime,
) -> KitchenTime? {
  claim if succeeds { user.role >= Role.storekeeper.rank() }

  access.permit(user.role, :keep_store)
  mark = try stretches.next_count(stretches.marks_of(db, ingredient_id), arrived.date, arrived.time)
  db.counts.read(mark.id, count => count.at())
}

// For something that nobody pledged, such as a gift that's left at the door, or a purchase.
export mutation record(edit db: State, edit tx: Tx, ingredient_id: Text, arrival: Arrival) {
  access.permit(tx.role, :keep_store)
  _ = ingredients.find(db, ingredient_id)
  arrival.check(db.clock(tx.now))
  Arrival { amount, arrived, arrived_at, use_by } = arrival
  db.gifts.insert(tx.new_id(), Gift { ingredient_id, amount, arrived, arrived_at, use_by })
}

// `written_off` is here so that a mistaken write-off can be put right too.
pub data Record { arrival: Arrival, written_off: Portion }

export mutation correct(edit db: State, edit tx: Tx, id: Text, change: Edit<Record>) -> Record {
  access.permit(tx.role, :keep_store)
  saved = find(db, id)
  corrected = change.over(Record { arrival: Arrival(saved), written_off: saved.written_off })
  corrected.arrival.check(db.clock(tx.now))
  (Arrival { amount, arrived, arrived_at, use_by }, written_off) =
    (corrected.arrival, corrected.written_off)
  if written_off > amount {
    fail calls.invalid("More can't be written off than arrived.")
  }

  if written_off + frozen_amount(saved.freezings) > amount {
    fail calls.invalid(
      "More can't be frozen and written off than arrived. Undo the freezing or correct it first."
    )
  }

  if written_off > saved.written_off {
    gift = Gift { ..saved, amount, arrived, arrived_at, use_by }
    check_is_left(db, id, gift, written_off - saved.written_off, db.clock(tx.now), "written_off")
  }

  closed = deliveries.pledge_to_keep_closed(db, tx, saved)
  db.gifts.put(id, Gift { ..saved, amount, arrived, arrived_at, use_by, written_off })
  if closed is some(pledge_id) { deliveries.drop_if_awaited(edit db, tx, pledge_id) }
  corrected
}

// For food that has spoiled early, been spilled or been passed on. Since it's limited to what's
// left, it never changes what the served meals are taken to have used.
export mutation write_off(edit db: State, edit tx: Tx, seen: Seen<Lot>, amount: Amount) {
  access.permit(tx.role, :keep_store)
  id = seen.value.id
  saved = find(db, id)
  present = db.clock(tx.now)
  seen.check_unchanged(current_lot(db, id, saved, present))
  check_is_left(db, id, saved, amount, present, "amount")
  db.gifts.put(id, Gift { ..saved, written_off: saved.written_off + amount })
}

fn check_is_left(
  db: State,
  id: Str,
  gift: Gift,
  amount: Quantity,
  present: KitchenTime,
  field: Str,
) {
  left = leftovers.left_of(db, id, gift, present)
  if amount > left { fail too_little_left(db, gift.ingredient_id, left, field) }
}

pub fn too_little_left(
  db: State,
  ingredient_id: Str,
  left: Quantity,
  field: Str,
) -> calls.CallError {
  unit = ingredients.find(db, ingredient_id).unit
  calls.invalid("Only {amount_text(left, unit)} of this is left.", field: field)
}

// For a gift that was recorded by mistake.
export mutation remove(edit db: State, edit tx: Tx, seen: Seen<Lot>) {
  access.permit(tx.role, :keep_store)
  id = seen.value.id
  saved = db.gifts.get(id) else return
  seen.check_unchanged(current_lot(db, id, saved, db.clock(tx.now)))
  closed = deliveries.pledge_to_keep_closed(db, tx, saved)
  if saved.delivery is some(delivery) { reopen(edit db, tx, delivery.pledge_id) }
  db.gifts.remove(id)
  if closed is some(pledge_id) { deliveries.drop_if_awaited(edit db, tx, pledge_id) }
  prove if saved.delivery is some(delivery) {
    every row in rows.all_deliveries_of(db, delivery.pledge_id) { row.1.delivery?.is_last != true }
  }

  prove every other: Text {
    other == id or (db.gifts.row(other) is none) == ((old db).gifts.row(other) is none)
  }
}

// A pledge's last delivery closes it. This has it settle only what the others left, so that
// deleting one of those makes that much awaited again.
fn reopen(edit db: State, tx: Tx, pledge_id: Str) {
  (_, pledge) = access.pledge_to_handle(db, tx.user_id, tx.role, pledge_id)
  received = rows.deliveries_of(db, pledge_id)
  for at, (id, gift) in received {
    invariant every other_id: Text {
      identical(db.gifts.row(other_id)?.freezings, (old db).gifts.row(other_id)?.freezings)
    }

    invariant every other_id: Text {
      if db.gifts.row(other_id)?.delivery is some(other)
          and other.pledge_id == pledge_id
          and other.is_last {
        any later in at..received.size {
          received[later].0 == other_id and received[later].1.delivery?.is_last == true
        }
      }
    }

    delivery = gift.delivery else continue
    if not delivery.is_last { continue }
    progress = progress_of(db, pledge_id)
    settles =
      unaccounted(pledge, Progress { ..progress, delivered: progress.delivered - gift.amount })
    db.gifts.put(id, Gift { ..gift, delivery: Delivery { ..delivery, is_last: false, settles } })
  }
}
