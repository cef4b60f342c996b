// Recording gifts and putting their records right, and the call that lists the store. All of this
// is for storekeepers.
import calls { Edit, Seen }
import time { Date, TimeOfDay }
import server/backend { Now, Tx, User }
import ../share/amounts { Amount, Portion }
import ../share/clock { KitchenTime, Minute }
import ./access
import ./deliveries
import ./food { Part }
import ./ingredients
import ./leftovers
import ./lots { ListedLot, Lot }
import ./meals
import ./pledge_rules { Progress, progress_of, unaccounted }
import ./roles { Role }
import ./rows
import ./state { Delivery, Gift, State, frozen_amount }
import ./stretches

pub data Arrival { amount: Amount, arrived: Date, arrived_at: Minute, use_by: Date }

pub fn Arrival.new(gift: Gift) -> Arrival {
  Arrival {
    amount: gift.amount,
    arrived: gift.arrived,
    arrived_at: gift.arrived_at,
    use_by: gift.use_by,
  }
}

// Lists the whole store, and not just its gifts.
export query list(user: User, db: State, now: Now, with_finished: Bool) -> List<ListedLot> {
  // A record can only be corrected or deleted from this list, so none is ever out of reach.
  claim if succeeds and with_finished {
    every ingredient in ingredients.all(db) { lots.lists_every_gift(db, ingredient.id, result) }
  }

  claim if succeeds { user.role >= Role.storekeeper.rank() }

  access.permit(user.role, :keep_store)
  lots.in_store(db, db.clock(now), with_finished)
}

pub fn find(db: State, id: Str) -> Gift {
  db.gifts.get(id) else fail calls.not_found("That gift has been deleted.")
}

pub fn Arrival.check(self, present: KitchenTime) {
  claim succeeds
    == ((@arrived, @arrived_at) <= (present.date, present.time) and @arrived <= @use_by)

  if not present.has_reached(@arrived, @arrived_at) {
    field: Str = if @arrived > present.date { "arrived" } else { "arrived_at" }
    fail calls.invalid("That's still to come. Record a gift once it has arrived.", field: field)
  }

  if @use_by < @arrived {
    fail calls.invalid("The use-by date can't be before the day it arrived.", field: "use_by")
  }
}

pub data MissedMeal { title: Text, served_at: TimeOfDay }

// The meals of its day that a gift would be too late for. The morning's gifts are often recorded
// later, and naming those meals prompts for the real time.
export query missed_meals(
  user: User,
  db: State,
  now: Now,
  ingredient_id: Text,
  arrived: KitchenTime,
) -> List<MissedMeal> {
  access.permit(user.role, :keep_store)
  meals.served_on(db, arrived.date, db.clock(now))
    .filter(
      meal => meal.served_at < arrived.time
        and meal.needs.any(need => need.ingredient_id == ingredient_id)
    )
    .map(meal => MissedMeal { title: meal.title, served_at: meal.served_at })
}

// The time of the count that already includes a gift which arrived at this time, if there is one.
export query including_count(
  user: User,
  db: State,
  ingredient_id: Text,
  arrived: KitchenTime,
) -> KitchenTime? {
  claim if succeeds { user.role >= Role.storekeeper.rank() }

  access.permit(user.role, :keep_store)
  mark = try stretches.next_count(stretches.marks_of(db, ingredient_id), arrived.date, arrived.time)
  db.counts.read(mark.id, count => count.at())
}

// For something that nobody pledged, such as a gift that's left at the door, or a purchase.
export mutation record(edit db: State, edit tx: Tx, ingredient_id: Text, arrival: Arrival) {
  access.permit(tx.role, :keep_store)
  _ = ingredients.find(db, ingredient_id)
  arrival.check(db.clock(tx.now))
  Arrival { amount, arrived, arrived_at, use_by } = arrival
  db.gifts.insert(tx.new_id(), Gift { ingredient_id, amount, arrived, arrived_at, use_by })
}

// `written_off` is here so that a mistaken write-off can be put right too.
pub data Record { arrival: Arrival, written_off: Portion }

export mutation correct(edit db: State, edit tx: Tx, id: Text, change: Edit<Record>) -> Record {
  access.permit(tx.role, :keep_store)
  saved = find(db, id)
  corrected = change.over(Record { arrival: Arrival(saved), written_off: saved.written_off })
  corrected.arrival.check(db.clock(tx.now))
  (Arrival { amount, arrived, arrived_at, use_by }, written_off) =
    (corrected.arrival, corrected.written_off)
  if written_off > amount {
    fail calls.invalid("More can't be written off than arrived.")
  }

  if written_off + frozen_amount(saved.freezings) > amount {
    fail calls.invalid(
      "More can't be frozen and written off than arrived. Undo the freezing or correct it first."
    )
  }

  if written_off > saved.written_off {
    gift = Gift { ..saved, amount, arrived, arrived_at, use_by }
    part = Part { source: :gift(id) }
    left = leftovers.left_of(db, part, db.clock(tx.now), supposing: :gift(id, gift))
    if written_off - saved.written_off > left {
      fail lots.too_little_left(db, saved.ingredient_id, left, "written_off")
    }
  }

  closed = deliveries.pledge_to_keep_closed(db, tx, saved)
  db.gifts.put(id, Gift { ..saved, amount, arrived, arrived_at, use_by, written_off })
  if closed is some(pledge_id) { deliveries.drop_if_awaited(edit db, tx, pledge_id) }
  corrected
}

// For food that has spoiled early, been spilled or been passed on. Since it's limited to what's
// left, it never changes what the served meals are taken to have used.
export mutation write_off(edit db: State, edit tx: Tx, seen: Seen<Lot>, amount: Amount) {
  access.permit(tx.role, :keep_store)
  id = seen.value.id
  saved = find(db, id)
  lot = lots.current(db, Part { source: :gift(id) }, db.clock(tx.now))
  seen.check_unchanged(lot)
  if amount > lot.left {
    fail lots.too_little_left(db, saved.ingredient_id, lot.left, "amount")
  }

  db.gifts.put(id, Gift { ..saved, written_off: saved.written_off + amount })
}

// For a gift that was recorded by mistake.
export mutation remove(edit db: State, edit tx: Tx, seen: Seen<Lot>) {
  access.permit(tx.role, :keep_store)
  id = seen.value.id
  saved = db.gifts.get(id) else return
  seen.check_unchanged(lots.current(db, Part { source: :gift(id) }, db.clock(tx.now)))
  closed = deliveries.pledge_to_keep_closed(db, tx, saved)
  if saved.delivery is some(delivery) { reopen(edit db, tx, delivery.pledge_id) }
  db.gifts.remove(id)
  if closed is some(pledge_id) { deliveries.drop_if_awaited(edit db, tx, pledge_id) }
  prove if saved.delivery is some(delivery) {
    every row in rows.all_deliveries_of(db, delivery.pledge_id) { row.1.delivery?.is_last != true }
  }

  prove every other: Text {
    other == id or (db.gifts.row(other) is none) == ((old db).gifts.row(other) is none)
  }
}

// A pledge's last delivery closes it. This has it settle only what the others left, so that
// deleting one of those makes that much awaited again.
fn reopen(edit db: State, tx: Tx, pledge_id: Str) {
  (_, pledge) = access.pledge_to_handle(db, tx.user_id, tx.role, pledge_id)
  received = rows.deliveries_of(db, pledge_id)
  for at, (id, gift) in received {
    invariant every other_id: Text {
      identical(db.gifts.row(other_id)?.freezings, (old db).gifts.row(other_id)?.freezings)
    }

    invariant every other_id: Text {
      if db.gifts.row(other_id)?.delivery is some(other)
          and other.pledge_id == pledge_id
          and other.is_last {
        any later in at..received.size {
          received[later].0 == other_id and received[later].1.delivery?.is_last == true
        }
      }
    }

    delivery = gift.delivery else continue
    if not delivery.is_last { continue }
    progress = progress_of(db, pledge_id)
    settles =
      unaccounted(pledge, Progress { ..progress, delivered: progress.delivered - gift.amount })
    db.gifts.put(id, Gift { ..gift, delivery: Delivery { ..delivery, is_last: false, settles } })
  }
}
