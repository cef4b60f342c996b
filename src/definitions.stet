// The terms that the claims are written in: what it means for a plan to count each record exactly
// once, for a pledge to be awaited or dropped, and for a sheet to have gone stale. Only claims use
// this file, and it calls none of the code that it describes.
import time { Date, TimeOfDay }
import server/private_rows
import ../share/clock { KitchenTime }
import ./allocation { Demand, Supply }
import ./food { Part, Source }
import ./rows
import ./state { Count, Freezing, Meal, Pledge, State }

// ## What a supply is

pub spec fn is_pledged(supply: Supply) -> Bool { supply.origin is :pledge(_) }

// The id of the gift that it's part of, if any.
pub spec fn gift_of(supply: Supply) -> Text? {
  if supply.origin is :store(part) and part.source is :gift(id) { id } else { none }
}

// The id of the count whose line it's part of, if any.
pub spec fn count_of(supply: Supply) -> Text? {
  if supply.origin is :store(part) and part.source is :line(id, _) { id } else { none }
}

// ## The parts of a gift or a line

spec fn has_part(supplies: [Supply], source: Source, freezing: Int?) -> Bool {
  any supply in supplies {
    supply.origin is :store(part) and part.source == source and part.freezing == freezing
  }
}

pub spec fn has_each_part(supplies: [Supply], source: Source, freezings: [Freezing]) -> Bool {
  has_part(supplies, source, none)
    and every at in 0..freezings.size { has_part(supplies, source, at) }
}

// Whether a supply is the part that it says it is, of food that comes to `units` hundredths.
pub spec fn is_part(supply: Supply, units: Int, last_day: Int, freezings: [Freezing]) -> Bool {
  :store(part) = supply.origin else return false
  if part.freezing is some(at) {
    (some(freezing), some(lapse)) = (freezings.get(at), supply.lapse) else return false
    return supply.amount.units == freezing.amount.units - freezing.written_off.units
      and supply.last_day == freezing.use_by.day_number()
      and lapse.after_day == last_day
      and lapse.until_day == freezing.entered.date.day_number()
      and lapse.until_time == freezing.entered.time
  }

  supply.amount.units == units - freezings.sum(it => it.amount.units)
    and supply.last_day == last_day
    and supply.lapse is none
}

// Frozen food keeps until its new date, though not for a meal that came after its old date and by
// the time that it was frozen.
spec fn keeps_for(meal: Meal, use_by: Date, freezings: [Freezing], part: Size?) -> Bool {
  at = part else return meal.date <= use_by
  freezing = freezings.get(at) else return false
  meal.date <= freezing.use_by
    and (meal.date <= use_by
      or (freezing.entered.date, freezing.entered.time) < (meal.date, meal.served_at))
}

// ## Gifts

pub spec fn is_gift(db: State, ingredient_id: Str, supply: Supply) -> Bool {
  id = gift_of(supply) else return false
  gift = db.gifts.row(id) else return false
  gift.ingredient_id == ingredient_id
    and supply.first_day == gift.arrived.day_number()
    and supply.first_time == gift.arrived_at
    and is_part(
      supply,
      gift.amount.units - gift.written_off.units,
      gift.use_by.day_number(),
      gift.freezings,
    )
}

pub spec fn has_every_gift(db: State, ingredient_id: Str, supplies: [Supply]) -> Bool {
  every id: Text {
    if db.gifts.row(id) is some(gift) and gift.ingredient_id == ingredient_id {
      has_each_part(supplies, :gift(id), gift.freezings)
    }
  }
}

// ## Pledges

pub spec fn saved_pledge(db: State, id: Str) -> Pledge? {
  row = try db.pledges.row(id)
  row.read(private_rows.read_as(row.owner))
}

// Every pledge, by id. A reply that's made from this can't depend on whose they are.
pub spec fn without_givers(db: State) -> [(Text, Pledge)] {
  claim every (id, pledge) in result { saved_pledge(db, id) == pledge }
  claim every id: Text {
    if saved_pledge(db, id) is some(pledge) {
      any row in result { identical(row, (id, pledge)) }
    }
  }

  claim every i in 0..result.size {
    every j in 0..i { result[j].0 < result[i].0 }
  }

  db.pledges.entries().map(row => (row.0, row.1.read(private_rows.read_as(row.1.owner)) else never))
}

pub proof fn ignores_givers(a: State, b: State) {
  require every id: Text { saved_pledge(a, id) == saved_pledge(b, id) }
  claim identical(without_givers(a), without_givers(b))

  rows.same_rows(without_givers(a), without_givers(b))
}

// The pledges of an ingredient that are due from `first_day` on, and haven't been canceled.
pub spec fn open_pledges(db: State, ingredient_id: Str, first_day: Date) -> [(Text, Pledge)] {
  claim every (id, pledge) in result {
    saved_pledge(db, id) == pledge and pledge.ingredient_id == ingredient_id
  }

  claim every id: Text {
    if saved_pledge(db, id) is some(pledge)
        and pledge.ingredient_id == ingredient_id
        and pledge.standing is :open
        and pledge.due >= first_day {
      any found in result { found.0 == id }
    }
  }

  claim every i in 0..result.size {
    every j in 0..i { result[j].0 < result[i].0 }
  }

  without_givers(db).filter(
    row => row.1.ingredient_id == ingredient_id
      and row.1.standing is :open
      and row.1.due >= first_day
  )
}

pub proof fn narrows_to_open(
  db: State,
  ingredient_id: Str,
  first_day: Date,
  opened: [(Text, Pledge)],
) {
  require every i in 0..opened.size {
    every j in 0..i { opened[j].0 < opened[i].0 }
  }

  require every (id, pledge) in opened {
    saved_pledge(db, id) == pledge and pledge.ingredient_id == ingredient_id
  }

  require every id: Text {
    if saved_pledge(db, id) is some(pledge) and pledge.ingredient_id == ingredient_id {
      any row in opened { row.0 == id }
    }
  }

  claim identical(
    opened.filter(((_, pledge)) => pledge.standing is :open and pledge.due >= first_day),
    open_pledges(db, ingredient_id, first_day),
  )

  spec found = opened.filter(((_, pledge)) => pledge.standing is :open and pledge.due >= first_day)
  spec wanted = open_pledges(db, ingredient_id, first_day)
  prove every i in 0..found.size {
    every j in 0..i { found[j].0 < found[i].0 }
  }

  rows.same_rows(found, wanted)
}

// In hundredths. Each gift that names the pledge is taken off, so nothing counts as both.
pub spec fn rest_of(db: State, id: Str, pledge: Pledge) -> Int {
  deliveries = rows.all_deliveries_of(db, id)
  pledge.amount.units
    - deliveries.sum(row => row.1.amount.units)
    - deliveries.sum(row => max((row.1.delivery?.settles.units else 0) - row.1.amount.units, 0))
}

// Whether some of a pledge is still to come, overdue or not.
pub spec fn is_outstanding(db: State, id: Str) -> Bool {
  pledge = saved_pledge(db, id) else return false
  pledge.standing is :open
    and rest_of(db, id, pledge) > 0
    and every row in rows.all_deliveries_of(db, id) { row.1.delivery?.is_last != true }
}

pub spec fn is_awaited(db: State, ingredient_id: Str, today: Date, id: Str) -> Bool {
  pledge = saved_pledge(db, id) else return false
  pledge.ingredient_id == ingredient_id and pledge.due >= today and is_outstanding(db, id)
}

// Whether a pledge is just as it was, unless it was open and has been dropped.
pub spec fn is_kept_or_dropped(before: State, after: State, id: Str) -> Bool {
  identical(after.pledges.row(id), before.pledges.row(id))
    or (after.pledges.row(id)?.owner == before.pledges.row(id)?.owner
      and saved_pledge(before, id) is some(pledge)
      and pledge.standing is :open
      and saved_pledge(after, id) == Pledge { ..pledge, standing: :dropped })
}

pub spec fn is_pledge(db: State, ingredient_id: Str, today: Date, supply: Supply) -> Bool {
  :pledge(id) = supply.origin else return false
  pledge = saved_pledge(db, id) else return false
  ingredient = db.ingredients.row(ingredient_id) else return false
  supply.lapse is none
    and is_awaited(db, ingredient_id, today, id)
    and supply.amount.units == rest_of(db, id, pledge)
    and supply.first_day == pledge.due.day_number()
    and supply.first_time.ms_since_midnight() == 0
    // the end of 9999
    and supply.last_day == min(supply.first_day + ingredient.keeps_days, 2_932_896)
}

pub spec fn has_every_pledge(
  db: State,
  ingredient_id: Str,
  today: Date,
  supplies: [Supply],
) -> Bool {
  every id: Text {
    if is_awaited(db, ingredient_id, today, id) {
      any supply in supplies { supply.origin == :pledge(id) }
    }
  }
}

pub spec fn repeats_no_supply(supplies: [Supply]) -> Bool {
  every i in 0..supplies.size {
    every j in 0..i { supplies[i].origin != supplies[j].origin }
  }
}

// Whether no pledge is there twice. This goes by its id alone, so that it would still catch a
// second copy if supplies came to be told apart by something more.
pub spec fn repeats_no_pledge(supplies: [Supply]) -> Bool {
  every i in 0..supplies.size {
    every j in 0..i {
      (supplies[i].origin, supplies[j].origin) is not (:pledge(first), :pledge(second))
        or first != second
    }
  }
}

pub proof fn counts_each_pledge_once(supplies: [Supply]) {
  require repeats_no_supply(supplies)
  claim repeats_no_pledge(supplies)
}

// ## Meals

pub spec fn is_served(db: State, meal_id: Str, present: KitchenTime) -> Bool {
  meal = db.meals.row(meal_id) else return false
  meal.date < present.date or (meal.date == present.date and meal.served_at <= present.time)
}

// Whether the first meal's day and time are no later than the second's.
pub spec fn is_no_later(db: State, first_id: Str, second_id: Str) -> Bool {
  (some(first), some(second)) = (db.meals.row(first_id), db.meals.row(second_id)) else return false
  first.date < second.date or (first.date == second.date and first.served_at <= second.served_at)
}

// Whether a meal that needs the ingredient was served on a day after `day`, and by `until`.
pub spec fn is_used_between(db: State, ingredient_id: Str, day: Date, until: KitchenTime) -> Bool {
  any id: Text {
    db.meals.row(id) is some(meal)
      and meal.needs.any(need => need.ingredient_id == ingredient_id)
      and day < meal.date
      and is_served(db, id, until)
  }
}

pub spec fn is_meal(db: State, ingredient_id: Str, present: KitchenTime, demand: Demand) -> Bool {
  meal = db.meals.row(demand.meal_id) else return false
  demand.day == meal.date.day_number()
    and demand.served_at == meal.served_at
    and demand.is_served == is_served(db, demand.meal_id, present)
    and any need in meal.needs {
      need.ingredient_id == ingredient_id and need.amount == demand.amount
    }
}

// Whether a meal could really have had this, going by the saved rows alone.
pub spec fn is_in_time(db: State, present: KitchenTime, supply: Supply, meal_id: Str) -> Bool {
  :store(part) = supply.origin else return not is_served(db, meal_id, present)
  meal = db.meals.row(meal_id) else return false
  served = minute_of(meal.date, meal.served_at)
  match part.source {
    :line(id, at) => {
      count = db.counts.row(id) else return false
      counted_at(count) < served
        and at < count.lines.size
        and keeps_for(meal, count.lines[at].use_by, count.lines[at].freezings, part.freezing)
        and is_uncounted(db, count.ingredient_id, counted_at(count) + 1, served)
    }
    :gift(id) => {
      gift = db.gifts.row(id) else return false
      (gift.arrived < meal.date
          or (gift.arrived == meal.date and gift.arrived_at <= meal.served_at))
        and keeps_for(meal, gift.use_by, gift.freezings, part.freezing)
        and is_uncounted(db, gift.ingredient_id, minute_of(gift.arrived, gift.arrived_at), served)
    }
  }
}

pub spec fn has_every_meal(db: State, ingredient_id: Str, demands: [Demand]) -> Bool {
  every id: Text {
    if db.meals.row(id) is some(meal)
        and meal.needs.any(need => need.ingredient_id == ingredient_id) {
      any demand in demands { demand.meal_id == id }
    }
  }
}

pub spec fn repeats_no_meal(demands: [Demand]) -> Bool {
  every i in 0..demands.size {
    every j in 0..i { demands[i].meal_id != demands[j].meal_id }
  }
}

// ## Counts

pub spec fn minute_of(date: Date, time: TimeOfDay) -> Int {
  (date.day_number() * 24 + time.hour) * 60 + time.minute
}

pub spec fn counted_at(count: Count) -> Int { minute_of(count.date, count.time) }

// Whether an ingredient has no count at the minute `first` or later, and before `end`.
pub spec fn is_uncounted(db: State, ingredient_id: Str, first: Int, end: Int?) -> Bool {
  every id: Text {
    if db.counts.row(id) is some(count) and count.ingredient_id == ingredient_id {
      counted_at(count) < first or (end is some(last) and last <= counted_at(count))
    }
  }
}

// Whether a gift or a meal at this minute comes after the last count before `end`, and by `end`.
pub spec fn is_in_stretch(db: State, ingredient_id: Str, end: Int?, minute: Int) -> Bool {
  minute <= (end else minute) and is_uncounted(db, ingredient_id, minute, end)
}

// Nothing is in both the stretch that a count ends and a later one, so no two plans share any food.
pub proof fn stretches_are_apart(db: State, id: Str, later_end: Int?, minute: Int) {
  claim if db.counts.row(id) is some(count)
      and (later_end is not some(last) or counted_at(count) < last) {
    not is_in_stretch(db, count.ingredient_id, counted_at(count), minute)
      or not is_in_stretch(db, count.ingredient_id, later_end, minute)
  }
}

// Whether this is the last count of the ingredient before `end`.
pub spec fn opens_stretch(db: State, ingredient_id: Str, end: Int?, id: Str) -> Bool {
  count = db.counts.row(id) else return false
  count.ingredient_id == ingredient_id
    and is_in_stretch(db, ingredient_id, end, counted_at(count) + 1)
}

pub spec fn is_line(db: State, supply: Supply) -> Bool {
  count_of(supply) is some(id) and db.counts.row(id) is some(count) and is_line_of(count, supply)
}

pub spec fn is_line_of(count: Count, supply: Supply) -> Bool {
  :store(part) = supply.origin else return false
  :line(_, at) = part.source else return false
  line = count.lines.get(at) else return false
  supply.first_day == count.date.day_number()
    and supply.first_time == count.time
    and is_part(
      supply,
      line.amount.units - line.written_off.units,
      line.use_by.day_number(),
      line.freezings,
    )
}

// Whether these have each line of the last count before `end`, and nothing of any other count. The
// store refuses a second count at the same minute, but a proof has to allow for one.
pub spec fn has_the_count(db: State, ingredient_id: Str, end: Int?, supplies: [Supply]) -> Bool {
  every supply in supplies {
    if count_of(supply) is some(id) {
      is_line(db, supply)
        and opens_stretch(db, ingredient_id, end, id)
        and every other in supplies { count_of(other) is none or count_of(other) == id }
    }
  }
    and every id: Text {
      if db.counts.row(id) is some(count) and alone_opens_stretch(db, ingredient_id, end, id) {
        every at in 0..count.lines.size {
          has_each_part(supplies, :line(id, at), count.lines[at].freezings)
        }
      }
    }
}

spec fn alone_opens_stretch(db: State, ingredient_id: Str, end: Int?, id: Str) -> Bool {
  every other: Text {
    opens_stretch(db, ingredient_id, end, other) == (other == id)
  }
}

pub spec fn is_gift_in_stretch(db: State, ingredient_id: Str, end: Int?, id: Str) -> Bool {
  gift = db.gifts.row(id) else return false
  gift.ingredient_id == ingredient_id
    and is_in_stretch(db, ingredient_id, end, minute_of(gift.arrived, gift.arrived_at))
}

// Whether these have each gift of the stretch, and no other.
pub spec fn has_the_gifts(db: State, ingredient_id: Str, end: Int?, supplies: [Supply]) -> Bool {
  every supply in supplies {
    if gift_of(supply) is some(id) {
      is_gift(db, ingredient_id, supply) and is_gift_in_stretch(db, ingredient_id, end, id)
    }
  }
    and every id: Text {
      if db.gifts.row(id) is some(gift) and is_gift_in_stretch(db, ingredient_id, end, id) {
        has_each_part(supplies, :gift(id), gift.freezings)
      }
    }
}

spec fn is_meal_in_stretch(db: State, ingredient_id: Str, end: Int?, id: Str) -> Bool {
  meal = db.meals.row(id) else return false
  meal.needs.any(need => need.ingredient_id == ingredient_id)
    and is_in_stretch(db, ingredient_id, end, minute_of(meal.date, meal.served_at))
}

// Whether these have each meal of the stretch that needs the ingredient, and no other.
pub spec fn has_the_meals(db: State, ingredient_id: Str, end: Int?, demands: [Demand]) -> Bool {
  every demand in demands { is_meal_in_stretch(db, ingredient_id, end, demand.meal_id) }
    and every id: Text {
      if is_meal_in_stretch(db, ingredient_id, end, id) {
        any demand in demands { demand.meal_id == id }
      }
    }
}

// ## A sheet that has gone stale

pub spec fn were_frozen_by(freezings: [Freezing], minute: Int) -> Bool {
  every it in freezings { minute_of(it.entered.date, it.entered.time) <= minute }
}

// Whether none of an ingredient has arrived, been frozen or been needed by a served meal since this
// minute. A count then means the same, whenever after that the shelf was looked at.
pub spec fn is_still_since(
  db: State,
  ingredient_id: Str,
  minute: Int,
  present: KitchenTime,
) -> Bool {
  has_no_gift_since(db, ingredient_id, minute)
    and has_no_line_frozen_since(db, ingredient_id, minute)
    and has_no_meal_since(db, ingredient_id, minute, present)
}

pub spec fn has_no_gift_since(db: State, ingredient_id: Str, minute: Int) -> Bool {
  every id: Text {
    if db.gifts.row(id) is some(gift) and gift.ingredient_id == ingredient_id {
      minute_of(gift.arrived, gift.arrived_at) <= minute and were_frozen_by(gift.freezings, minute)
    }
  }
}

pub spec fn has_no_line_frozen_since(db: State, ingredient_id: Str, minute: Int) -> Bool {
  every id: Text {
    if db.counts.row(id) is some(count) and count.ingredient_id == ingredient_id {
      every line in count.lines { were_frozen_by(line.freezings, minute) }
    }
  }
}

pub spec fn has_no_meal_since(
  db: State,
  ingredient_id: Str,
  minute: Int,
  present: KitchenTime,
) -> Bool {
  every id: Text {
    if db.meals.row(id) is some(meal)
        and meal.needs.any(need => need.ingredient_id == ingredient_id) {
      minute_of(meal.date, meal.served_at) <= minute or not is_served(db, id, present)
    }
  }
}
