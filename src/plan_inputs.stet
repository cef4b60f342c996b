// Turns the saved gifts, counts, pledges and meals into the supplies and demands of a plan.
import time { Date }
import ../share/clock { KitchenTime }
import ./access
import ./allocation { Demand, Lapse, Supply }
import ./definitions
import ./food { Part, Source }
import ./ingredients
import ./pledge_rules
import ./rows
import ./state { Count, Freezing, Gift, Meal, Pledge, ShelfDays, State, frozen_amount }
import ./stretches { Stretch }

pub fn gift_supplies(db: State, ingredient_id: Str) -> List<Supply> {
  claim every supply in result { definitions.is_gift(db, ingredient_id, supply) }
  claim definitions.has_every_gift(db, ingredient_id, result)
    and definitions.repeats_no_supply(result)

  claim identical(
    result,
    rows.all_gifts_of(db, ingredient_id).flat_map(((id, gift)) => gift_parts(id, gift)),
  )

  gifts = rows.gifts_of(db, ingredient_id)
  var supplies = List<Supply>()
  for at, (id, gift) in gifts {
    invariant every supply in supplies {
      at > 0 and definitions.gift_of(supply) is some(done) and done <= gifts[at - 1].0
    }

    invariant every supply in supplies { definitions.is_gift(db, ingredient_id, supply) }
    invariant every done in gifts[..at] {
      definitions.has_each_part(supplies, :gift(done.0), done.1.freezings)
    }

    invariant definitions.repeats_no_supply(supplies)

    supplies.append(gift_parts(id, gift))
  }

  supplies
}

pub fn gift_parts(id: Str, gift: Gift) -> List<Supply> {
  parts_of(:gift(id), gift_supply(id, gift), gift.freezings)
}

// Splits a gift or a line into what isn't frozen, and then each of its freezings.
fn parts_of(source: Source, whole: Supply, freezings: [Freezing]) -> List<Supply> {
  proved require whole.origin == :store(Part { source }) and whole.lapse is none
  claim every part in result {
    definitions.is_part(part, whole.amount.units, whole.last_day, freezings)
      and part.origin is :store(stored)
      and stored.source == source
      and (part.first_day, part.first_time) == (whole.first_day, whole.first_time)
  }

  claim definitions.has_each_part(result, source, freezings)
  claim definitions.repeats_no_supply(result)

  // Freezing makes no food, and loses none but what's written off.
  claim result.sum(part => part.amount.units)
    == whole.amount.units - freezings.sum(it => it.written_off.units)

  var parts: List<Supply> = [Supply { ..whole, amount: whole.amount - frozen_amount(freezings) }]
  for at, Freezing { amount, use_by, entered, written_off, .. } in freezings {
    parts.push(Supply {
      ..whole,
      origin: :store(Part { source, freezing: at }),
      amount: amount - written_off,
      last_day: use_by.day_number(),
      lapse: Lapse {
        after_day: whole.last_day,
        until_day: entered.date.day_number(),
        until_time: entered.time,
      },
    })
  }

  parts
}

fn gift_supply(id: Str, gift: Gift) -> Supply {
  claim result.first_day == gift.arrived.day_number()
    and result.first_time == gift.arrived_at
    and result.last_day == gift.use_by.day_number()
  claim result.amount + gift.written_off == gift.amount and not definitions.is_pledged(result)

  Supply {
    origin: :store(Part { source: :gift(id) }),
    amount: gift.amount - gift.written_off,
    first_day: gift.arrived.day_number(),
    first_time: gift.arrived_at,
    last_day: gift.use_by.day_number(),
  }
}

pub fn opening_supplies(db: State, stretch: Stretch) -> List<Supply> {
  id = stretch.opening?.id else return []
  line_supplies(id, db.counts.get(id) else panic("the index lists it"))
}

pub fn line_supplies(id: Str, count: Count) -> List<Supply> {
  claim every supply in result {
    definitions.count_of(supply) == id and definitions.is_line_of(count, supply)
  }

  claim every at, line in count.lines {
    definitions.has_each_part(result, :line(id, at), line.freezings)
  }

  claim definitions.repeats_no_supply(result)

  var supplies = List<Supply>()
  for at, line in count.lines {
    invariant every supply in supplies {
      supply.origin is :store(part) and part.source is :line(_, done) and done < at
    }

    invariant every supply in supplies {
      definitions.count_of(supply) == id and definitions.is_line_of(count, supply)
    }

    invariant every done in 0..at {
      definitions.has_each_part(supplies, :line(id, done), count.lines[done].freezings)
    }

    invariant definitions.repeats_no_supply(supplies)

    supplies.append(parts_of(:line(id, at), line_supply(id, count, at), line.freezings))
  }

  supplies
}

fn line_supply(id: Str, count: Count, at: Size) -> Supply {
  Supply {
    origin: :store(Part { source: :line(id, at) }),
    amount: count.lines[at].amount - count.lines[at].written_off,
    first_day: count.date.day_number(),
    first_time: count.time,
    last_day: count.lines[at].use_by.day_number(),
  }
}

pub fn pledge_supplies(db: State, ingredient_id: Str, today: Date) -> List<Supply> {
  claim if succeeds {
    every supply in result { definitions.is_pledge(db, ingredient_id, today, supply) }
  }

  claim if succeeds {
    definitions.has_every_pledge(db, ingredient_id, today, result)
  }

  claim if succeeds { definitions.repeats_no_supply(result) }
  claim succeeds == (db.ingredients.row(ingredient_id) is not none)

  keeps_days = ingredients.find(db, ingredient_id).keeps_days
  as_supplies(db, access.anonymous_pledges(db, ingredient_id, today), keeps_days, today)
}

fn as_supplies(
  db: State,
  pledges: [(Text, Pledge)],
  keeps_days: ShelfDays,
  today: Date,
) -> List<Supply> {
  proved require every i in 0..pledges.size {
    every j in 0..i { pledges[j].0 < pledges[i].0 }
  }

  claim definitions.repeats_no_supply(result)
  claim every (id, pledge) in pledges {
    if definitions.saved_pledge(db, id) == pledge
        and definitions.is_awaited(db, pledge.ingredient_id, today, id) {
      any supply in result { supply.origin == :pledge(id) }
    }
  }

  var supplies = List<Supply>()
  for at, (id, pledge) in pledges {
    invariant every supply in supplies {
      at > 0 and supply.origin is :pledge(done) and done <= pledges[at - 1].0
    }

    progress = pledge_rules.progress_of(db, id)
    supplies.push(pledge_rules.as_supply(id, pledge, progress, keeps_days, today) else continue)
  }

  supplies
}

pub fn demands_for(db: State, ingredient_id: Str, present: KitchenTime) -> List<Demand> {
  claim every demand in result { definitions.is_meal(db, ingredient_id, present, demand) }
  claim definitions.has_every_meal(db, ingredient_id, result)
    and definitions.repeats_no_meal(result)

  claim identical(
    result,
    rows.all_meals_with(db, ingredient_id)
      .map(((id, meal)) => demand_of(id, meal, ingredient_id, present)),
  )

  rows.meals_with(db, ingredient_id).map(meal_id => {
    db.meals.read(meal_id, meal => demand_of(meal_id, meal, ingredient_id, present))
      else panic("the index lists it")
  })
}

pub fn demand_of(meal_id: Str, meal: Meal, ingredient_id: Str, present: KitchenTime) -> Demand {
  need =
    meal.needs.first_where(it => it.ingredient_id == ingredient_id) else panic("the index lists it")
  Demand {
    meal_id,
    amount: need.amount,
    day: meal.date.day_number(),
    served_at: meal.served_at,
    is_served: present.has_reached(meal.date, meal.served_at),
  }
}

// Whether a meal that needs the ingredient was served after the day `use_by`, and by `until`.
pub fn has_meal_between(db: State, ingredient_id: Str, use_by: Date, until: KitchenTime) -> Bool {
  claim result == definitions.is_used_between(db, ingredient_id, use_by, until)

  demands_for(db, ingredient_id, until).any(it => it.is_served and it.day > use_by.day_number())
}
