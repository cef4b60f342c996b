// What it means for a plan to count each saved record exactly once. Only claims use this file, and
// it calls none of the code that it describes.
import time { Date }
import server/private_rows
import ../share/clock { KitchenTime }
import ./allocation { Demand, Supply }
import ./rows
import ./state { Pledge, State }

// ## Gifts

pub spec fn is_gift(db: State, ingredient_id: Str, supply: Supply) -> Bool {
  gift = db.gifts.row(supply.id) else return false
  not supply.is_pledge
    and gift.ingredient_id == ingredient_id
    and supply.amount.units == gift.amount.units - gift.written_off.units
    and supply.first_day == gift.arrived.day_number()
    and supply.first_time == gift.arrived_at
    and supply.last_day == gift.use_by.day_number()
}

pub spec fn has_every_gift(db: State, ingredient_id: Str, supplies: [Supply]) -> Bool {
  every id: Text {
    if db.gifts.row(id) is some(gift) and gift.ingredient_id == ingredient_id {
      any supply in supplies { supply.id == id and not supply.is_pledge }
    }
  }
}

// ## Pledges

pub spec fn saved_pledge(db: State, id: Str) -> Pledge? {
  row = try db.pledges.row(id)
  row.read(private_rows.read_as(row.owner))
}

// Every pledge, by id. A reply that's made from this can't depend on whose they are.
pub spec fn without_givers(db: State) -> [(Text, Pledge)] {
  claim every (id, pledge) in result { saved_pledge(db, id) == pledge }
  claim every id: Text {
    if saved_pledge(db, id) is some(pledge) {
      any row in result { identical(row, (id, pledge)) }
    }
  }

  claim every i in 0..result.size {
    every j in 0..i { result[j].0 < result[i].0 }
  }

  db.pledges.entries().map(row => (row.0, row.1.read(private_rows.read_as(row.1.owner)) else never))
}

pub proof fn ignores_givers(a: State, b: State) {
  require every id: Text { saved_pledge(a, id) == saved_pledge(b, id) }
  claim identical(without_givers(a), without_givers(b))

  rows.same_rows(without_givers(a), without_givers(b))
}

// The pledges of an ingredient that are due from `first_day` on, and haven't been canceled.
pub spec fn open_pledges(db: State, ingredient_id: Str, first_day: Date) -> [(Text, Pledge)] {
  claim every (id, pledge) in result {
    saved_pledge(db, id) == pledge and pledge.ingredient_id == ingredient_id
  }

  claim every id: Text {
    if saved_pledge(db, id) is some(pledge)
        and pledge.ingredient_id == ingredient_id
        and pledge.standing is :open
        and pledge.due >= first_day {
      any found in result { found.0 == id }
    }
  }

  claim every i in 0..result.size {
    every j in 0..i { result[j].0 < result[i].0 }
  }

  without_givers(db).filter(
    row => row.1.ingredient_id == ingredient_id
      and row.1.standing is :open
      and row.1.due >= first_day
  )
}

pub proof fn narrows_to_open(
  db: State,
  ingredient_id: Str,
  first_day: Date,
  opened: [(Text, Pledge)],
) {
  require every i in 0..opened.size {
    every j in 0..i { opened[j].0 < opened[i].0 }
  }

  require every (id, pledge) in opened {
    saved_pledge(db, id) == pledge and pledge.ingredient_id == ingredient_id
  }

  require every id: Text {
    if saved_pledge(db, id) is some(pledge) and pledge.ingredient_id == ingredient_id {
      any row in opened { row.0 == id }
    }
  }

  claim identical(
    opened.filter(((_, pledge)) => pledge.standing is :open and pledge.due >= first_day),
    open_pledges(db, ingredient_id, first_day),
  )

  spec found = opened.filter(((_, pledge)) => pledge.standing is :open and pledge.due >= first_day)
  spec wanted = open_pledges(db, ingredient_id, first_day)
  prove every i in 0..found.size {
    every j in 0..i { found[j].0 < found[i].0 }
  }

  rows.same_rows(found, wanted)
}

// In hundredths. Each gift that names the pledge is taken off, so nothing counts as both.
pub spec fn rest_of(db: State, id: Str, pledge: Pledge) -> Int {
  deliveries = rows.all_deliveries_of(db, id)
  pledge.amount.units
    - deliveries.sum(row => row.1.amount.units)
    - deliveries.sum(row => max((row.1.delivery?.settles.units else 0) - row.1.amount.units, 0))
}

// Whether some of a pledge is still to come, overdue or not.
pub spec fn is_outstanding(db: State, id: Str) -> Bool {
  pledge = saved_pledge(db, id) else return false
  pledge.standing is :open
    and rest_of(db, id, pledge) > 0
    and every row in rows.all_deliveries_of(db, id) { row.1.delivery?.is_last != true }
}

pub spec fn is_awaited(db: State, ingredient_id: Str, today: Date, id: Str) -> Bool {
  pledge = saved_pledge(db, id) else return false
  pledge.ingredient_id == ingredient_id and pledge.due >= today and is_outstanding(db, id)
}

// Whether a pledge is just as it was, unless it was open and has been dropped.
pub spec fn is_kept_or_dropped(before: State, after: State, id: Str) -> Bool {
  identical(after.pledges.row(id), before.pledges.row(id))
    or (after.pledges.row(id)?.owner == before.pledges.row(id)?.owner
      and saved_pledge(before, id) is some(pledge)
      and pledge.standing is :open
      and saved_pledge(after, id) == Pledge { ..pledge, standing: :dropped })
}

pub spec fn is_pledge(db: State, ingredient_id: Str, today: Date, supply: Supply) -> Bool {
  pledge = saved_pledge(db, supply.id) else return false
  ingredient = db.ingredients.row(ingredient_id) else return false
  supply.is_pledge
    and is_awaited(db, ingredient_id, today, supply.id)
    and supply.amount.units == rest_of(db, supply.id, pledge)
    and supply.first_day == pledge.due.day_number()
    and supply.first_time.ms_since_midnight() == 0
    // the end of 9999
    and supply.last_day == min(supply.first_day + ingredient.keeps_days, 2_932_896)
}

pub spec fn has_every_pledge(
  db: State,
  ingredient_id: Str,
  today: Date,
  supplies: [Supply],
) -> Bool {
  every id: Text {
    if is_awaited(db, ingredient_id, today, id) {
      any supply in supplies { supply.id == id and supply.is_pledge }
    }
  }
}

pub spec fn repeats_no_supply(supplies: [Supply]) -> Bool {
  every i in 0..supplies.size {
    every j in 0..i {
      supplies[i].id != supplies[j].id or supplies[i].is_pledge != supplies[j].is_pledge
    }
  }
}

// ## Meals

pub spec fn is_served(db: State, meal_id: Str, present: KitchenTime) -> Bool {
  meal = db.meals.row(meal_id) else return false
  meal.date < present.date or (meal.date == present.date and meal.served_at <= present.time)
}

pub spec fn is_meal(db: State, ingredient_id: Str, present: KitchenTime, demand: Demand) -> Bool {
  meal = db.meals.row(demand.meal_id) else return false
  demand.day == meal.date.day_number()
    and demand.served_at == meal.served_at
    and demand.is_served == is_served(db, demand.meal_id, present)
    and any need in meal.needs {
      need.ingredient_id == ingredient_id and need.amount == demand.amount
    }
}

// Whether a meal could really have had this, going by the saved rows alone.
pub spec fn is_in_time(db: State, present: KitchenTime, supply: Supply, meal_id: Str) -> Bool {
  if supply.is_pledge { return not is_served(db, meal_id, present) }
  (some(gift), some(meal)) = (db.gifts.row(supply.id), db.meals.row(meal_id)) else return false
  gift.arrived < meal.date or (gift.arrived == meal.date and gift.arrived_at <= meal.served_at)
}

pub spec fn has_every_meal(db: State, ingredient_id: Str, demands: [Demand]) -> Bool {
  every id: Text {
    if db.meals.row(id) is some(meal)
        and meal.needs.any(need => need.ingredient_id == ingredient_id) {
      any demand in demands { demand.meal_id == id }
    }
  }
}

pub spec fn repeats_no_meal(demands: [Demand]) -> Bool {
  every i in 0..demands.size {
    every j in 0..i { demands[i].meal_id != demands[j].meal_id }
  }
}
