// Works out, from the saved meals, gifts and pledges, where one ingredient goes.
//
// No plan is saved, and no running balance. Each is worked out afresh from the first meal on, so
// the meals that have been served take their share before the coming ones do, and a record that's
// corrected late leaves nothing out of step.
import time { Date }
import ../share/amounts { Quantity }
import ./access
import ./allocation { Allocation, Demand, Supply }
import ./ingredients
import ./pledge_rules
import ./state { Gift, State }

pub data Plan { supplies: List<Supply>, demands: List<Demand>, allocation: Allocation }

pub fn for_ingredient(db: State, ingredient_id: Str, today: Date) -> Plan {
  // The kitchen never relies on a pledge that should have come by now.
  claim if succeeds {
    every supply in result.supplies {
      not supply.is_pledge or supply.first_day >= today.day_number()
    }
  }

  supplies = gift_supplies(db, ingredient_id) + pledge_supplies(db, ingredient_id, today)
  Plan(supplies, demands_for(db, ingredient_id))
}

pub fn Plan.new(take supplies: List<Supply>, take demands: List<Demand>) -> Plan {
  supplies.sort_by(supply => (supply.last_day, supply.is_pledge, supply.first_day))
  demands.sort_by(demand => (demand.day, demand.served_at))
  Plan { allocation: allocation.allocate(supplies, demands), supplies, demands }
}

fn gift_supplies(db: State, ingredient_id: Str) -> List<Supply> {
  db.gifts
    .all_with_key(it => it.ingredient, ingredient_id)
    .map(row => gift_supply(row.key(), row.value()))
}

fn gift_supply(id: Str, gift: Gift) -> Supply {
  claim result.first_day == gift.arrived.day_number()
    and result.last_day == gift.use_by.day_number()
  claim result.amount + gift.written_off == gift.amount and not result.is_pledge

  Supply {
    id,
    is_pledge: false,
    amount: gift.amount - gift.written_off,
    first_day: gift.arrived.day_number(),
    last_day: gift.use_by.day_number(),
  }
}

fn pledge_supplies(db: State, ingredient_id: Str, today: Date) -> List<Supply> {
  keeps_days = ingredients.find(db, ingredient_id).keeps_days
  access.anonymous_pledges(db, ingredient_id, today).filter_map(((id, pledge)) => {
    pledge_rules.as_supply(id, pledge, pledge_rules.progress_of(db, id), keeps_days, today)
  })
}

fn demands_for(db: State, ingredient_id: Str) -> List<Demand> {
  db.meals.all_with_key(it => it.ingredient, ingredient_id).map(row => {
    meal_id = row.key()
    row.read(meal => Demand {
      meal_id,
      amount: meal.needs.first_where(need => need.ingredient_id == ingredient_id)?.amount
        else panic("the index lists it"),
      day: meal.date.day_number(),
      served_at: meal.served_at,
    })
  })
}

// How much of one meal's need is met, and from where. The last three add up to the first.
pub data Cover { needed: Quantity, in_store: Quantity = 0, pledged: Quantity = 0, short: Quantity }

pub fn Cover.add(edit self, other: Cover) {
  @needed += other.needed
  @in_store += other.in_store
  @pledged += other.pledged
  @short += other.short
}

// Returns a Cover for each demand.
pub fn Plan.covers(self) -> List<Cover> {
  var covers = List.filled_by(@demands.size, d => Cover {
    needed: @demands[d].amount,
    short: @allocation.short[d],
  })

  for share in @allocation.shares {
    edit cover = covers[share.demand]
    if @supplies[share.supply].is_pledge {
      cover.pledged += share.amount
    } else {
      cover.in_store += share.amount
    }
  }

  covers
}

// What the served meals have left of one supply. Coming meals have `reserved` some of it, and the
// rest is `spare`.
pub data Fate { reserved: Quantity = 0, spare: Quantity }

// Returns a Fate for each supply.
pub fn Plan.fates(self, today: Date) -> List<Fate> {
  var fates = @allocation.spare.map(spare => Fate { spare })
  first_coming_day = today.day_number()
  for share in @allocation.shares {
    if @demands[share.demand].day >= first_coming_day {
      fates[share.supply].reserved += share.amount
    }
  }

  fates
}

// What the served meals would have left of a gift, if it were saved like this under `id`.
pub fn left_of(db: State, id: Str, gift: Gift, today: Date) -> Quantity {
  others = gift_supplies(db, gift.ingredient_id).filter(supply => supply.id != id)

  // Gifts with the same dates are used in the order of their ids. No pledge feeds a served meal.
  supplies = (others + [gift_supply(id, gift)]).sorted_by(supply => supply.id[..])
  current = Plan(supplies, demands_for(db, gift.ingredient_id))
  at = current.supplies.find_where(supply => supply.id == id) else panic("it was just added")
  fate = current.fates(today)[at]
  fate.reserved + fate.spare
}
