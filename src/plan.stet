// Works out, from the saved meals, gifts, counts and pledges, where one ingredient goes.
//
// No plan is saved, and no running balance. Each is worked out afresh from a count on, or from the
// first meal, so the meals that have been served take their share before the coming ones do, and a
// record that's corrected late leaves nothing out of step. covers.stet and leftovers.stet read the
// result.
import ../share/clock { KitchenTime }
import ./allocation { Allocation, Demand, Supply }
import ./definitions { is_pledged }
import ./ingredients { Ingredient }
import ./plan_inputs
import ./state { State }
import ./stretches { Mark, MinuteNumber, Stretch }

pub type Plan {
  pub readonly supplies: List<Supply>,
  pub readonly demands: List<Demand>,
  pub readonly allocation: Allocation,
}
  claim @allocation.is_right_for(@supplies, @demands)

  // What spoils soonest comes first, and on the same day, what's in the store.
  claim every i in 0..@supplies.size {
    every j in 0..i {
      (@supplies[j].last_day, is_pledged(@supplies[j]))
        <= (@supplies[i].last_day, is_pledged(@supplies[i]))
    }
  }

  claim every i in 0..@demands.size {
    every j in 0..i {
      (@demands[j].day, @demands[j].served_at) <= (@demands[i].day, @demands[i].served_at)
    }
  }

// Whether a plan has just what it should of the stretch that runs up to `end`, pledges aside.
spec fn Plan.is_of_stretch(
  self,
  db: State,
  ingredient_id: Str,
  end: Int?,
  present: KitchenTime,
) -> Bool {
  // Each line of the count that opens it is there once, and each gift that came since.
  definitions.has_the_count(db, ingredient_id, end, @supplies)
    and definitions.has_the_gifts(db, ingredient_id, end, @supplies)
    and definitions.repeats_no_supply(@supplies)
    // So is each meal since, whether or not it has been served.
    and definitions.has_the_meals(db, ingredient_id, end, @demands)
    and every demand in @demands { definitions.is_meal(db, ingredient_id, present, demand) }
    and definitions.repeats_no_meal(@demands)
}

// No meal has food that came or was counted after it, or that a count has replaced, and no served
// meal has a pledge.
spec fn Plan.feeds_in_time(self, db: State, present: KitchenTime) -> Bool {
  every share in @allocation.shares {
    definitions.is_in_time(db, present, @supplies[share.supply], @demands[share.demand].meal_id)
  }
}

// The plan from the ingredient's latest count on.
pub fn for_ingredient(db: State, ingredient_id: Str, present: KitchenTime) -> Plan {
  claim if succeeds { result.is_of_stretch(db, ingredient_id, none, present) }
  claim if succeeds { result.feeds_in_time(db, present) }

  // Each awaited pledge of this ingredient is there too, whatever has been counted, and no other.
  // So the kitchen never relies on one that should have come by now.
  claim if succeeds {
    every supply in result.supplies {
      not is_pledged(supply) or definitions.is_pledge(db, ingredient_id, present.date, supply)
    }
  }

  claim if succeeds {
    definitions.has_every_pledge(db, ingredient_id, present.date, result.supplies)
  }

  claim if succeeds { definitions.repeats_no_pledge(result.supplies) }

  claim succeeds == (db.ingredients.row(ingredient_id) is not none)

  pledged = plan_inputs.pledge_supplies(db, ingredient_id, present.date)
  Records(db, ingredient_id, present).plan_until(db, none, pledged)
}

// Returns a plan for each ingredient.
pub fn for_each(db: State, listed: [Ingredient], present: KitchenTime) -> List<Plan> {
  listed.map(it => for_ingredient(db, it.id, present) catch _ { panic("it's listed") })
}

// Returns a plan for the stretch that runs up to each of `ends`. These have no pledges, which never
// feed a meal that's over.
pub fn until_each(
  db: State,
  ingredient_id: Str,
  ends: [MinuteNumber],
  present: KitchenTime,
) -> List<Plan> {
  claim result.size == ends.size
  claim every at, past in result {
    past.is_of_stretch(db, ingredient_id, ends[at], present)
      and past.feeds_in_time(db, present)
      and every supply in past.supplies { not is_pledged(supply) }
  }

  if ends.is_empty() { return [] }
  records = Records(db, ingredient_id, present)
  ends.map(end => records.plan_until(db, end, []))
}

// All of one ingredient's counts, gifts and meals, which are read once for any number of plans.
data Records {
  ingredient_id: Text,
  present: KitchenTime,
  marks: List<Mark>,
  gifts: List<Supply>,
  demands: List<Demand>,
}

spec fn Records.are_all_of(self, db: State) -> Bool {
  (ingredient_id, present) = (@ingredient_id, @present)
  stretches.are_marks_of(db, ingredient_id, @marks)
    and every gift in @gifts { definitions.is_gift(db, ingredient_id, gift) }
    and definitions.has_every_gift(db, ingredient_id, @gifts)
    and definitions.repeats_no_supply(@gifts)
    and every demand in @demands { definitions.is_meal(db, ingredient_id, present, demand) }
    and definitions.has_every_meal(db, ingredient_id, @demands)
    and definitions.repeats_no_meal(@demands)
}

fn Records.new(db: State, ingredient_id: Str, present: KitchenTime) -> Records {
  claim result.are_all_of(db)
    and result.ingredient_id == ingredient_id
    and result.present == present

  Records {
    ingredient_id,
    present,
    marks: stretches.marks_of(db, ingredient_id),
    gifts: plan_inputs.gift_supplies(db, ingredient_id),
    demands: plan_inputs.demands_for(db, ingredient_id, present),
  }
}

fn Records.plan_until(self, db: State, end: MinuteNumber?, pledged: [Supply]) -> Plan {
  proved require @are_all_of(db)
  proved require definitions.repeats_no_supply(pledged)
    and every supply in pledged { is_pledged(supply) }
  claim result.is_of_stretch(db, @ingredient_id, end, @present)
  claim every supply in result.supplies { not is_pledged(supply) or pledged.has(supply) }
  claim every supply in pledged { result.supplies.has(supply) }

  stretch = Stretch(@marks, end)
  proof stretches.is_as_counted(db, @ingredient_id, @marks, stretch)
  counted = plan_inputs.opening_supplies(db, stretch)
  prove definitions.has_the_count(db, @ingredient_id, end, counted)
  shared = plan_of(stretch, @gifts, @demands, counted + pledged)
  prove definitions.has_the_count(db, @ingredient_id, end, shared.supplies)
  prove definitions.has_the_gifts(db, @ingredient_id, end, shared.supplies)
  prove definitions.has_the_meals(db, @ingredient_id, end, shared.demands)
  prove definitions.repeats_no_supply(shared.supplies)
  prove definitions.repeats_no_meal(shared.demands)
  shared
}

// Takes just the stretch's part of the gifts and the demands.
pub fn plan_of(
  stretch: Stretch,
  gifts: [Supply],
  demands: [Demand],
  besides_gifts: [Supply],
) -> Plan {
  claim every supply in result.supplies {
    besides_gifts.has(supply)
      or (gifts.has(supply) and stretch.holds(supply.first_day, supply.first_time))
  }

  claim every supply in besides_gifts { result.supplies.has(supply) }
  claim every gift in gifts {
    result.supplies.has(gift) or not stretch.holds(gift.first_day, gift.first_time)
  }

  claim every demand in result.demands {
    demands.has(demand) and stretch.holds(demand.day, demand.served_at)
  }

  claim every demand in demands {
    result.demands.has(demand) or not stretch.holds(demand.day, demand.served_at)
  }

  claim if definitions.repeats_no_supply(gifts + besides_gifts) {
    definitions.repeats_no_supply(result.supplies)
  }

  claim if definitions.repeats_no_meal(demands) { definitions.repeats_no_meal(result.demands) }

  Plan(
    gifts.filter(gift => stretch.holds(gift.first_day, gift.first_time)) + besides_gifts,
    demands.filter(demand => stretch.holds(demand.day, demand.served_at)),
  )
}

pub fn Plan.new(take supplies: List<Supply>, take demands: List<Demand>) -> Plan {
  claim is_permutation(result.supplies, old supplies)
    and is_permutation(result.demands, old demands)

  supplies.sort_by(
    supply => (supply.last_day, supply.is_pledge(), supply.first_day, supply.first_time)
  )
  demands.sort_by(demand => (demand.day, demand.served_at))
  Plan { allocation: allocation.allocate(supplies, demands), supplies, demands }
}
