// Shares out one ingredient's supplies among the meals that need it. This file reads no saved row,
// and knows nothing of the clock or who gave what.
import time { DayNumber, TimeOfDay }
import ../share/amounts { Portion }
import ./food { Part }

// A supply is a pledge that's awaited, or some food that's in the store.
pub type Origin = pledge(id: Text) | store(Part)

// Something that meals can use from `first_time` on `first_day`, to the end of `last_day`.
pub data Supply {
  origin: Origin,
  amount: Portion,
  first_day: DayNumber,
  first_time: TimeOfDay,
  last_day: DayNumber,
  lapse: Lapse? = none,
}

pub fn Supply.is_pledge(self) -> Bool { @origin is :pledge(_) }

// The time from the end of frozen food's old date, `after_day`, up to and including when the
// freezing was entered. The food is no use to a meal in between. A freezing is refused if there is
// one, but a meal can be recorded or moved there later, or the old date can be moved back. Earlier
// releases let such freezings in too.
pub data Lapse { after_day: DayNumber, until_day: DayNumber, until_time: TimeOfDay }

pub data Demand {
  meal_id: Text,
  amount: Portion,
  day: DayNumber,
  served_at: TimeOfDay,
  is_served: Bool,
}

// What one meal is given of one supply. Both are named by their positions.
pub data Share { supply: Size, demand: Size, amount: Portion }

// `spare` has what's left of each supply, and `short` has what each demand still lacks.
pub data Allocation { shares: List<Share>, spare: List<Portion>, short: List<Portion> }

spec fn can_feed(supply: Supply, demand: Demand) -> Bool {
  supply.first_day <= demand.day <= supply.last_day
    and (supply.first_day < demand.day or supply.first_time <= demand.served_at)
    and not (supply.origin is :pledge(_) and demand.is_served)
    and (supply.lapse is not some(lapse)
      or demand.day <= lapse.after_day
      or lapse.until_day < demand.day
      or (lapse.until_day == demand.day and lapse.until_time < demand.served_at))
}

pub spec fn taken_from(shares: [Share], supply: Int) -> Int {
  shares.sum(share => if share.supply == supply { share.amount.units } else { 0 })
}

pub spec fn given_to(shares: [Share], demand: Int) -> Int {
  shares.sum(share => if share.demand == demand { share.amount.units } else { 0 })
}

// Whether all of a supply has gone to this demand and the ones before it.
spec fn is_spent_by(shares: [Share], spare: [Portion], supply: Int, demand: Int) -> Bool {
  0 <= supply < spare.size
    and spare[supply] == 0
    and every share in shares { share.supply != supply or share.demand <= demand }
}

// A meal takes from a supply only once all that it could use of those before it is gone.
spec fn is_in_spoiling_order(
  supplies: [Supply],
  demands: [Demand],
  shares: [Share],
  spare: [Portion],
) -> Bool {
  every share in shares {
    every s in 0..min(share.supply, supplies.size) {
      if share.demand < demands.size and can_feed(supplies[s], demands[share.demand]) {
        is_spent_by(shares, spare, s, share.demand)
      }
    }
  }
}

// Nobody is asked to buy for a meal while food that it could use is spare, or is being kept for a
// later meal.
spec fn has_real_gaps(
  supplies: [Supply],
  demands: [Demand],
  shares: [Share],
  spare: [Portion],
  short: [Portion],
) -> Bool {
  every d in 0..min(short.size, demands.size) {
    every s in 0..supplies.size {
      if short[d] > 0 and can_feed(supplies[s], demands[d]) { is_spent_by(shares, spare, s, d) }
    }
  }
}

// All that `allocate` claims, for a type that keeps its answer.
pub spec fn Allocation.is_right_for(self, supplies: [Supply], demands: [Demand]) -> Bool {
  @spare.size == supplies.size
    and @short.size == demands.size
    and every share in @shares {
      share.supply < supplies.size
        and share.demand < demands.size
        and can_feed(supplies[share.supply], demands[share.demand])
    }
    and every s in 0..supplies.size {
      taken_from(@shares, s) + @spare[s].units == supplies[s].amount.units
    }
    and every d in 0..demands.size {
      given_to(@shares, d) + @short[d].units == demands[d].amount.units
    }
    and is_in_spoiling_order(supplies, demands, @shares, @spare)
    and has_real_gaps(supplies, demands, @shares, @spare, @short)
}

// A pledge is for a day and not a time, so it could still come before any meal that isn't served.
fn Supply.is_too_late_for(self, demand: Demand) -> Bool {
  (@first_day, @first_time) > (demand.day, demand.served_at) or (@is_pledge() and demand.is_served)
}

fn Supply.has_lapsed_for(self, demand: Demand) -> Bool {
  @lapse is some(lapse)
    and lapse.after_day < demand.day
    and (demand.day, demand.served_at) <= (lapse.until_day, lapse.until_time)
}

// Serves the demands in order, each from the supplies that will spoil soonest.
pub fn allocate(supplies: [Supply], demands: [Demand]) -> Allocation {
  proved require every i in 0..supplies.size {
    every j in 0..i { supplies[j].last_day <= supplies[i].last_day }
  }

  proved require every i in 0..demands.size {
    every j in 0..i { demands[j].day <= demands[i].day }
  }

  claim result.spare.size == supplies.size and result.short.size == demands.size

  // A supply counts only toward meals between its arrival and the end of its last day, and a pledge
  // only toward those that are still to be served.
  claim every share in result.shares {
    share.supply < supplies.size
      and share.demand < demands.size
      and share.amount > 0
      and can_feed(supplies[share.supply], demands[share.demand])
  }

  // Nothing is counted twice or lost, and no meal is given more than it needs.
  claim every s in 0..supplies.size {
    taken_from(result.shares, s) + result.spare[s].units == supplies[s].amount.units
  }

  claim every d in 0..demands.size {
    given_to(result.shares, d) + result.short[d].units == demands[d].amount.units
  }

  claim is_in_spoiling_order(supplies, demands, result.shares, result.spare)
  claim has_real_gaps(supplies, demands, result.shares, result.spare, result.short)

  var shares = List<Share>(), short = List<Portion>()
  var spare: List<Portion> = supplies.map(supply => supply.amount)
  for d, demand in demands {
    invariant every share in shares { share.demand < d and share.supply < supplies.size }
    invariant is_in_spoiling_order(supplies, demands, shares, spare)

    var needed: Portion = demand.amount
    first_fresh = supplies.partition_point(supply => supply.last_day < demand.day)
    for s in first_fresh..supplies.size {
      // The meal only gets as far as this supply by emptying each usable one before it.
      invariant every sooner in 0..s {
        if needed > 0 and can_feed(supplies[sooner], demand) { spare[sooner] == 0 }
      }

      if needed == 0 { break }
      if spare[s] == 0 or supplies[s].is_too_late_for(demand) { continue }
      if supplies[s].has_lapsed_for(demand) { continue }
      amount = min(needed, spare[s])
      shares.push(Share { supply: s, demand: d, amount })
      spare[s] -= amount
      needed -= amount
    }

    short.push(needed)
  }

  Allocation { shares, spare, short }
}
