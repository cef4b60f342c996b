// What the kitchen still needs, earliest first. Everyone sees the same list, and nothing in it says
// who has given or pledged.
import time { Date, TimeOfDay }
import server/backend { Now, User }
import ../share/amounts { Quantity }
import ../share/clock { KitchenTime }
import ../share/horizons { Horizon }
import ./covers { Cover, covers_of }
import ./definitions
import ./ingredients { Ingredient }
import ./meals
import ./plan { Plan }
import ./state { State }

// An amount of one ingredient, for one meal.
pub data MealAmount {
  key meal_id: Text,
  title: Text,
  date: Date,
  served_at: TimeOfDay,
  amount: Quantity,
}

// `total` and `gaps` are for the coming meals up to the horizon. `later_gap` is the day of the
// first gap after that.
pub data Need { ingredient: Ingredient, total: Cover, gaps: List<MealAmount>, later_gap: Date? }

fn Need.first_gap_at(self) -> (Date, TimeOfDay) { (@gaps[0].date, @gaps[0].served_at) }

// Whether each gap has its meal's day and time, and they're in that order.
spec fn are_in_meal_order(db: State, gaps: [MealAmount]) -> Bool {
  every i, gap in gaps {
    db.meals.row(gap.meal_id) is some(meal)
      and (gap.date, gap.served_at) == (meal.date, meal.served_at)
      and every j in 0..i {
        (gaps[j].date, gaps[j].served_at) <= (gap.date, gap.served_at)
      }
  }
}

// Each ingredient is in one of the two lists.
pub data Board { short: List<Need>, enough: List<Need>, meal_count: Int }

// No ingredient is above one that runs short at an earlier meal than it does.
spec fn is_earliest_first(db: State, short: [Need]) -> Bool {
  every below in 0..short.size {
    every above in 0..below {
      short[above].gaps.first() is some(first) and every gap in short[below].gaps {
        definitions.is_no_later(db, first.meal_id, gap.meal_id)
      }
    }
  }
}

export query board(_user: User, db: State, now: Now, horizon: Horizon) -> Board {
  claim if succeeds { is_earliest_first(db, result.short) }

  present = db.clock(now)
  listed = ingredients.all(db)
  board_of(db, listed, plan.for_each(db, listed, present), present, horizon)
}

fn board_of(
  db: State,
  listed: [Ingredient],
  plans: [Plan],
  present: KitchenTime,
  horizon: Horizon,
) -> Board {
  proved require plans.size == listed.size and every at, current in plans {
    every demand in current.demands { definitions.is_meal(db, listed[at].id, present, demand) }
  }

  claim if succeeds { is_earliest_first(db, result.short) }

  last_day =
    present.date.plus_days(horizon.days - 1) else panic("that's nowhere near the year 9999")
  var every_need = List<Need>()
  for at, current in plans {
    invariant every need in every_need { are_in_meal_order(db, need.gaps) }

    every_need.push(need_of(db, listed[at], current, present, last_day))
  }

  short = every_need.filter(need => not need.gaps.is_empty()).sorted_by(need => need.first_gap_at())
  prove every need in short {
    not need.gaps.is_empty() and are_in_meal_order(db, need.gaps)
  }

  prove every below in 0..short.size {
    every above in 0..below { short[above].first_gap_at() <= short[below].first_gap_at() }
  }

  Board {
    short,
    enough: every_need.filter(need => need.gaps.is_empty()),
    meal_count: count_coming(db, present, last_day),
  }
}

fn count_coming(db: State, present: KitchenTime, last_day: Date) -> Int {
  db.meals.all_by(it => it.date).from(present.date).through(last_day).count()
    - meals.served_on(db, present.date, present).size
}

fn need_of(
  db: State,
  ingredient: Ingredient,
  current: Plan,
  present: KitchenTime,
  last_day: Date,
) -> Need {
  proved require every demand in current.demands {
    definitions.is_meal(db, ingredient.id, present, demand)
  }

  claim if succeeds {
    result.total.in_store + result.total.pledged + result.total.short == result.total.needed
  }

  // The gaps that are listed are all that's short, and none is for a meal that has been served.
  claim if succeeds {
    result.gaps.sum(gap => gap.amount.units) == result.total.short.units
  }

  claim if succeeds {
    every gap in result.gaps { gap.amount > 0 and present.date <= gap.date <= last_day }
  }

  claim if succeeds {
    every gap in result.gaps { not definitions.is_served(db, gap.meal_id, present) }
  }

  claim if succeeds { are_in_meal_order(db, result.gaps) }

  // No coming meal's gap is left out.
  claim if succeeds {
    every d, demand in current.demands {
      if not demand.is_served
          and demand.day <= last_day.day_number()
          and current.allocation.short[d] > 0 {
        any gap in result.gaps {
          gap.meal_id == demand.meal_id and gap.amount == current.allocation.short[d]
        }
      }
    }
  }

  var need = Need { ingredient, total: Cover { needed: 0, short: 0 }, gaps: [], later_gap: none }
  for d, cover in covers_of(current) {
    invariant every gap in need.gaps {
      d > 0
        and (gap.date.day_number(), gap.served_at)
          <= (current.demands[d - 1].day, current.demands[d - 1].served_at)
    }

    invariant are_in_meal_order(db, need.gaps)

    demand = current.demands[d]
    if demand.is_served { continue }
    date = Date.from_day_number(demand.day)
    if date <= last_day {
      need.total.add(cover)
      if cover.short > 0 { need.gaps.push(MealAmount(db, demand.meal_id, cover.short)) }
    } else if cover.short > 0 {
      need.later_gap = date
      break
    }
  }

  need
}

pub fn MealAmount.new(db: State, meal_id: Str, amount: Quantity) -> MealAmount {
  meal = meals.find(db, meal_id)
  MealAmount { meal_id, title: meal.title, date: meal.date, served_at: meal.served_at, amount }
}
