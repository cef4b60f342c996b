// The meals as everyone sees them, with how much of each ingredient is covered.
import calls
import time { Date }
import server/backend { Now, User }
import ../share/amounts { Quantity }
import ../share/clock { KitchenTime }
import ./access
import ./covers { Cover, covers_of }
import ./ingredients { Ingredient }
import ./meals { Meal, Series }
import ./plan { Plan }
import ./roles { Role }
import ./state { State }
import ./stretches

pub data CoveredLine { ingredient: Ingredient, cover: Cover }
pub data CoveredMeal { meal: Meal, is_served: Bool, lines: List<CoveredLine> }

pub data Period {
  first_day: Date,
  last_day: Date,
  meals: List<CoveredMeal>,
  has_earlier: Bool,
  has_later: Bool,
}

const days_in_period = 28

// Period 0 is the four weeks that begin today, 1 is the next four, and -1 is the last four.
export query period(_user: User, db: State, now: Now, number: i16) -> Period {
  present = db.clock(now)
  (bare, listed) = period_of(db, present.date, number)
  Period { ..bare, meals: with_covers(db, listed, present) }
}

// Returns the period's meals apart from it, since they have no covers yet.
fn period_of(db: State, today: Date, number: i16) -> (Period, List<Meal>) {
  first_day = today.plus_days(Int(number) * days_in_period) else fail calls.not_found()
  last_day = first_day.plus_days(days_in_period - 1) else fail calls.not_found()
  var found = db.meals
    .all_by(it => it.date)
    .from(first_day)
    .through(last_day)
    .map(row => Meal(row.key(), row.value()))
  found.sort_by(meal => (meal.details.date, meal.details.served_at))
  bare = Period {
    first_day,
    last_day,
    meals: [],
    has_earlier: db.meals.all_by(it => it.date).before(first_day).limit(1).count() > 0,
    has_later: db.meals.all_by(it => it.date).after(last_day).limit(1).count() > 0,
  }

  (bare, found)
}

// Each ingredient's plan is worked out once, however many of the meals use it.
fn with_covers(db: State, listed: [Meal], present: KitchenTime) -> List<CoveredMeal> {
  used = used_by(db, listed)
  cover_each(db, listed, used, plan.for_each(db, used, present), present)
}

fn used_by(db: State, listed: [Meal]) -> List<Ingredient> {
  used = Set.of(listed.flat_map(meal => meal.details.lines.map(line => line.ingredient_id)))
  ingredients.all(db).filter(ingredient => used.has(ingredient.id))
}

fn cover_each(
  db: State,
  listed: [Meal],
  used: [Ingredient],
  plans: [Plan],
  present: KitchenTime,
) -> List<CoveredMeal> {
  var by_id = Map.of(listed, meal => {
    is_served = present.has_reached(meal.details.date, meal.details.served_at)
    (meal.id, CoveredMeal { meal, is_served, lines: [] })
  })

  for at, current in plans {
    add_covers(edit by_id, used[at], current)
    for past in past_plans(db, listed, used[at].id, present) {
      add_covers(edit by_id, used[at], past)
    }
  }

  by_id.values()
}

fn add_covers(edit by_id: Map<Text, CoveredMeal>, ingredient: Ingredient, shared: Plan) {
  for d, cover in covers_of(shared) {
    if edit by_id.get(shared.demands[d].meal_id) is some(covered) {
      covered.lines.push(CoveredLine { ingredient, cover })
    }
  }
}

// The plans for those of the meals that were served before a count of this ingredient.
fn past_plans(db: State, listed: [Meal], ingredient_id: Str, present: KitchenTime) -> List<Plan> {
  marks = stretches.marks_of(db, ingredient_id)
  var ends = List<stretches.MinuteNumber>()
  for meal in listed {
    count = stretches.next_count(marks, meal.details.date, meal.details.served_at) else continue
    if not ends.has(count.minute) { ends.push(count.minute) }
  }

  plan.until_each(db, ingredient_id, ends, present)
}

// Tells the cooks which gift to take from the shelf. It doesn't say whose that was.
pub data Pick {
  ingredient_id: Text,
  amount: Quantity,
  is_pledge: Bool,
  arrives: Date,
  use_by: Date,
}

// `picks` is empty for a member.
pub data MealSheet { covered: CoveredMeal, series: Series, picks: List<Pick> }

export query sheet(user: User, db: State, now: Now, id: Text) -> MealSheet {
  claim if succeeds {
    result.picks.is_empty() or user.role >= Role.storekeeper.rank()
  }

  (series, present) = (find_series(db, id), db.clock(now))
  picks: List<Pick> = if access.may(user.role, :keep_store) {
    picks_of(db, series.first, present)
  } else {
    []
  }

  MealSheet { covered: with_covers(db, [series.first], present)[0], series, picks }
}

fn find_series(db: State, id: Str) -> Series { meals.series_from(db, id, meals.find(db, id)) }

fn picks_of(db: State, meal: Meal, present: KitchenTime) -> List<Pick> {
  meal.details.lines.flat_map(line => picks_for(db, meal, line.ingredient_id, present))
}

fn picks_for(db: State, meal: Meal, ingredient_id: Str, present: KitchenTime) -> List<Pick> {
  var past = past_plans(db, [meal], ingredient_id, present)
  current = past.pop() else plan.for_ingredient(db, ingredient_id, present)
  current.allocation.shares
    .filter(share => current.demands[share.demand].meal_id == meal.id)
    .map(share => {
      supply = current.supplies[share.supply]
      Pick {
        ingredient_id,
        amount: share.amount,
        is_pledge: supply.is_pledge(),
        arrives: Date.from_day_number(supply.first_day),
        use_by: Date.from_day_number(supply.last_day),
      }
    })
}
