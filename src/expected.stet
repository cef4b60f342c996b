// What the records say should be on the shelves at some time, for a count to be set against. All of
// this is for storekeepers.
import time { Date, TimeOfDay }
import server/backend { Now, User }
import ../share/amounts { Quantity }
import ../share/clock { KitchenTime }
import ./access
import ./ingredients { Ingredient }
import ./plan { Plan }
import ./roles { Role }
import ./state { State }
import ./stretches { minute_number }

// All that's expected with one use-by date.
pub data Stock { key use_by: Date, amount: Quantity }

// What the meals of a stretch leave, and hasn't spoiled by the day that it ends.
fn stock_after(past: Plan, day: Date) -> List<Stock> {
  var stock = List<Stock>()
  for at, supply in past.supplies {
    (use_by, amount) = (Date.from_day_number(supply.last_day), past.allocation.spare[at])
    if amount == 0 or use_by < day { continue }

    // A plan has its supplies in the order of their use-by dates.
    if stock.last()?.use_by == use_by {
      stock[stock.size - 1].amount += amount
    } else {
      stock.push(Stock { use_by, amount })
    }
  }

  stock
}

pub data LaterMeal { title: Text, served_at: TimeOfDay }

// `later_meals` are that day's. `is_counted` says that there's a count at that very minute.
pub data Shelf {
  ingredient: Ingredient,
  stock: List<Stock>,
  later_meals: List<LaterMeal>,
  is_counted: Bool,
}

// What the sheet shows beside each ingredient.
export query shelves(user: User, db: State, now: Now, at: KitchenTime) -> List<Shelf> {
  claim if succeeds { user.role >= Role.storekeeper.rank() }

  access.permit(user.role, :keep_store)
  (present, minute) = (db.clock(now), minute_number(at.date.day_number(), at.time))
  later = db.meals
    .all_with_key(it => it.date, at.date)
    .values()
    .filter(meal => minute_number(meal.date.day_number(), meal.served_at) > minute)
    .sorted_by(meal => meal.served_at)
  ingredients.all(db).map(ingredient => Shelf {
    ingredient,
    stock: stock_after(plan.until_each(db, ingredient.id, [minute], present)[0], at.date),
    later_meals: later
      .filter(meal => meal.needs.any(need => need.ingredient_id == ingredient.id))
      .map(meal => LaterMeal { title: meal.title, served_at: meal.served_at }),
    is_counted: stretches.marks_of(db, ingredient.id).any(mark => mark.minute == minute),
  })
}

// `found` is what was counted, whatever has been written off since.
pub data PastCount { key id: Text, at: KitchenTime, expected: Quantity, found: Quantity }

// Lists an ingredient's counts, latest first.
export query past_counts(user: User, db: State, now: Now, ingredient_id: Text) -> List<PastCount> {
  claim if succeeds { user.role >= Role.storekeeper.rank() }

  access.permit(user.role, :keep_store)
  marks = stretches.marks_of(db, ingredient_id).sorted_by(mark => -mark.minute)
  plans = plan.until_each(db, ingredient_id, marks.map(mark => mark.minute), db.clock(now))
  List.filled_by(marks.size, at => {
    count = db.counts.get(marks[at].id) else panic("the index lists it")
    PastCount {
      id: marks[at].id,
      at: count.at(),
      expected: stock_after(plans[at], count.date).sum(it => it.amount),
      found: count.lines.sum(line => Quantity(line.amount)),
    }
  })
}
