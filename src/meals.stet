// Planning meals, which coordinators do.
import calls { Edit, Seen }
import time { Date, TimeOfDay }
import server/backend { Tx, User }
import ../share/amounts { Amount }
import ../share/clock { KitchenTime }
import ./access
import ./dates
import ./ingredients
import ./state { Guests, Need, State, Title }

pub data Line { key ingredient_id: Text, amount: Amount }

pub data Details {
  title: Title,
  date: Date,
  served_at: TimeOfDay,
  guests: Guests?,
  lines: List<Line>,
}

pub data Meal { key id: Text, details: Details }

pub table Repeat | label: Str       | days_apart: Int {
  once           | "Just this once" | 0
  daily          | "Every day"      | 1
  weekly         | "Every week"     | 7
}

pub fn Meal.new(id: Str, saved: state.Meal) -> Meal {
  state.Meal { title, date, served_at, guests, needs, .. } = saved
  lines = needs.map(need => Line { ingredient_id: need.ingredient_id, amount: need.amount })
  Meal { id, details: Details { title, date, served_at, guests, lines } }
}

fn Details.to_save(self, date: Date, series: Str) -> state.Meal {
  claim result.date == date and result.needs.size == @lines.size
  claim every i, need in result.needs {
    need.ingredient_id == @lines[i].ingredient_id and need.amount == @lines[i].amount
  }

  needs = @lines.map(line => Need { ingredient_id: line.ingredient_id, amount: line.amount })
  state.Meal { title: @title, date, served_at: @served_at, guests: @guests, needs, series }
}

pub fn find(db: State, id: Str) -> state.Meal {
  db.meals.get(id) else fail calls.not_found("That meal is no longer planned.")
}

// The meals of one day that have been served, in order.
pub fn served_on(db: State, date: Date, present: KitchenTime) -> List<state.Meal> {
  db.meals
    .all_with_key(it => it.date, date)
    .values()
    .filter(meal => present.has_reached(meal.date, meal.served_at))
    .sorted_by(meal => meal.served_at)
}

export query one(_user: User, db: State, id: Text) -> Meal { Meal(id, find(db, id)) }

// Returns the first meal's id. Each repeat is a meal of its own, which can be changed by itself.
export mutation add(
  edit db: State,
  edit tx: Tx,
  details: Details,
  repeat: Repeat,
  until: Date?,
) -> Text {
  access.permit(tx.role, :plan_meals)
  check_lines(db, details.lines)
  today = db.today(tx.now)
  dates.check_is_coming(details.date, today, "date")
  first_id = tx.new_id()
  db.meals.insert(first_id, details.to_save(details.date, first_id))
  for date in later_dates(details.date, repeat, until, today) {
    invariant every id: Text {
      if db.meals.row(id) is some(meal) and (old db).meals.row(id)?.needs != meal.needs {
        meal.needs.size == details.lines.size
          and every i, need in meal.needs { need.ingredient_id == details.lines[i].ingredient_id }
      }
    }

    dates.check_is_coming(date, today, "until")
    db.meals.insert(tx.new_id(), details.to_save(date, first_id))
  }

  first_id
}

fn later_dates(first: Date, repeat: Repeat, until: Date?, today: Date) -> List<Date> {
  if repeat is :once { return [] }
  last = until else fail calls.invalid("Say when the last one is.", field: "until")
  if last < first {
    fail calls.invalid("The last one can't be before the first.", field: "until")
  }

  dates.check_is_coming(last, today, "until")
  first.through(last)
    .filter(date => date > first and time.days_between(first, date) % repeat.days_apart == 0)
}

// A served meal's amounts may be corrected to what was really cooked, and the store follows.
export mutation update(edit db: State, edit tx: Tx, id: Text, change: Edit<Details>) -> Details {
  access.permit(tx.role, :plan_meals)
  (saved, today) = (find(db, id), db.today(tx.now))
  details = change.over(Meal(id, saved).details)
  check_lines(db, details.lines)
  if details.date != saved.date {
    if saved.date < today {
      fail calls.invalid("This meal's day has passed, so it can't be moved.")
    }

    dates.check_is_coming(details.date, today, "date")
  }

  db.meals.put(id, details.to_save(details.date, saved.series))
  details
}

// A meal, and how many repeats of it come later.
pub data Series { first: Meal, later_count: Int }

pub fn series_from(db: State, id: Str, saved: state.Meal) -> Series {
  Series { first: Meal(id, saved), later_count: later_repeats(db, saved).size }
}

fn later_repeats(db: State, saved: state.Meal) -> List<Text> {
  repeats = db.meals.all_with_key(it => it.series, saved.series).to_list()
  repeats.filter(((_, repeat)) => repeat.date > saved.date).map(((id, _)) => id)
}

export mutation remove(edit db: State, edit tx: Tx, seen: Seen<Series>, with_later: Bool) {
  access.permit(tx.role, :plan_meals)
  id = seen.value.first.id
  saved = db.meals.get(id) else return
  seen.check_unchanged(series_from(db, id, saved))
  today = db.today(tx.now)
  if with_later {
    for later_id in later_repeats(db, saved) { remove_coming(edit db, later_id, today) }
  }

  remove_coming(edit db, id, today)
}

fn remove_coming(edit db: State, id: Str, today: Date) {
  if find(db, id).date < today {
    fail calls.invalid(
      "This meal's day has passed. If it wasn't cooked, take its ingredients off instead."
    )
  }

  db.meals.remove(id)
}

fn check_lines(db: State, lines: [Line]) {
  claim if succeeds {
    every i in 0..lines.size {
      every j in 0..i { lines[i].ingredient_id != lines[j].ingredient_id }
    }
  }

  var listed = Set<Text>()
  for line in lines {
    name = ingredients.find(db, line.ingredient_id).name
    if not listed.add(line.ingredient_id) { fail calls.invalid("{name} is listed twice.") }
  }
}
