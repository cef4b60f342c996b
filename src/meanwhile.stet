// What has happened to a sheet's ingredients since its minute. The app can't know whether the
// shelves were looked at before those things or after, so it asks.
import codec
import sha256
import time { Date, TimeOfDay }
import ../share/amounts { Amount }
import ../share/clock { KitchenTime }
import ./definitions
import ./ingredients { Ingredient }
import ./rows
import ./state { Count, Freezing, Meal, State }
import ./stretches { MinuteNumber, minute_number }

pub data FoodAmount { ingredient: Ingredient, amount: Amount, use_by: Date }
pub type Happening = gift(FoodAmount) | meal(title: Text) | freezing(FoodAmount)
pub data Event { key id: Text, at: KitchenTime, what: Happening }

// An answer repeats the `stamp`, which stands for just these events, however many there are.
pub data Question { events: List<Event>, stamp: Text }

// Returns none if there's nothing to ask. The events are in the order that they happened.
pub fn question_for(
  db: State,
  ingredient_ids: [Text],
  minute: MinuteNumber,
  present: KitchenTime,
) -> Question? {
  claim if succeeds {
    (result is none)
      == every id in ingredient_ids { definitions.is_still_since(db, id, minute, present) }
  }

  var events = List<Event>()
  distinct_ids = Set.of(ingredient_ids)
  for id in distinct_ids {
    invariant events.is_empty() == every done in ingredient_ids {
      _rest.has(done) or definitions.is_still_since(db, done, minute, present)
    }

    ingredient = Ingredient(id, ingredients.find(db, id))
    events.append(of_gifts(db, ingredient, minute))
    events.append(of_lines(db, ingredient, minute))
    events.append(of_meals(db, id, minute, present))
  }

  if events.is_empty() { return none }

  // A meal may need several of the ingredients.
  listed = Map.of(events, it => (it.id, it)).values().sorted_by(it => (it.at, it.id[..]))
  Question { stamp: codec.hex(sha256.sha256(listed.map(it => it.id).join(" "))), events: listed }
}

fn is_after(date: Date, time: TimeOfDay, minute: MinuteNumber) -> Bool {
  minute_number(date.day_number(), time) > minute
}

fn of_freezings(
  ingredient: Ingredient,
  freezings: [Freezing],
  minute: MinuteNumber,
) -> List<Event> {
  claim result.is_empty() == definitions.were_frozen_by(freezings, minute)

  freezings.filter(it => is_after(it.entered.date, it.entered.time, minute)).map(it => Event {
    id: it.id,
    at: it.entered,
    what: :freezing(FoodAmount { ingredient, amount: it.amount, use_by: it.use_by }),
  })
}

// The gifts that have arrived, and what has been frozen of any gift.
fn of_gifts(db: State, ingredient: Ingredient, minute: MinuteNumber) -> List<Event> {
  claim result.is_empty() == definitions.has_no_gift_since(db, ingredient.id, minute)

  gifts = rows.gifts_of(db, ingredient.id)
  var events = List<Event>()
  for at, (id, gift) in gifts {
    invariant events.is_empty() == every (_, done) in gifts[..at] {
      definitions.minute_of(done.arrived, done.arrived_at) <= minute
        and definitions.were_frozen_by(done.freezings, minute)
    }

    if is_after(gift.arrived, gift.arrived_at, minute) {
      events.push(Event {
        id,
        at: KitchenTime { date: gift.arrived, time: gift.arrived_at },
        what: :gift(FoodAmount { ingredient, amount: gift.amount, use_by: gift.use_by }),
      })
    }

    events.append(of_freezings(ingredient, gift.freezings, minute))
  }

  events
}

// What has been frozen of any count's lines.
fn of_lines(db: State, ingredient: Ingredient, minute: MinuteNumber) -> List<Event> {
  claim result.is_empty() == definitions.has_no_line_frozen_since(db, ingredient.id, minute)

  ids = rows.counts_of(db, ingredient.id)
  var events = List<Event>()
  for at, id in ids {
    invariant events.is_empty() == every done in ids[..at] {
      db.counts.row(done) is some(count)
        and every line in count.lines { definitions.were_frozen_by(line.freezings, minute) }
    }

    events.append(
      db.counts.read(id, count => of_count(ingredient, count, minute))
        else panic("the index lists it")
    )
  }

  events
}

fn of_count(ingredient: Ingredient, count: Count, minute: MinuteNumber) -> List<Event> {
  claim result.is_empty()
    == every line in count.lines { definitions.were_frozen_by(line.freezings, minute) }

  var events = List<Event>()
  for line in count.lines {
    events.append(of_freezings(ingredient, line.freezings, minute))
  }

  events
}

fn of_meals(
  db: State,
  ingredient_id: Str,
  minute: MinuteNumber,
  present: KitchenTime,
) -> List<Event> {
  claim result.is_empty() == definitions.has_no_meal_since(db, ingredient_id, minute, present)

  ids = rows.meals_with(db, ingredient_id)
  var events = List<Event>()
  for at, id in ids {
    invariant events.is_empty() == every done in ids[..at] {
      db.meals.row(done) is some(meal)
        and (definitions.minute_of(meal.date, meal.served_at) <= minute
          or not definitions.is_served(db, done, present))
    }

    found =
      db.meals.read(id, meal => of_meal(id, meal, minute, present)) else panic("the index lists it")
    events.push(found else continue)
  }

  events
}

fn of_meal(id: Str, meal: Meal, minute: MinuteNumber, present: KitchenTime) -> Event? {
  at = KitchenTime { date: meal.date, time: meal.served_at }
  if at > present or not is_after(at.date, at.time, minute) { return none }
  Event { id, at, what: :meal(meal.title) }
}
