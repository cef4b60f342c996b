// What the scenes share. Each begins on Monday, March 1, 2027.
import calls { Edit, Seen }
import test_tabs { BrowserTab, css }
import time { Date, TimeOfDay }
import server/scenarios { TestClient, wait }
import ../share/amounts { Amount, Quantity, number_text }
import ../share/clock { Minute, midnight }
import ./account { signed_in }
import ./counts { Answer, Entry, Line, Sheet }
import ./gifts { Arrival }
import ./ingredients
import ./kitchen
import ./lots { Lot }
import ./meals
import ./needs
import ./pledges { Terms }
import ./state { Title }

// ## Dates and times

pub fn march(day: Int) -> Date { Date.of(2027, 3, day) else panic("March has no such day") }

pub const last_sunday = Date.of(2027, 2, 28) else never
pub const end_of_april = Date.of(2027, 4, 30) else never
pub const end_of_may = Date.of(2027, 5, 31) else never

pub fn hour(number: Int, minutes: Int = 0) -> Minute {
  TimeOfDay.of(number, minutes, 0) else panic("no such hour")
}

// ## Kitchens

// A kitchen with two ingredients, by their ids: atta keeps for 90 days, and milk for 3.
pub data TestKitchen { admin: TestClient, atta: Text, milk: Text }

pub fn open_kitchen() -> TestKitchen {
  admin = signed_in("admin")
  atta = admin.send(Server.ingredients.add(ingredients.Details {
    name: "Atta",
    unit: :kilograms,
    keeps_days: 90,
  }))

  milk = admin.send(Server.ingredients.add(ingredients.Details {
    name: "Milk",
    unit: :liters,
    keeps_days: 3,
  }))

  TestKitchen { admin, atta, milk }
}

// Tuesday's lunch needs 8 L of milk, and Friday's 10 L.
pub fn with_milk_lunches() -> TestKitchen {
  kitchen = open_kitchen()
  _ = kitchen.plan("Tuesday's lunch", 2, [(kitchen.milk, 8)])
  _ = kitchen.plan("Friday's lunch", 5, [(kitchen.milk, 10)])
  kitchen
}

// For those lunches, 20 L came on Sunday, or was counted then. It's to be used by March 3.
pub fn with_milk(is_counted: Bool = false) -> TestKitchen {
  kitchen = with_milk_lunches()
  if is_counted {
    entries = [found(kitchen.milk, [(20, march(3))])]
    kitchen.admin.send(Server.counts.save(Sheet { date: last_sunday, time: hour(10), entries }))
  } else {
    kitchen.admin.send(
      Server.gifts.record(kitchen.milk, arrival(20, last_sunday, march(3), hour(10)))
    )
  }

  kitchen
}

// Waits until the kitchen's clock shows this time today.
pub fn TestKitchen.wait_until(self, hours: Int, minutes: Int = 0) {
  shown = @admin.send(Server.kitchen.present()).time
  wait(1h * (hours - shown.hour) + 1m * (minutes - shown.minute))
}

// ## Meals

// Monday's and Tuesday's lunches each need 10 kg of atta. Returns the id of Monday's.
pub fn TestKitchen.plan_two_lunches(self) -> Text {
  _ = @plan("Tuesday's lunch", 2, [(@atta, 10)])
  @plan("Monday's lunch", 1, [(@atta, 10)])
}

pub fn lunch(title: Title, day: Int, needs: [(Text, Amount)]) -> meals.Details {
  lines = needs.map(((ingredient_id, amount)) => meals.Line { ingredient_id, amount })
  meals.Details { title, date: march(day), served_at: hour(12), guests: none, lines }
}

// What someone sees of a meal that has no later repeats.
pub fn alone(meal: meals.Meal) -> Seen<meals.Series> {
  Seen.of(meals.Series { first: meal, later_count: 0 })
}

// Returns the meal's id.
pub fn TestKitchen.plan(self, title: Title, day: Int, needs: [(Text, Amount)]) -> Text {
  @admin.send(Server.meals.add(lunch(title, day, needs), :once, none))
}

// ## Gifts, counts and pledges

pub fn arrival(
  amount: Amount,
  arrived: Date = march(1),
  use_by: Date = march(31),
  at: Minute = midnight,
) -> Arrival {
  Arrival { amount, arrived, arrived_at: at, use_by }
}

// `arrived` and `use_by` are days of March, and `at` is an hour.
pub fn TestKitchen.give(
  self,
  ingredient_id: Str,
  amount: Amount,
  arrived: Int = 1,
  use_by: Int = 31,
  at: Int = 0,
) {
  @admin.send(
    Server.gifts.record(ingredient_id, arrival(amount, march(arrived), march(use_by), hour(at)))
  )
}

pub fn correct_gift(keeper: TestClient, seen: Seen<Lot>, change: fn(edit gifts.Record)) {
  was = gifts.Record { arrival: seen.value.arrival, written_off: seen.value.written_off }
  var now = copy was
  change(edit now)
  _ = keeper.send(Server.gifts.correct(seen.value.id, Edit.of(was, now)))
}

// What was found of an ingredient, as amounts and their use-by dates.
pub fn found(ingredient_id: Str, lines: [(Amount, Date)]) -> Entry {
  Entry {
    ingredient_id,
    lines: List.filled_by(lines.size, id => Line { id, amount: lines[id].0, use_by: lines[id].1 }),
  }
}

pub fn sheet(day: Int, at: Minute, entries: List<Entry>) -> Sheet {
  Sheet { date: march(day), time: at, entries }
}

// Saves a sheet with its own time, whatever has happened since.
pub fn save_as_dated(keeper: TestClient, counted: Sheet) {
  asked = keeper.send(Server.counts.question(counted))
  keeper.send(Server.counts.save(counted, asked.map(it => Answer {
    stamp: it.stamp,
    timing: :as_on_sheet,
  })))
}

pub fn correct_count(keeper: TestClient, id: Str, change: fn(edit counts.Record)) {
  was = keeper.send(Server.counts.one(id)).record
  var now = copy was
  change(edit now)
  _ = keeper.send(Server.counts.correct(id, Edit.of(was, now)))
}

// Returns the pledge's id.
pub fn pledge(
  giver: TestClient,
  ingredient_id: Str,
  amount: Amount,
  day: Int,
  agreed_extra: Quantity = 0,
) -> Text {
  giver.send(Server.pledges.make(ingredient_id, agreed_extra, Terms { amount, due: march(day) }))
}

// ## Reading back

// One of the store's rows. They go by their use-by dates, and take in the finished ones.
pub fn row(keeper: TestClient, at: Int) -> Seen<Lot> {
  Seen.of(keeper.send(Server.gifts.list(true))[at].lot)
}

// The first of those rows that's wanted.
pub fn row_where(keeper: TestClient, is_wanted: fn(Lot) -> Bool) -> Seen<Lot> {
  listed = keeper.send(Server.gifts.list(true))
  Seen.of(listed.first_where(it => is_wanted(it.lot))?.lot else panic("there's no such row"))
}

pub fn is_gift(lot: Lot) -> Bool { lot.counted is none and lot.frozen is none }
pub fn is_line(lot: Lot) -> Bool { lot.counted is not none and lot.frozen is none }
pub fn is_frozen(lot: Lot) -> Bool { lot.frozen is not none }

// For each row, what's left and how much of that is reserved.
pub fn shelf(keeper: TestClient, with_finished: Bool = false) -> List<(Quantity, Quantity)> {
  keeper.send(Server.gifts.list(with_finished)).map(it => (it.lot.left, it.reserved))
}

// Lists every gap, as in "Atta 10 on 7" for 10 kg on March 7.
pub fn gaps(member: TestClient) -> List<Text> {
  member.send(Server.needs.board(:year)).short.flat_map(need => {
    need.gaps.map(
      gap => "{need.ingredient.details.name} {number_text(gap.amount)} on {gap.date.day}"
    )
  })
}

// Returns each row of the screen's table, with a bar between the cells that have any text.
pub fn table_rows(tab: BrowserTab) -> List<Text> {
  width = tab.count(css("thead th"))
  cells = tab.texts(css("tbody :is(th, td)"))
  cells.chunks(width).map(row => row.filter(cell => not cell.is_empty()).join(" | "))
}
