// What the scenes share. Each begins on Monday, March 1, 2027.
import calls { Seen }
import test_tabs { BrowserTab, css }
import time { Date, TimeOfDay }
import server/scenarios { TestClient, wait }
import ../share/amounts { Amount, Quantity, number_text }
import ../share/clock { Minute }
import ./account { signed_in }
import ./counts { Answer, Entry, Line, Sheet }
import ./gifts { Arrival }
import ./ingredients
import ./kitchen
import ./meals
import ./needs
import ./pledges { Terms }
import ./state { Title }

pub fn march(day: Int) -> Date { Date.of(2027, 3, day) else panic("March has no such day") }

pub fn hour(number: Int, minutes: Int = 0) -> Minute {
  TimeOfDay.of(number, minutes, 0) else panic("no such hour")
}

// A kitchen with two ingredients, by their ids: atta keeps for 90 days, and milk for 3.
pub data TestKitchen { admin: TestClient, atta: Text, milk: Text }

pub fn open_kitchen() -> TestKitchen {
  admin = signed_in("admin")
  atta = admin.send(Server.ingredients.add(ingredients.Details {
    name: "Atta",
    unit: :kilograms,
    keeps_days: 90,
  }))

  milk = admin.send(Server.ingredients.add(ingredients.Details {
    name: "Milk",
    unit: :liters,
    keeps_days: 3,
  }))

  TestKitchen { admin, atta, milk }
}

// Waits until the kitchen's clock shows this time today.
pub fn TestKitchen.wait_until(self, hours: Int, minutes: Int = 0) {
  shown = @admin.send(Server.kitchen.present()).time
  wait(1h * (hours - shown.hour) + 1m * (minutes - shown.minute))
}

// Monday's and Tuesday's lunches each need 10 kg of atta. Returns the id of Monday's.
pub fn TestKitchen.plan_two_lunches(self) -> Text {
  _ = @plan("Tuesday's lunch", 2, [(@atta, 10)])
  @plan("Monday's lunch", 1, [(@atta, 10)])
}

pub fn lunch(title: Title, day: Int, needs: [(Text, Amount)]) -> meals.Details {
  lines = needs.map(((ingredient_id, amount)) => meals.Line { ingredient_id, amount })
  meals.Details { title, date: march(day), served_at: hour(12), guests: none, lines }
}

// What someone sees of a meal that has no later repeats.
pub fn alone(meal: meals.Meal) -> Seen<meals.Series> {
  Seen.of(meals.Series { first: meal, later_count: 0 })
}

// Returns the meal's id.
pub fn TestKitchen.plan(self, title: Title, day: Int, needs: [(Text, Amount)]) -> Text {
  @admin.send(Server.meals.add(lunch(title, day, needs), :once, none))
}

pub fn arrival(amount: Amount, arrived: Int = 1, use_by: Int = 31, at: Int = 0) -> Arrival {
  Arrival { amount, arrived: march(arrived), arrived_at: hour(at), use_by: march(use_by) }
}

pub fn TestKitchen.give(
  self,
  ingredient_id: Str,
  amount: Amount,
  arrived: Int = 1,
  use_by: Int = 31,
  at: Int = 0,
) {
  @admin.send(Server.gifts.record(ingredient_id, arrival(amount, arrived, use_by, at)))
}

// What was found of an ingredient, as amounts and their use-by dates.
pub fn found(ingredient_id: Str, lines: [(Amount, Date)]) -> Entry {
  Entry {
    ingredient_id,
    lines: List.filled_by(lines.size, id => Line { id, amount: lines[id].0, use_by: lines[id].1 }),
  }
}

pub fn sheet(day: Int, at: Minute, entries: List<Entry>) -> Sheet {
  Sheet { date: march(day), time: at, entries }
}

// Saves a sheet with its own time, whatever has happened since.
pub fn save_as_dated(keeper: TestClient, counted: Sheet) {
  asked = keeper.send(Server.counts.question(counted))
  keeper.send(Server.counts.save(counted, asked.map(it => Answer {
    stamp: it.stamp,
    timing: :as_on_sheet,
  })))
}

// Returns the pledge's id.
pub fn pledge(
  giver: TestClient,
  ingredient_id: Str,
  amount: Amount,
  day: Int,
  agreed_extra: Quantity = 0,
) -> Text {
  giver.send(Server.pledges.make(ingredient_id, agreed_extra, Terms { amount, due: march(day) }))
}

// Lists every gap, as in "Atta 10 on 7" for 10 kg on March 7.
pub fn gaps(member: TestClient) -> List<Text> {
  member.send(Server.needs.board(:year)).short.flat_map(need => {
    need.gaps.map(
      gap => "{need.ingredient.details.name} {number_text(gap.amount)} on {gap.date.day}"
    )
  })
}

// Returns each row of the screen's table, with a bar between the cells that have any text.
pub fn table_rows(tab: BrowserTab) -> List<Text> {
  width = tab.count(css("thead th"))
  cells = tab.texts(css("tbody :is(th, td)"))
  cells.chunks(width).map(row => row.filter(cell => not cell.is_empty()).join(" | "))
}
