// The server works everything out afresh from its records. This compares it with a pantry that
// keeps a running balance, and takes each meal off the shelf as it's served, one liter at a time.
// So nothing that comes later can feed that meal.
import calls { Seen }
import time
import server/scenarios { wait }
import ../share/amounts { Amount, Quantity }
import ./counts
import ./deliveries
import ./food { Part }
import ./gifts
import ./helpers {
  TestKitchen, arrival, found, gaps, hour, lunch, march, open_kitchen, pledge, sheet,
}
import ./lots { Lot }
import ./main { play }
import ./meals
import ./pledges
import ./state { Count, CountLine, Freezing, Gift, Meal }

type Liters = Int where 1 <= it <= 6
type Days = Int where 0 <= it <= 4

// `receive` and `withdraw` act on the open pledge that's due first, and `spill` on the gift that
// spoils first.
type Step =
  | plan(liters: Liters, ahead: Days, is_dinner: Bool)
  | give(liters: Liters, keeps: Days)
  | promise(liters: Liters, ahead: Days)
  | receive(liters: Liters, keeps: Days, more_is_coming: Bool)
  | withdraw
  | spill
  | count(liters: Liters?, keeps: Days)
  | six_hours
  | next_day

// Days are those of March.
data Jug { liters: Int, from: Int, until: Int }
data Sitting { liters: Int, day: Int, hour: Int }

data Pantry {
  today: Int = 1,
  hour: Int = 9,
  is_counted: Bool = false,  // whether a count has been made in this hour
  shelf: List<Jug> = [],
  promised: List<Jug> = [],
  sittings: List<Sitting> = [],  // those that are still to be served, in order
}

// Returns how much couldn't be poured.
fn pour(edit jugs: List<Jug>, sitting: Sitting) -> Int {
  var lacking = sitting.liters
  jugs.sort_by(jug => jug.until)
  while lacking > 0 {
    at = jugs.find_where(jug => jug.liters > 0 and jug.from <= sitting.day <= jug.until) else break
    jugs[at].liters -= 1
    lacking -= 1
  }

  lacking
}

// A running balance can't go back, so a meal whose time has come is put off for a day.
fn Pantry.sitting_for(self, liters: Liters, ahead: Days, is_dinner: Bool) -> Sitting {
  at = if is_dinner { 20 } else { 12 }
  Sitting { liters, day: @today + (if at <= @hour { max(ahead, 1) } else { ahead }), hour: at }
}

fn Pantry.pass(edit self, hours: Int) {
  @is_counted = false
  @today += (@hour + hours) / 24
  @hour = (@hour + hours) % 24
  while copy @sittings.first() is some(next) and (next.day, next.hour) <= (@today, @hour) {
    _ = pour(edit @shelf, @sittings.remove(0))
  }
}

// A count already includes a gift that comes at the same time.
fn Pantry.take_in(edit self, liters: Int, keeps: Days) {
  if not @is_counted {
    @shelf.push(Jug { liters, from: @today, until: @today + keeps })
  }
}

fn Pantry.apply(edit self, step: Step) {
  match step {
    :plan(liters, ahead, is_dinner) => @sittings.push(@sitting_for(liters, ahead, is_dinner))
    :give(liters, keeps) => @take_in(liters, keeps)
    :promise(liters, ahead) =>
      @promised.push(Jug { liters, from: @today + ahead, until: @today + ahead + 3 })
    :receive(liters, keeps, more_is_coming) => if not @promised.is_empty() {
      @take_in(liters, keeps)
      @promised[0].liters = if more_is_coming { @promised[0].liters - liters } else { 0 }
    }
    :withdraw => if not @promised.is_empty() { @promised[0].liters = 0 }
    :spill => if not @shelf.is_empty() { @shelf[0].liters -= 1 }
    :count(liters, keeps) => if not @is_counted {
      @shelf.clear()
      @take_in(liters else 0, keeps)
      @is_counted = true
    }
    :six_hours => @pass(6)
    :next_day => @pass(24)
  }

  today = @today
  @sittings.sort_by(it => (it.day, it.hour))
  @shelf = @shelf.filter(jug => jug.liters > 0 and jug.until >= today).sorted_by(jug => jug.until)
  @promised = @promised.filter(jug => jug.liters > 0).sorted_by(jug => jug.from)
}

fn Pantry.gaps(self) -> List<Text> {
  var jugs = @shelf + @promised.filter(jug => jug.from >= @today), lacks = List<Text>()
  for sitting in @sittings {
    lacking = pour(edit jugs, sitting)
    if lacking > 0 { lacks.push("Milk {lacking} on {sitting.day}") }
  }

  lacks
}

fn amount(liters: Liters) -> Amount { Amount.of(Quantity(liters)) else never }

fn usable_lots(kitchen: TestKitchen, today: Int) -> List<Lot> {
  lots = kitchen.admin.send(Server.gifts.list(false)).map(it => it.lot)
  lots.filter(lot => lot.arrival.use_by.day >= today)
}

fn send(kitchen: TestKitchen, step: Step, pantry: Pantry) {
  (admin, milk, today) = (kitchen.admin, kitchen.milk, pantry.today)
  awaited = admin.send(Server.deliveries.awaited()).map(it => Seen.of(it.pledge))
  match step {
    :plan(liters, ahead, is_dinner) => {
      sitting = pantry.sitting_for(liters, ahead, is_dinner)
      details = lunch("Langar", sitting.day, [(milk, amount(liters))])
      _ = admin.send(
        Server.meals.add(meals.Details { ..details, served_at: hour(sitting.hour) }, :once, none)
      )
    }
    :give(liters, keeps) => kitchen.give(milk, amount(liters), today, today + keeps, pantry.hour)
    :promise(liters, ahead) => _ = pledge(admin, milk, amount(liters), today + ahead, 6)
    :receive(liters, keeps, more_is_coming) => if awaited.first() is some(first) {
      came = arrival(amount(liters), march(today), march(today + keeps), hour(pantry.hour))
      admin.send(Server.deliveries.receive(first, came, more_is_coming))
    }
    :withdraw => if awaited.first() is some(first) { admin.send(Server.pledges.withdraw(first)) }
    :spill => if usable_lots(kitchen, today).first() is some(lot) {
      if lot.counted is none {
        admin.send(Server.gifts.write_off(Seen.of(lot), 1))
      } else {
        admin.send(Server.counts.write_off(Seen.of(lot), 1))
      }
    }
    :count(liters, keeps) => if not pantry.is_counted {
      entry = if liters is some(there) {
        found(milk, [(amount(there), march(today + keeps))])
      } else {
        found(milk, [])
      }

      admin.send(Server.counts.save(sheet(today, hour(pantry.hour), [entry])))
    }
    :six_hours => wait(6h)
    :next_day => wait(24h)
  }
}

// Random steps seldom get past a meal that lacked something. After these, lunch has gone without.
const opening: List<Step> = [:plan(3, 0, false), :plan(3, 0, true), :six_hours]

test "the gaps and the store match a pantry that keeps a running balance" (steps: [Step; 24])
    with scenarios {
  set_time_limit(5m)
  play(() => {
    kitchen = open_kitchen()
    var pantry = Pantry {}
    for step in opening + steps {
      send(kitchen, step, pantry)
      pantry.apply(step)
      expect gaps(kitchen.admin) == pantry.gaps()
      expect usable_lots(kitchen, pantry.today).map(lot => (lot.left, Int(lot.arrival.use_by.day)))
        == pantry.shelf.map(jug => (Quantity(jug.liters), jug.until))
    }
  })
}

// ## Stretches

// 30 L came on March 1, and 5 L in the minute of a count, which found 7 L at noon on March 2.
fn counted_once(second_lunch: time.TimeOfDay) -> State {
  var db = State {}
  db.ingredients.insert("milk", state.Ingredient { name: "Milk", unit: :liters, keeps_days: 3 })
  early = Gift { ingredient_id: "milk", amount: 30, arrived: march(1), use_by: march(9) }
  db.gifts.insert("early", early)
  db.gifts.insert("with it", Gift { ..early, amount: 5, arrived: march(2), arrived_at: hour(12) })
  lines: List<state.CountLine> = [state.CountLine { id: 0, amount: 7, use_by: march(9) }]
  db.counts.insert("count", Count { ingredient_id: "milk", date: march(2), time: hour(12), lines })
  needs: List<state.Need> = [state.Need { ingredient_id: "milk", amount: 10 }]
  for day in 1..=3 {
    served_at = if day == 2 { second_lunch } else { hour(12) }
    db.meals.insert("{day}", Meal {
      title: "Lunch",
      date: march(day),
      served_at,
      guests: none,
      needs,
      series: "",
    })
  }

  db
}

test "a count ends one stretch and opens the next, and comes last within its minute" {
  db = counted_once(each(hour(12), hour(12).plus(59s)))
  present = KitchenTime { date: march(2), time: hour(15) }
  current = for_ingredient(db, "milk", present)
  expect current.supplies.map(it => it.origin) == [:store(Part { source: :line("count", 0) })]
  expect current.allocation.short == [3]
  ends = stretches.marks_of(db, "milk").map(mark => mark.minute)
  past = copy until_each(db, "milk", ends, present)[0]
  expect past.demands.map(it => it.meal_id) == ["1", "2"] and past.allocation.spare == [10, 5]
}

test "a meal that's a minute after a count has only what it found" {
  present = KitchenTime { date: march(2), time: hour(15) }
  expect for_ingredient(counted_once(hour(12, 1)), "milk", present).allocation.short == [3, 10]
}

// ## Frozen food

fn freezing(amount: Amount, use_by: Int, entered: KitchenTime) -> Freezing {
  Freezing { id: "", amount, use_by: march(use_by), entered }
}

test "a freezing is a supply of its own, in the stretch of the food that it's part of" {
  var db = counted_once(hour(12))
  present = KitchenTime { date: march(2), time: hour(15) }
  spilled = Freezing { ..freezing(3, 20, present), written_off: 1 }
  _ = db.gifts.update("early", gift => gift.freezings.push(freezing(8, 31, present)))
  _ = db.counts.update("count", count => count.lines[0].freezings.push(spilled))
  expect for_ingredient(db, "milk", present).supplies.map(it => (it.amount, it.last_day))
    == [(4, march(9).day_number()), (2, march(20).day_number())]
  ends = stretches.marks_of(db, "milk").map(mark => mark.minute)
  expect until_each(db, "milk", ends, present)[0].allocation.spare == [2, 5, 8]
}

test "food that's frozen after its date feeds no meal in between" {
  (use_by, entered_at) = (each(2, 3), each(hour(11, 59), hour(12)))
  freezings: List<Freezing> = [freezing(7, 20, KitchenTime { date: march(3), time: entered_at })]
  var db = counted_once(hour(12))
  _ = db.counts.update("count", count => {
    count.lines = [CountLine { id: 0, amount: 7, use_by: march(use_by), freezings }]
  })

  current = for_ingredient(db, "milk", KitchenTime { date: march(4), time: hour(9) })
  expect current.allocation.short[0] == if use_by == 2 and entered_at == hour(12) { 10 } else { 3 }
}
