// The server works everything out afresh from its records. This compares it with a pantry that
// keeps a running balance, and takes each day's meals off the shelf one liter at a time.
import calls { Seen }
import server/scenarios { wait }
import ../share/amounts { Amount }
import ./deliveries
import ./gifts
import ./helpers { TestKitchen, arrival, gaps, open_kitchen, pledge }
import ./main { play }
import ./pledges

type Liters = Int where 1 <= it <= 6
type Days = Int where 0 <= it <= 4

// `receive` and `withdraw` act on the open pledge that's due first, and `spill` on the gift that
// spoils first.
type Step =
  | plan(liters: Liters, ahead: Days)
  | give(liters: Liters, keeps: Days)
  | promise(liters: Liters, ahead: Days)
  | receive(liters: Liters, keeps: Days, more_is_coming: Bool)
  | withdraw
  | spill
  | next_day

// Days are those of March.
data Jug { liters: Int, from: Int, until: Int }
data Sitting { liters: Int, day: Int }

data Pantry {
  today: Int = 1,
  shelf: List<Jug> = [],
  promised: List<Jug> = [],
  sittings: List<Sitting> = [],
}

// Returns how much couldn't be poured.
fn pour(edit jugs: List<Jug>, sitting: Sitting) -> Int {
  var lacking = sitting.liters
  jugs.sort_by(jug => jug.until)
  while lacking > 0 {
    at = jugs.find_where(jug => jug.liters > 0 and jug.from <= sitting.day <= jug.until) else break
    jugs[at].liters -= 1
    lacking -= 1
  }

  lacking
}

fn Pantry.apply(edit self, step: Step) {
  match step {
    :plan(liters, ahead) => @sittings.push(Sitting { liters, day: @today + ahead })
    :give(liters, keeps) => @shelf.push(Jug { liters, from: @today, until: @today + keeps })
    :promise(liters, ahead) =>
      @promised.push(Jug { liters, from: @today + ahead, until: @today + ahead + 3 })
    :receive(liters, keeps, more_is_coming) => if not @promised.is_empty() {
      @shelf.push(Jug { liters, from: @today, until: @today + keeps })
      @promised[0].liters = if more_is_coming { @promised[0].liters - liters } else { 0 }
    }
    :withdraw => if not @promised.is_empty() { @promised[0].liters = 0 }
    :spill => if not @shelf.is_empty() { @shelf[0].liters -= 1 }
    :next_day => {
      for sitting in @sittings.filter(it => it.day == @today) { _ = pour(edit @shelf, sitting) }
      @today += 1
    }
  }

  today = @today
  @shelf = @shelf.filter(jug => jug.liters > 0 and jug.until >= today).sorted_by(jug => jug.until)
  @promised = @promised.filter(jug => jug.liters > 0).sorted_by(jug => jug.from)
}

fn Pantry.gaps(self) -> List<Text> {
  var jugs = @shelf + @promised.filter(jug => jug.from >= @today), found = List<Text>()
  for sitting in @sittings.filter(it => it.day >= @today).sorted_by(it => it.day) {
    lacking = pour(edit jugs, sitting)
    if lacking > 0 { found.push("Milk {lacking} on {sitting.day}") }
  }

  found
}

fn amount(liters: Liters) -> Amount { Amount.of(Quantity(liters)) else never }

fn usable_lots(kitchen: TestKitchen, today: Int) -> List<gifts.Lot> {
  lots = kitchen.admin.send(Server.gifts.list(false)).map(it => it.lot)
  lots.filter(lot => lot.arrival.use_by.day >= today)
}

fn send(kitchen: TestKitchen, step: Step, today: Int) {
  (admin, milk) = (kitchen.admin, kitchen.milk)
  awaited = admin.send(Server.deliveries.awaited()).map(it => Seen.of(it.pledge))
  match step {
    :plan(liters, ahead) => _ = kitchen.plan("Lunch", today + ahead, [(milk, amount(liters))])
    :give(liters, keeps) => kitchen.give(milk, amount(liters), today, today + keeps)
    :promise(liters, ahead) => _ = pledge(admin, milk, amount(liters), today + ahead, 6)
    :receive(liters, keeps, more_is_coming) => if awaited.first() is some(first) {
      came = arrival(amount(liters), today, today + keeps)
      admin.send(Server.deliveries.receive(first, came, more_is_coming))
    }
    :withdraw => if awaited.first() is some(first) { admin.send(Server.pledges.withdraw(first)) }
    :spill => if usable_lots(kitchen, today).first() is some(lot) {
      admin.send(Server.gifts.write_off(Seen.of(lot), 1))
    }
    :next_day => wait(24h)
  }
}

test "the gaps and the store match a pantry that keeps a running balance" (steps: [Step; 24])
    with scenarios {
  set_time_limit(5m)
  play(() => {
    kitchen = open_kitchen()
    var pantry = Pantry {}
    for step in steps {
      send(kitchen, step, pantry.today)
      pantry.apply(step)
      expect gaps(kitchen.admin) == pantry.gaps()
      expect usable_lots(kitchen, pantry.today).map(lot => (lot.left, Int(lot.arrival.use_by.day)))
        == pantry.shelf.map(jug => (Quantity(jug.liters), jug.until))
    }
  })
}
