import calls { Edit, Seen }
import server/scenarios { TestClient, kill, start, wait }
import ../share/amounts { Amount }
import ../share/clock { Minute }
import ./counts { count, count_atta, lacked, latest_count, stock_atta }
import ./helpers {
  TestKitchen, alone, correct_count, found, gaps, hour, lunch, march, open_kitchen, pledge, shelf,
}
import ./main { play }
import ./meals

with scenarios

pub fn shelves_at(keeper: TestClient, day: Int, time: Minute) -> List<Shelf> {
  keeper.send(Server.expected.shelves(KitchenTime { date: march(day), time }))
}

fn atta_expected(kitchen: TestKitchen, day: Int, at: Int) -> List<Quantity> {
  shelves_at(kitchen.admin, day, hour(at))[0].stock.map(it => it.amount)
}

// For each count of atta, what was expected and what was found.
pub fn past(kitchen: TestKitchen) -> List<(Quantity, Quantity)> {
  kitchen.admin.send(Server.expected.past_counts(kitchen.atta)).map(it => (it.expected, it.found))
}

test "what was expected follows the records, but the store after the count doesn't" {
  play(() => {
    kitchen = open_kitchen()
    (admin, monday) = (kitchen.admin, copy stock_atta(kitchen, 30, [1, 2, 3])[0])
    kitchen.wait_until(15)
    expect atta_expected(kitchen, 1, 15) == [20]
    count_atta(kitchen, 1, 15, 14)
    expect past(kitchen) == [(20, 14)]

    kitchen.wait_until(18)
    (was, larger) =
      (lunch("Lunch", 1, [(kitchen.atta, 10)]), lunch("Lunch", 1, [(kitchen.atta, 16)]))
    _ = admin.send(Server.meals.update(monday, Edit.of(was, larger)))
    expect gaps(admin) == ["Atta 6 on 3"] and past(kitchen) == [(14, 14)]
    admin.send(Server.meals.remove(alone(admin.send(Server.meals.one(monday))), false))
    expect gaps(admin) == ["Atta 6 on 3"] and past(kitchen) == [(30, 14)]
    admin.send(Server.counts.remove(Seen.of(latest_count(admin))))
    expect gaps(admin).is_empty() and shelf(admin) == [(30, 20)] and past(kitchen).is_empty()
  })
}

test "correcting an earlier count changes only what came before the next, even after a restart" {
  play(() => {
    kitchen = open_kitchen()
    (admin, lunches) = (kitchen.admin, stock_atta(kitchen, 30, [1, 2, 3]))
    kitchen.wait_until(15)
    count_atta(kitchen, 1, 12, 18)
    mondays = latest_count(admin).id
    wait(24h)
    expect atta_expected(kitchen, 2, 15) == [8]
    count(kitchen, 2, hour(15), found(kitchen.atta, []))
    expect past(kitchen) == [(8, 0), (20, 18)] and gaps(admin) == ["Atta 10 on 3"]
    correct_count(admin, mondays, it => { it.lines[0].amount = 6 })
    if each(false, true) {
      kill()
      start([])
    }

    expect lacked(admin, lunches[1]) == 4 and past(kitchen) == [(0, 0), (20, 6)]
    expect gaps(admin) == ["Atta 10 on 3"]
  })
}

test "what's expected is added up by use-by date, without spoiled food or pledges" {
  play(() => {
    kitchen = open_kitchen()
    admin = kitchen.admin
    for (amount, use_by) in [(Amount(5), 9), (3, 1), (4, 2), (2, 9)] {
      kitchen.give(kitchen.milk, amount, use_by: use_by)
    }

    _ = kitchen.plan("Tuesday", 2, [(kitchen.milk, 1)])
    _ = pledge(admin, kitchen.milk, 6, 2, agreed_extra: 6)
    wait(24h)
    [atta, milk] = shelves_at(admin, 2, hour(9)) else never
    expect milk.stock.map(it => (it.amount, it.use_by)) == [(4, march(2)), (7, march(9))]
    expect milk.later_meals.map(it => it.title) == ["Tuesday"]
    expect atta.stock.is_empty() and atta.later_meals.is_empty()
    for (day, time) in [(1, hour(9)), (2, hour(12))] {
      expect shelves_at(admin, day, time)[1].later_meals.is_empty()
    }
  })
}
