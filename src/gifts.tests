import tasks
import test_tabs { BrowserTab, css }
import server/scenarios { wait }
import ./account { joined }
import ./helpers {
  alone, arrival, correct_gift, gaps, hour, last_sunday, lunch, march, open_kitchen, row, shelf,
  table_rows,
}
import ./main { play }
import ./meals
import ./people { invited }
import ./state { Title }

with scenarios

test "a meal's share has left the store by the next day, and isn't counted again" {
  play(() => {
    kitchen = open_kitchen()
    kitchen.give(kitchen.atta, 20, use_by: 30)
    kitchen.give(kitchen.atta, 4, use_by: 9)
    _ = kitchen.plan("Monday", 1, [(kitchen.atta, 10)])
    _ = kitchen.plan("Friday", 5, [(kitchen.atta, 9)])
    expect shelf(kitchen.admin, with_finished: true) == [(4, 4), (20, 15)]
    wait(24h)
    expect shelf(kitchen.admin, with_finished: true) == [(0, 0), (14, 9)]
  })
}

test "a meal's share leaves the store at its serving time, and returns if it was called off" {
  play(() => {
    kitchen = open_kitchen()
    admin = kitchen.admin
    admin.send(Server.gifts.record(kitchen.atta, arrival(25, last_sunday)))
    meal = admin.send(Server.meals.one(kitchen.plan("Monday", 1, [(kitchen.atta, 10)])))
    kitchen.wait_until(11, 59)
    expect shelf(admin, with_finished: true) == [(25, 10)]
    kitchen.wait_until(12)
    expect shelf(admin, with_finished: true) == [(15, 0)]
    expect admin.send(Server.gifts.write_off(row(admin, 0), 16)) fails e
      and e.message == "Only 15 kg of this is left."
    kitchen.wait_until(18)
    admin.send(Server.meals.remove(alone(meal), false))
    expect shelf(admin, with_finished: true) == [(25, 0)]
  })
}

test "a gift that's recorded late feeds the meal that it came in time for" {
  play(() => {
    kitchen = open_kitchen()
    _ = kitchen.plan("Monday", 1, [(kitchen.atta, 10)])
    wait(48h)
    kitchen.give(kitchen.atta, 12, arrived: 1, use_by: 30)
    kitchen.give(kitchen.atta, 5, arrived: 2, use_by: 20)
    expect shelf(kitchen.admin, with_finished: true) == [(5, 0), (2, 0)]
  })
}

test "a spoiled lot is listed for two more weeks, and then only with the finished ones" {
  play(() => {
    kitchen = open_kitchen()
    kitchen.give(kitchen.milk, 5, use_by: 2)
    wait(24h * 15)
    expect kitchen.admin.send(Server.gifts.list(false)).map(it => it.lot.left) == [5]
    wait(24h)
    expect kitchen.admin.send(Server.gifts.list(false)).is_empty()
    expect shelf(kitchen.admin, with_finished: true) == [(5, 0)]
  })
}

test "of two gifts with the same dates, the one that came earlier in the day is used first" {
  play(() => {
    kitchen = open_kitchen()
    for at in [8, 7] { kitchen.give(kitchen.atta, 10, at: at) }
    _ = kitchen.plan("Monday", 1, [(kitchen.atta, 4)])
    lots = kitchen.admin.send(Server.gifts.list(true))
    expect lots.map(it => (it.lot.arrival.arrived_at, it.reserved)) == [(hour(7), 4), (hour(8), 0)]
  })
}

test "a gift can't arrive in the future, or after its use-by date" {
  play(() => {
    kitchen = open_kitchen()
    expect kitchen.give(kitchen.milk, 5, arrived: 2, use_by: 9) fails e
      and e.message.contains("once it has arrived")
    wait(24h)
    expect kitchen.give(kitchen.milk, 5, arrived: 2, use_by: 1) fails e
      and e.message.contains("use-by date can't")
  })
}

test "only what's left can be written off, and two people can't write off the same spill" {
  play(() => {
    kitchen = open_kitchen()
    (admin, (sam, _)) = (kitchen.admin, invited("sam", :storekeeper))
    kitchen.give(kitchen.atta, 20, use_by: 30)
    _ = kitchen.plan("Monday", 1, [(kitchen.atta, 15)])
    wait(24h)
    seen = row(sam, 0)
    expect sam.send(Server.gifts.write_off(seen, 6)) fails e
      and e.message == "Only 5 kg of this is left."
    sam.send(Server.gifts.write_off(seen, 2))
    expect admin.send(Server.gifts.write_off(seen, 2)) fails e and e.code == "changed_elsewhere"
    expect admin.send(Server.gifts.remove(seen)) fails e and e.code == "changed_elsewhere"
    expect shelf(sam, with_finished: true) == [(3, 0)]

    expect correct_gift(sam, row(sam, 0), it => { it.written_off = 21 }) fails e
      and e.message == "More can't be written off than arrived."
  })
}

test "a correction can't write off more than is left either" {
  play(() => {
    kitchen = open_kitchen()
    kitchen.give(kitchen.atta, 10)
    _ = kitchen.plan("Monday", 1, [(kitchen.atta, 10)])
    wait(24h)
    admin = kitchen.admin
    expect admin.send(Server.gifts.write_off(row(admin, 0), 3)) fails e
      and e.message == "Only 0 kg of this is left."
    expect correct_gift(admin, row(admin, 0), it => { it.written_off = 3 }) fails e
      and e.message == "Only 0 kg of this is left."

    // What's left goes by the amount and the dates that are saved with the write-off.
    expect correct_gift(admin, row(admin, 0), it => {
      it = Record { arrival: arrival(12), written_off: 2.01 }
    }) fails e and e.message == "Only 2 kg of this is left."

    for corrected in [
      Record { arrival: arrival(12), written_off: 2 },
      Record { arrival: arrival(12, arrived: march(2)), written_off: 12 },
    ] {
      correct_gift(admin, row(admin, 0), it => { it = corrected })
    }

    // Nothing stops a write-off from being taken back, or a wrong amount from being lowered.
    correct_gift(admin, row(admin, 0), it => {
      it = Record { arrival: arrival(12), written_off: 1 }
    })

    expect shelf(admin, with_finished: true) == [(1, 0)]
    correct_gift(admin, row(admin, 0), it => { it.arrival.amount = 7 })
    expect shelf(admin, with_finished: true) == [(0, 0)]
  })
}

test "of two gifts with the same dates, only the one that's still there can be written off" {
  play(() => {
    kitchen = open_kitchen()
    for _ in 0..2 { kitchen.give(kitchen.atta, 10) }
    _ = kitchen.plan("Monday", 1, [(kitchen.atta, 10)])
    wait(24h)
    admin = kitchen.admin
    expect correct_gift(admin, row(admin, 0), it => { it.written_off = 1 }) fails e
      and e.message.starts_with("Only 0 kg")
    admin.send(Server.gifts.write_off(row(admin, 1), 10))
    expect shelf(admin, with_finished: true) == [(0, 0), (0, 0)]
  })
}

test "if a write-off and a correction race for what's left, just one is saved" {
  play(() => {
    kitchen = open_kitchen()
    (admin, (sam, _)) = (kitchen.admin, invited("sam", :storekeeper))
    kitchen.give(kitchen.atta, 10)
    _ = kitchen.plan("Monday", 1, [(kitchen.atta, 7)])
    wait(24h)
    lot = row(sam, 0).value
    was = Record { arrival: lot.arrival, written_off: 0 }
    correcting = Server.gifts.correct(lot.id, Edit.of(was, Record { ..was, written_off: 2 }))
    writing_off = Server.gifts.write_off(Seen.of(lot), 3)
    simulate(only: [], () => {
      replies = tasks.map_index(2, i => if i == 0 {
        admin.post_call(correcting)
      } else {
        sam.post_call(writing_off)
      })

      expect replies.count(reply => reply.status() == 200) == 1
      expect row(sam, 0).value.written_off == if replies[0].status() == 200 { 2 } else { 3 }
    })
  })
}

test "a member can't see or change the store" {
  play(() => {
    (kitchen, ann) = (open_kitchen(), joined("ann"))
    kitchen.give(kitchen.atta, 20, use_by: 30)
    lot = row(kitchen.admin, 0).value
    was = Record { arrival: lot.arrival, written_off: 0 }
    expect ann.send(Server.gifts.list(true)) fails e
      and e.message == "Only a storekeeper can do that."
    noon = KitchenTime { date: march(1), time: hour(12) }
    expect ann.send(Server.gifts.missed_meals(kitchen.atta, noon)) fails e and e.kind is :forbidden
    expect ann.send(Server.gifts.record(kitchen.atta, lot.arrival)) fails e and e.kind is :forbidden
    expect ann.send(Server.gifts.correct(lot.id, Edit.of(was, was))) fails e
      and e.kind is :forbidden
    expect ann.send(Server.gifts.write_off(Seen.of(lot), 1)) fails e and e.kind is :forbidden
    expect ann.send(Server.gifts.remove(Seen.of(lot))) fails e and e.kind is :forbidden
  })
}

// ## Through the page

// Fills in the form for an unpledged gift, and leaves its time of arrival as it's offered.
fn begin_recording(tab: BrowserTab, ingredient: Str, amount: Str) {
  tab.click("Record a gift")
  tab.type(css("dialog select"), ingredient)
  tab.type("Amount", amount)
}

test "an evening gift goes to tomorrow's lunch, and not to today's" with test_tabs {
  play(() => {
    kitchen = open_kitchen()
    (monday, (sam, _)) = (kitchen.plan_two_lunches(), invited("sam", :storekeeper))
    kitchen.wait_until(19)
    tab = sam.open_tab("/store")
    begin_recording(tab, "Atta", "10")
    expect tab.texts(css(".missed li")) == ["Monday's lunch, at 12:00 PM"]
    tab.click("Add to the store")
    expect gaps(sam).is_empty() and shelf(sam, with_finished: true) == [(10, 10)]
    expect table_rows(sam.open_tab("/meals/{monday}")) == ["Atta | 10 kg | – | – | 10 kg"]
  })
}

test "a gift's time is shown and can be corrected, but not to one that's still to come"
    with test_tabs {
  play(() => {
    kitchen = open_kitchen()
    _ = kitchen.plan_two_lunches()
    kitchen.wait_until(19)
    kitchen.give(kitchen.atta, 10, at: 19)
    (admin, tab) = (kitchen.admin, kitchen.admin.open_tab("/store"))
    expect table_rows(tab)
      == ["Atta | Wed, Mar 31 | 10 kg on Mon, Mar 1 at 7:00 PM | 10 kg | 10 kg | –"]
    tab.click("Show finished gifts too")
    correct_time(tab, "12:00")
    expect gaps(admin) == ["Atta 10 on 2"] and shelf(admin, with_finished: true) == [(0, 0)]
    correct_time(tab, "12:01")
    expect gaps(admin).is_empty() and shelf(admin, with_finished: true) == [(10, 10)]
    correct_time(tab, "19:30")
    expect tab.is_visible("That's still to come. Record a gift once it has arrived.")
    expect row(admin, 0).value.arrival.arrived_at == hour(12, 1)
  })
}

test "the form names just the meals of that day that needed the gift and came before it"
    with test_tabs {
  set_time_limit(2m)
  play(() => {
    kitchen = open_kitchen()
    _ = kitchen.plan_two_lunches()
    for (title, at, food) in [
      ("Dinner", 20, kitchen.atta),
      ("Tea", 8, kitchen.milk),
      ("Breakfast", 7, kitchen.atta),
    ] {
      details = meals.Details {
        ..lunch(Title.of(title) else never, 1, [(food, 1)]),
        served_at: hour(at),
      }

      _ = kitchen.admin.send(Server.meals.add(details, :once, none))
    }

    tab = kitchen.admin.open_tab("/store")
    kitchen.wait_until(19)
    begin_recording(tab, "Atta", "10")
    named: List<Text> = ["Breakfast, at 7:00 AM", "Monday's lunch, at 12:00 PM"]
    for (time, count) in [("07:00", 0), ("12:00", 1), ("12:01", 2), ("21:00", 2), ("", 0)] {
      tab.type("Arrived at", time)
      expect tab.texts(css(".missed li")) == named[..count]
    }

    wait(24h)
    tab.type("Arrived at", "21:00")
    expect tab.texts(css(".missed li")) == named + ["Dinner, at 8:00 PM"]
    tab.type("Arrived on", "2027-03-02")
    expect tab.texts(css(".missed li")) == ["Tuesday's lunch, at 12:00 PM"]
  })
}

fn correct_time(tab: BrowserTab, time: Str) {
  tab.click("Actions for Atta, use by 2027-03-31")
  tab.click("Correct the record")
  tab.type("Arrived at", time)
  tab.click("Save")
}

test "a gift that was saved with no time covers that day's lunch, even once it's corrected"
    with test_tabs {
  play(() => {
    kitchen = open_kitchen()
    earlier = Gift { ingredient_id: kitchen.atta, amount: 10, arrived: march(1), use_by: march(31) }
    kitchen.admin.send(Server.gifts.record(kitchen.atta, Arrival(earlier)))
    id = kitchen.plan("Monday", 1, [(kitchen.atta, 10)])
    expect gaps(kitchen.admin).is_empty()
    kitchen.wait_until(19)
    (sheet, tab) =
      (kitchen.admin.open_tab("/meals/{id}"), kitchen.admin.open_tab("/store?finished=true"))
    covered: List<Text> = ["Atta | 10 kg | 10 kg | – | – | 10 kg with use-by Wed, Mar 31"]
    expect table_rows(sheet) == covered
    tab.click("Actions for Atta, use by 2027-03-31")
    tab.click("Correct the record")
    expect tab.value("Arrived at") == "00:00"
    expect (tab.value("Amount that arrived"), tab.value("Written off")) == ("10", "0")
    tab.type("Amount that arrived", "12")
    tab.click("Save")
    expect table_rows(sheet) == covered and shelf(kitchen.admin, with_finished: true) == [(2, 0)]
  })
}

test "evening milk doesn't give back the long-life milk that lunch used" with test_tabs {
  play(() => {
    kitchen = open_kitchen()
    (admin, milk) = (kitchen.admin, kitchen.milk)
    admin.send(Server.gifts.record(milk, arrival(10, last_sunday, march(30))))
    for day in [1, 9] { _ = kitchen.plan("Lunch", day, [(milk, 10)]) }
    dinner = meals.Details { ..lunch("Dinner", 1, [(milk, 4)]), served_at: hour(20) }
    _ = admin.send(Server.meals.add(dinner, :once, none))
    kitchen.wait_until(19)
    tab = admin.open_tab("/store")
    begin_recording(tab, "Milk", "10")
    tab.type("Use by", "2027-03-03")
    tab.click("Add to the store")
    expect gaps(admin) == ["Milk 10 on 9"]
      and shelf(admin, with_finished: true) == [(10, 4), (0, 0)]
  })
}

test "the store shows what's left, what's reserved and what will spoil unused" with test_tabs {
  play(() => {
    kitchen = open_kitchen()
    kitchen.give(kitchen.atta, 20.5)
    kitchen.give(kitchen.milk, 9, use_by: 4)
    kitchen.give(kitchen.milk, 3, use_by: 1)
    _ = kitchen.plan("Monday", 1, [(kitchen.atta, 6), (kitchen.milk, 1)])
    _ = kitchen.plan("Thursday", 4, [(kitchen.atta, 10), (kitchen.milk, 5)])
    wait(24h)
    tab = invited("sam", :storekeeper).0.open_tab("/store")
    expect table_rows(tab) == [
      "Milk | Mon, Mar 1 Past its date | 3 L on Mon, Mar 1 at 12:00 AM | 2 L | – | –",
      "Milk | Thu, Mar 4 | 9 L on Mon, Mar 1 at 12:00 AM | 9 L | 5 L | 4 L",
      "Atta | Wed, Mar 31 | 20.5 kg on Mon, Mar 1 at 12:00 AM | 14.5 kg | 10 kg | 4.5 kg",
    ]
    expect tab.texts(css(".spoiling li")) == ["Milk: 4 L, use by Thu, Mar 4"]
    wait(48h)
    expect table_rows(tab)[1]
      == "Milk | Thu, Mar 4 | 9 L on Mon, Mar 1 at 12:00 AM | 9 L | 5 L | 4 L"
    kitchen.give(kitchen.atta, 2, arrived: 3, use_by: 20)
    tab.click("Show finished gifts too")
    expect table_rows(tab)[0]
      == "Atta | Sat, Mar 20 | 2 kg on Wed, Mar 3 at 12:00 AM | 2 kg | 2 kg | –"
  })
}

test "a correction that writes off too much is refused in words" with test_tabs {
  play(() => {
    kitchen = open_kitchen()
    kitchen.give(kitchen.milk, 10, use_by: 4)
    _ = kitchen.plan("Monday", 1, [(kitchen.milk, 8)])
    wait(24h)
    tab = kitchen.admin.open_tab("/store")
    tab.click("Actions for Milk, use by 2027-03-04")
    tab.click("Correct the record")
    tab.type("Written off", "3")
    tab.click("Save")
    expect tab.is_visible("Only 2 L of this is left.")
      and shelf(kitchen.admin, with_finished: true) == [(2, 0)]
  })
}

test "a storekeeper records a gift, writes it off, corrects that and deletes it" with test_tabs {
  play(() => {
    _ = open_kitchen()
    tab = invited("sam", :storekeeper).0.open_tab("/store")
    expect tab.is_visible("The store is empty.")
    tab.click("Record a gift")
    tab.type(css("dialog select"), "Milk")
    expect tab.value("Use by") == "2027-03-04"
    tab.type("Amount", "0")
    tab.click("Add to the store")
    expect tab.is_visible("Enter an amount above 0, up to 100,000.")
    tab.type("Amount", "12")
    tab.click("Add to the store")

    menu = "Actions for Milk, use by 2027-03-04"
    tab.click(menu)
    tab.click("Write off")
    tab.click("Write it off")
    expect tab.is_visible("The store is empty.")
    tab.click("Show finished gifts too")
    tab.click(menu)
    tab.click("Correct the record")
    tab.type("Written off", "2")
    tab.click("Save")
    expect table_rows(tab)
      == ["Milk | Thu, Mar 4 | 12 L on Mon, Mar 1 at 9:00 AM | 10 L | – | 10 L"]

    tab.click(menu)
    tab.click("Delete the record")
    tab.click("Delete")
    expect tab.is_visible("The store is empty.")
  })
}

test "a gift that's recorded with last year's dates can be found and put right" with test_tabs {
  play(() => {
    kitchen = open_kitchen()
    _ = kitchen.plan("Sunday", 7, [(kitchen.atta, 10)])
    tab = kitchen.admin.open_tab("/store")
    tab.click("Record a gift")
    tab.type(css("dialog select"), "Atta")
    tab.type("Amount", "10")
    tab.type("Arrived on", "2026-03-01")
    tab.type("Use by", "2026-05-30")
    tab.click("Add to the store")
    expect gaps(kitchen.admin) == ["Atta 10 on 7"]

    tab.click("Show finished gifts too")
    tab.click("Actions for Atta, use by 2026-05-30")
    tab.click("Correct the record")
    tab.type("Arrived on", "2027-03-01")
    tab.type("Use by", "2027-05-30")
    tab.click("Save")
    expect gaps(kitchen.admin).is_empty()
  })
}
