// A sheet that has gone stale, since food came, was served or was frozen after its time.
import calls { Seen }
import tasks
import test_tabs { BrowserTab, css }
import server/backend { Tx }
import server/saved_state
import server/scenarios { TestClient, wait }
import ../share/amounts { number_text }
import ../share/clock { Minute }
import ./account { joined }
import ./count_pages { line_field }
import ./counts { Answer, Sheet, Timing, count }
import ./expected
import ./freezer
import ./gifts
import ./helpers {
  TestKitchen, arrival, end_of_may, found, gaps, hour, is_frozen, is_gift, is_line, last_sunday,
  lunch, march, open_kitchen, row_where, sheet, shelf, with_milk, with_milk_lunches,
}
import ./leftovers
import ./lots
import ./main { play }
import ./meals
import ./people { invited }
import ./plan
import ./roles { Role }

with scenarios

// ## Through the page

fn count_10_liters(tab: BrowserTab) {
  tab.click("Count Milk")
  tab.type(line_field("Milk", 1, "Amount"), "10")
  tab.type(line_field("Milk", 1, "Use by"), "2027-03-06")
}

fn listed_in_question(tab: BrowserTab) -> List<Text> { tab.texts(css(".count-question li")) }

const freezing_warning = "The count replaces these freezings, so its lines must include that food."

// The sheet is opened at 09:00, and the 10 L that came at 09:10 is counted at 09:20.
fn count_after_a_gift(kitchen: TestKitchen) -> BrowserTab {
  tab = invited("sam", :storekeeper).0.open_tab("/store/count")
  kitchen.wait_until(9, 10)
  kitchen.admin.send(
    Server.gifts.record(kitchen.milk, arrival(10, use_by: march(6), at: hour(9, 10)))
  )
  kitchen.wait_until(9, 20)
  count_10_liters(tab)
  tab.click("Save the count")
  tab
}

fn count_times(kitchen: TestKitchen, ingredient_id: Str) -> List<(Int, Minute)> {
  made = kitchen.admin.send(Server.expected.past_counts(ingredient_id))
  made.map(it => (Int(it.at.date.day), it.at.minute()))
}

test "a gift that came while the sheet was open isn't counted twice unasked" with test_tabs {
  looked_later = each(true, false)
  play(() => {
    kitchen = with_milk_lunches()
    (admin, tab) = (kitchen.admin, count_after_a_gift(kitchen))
    expect listed_in_question(tab) == ["10 L of Milk arrived on Mon, Mar 1 at 9:10 AM"]
    expect not tab.is_visible(freezing_warning)
    expect shelf(admin) == [(10, 10)] and gaps(admin) == ["Milk 8 on 5"]
    if looked_later {
      tab.click("Save with the present time")
      expect shelf(admin) == [(10, 10)] and gaps(admin) == ["Milk 8 on 5"]
      expect count_times(kitchen, kitchen.milk) == [(1, hour(9, 20))]
    } else {
      tab.click("Save with the sheet's time")
      expect shelf(admin) == [(10, 10), (10, 8)] and gaps(admin).is_empty()
      expect count_times(kitchen, kitchen.milk) == [(1, hour(9))]
    }

    tab.click("Count the shelves")
    expect not tab.is_visible("Skip Milk") and not tab.is_visible("Continue here")
  })
}

test "a sheet that's answered is saved once, even if the reply is lost" with test_tabs {
  play(() => {
    kitchen = with_milk_lunches()
    tab = count_after_a_gift(kitchen)
    tab.set_network(:lost_reply(1))
    tab.click("Save with the present time")
    wait(2m)
    expect count_times(kitchen, kitchen.milk) == [(1, hour(9, 20))] and tab.address() == "/store"
  })
}

test "going back keeps the lines, and a sheet of other food is saved at once" with test_tabs {
  play(() => {
    kitchen = with_milk_lunches()
    tab = count_after_a_gift(kitchen)
    if each(true, false) { tab.click("Go back") } else { tab.press("escape") }
    expect tab.count(css(".count-question")) == 0 and tab.value("Counted at") == "09:00"
    tab.reload()
    tab.click("Continue here")
    expect ["Amount", "Use by"].map(it => tab.value(line_field("Milk", 1, it)))
      == ["10", "2027-03-06"]
    tab.click("Skip Milk")
    tab.click("None left: Atta")
    tab.click("Save the count")
    expect count_times(kitchen, kitchen.atta) == [(1, hour(9))]
    expect count_times(kitchen, kitchen.milk).is_empty()
  })
}

test "the sheet asks again if more has happened, or once a refusal is put right" with test_tabs {
  play(() => {
    kitchen = with_milk_lunches()
    tab = count_after_a_gift(kitchen)
    tab.click("Go back")
    tab.type(line_field("Milk", 1, "Use by"), "2027-03-01")
    tab.click("Save the count")
    wait(30h)
    tab.click("Save with the present time")
    expect listed_in_question(tab).size == 2
    tab.click("Save with the present time")
    expect tab.texts(css("[aria-label=Milk] .field-error"))
      == ["That's before the day of the count. Leave out Milk that has spoiled."]
    tab.type(line_field("Milk", 1, "Use by"), "2027-03-09")
    tab.click("Save the count")
    expect listed_in_question(tab).size == 2 and count_times(kitchen, kitchen.milk).is_empty()
  })
}

test "a meal that was served while the sheet was open isn't taken off twice unasked"
    with test_tabs {
  play(() => {
    kitchen = with_milk_lunches()
    admin = kitchen.admin
    kitchen.give(kitchen.milk, 18, use_by: 6, at: 9)
    tab = admin.open_tab("/store/count")
    wait(30h)
    count_10_liters(tab)
    tab.click("Save the count")
    expect listed_in_question(tab) == ["Tuesday's lunch was served on Tue, Mar 2 at 12:00 PM"]
    expect shelf(admin) == [(10, 10)] and gaps(admin).is_empty()
    tab.click("Save with the present time")
    expect shelf(admin) == [(10, 10)] and gaps(admin).is_empty()
    expect count_times(kitchen, kitchen.milk) == [(2, hour(15))]
  })
}

test "food that was frozen while the sheet was open isn't dropped unasked" with test_tabs {
  play(() => {
    kitchen = with_milk_lunches()
    admin = kitchen.admin
    kitchen.give(kitchen.milk, 20, use_by: 3, at: 9)
    tab = invited("sam", :storekeeper).0.open_tab("/store/count")
    tab.resize(360, 740)
    tab.click("As expected: Milk")
    kitchen.wait_until(9, 5)
    admin.send(Server.freezer.freeze(row_where(admin, is_gift), 12, end_of_may))
    kitchen.wait_until(9, 10)
    tab.click("Save the count")
    expect listed_in_question(tab)
      == ["12 L of Milk was frozen on Mon, Mar 1 at 9:05 AM, to be used by Mon, May 31"]
    expect tab.is_visible(freezing_warning)
      and not tab.overflows_horizontally(css(".count-question"))
    tab.click("Go back")
    expect shelf(admin) == [(8, 8), (12, 10)] and gaps(admin).is_empty()
  })
}

test "an answer is taken if there's no longer anything to ask about" with test_tabs {
  play(() => {
    kitchen = with_milk()
    admin = kitchen.admin
    tab = invited("sam", :storekeeper).0.open_tab("/store/count")
    tab.click("As expected: Milk")
    kitchen.wait_until(9, 5)
    admin.send(Server.freezer.freeze(row_where(admin, is_gift), 12, end_of_may))
    kitchen.wait_until(9, 10)
    tab.click("Save the count")
    expect listed_in_question(tab)
      == ["12 L of Milk was frozen on Mon, Mar 1 at 9:05 AM, to be used by Mon, May 31"]
    admin.send(Server.freezer.undo(row_where(admin, is_frozen)))
    kitchen.wait_until(9, 15)
    tab.click("Save with the present time")
    expect shelf(admin) == [(20, 8)] and gaps(admin) == ["Milk 10 on 5"]
    expect count_times(kitchen, kitchen.milk) == [(1, hour(9, 15))]
  })
}

// ## What the server asks

// Lists what a sheet asks about, as in "gift of 10 at 9:10".
fn asked_about(keeper: TestClient, counted: Sheet) -> List<Text> {
  events = keeper.send(Server.counts.question(counted))?.events else []
  events.map(event => {
    what: Text = match event.what {
      :gift(food) => "gift of {number_text(food.amount)}"
      :meal(title) => title
      :freezing(food) => "freezing of {number_text(food.amount)}"
    }

    "{what} at {event.at.time.hour}:{event.at.time.minute.zero_pad(2)}"
  })
}

fn answer_to(keeper: TestClient, counted: Sheet, timing: Timing) -> Answer {
  Answer { stamp: keeper.send(Server.counts.question(counted))?.stamp else never, timing }
}

test "a sheet asks about what came after its minute, of what it counts, and each meal once" {
  play(() => {
    (kitchen, ann) = (open_kitchen(), joined("ann"))
    admin = kitchen.admin
    count(kitchen, 1, hour(7), found(kitchen.atta, [(30, march(9))]))
    for day in [1, 2] {
      _ = kitchen.plan("Lunch", day, [(kitchen.atta, 5), (kitchen.milk, 1)])
    }

    admin.send(Server.freezer.freeze(row_where(admin, is_line), 4, end_of_may))
    kitchen.wait_until(12)
    kitchen.give(kitchen.milk, 6, at: 10)
    admin.send(Server.freezer.freeze(row_where(admin, is_gift), 2, end_of_may))
    (atta, milk) = (found(kitchen.atta, []), found(kitchen.milk, []))
    both = sheet(1, hour(8, 59), [milk, atta])
    expect asked_about(admin, both)
      == ["freezing of 4 at 9:00", "gift of 6 at 10:00", "Lunch at 12:00", "freezing of 2 at 12:00"]
    expect asked_about(admin, sheet(1, hour(9), [atta])) == ["Lunch at 12:00"]
    expect asked_about(admin, sheet(1, hour(10), [milk]))
      == ["Lunch at 12:00", "freezing of 2 at 12:00"]
    expect asked_about(admin, sheet(1, hour(12), [milk, atta])).is_empty()

    expect ann.send(Server.counts.question(both)) fails e and e.kind is :forbidden
    expect ann.send(Server.counts.save(both, answer_to(admin, both, :present))) fails e
      and e.kind is :forbidden
  })
}

test "an answer only covers what was asked about" {
  timing = each(Timing.all)
  play(() => {
    kitchen = open_kitchen()
    admin = kitchen.admin
    kitchen.give(kitchen.milk, 6, at: 9)
    counted = sheet(1, hour(8), [found(kitchen.milk, [(10, march(6))])])
    expect admin.send(Server.counts.save(counted)) fails e and e.code == "stale_sheet"
    answer = answer_to(admin, counted, timing)
    kitchen.give(kitchen.milk, 2, at: 9)
    expect admin.send(Server.counts.save(counted, answer)) fails e and e.code == "stale_sheet"
    expect shelf(admin) == [(6, 0), (2, 0)]

    kitchen.give(kitchen.atta, 5, use_by: 2, at: 9)
    admin.send(Server.counts.save(counted, answer_to(admin, counted, timing)))
    expect shelf(admin).map(it => it.0) == if timing is :present { [5, 10] } else { [5, 10, 6, 2] }
  })
}

test "either time is checked as usual" {
  play(() => {
    kitchen = open_kitchen()
    admin = kitchen.admin
    wait(24h)
    kitchen.give(kitchen.milk, 6, arrived: 2)
    mondays = sheet(1, hour(9), [found(kitchen.milk, [(10, march(1))])])
    expect admin.send(Server.counts.save(mondays, answer_to(admin, mondays, :present))) fails e
      and e.field == "entries[0].lines[0].use_by"
    none_left = sheet(1, hour(9), [found(kitchen.milk, [])])
    for timing in Timing.all {
      answer = answer_to(admin, none_left, timing)
      admin.send(Server.counts.save(none_left, answer))
      expect admin.send(Server.counts.save(none_left, answer)) fails e
        and e.message.starts_with("Milk already has a count at that minute.")
    }
  })
}

test "if a sheet races with a freezing, it asks about it or the freezing is refused" {
  play(() => {
    (kitchen, (sam, _)) = (open_kitchen(), invited("sam", :storekeeper))
    admin = kitchen.admin
    kitchen.give(kitchen.milk, 20, use_by: 3)
    (seen, counted) =
      (row_where(admin, is_gift), sheet(1, hour(8), [found(kitchen.milk, [(20, march(3))])]))
    simulate(only: [], () => {
      replies = tasks.map_index(2, i => if i == 0 {
        admin.post_call(Server.freezer.freeze(seen, 12, end_of_may))
      } else {
        sam.post_call(Server.counts.save(counted))
      })

      expect replies.count(reply => reply.status() == 200) == 1
      expect shelf(sam) == if replies[0].status() == 200 { [(8, 0), (12, 0)] } else { [(20, 0)] }
    })
  })
}

// What's done to the milk while a sheet is open.
type Meanwhile = give | serve | freeze | wait_a_minute

fn coordinators_tx(minutes: Int) -> Tx {
  saved_state.fake_tx("sam", march(1).at(hour(9, minutes)), Role.coordinator.rank())
}

// This knows nothing of what a sheet asks about, but only that the shelf was looked at last of all.
// It calls the mutations with no server, so as to try many more orders.
test "a sheet that's saved at once leaves just what was found, and drops no later freezing" (
  is_counted: Bool,
  happenings: [Meanwhile; 4],
) {
  var db = State {}, tx = coordinators_tx(0), minutes = 0, is_frozen_since = false
  db.ingredients.insert("milk", state.Ingredient { name: "Milk", unit: :liters, keeps_days: 3 })
  if is_counted {
    counts.save(edit db, edit tx, sheet(1, hour(8), [found("milk", [(20, march(3))])]))
  } else {
    gifts.record(edit db, edit tx, "milk", arrival(20, last_sunday, march(3), hour(10)))
  }

  for happening in happenings {
    match happening {
      :give =>
        gifts.record(edit db, edit tx, "milk", arrival(1, use_by: end_of_may, at: hour(9, minutes)))
      :serve => {
        details = meals.Details { ..lunch("Tea", 1, [("milk", 1)]), served_at: hour(9, minutes) }
        _ = meals.add(edit db, edit tx, details, :once, none)
      }
      :freeze => {
        lot = lots.in_store(db, db.clock(tx.now), false)[0].lot
        freezer.freeze(edit db, edit tx, Seen.of(lot), 1, end_of_may)
        if minutes > 0 { is_frozen_since = true }
      }
      :wait_a_minute => {
        minutes += 1
        tx = coordinators_tx(minutes)
      }
    }
  }

  counts.save(edit db, edit tx, sheet(1, hour(9), [found("milk", [(10, march(3))])])) catch _ {
    expect minutes > 0
    return
  }

  current = plan.for_ingredient(db, "milk", db.clock(tx.now))
  expect leftovers.fates_of(current).map(it => it.left()) == [10]
  expect not is_frozen_since
}
