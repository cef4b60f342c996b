import test_tabs { css }
import server/scenarios { wait }
import ./account { joined }
import ./helpers { alone, gaps, lunch, march, open_kitchen, table_rows, with_milk_lunches }
import ./main { play }
import ./people { invited }

with scenarios

test "a repeat includes its last day, and nothing after it" {
  expect later_dates(march(7), :weekly, march(21), march(1)) == [march(14), march(21)]
  expect later_dates(march(7), :weekly, march(20), march(1)) == [march(14)]
  expect later_dates(march(7), :daily, march(9), march(1)) == [march(8), march(9)]
  expect later_dates(march(7), :once, march(9), march(1)).is_empty()
  expect later_dates(
    march(7),
    :daily,
    each(none, some(march(6)), Date.of(2207, 3, 9)),
    march(1),
  ) fails e and e.field == "until"
}

test "a meal can't list an ingredient twice, or one that doesn't exist" {
  play(() => {
    kitchen = open_kitchen()
    expect kitchen.plan("Lunch", 2, [(kitchen.atta, 1), (kitchen.atta, 2)]) fails e
      and e.message == "Atta is listed twice."
    expect kitchen.plan("Lunch", 2, [("saffron", 1)]) fails e and e.kind is :not_found
  })
}

test "once its day has passed, a meal can be corrected but not moved or deleted" {
  play(() => {
    kitchen = open_kitchen()
    (admin, id) = (kitchen.admin, kitchen.plan("Lunch", 1, [(kitchen.atta, 10)]))
    meal = admin.send(Server.meals.one(id))
    wait(24h)
    moving =
      Server.meals.update(id, Edit.of(meal.details, Details { ..meal.details, date: march(5) }))
    expect admin.send(moving) fails e and e.message.contains("can't be moved")
    expect admin.send(Server.meals.remove(alone(meal), false)) fails e
      and e.message.contains("has passed")
    expect kitchen.plan("Too late", 1, []) fails e and e.message.contains("That day has passed")

    _ = admin.send(Server.meals.update(id, Edit.of(meal.details, lunch("Lunch", 1, [
      (kitchen.atta, 8),
    ]))))
    expect admin.send(Server.meals.one(id)).details.lines[0].amount == 8
  })
}

test "a screen that's out of date can't overwrite or delete a meal" {
  play(() => {
    kitchen = open_kitchen()
    (admin, id) = (kitchen.admin, kitchen.plan("Lunch", 3, []))
    (gurpreet, _) = invited("gurpreet", :coordinator)
    seen = admin.send(Server.meals.one(id))
    _ = gurpreet.send(Server.meals.update(id, Edit.of(seen.details, lunch("Wedding", 3, []))))
    expect admin.send(Server.meals.update(id, Edit.of(seen.details, lunch("Lunch", 4, [])))) fails e
      and e.code == "changed_elsewhere"
    expect admin.send(Server.meals.remove(alone(seen), false)) fails e
      and e.code == "changed_elsewhere"
  })
}

test "nobody below a coordinator adds, changes or deletes a meal" {
  play(() => {
    kitchen = open_kitchen()
    meal = kitchen.admin.send(Server.meals.one(kitchen.plan("Lunch", 3, [])))
    change = Edit.of(meal.details, lunch("Mine", 3, []))
    for caller in [joined("ann"), invited("sam", :storekeeper).0] {
      expect caller.send(Server.meals.add(meal.details, :once, none)) fails e
        and e.kind is :forbidden
      expect caller.send(Server.meals.update(meal.id, change)) fails e and e.kind is :forbidden
      expect caller.send(Server.meals.remove(alone(meal), false)) fails e and e.kind is :forbidden
    }
  })
}

// ## Through the page

test "a coordinator plans a weekly meal, and then deletes some weeks'" with test_tabs {
  play(() => {
    kitchen = open_kitchen()
    tab = kitchen.admin.open_tab("/meals")
    tab.click("Plan a meal")
    tab.type("Name", "Sunday langar")
    tab.type("Date", "2027-03-07")
    tab.click("Add Atta")
    tab.type("Atta", "12.5")
    tab.type(css("select"), "Every week")
    tab.type("Until", "2027-03-29")
    tab.click("Add to the plan")
    expect tab.texts(css(".date-tile b")) == ["7", "14", "21", "28"]
    expect tab.texts(css(".lacking")) == List.filled(4, Text("Needs Atta 12.5 kg"))

    tab.click(css(".meal:nth-child(2) a"))
    tab.click("Delete")
    tab.click("Just this meal")
    tab.click("Yes, delete")
    expect tab.texts(css(".date-tile b")) == ["7", "21", "28"]

    _ = kitchen.plan("Sunday langar", 25, [])
    tab.click(css(".meal:nth-child(2) a"))
    tab.click("Delete")
    tab.click("This and its 1 later repeat")
    tab.click("Yes, delete")
    expect tab.texts(css(".date-tile b")) == ["7", "25"]
  })
}

test "until midnight, a meal whose time has come can be planned, moved and deleted" with test_tabs {
  play(() => {
    kitchen = open_kitchen()
    kitchen.wait_until(18)
    (moved, deleted) =
      (kitchen.plan("Put off", 1, [(kitchen.atta, 10)]), kitchen.plan("Off", 1, []))
    tab = kitchen.admin.open_tab("/meals/{moved}")
    expect tab.is_visible("Served") and gaps(kitchen.admin).is_empty()
    tab.click("Change")
    tab.type("Date", "2027-03-02")
    tab.click("Save")
    expect gaps(kitchen.admin) == ["Atta 10 on 2"]

    tab.visit("/meals/{deleted}")
    tab.click("Delete")
    tab.click("Just this meal")
    tab.click("Yes, delete")
    expect tab.texts(css(".meal h2")) == ["Put off"]
  })
}

test "a served meal is corrected, and then planned again for more people" with test_tabs {
  play(() => {
    kitchen = open_kitchen()
    kitchen.give(kitchen.atta, 20)
    details = Details { ..lunch("Lunch", 1, [(kitchen.atta, 10), (kitchen.milk, 3)]), guests: 200 }
    id = kitchen.admin.send(Server.meals.add(details, :once, none))
    wait(24h * 8)
    tab = kitchen.admin.open_tab("/meals/{id}")
    expect not tab.is_visible("Delete")
    tab.click("Correct the amounts")
    tab.type("Atta", "9")
    tab.click("Remove Milk")
    tab.click("Save")

    tab.click("Plan it again")
    expect tab.value("Date") == "2027-03-15"
    tab.type("People expected", "300")
    tab.click("Scale the amounts from 200 people to 300")
    tab.click("Add to the plan")
    expect table_rows(tab)
      == ["Atta | 13.5 kg | 11 kg | – | 2.5 kg | 11 kg with use-by Wed, Mar 31"]
  })
}

test "a meal on a day that has passed is refused in words, and what was typed stays"
    with test_tabs {
  play(() => {
    tab = open_kitchen().admin.open_tab("/new-meal")
    tab.type("Name", "Gurpurab")
    tab.type("Date", "2027-02-28")
    tab.click("Add to the plan")
    expect tab.is_visible("That day has passed. Choose today or later.")
    expect tab.value("Name") == "Gurpurab"
  })
}

test "a meal's forms show amounts as they'd be typed" with test_tabs {
  play(() => {
    kitchen = open_kitchen()
    details = Details {
      ..lunch("Lunch", 2, [(kitchen.atta, 40), (kitchen.milk, 2.5)]),
      guests: 200,
    }

    id = kitchen.admin.send(Server.meals.add(details, :once, none))
    tab = kitchen.admin.open_tab("/meals/{id}/{each("edit", "copy")}")
    expect (tab.value("Atta"), tab.value("Milk")) == ("40", "2.5")
    tab.type("People expected", "400")
    tab.click("Scale the amounts from 200 people to 400")
    expect (tab.value("Atta"), tab.value("Milk")) == ("80", "5")
  })
}

test "scaling rounds an amount up, and leaves one blank if it would be too large" with test_tabs {
  (guests, atta, milk): (Int, Str, Str) = each((100, "3.34", "20000"), (600, "20", ""))
  play(() => {
    kitchen = with_milk_lunches()
    needs: [(Text, Amount)] = [(kitchen.atta, 10), (kitchen.milk, 60_000)]
    details = Details { ..lunch("Gurpurab", 7, needs), guests: 300 }
    id = kitchen.admin.send(Server.meals.add(details, :once, none))
    tab = kitchen.admin.open_tab("/meals/{id}/edit")
    tab.type("People expected", "{guests}")
    tab.click("Scale the amounts from 300 people to {guests}")
    expect tab.value("Atta") == atta and tab.value("Milk") == milk
  })
}

test "an amount that's only been tidied doesn't undo someone else's change to it" with test_tabs {
  play(() => {
    kitchen = open_kitchen()
    (was, has_begun) = (lunch("Lunch", 2, [(kitchen.atta, 40)]), each(true, false))
    id = kitchen.admin.send(Server.meals.add(was, :once, none))
    tab = kitchen.admin.open_tab("/meals/{id}/edit")
    if has_begun { tab.type("Name", "Langar") }
    _ = kitchen.admin.send(Server.meals.update(id, Edit.of(was, lunch("Lunch", 2, [
      (kitchen.atta, 45),
    ]))))
    wait(10s)
    expect tab.value("Atta") == "45"
    if not has_begun { tab.type("Name", "Langar") }
    tab.click("Save")
    if has_begun { tab.click("Save") }  // The first press points the change out.
    expect kitchen.admin.send(Server.meals.one(id)).details
      == lunch("Langar", 2, [(kitchen.atta, 45)])
  })
}
