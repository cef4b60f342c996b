import test_tabs { css }
import server/scenarios { wait }
import ./account { joined }
import ./helpers { hour, lunch, open_kitchen, pledge, table_rows }
import ./main { play }
import ./state { Title }

with scenarios, test_tabs

test "each meal says what it lacks, and the one that's served first is supplied first" {
  play(() => {
    kitchen = open_kitchen()
    kitchen.give(kitchen.atta, 25)
    _ = kitchen.plan("Lunch", 2, [(kitchen.atta, 20), (kitchen.milk, 4)])
    breakfast = meals.Details {
      ..lunch("Breakfast", 2, [(kitchen.atta, 8)]),
      served_at: hour(7),
      guests: 1200,
    }

    _ = kitchen.admin.send(Server.meals.add(breakfast, :once, none))
    tab = joined("ann").open_tab("/meals")
    expect tab.texts(css(".meal h2")) == ["Breakfast", "Lunch"]
    expect tab.texts(css(".meal .muted")) == ["7:00 AM, for about 1,200 people", "12:00 PM"]
    expect tab.texts(css(".meal .badge")) == ["All in the store", "2 of 2 short"]
    expect tab.texts(css(".lacking")) == ["Needs Atta 3 kg · Milk 4 L"]
    expect not tab.is_visible("Plan a meal")
  })
}

test "open screens show a meal as served from its serving time, and what it lacked" {
  play(() => {
    kitchen = open_kitchen()
    id = kitchen.plan_two_lunches()
    kitchen.give(kitchen.atta, 4)
    kitchen.wait_until(11, 58)
    (needs, listed) = (kitchen.admin.open_tab("/"), kitchen.admin.open_tab("/meals"))
    kitchen.wait_until(11, 59)
    expect needs.texts(css(".legend li")) == ["4 kg in the store", "16 kg short in all"]
    expect listed.texts(css(".meal .badge")) == ["1 of 1 short", "1 of 1 short"]
    wait(70s)
    expect needs.texts(css(".legend li")) == ["10 kg short in all"]
    expect listed.texts(css(".meal .badge")) == ["Served", "1 of 1 short"]
    expect listed.texts(css(".lacking")) == ["Needs Atta 10 kg"]

    sheet = kitchen.admin.open_tab("/meals/{id}")
    expect sheet.texts(css("thead th"))[1..5] == ["Needed", "From gifts", "Pledged", "Lacked"]
    expect table_rows(sheet) == ["Atta | 10 kg | 4 kg | – | 6 kg | 4 kg with use-by Wed, Mar 31"]
  })
}

test "every meal is in just one period" {
  play(() => {
    kitchen = open_kitchen()
    for day in [1, 2, 29, 30] {
      _ = kitchen.plan(Title.of("March {day}") else never, day, [])
    }

    wait(24h)
    tab = kitchen.admin.open_tab("/meals")
    expect tab.texts(css(".meal h2")) == ["March 2", "March 29"]
    tab.click("Later")
    expect tab.texts(css(".meal h2")) == ["March 30"] and not tab.is_visible("Later")
    tab.visit("/meals?period=-1")
    expect tab.texts(css(".meal h2")) == ["March 1"] and tab.is_visible("Served")
  })
}

test "a meal's sheet tells staff, and not members, which gifts to take" {
  play(() => {
    kitchen = open_kitchen()
    kitchen.give(kitchen.atta, 30)
    kitchen.give(kitchen.atta, 5, use_by: 9)
    kitchen.give(kitchen.milk, 6, use_by: 6)
    kitchen.give(kitchen.milk, 1.5, use_by: 7)
    _ = kitchen.plan("Earlier", 2, [(kitchen.atta, 2)])
    id = kitchen.plan("Sunday", 7, [(kitchen.milk, 4), (kitchen.atta, 12)])
    expect table_rows(kitchen.admin.open_tab("/meals/{id}")) == [
      "Atta | 12 kg | 12 kg | – | – | 3 kg with use-by Tue, Mar 9 9 kg with use-by Wed, Mar 31",
      "Milk | 4 L | 1.5 L | – | 2.5 L | 1.5 L with use-by Sun, Mar 7",
    ]
    expect joined("ann").send(Server.schedule.sheet(id)).picks.is_empty()
  })
}

test "of a gift and a pledge that spoil on the same day, the gift is used first" {
  play(() => {
    kitchen = open_kitchen()
    id = kitchen.plan("Thursday", 4, [(kitchen.milk, 10)])
    _ = pledge(joined("ann"), kitchen.milk, 6, 2)
    kitchen.give(kitchen.milk, 7, use_by: 5)
    expect table_rows(kitchen.admin.open_tab("/meals/{id}"))
      == ["Milk | 10 L | 7 L | 3 L | – | 7 L with use-by Fri, Mar 5 3 L pledged for Tue, Mar 2"]
  })
}
