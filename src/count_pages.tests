// Counts, as a storekeeper sees them on the page.
import calls { Seen }
import test_tabs { BrowserTab, css }
import server/scenarios { wait }
import ../share/amounts { Amount }
import ./account { joined }
import ./counts { count_atta, count_two_lines_of_milk, latest_count, stock_atta }
import ./expected { past }
import ./gifts
import ./helpers {
  arrival, gaps, hour, last_sunday, march, open_kitchen, pledge, shelf, table_rows,
}
import ./ingredients
import ./main { play }
import ./people { invited }
import ./schedule

with scenarios

// ## Counted food in the store

test "counted food shows wherever a gift does, and is written off in the same way" with test_tabs {
  play(() => {
    kitchen = open_kitchen()
    count_two_lines_of_milk(kitchen)
    tab = invited("sam", :storekeeper).0.open_tab("/store")
    expect table_rows(tab) == [
      "Milk | Wed, Mar 3 | 6 L counted on Mon, Mar 1 at 9:00 AM | 6 L | 4 L | 2 L",
      "Milk | Tue, Mar 30 | 7 L counted on Mon, Mar 1 at 9:00 AM | 7 L | 7 L | –",
    ]
    expect tab.texts(css(".spoiling li")) == ["Milk: 2 L, use by Wed, Mar 3"]
    tab.click("Actions for Milk, use by 2027-03-03")
    tab.click("Write off")
    tab.type("Amount", "3")
    tab.click("Write it off")
    expect gaps(kitchen.admin) == ["Milk 4 on 5"]

    tab.visit("/store/{kitchen.milk}")
    expect tab.texts(css("tbody tr[aria-rowindex] > :first-child"))[1]
      == "3 L in the store use by Wed, Mar 3 counted Mon, Mar 1 at 9:00 AM"
    tab.visit("/meals/{kitchen.admin.send(Server.schedule.period(0)).meals[1].meal.id}")
    expect table_rows(tab) == ["Milk | 10 L | 6 L | – | 4 L | 6 L with use-by Tue, Mar 30"]
  })
}

fn says_it_is_counted(tab: BrowserTab, time: Str) -> Bool {
  tab.has_text(css("dialog"), "The count on Mon, Mar 1 at {time} already includes this")
}

test "each form for a gift says if a count already includes it" with test_tabs {
  set_time_limit(2m)
  play(() => {
    kitchen = open_kitchen()
    _ = kitchen.plan("Thursday", 4, [(kitchen.atta, 30)])
    _ = pledge(kitchen.admin, kitchen.atta, 10, 1)
    kitchen.wait_until(16)
    for at in [10, 15] { count_atta(kitchen, 1, at, 8) }
    tab = kitchen.admin.open_tab("/store?finished=true")
    tab.click("Record a gift")
    tab.type(css("dialog select"), "Atta")
    tab.type("Amount", "5")
    expect tab.count(css(".already-counted")) == 0
    tab.type("Arrived at", "15:00")
    expect says_it_is_counted(tab, "3:00 PM")
    tab.click("Add to the store")

    tab.click("Actions for Atta, use by 2027-05-30")
    tab.click("Correct the record")
    expect says_it_is_counted(tab, "3:00 PM")
    tab.type("Arrived at", "15:01")
    expect tab.count(css(".already-counted")) == 0
    tab.click("Save")

    tab.visit("/deliveries")
    tab.click("Receive Atta, 10 kg from Admin")
    tab.type("Arrived at", "09:00")
    expect says_it_is_counted(tab, "10:00 AM")
    tab.click("Add to the store")
    expect gaps(kitchen.admin) == ["Atta 17 on 4"]
  })
}

// ## The sheet

// A field of one line on the sheet, or in a correction.
pub fn line_field(name: Str, line: Int, label: Str) -> Text {
  input = if label == "Use by" { "[type=date]" } else { "[aria-label='{label}']" }
  css("[aria-label='{name}, line {line}'] input{input}")
}

test "the sheet shows what's expected at its time, and a storekeeper counts less" with test_tabs {
  play(() => {
    kitchen = open_kitchen()
    _ = stock_atta(kitchen, 30, [1, 2, 3])
    tab = invited("sam", :storekeeper).0.open_tab("/store")
    kitchen.wait_until(15)
    tab.click("Count the shelves")
    expect (tab.value("Counted on"), tab.value("Counted at")) == ("2027-03-01", "15:00")
    expect tab.texts(css(".expected"))
      == ["20 kg expected, use by Mon, May 31", "Nothing is expected."]
    expect tab.count(css(".later-meals")) == 0
    tab.type("Counted at", "11:59")
    expect tab.texts(css(".expected"))[0] == "30 kg expected, use by Mon, May 31"
    tab.type("Counted at", "15:00")
    tab.click("Count Atta")
    expect tab.value(line_field("Atta", 1, "Use by")) == "2027-05-31"
    tab.type(line_field("Atta", 1, "Amount"), "14")
    tab.click("Save the count")
    expect table_rows(tab)
      == ["Atta | Mon, May 31 | 14 kg counted on Mon, Mar 1 at 3:00 PM | 14 kg | 14 kg | –"]
    tab.click("Count the shelves")
    expect tab.is_visible("This already has a count at that minute.")
      and not tab.is_visible("Skip Atta")
  })
}

test "the sheet names the day's later meals, and says why it's refused" with test_tabs {
  play(() => {
    kitchen = open_kitchen()
    admin = kitchen.admin
    admin.send(Server.gifts.record(kitchen.milk, arrival(10, last_sunday, march(3), hour(10))))
    _ = kitchen.plan("Monday's lunch", 1, [(kitchen.atta, 10)])
    kitchen.wait_until(10)
    tab = admin.open_tab("/store/count")
    expect tab.texts(css("[aria-label=Atta] .later-meals, [aria-label=Milk] .later-meals"))
      == ["Include whatever has been taken out for Monday's lunch at 12:00 PM."]
    tab.click("Save the count")
    expect tab.is_visible("Count at least one ingredient.")
    for (name, amount) in [("Milk", "2"), ("Atta", "5")] {
      tab.click("Count {name}")
      tab.type(line_field(name, 1, "Amount"), amount)
    }

    tab.type(line_field("Milk", 1, "Use by"), "2027-02-28")
    tab.click("Save the count")
    expect tab.texts(css("[aria-label=Milk] .field-error"))
      == ["That's before the day of the count. Leave out Milk that has spoiled."]
    tab.click(each("Skip Milk", "Remove line 1 of Milk"))
    tab.type("Counted at", "10:01")
    tab.click("Save the count")
    expect tab.has_text(css("form"), "That's still to come.") and gaps(admin) == ["Atta 10 on 1"]
    tab.type("Counted at", "10:00")
    tab.click("Save the count")
    expect gaps(admin) == ["Atta 5 on 1"] and shelf(admin) == [(10, 0), (5, 5)]
    expect joined("ann").open_tab("/store/count").is_visible("This screen is for storekeepers.")
  })
}

test "one press agrees with what's expected, however much that is" with test_tabs {
  play(() => {
    kitchen = open_kitchen()
    for amount in [Amount(100_000), 45] { kitchen.give(kitchen.atta, amount) }
    kitchen.give(kitchen.atta, 2.5, use_by: 9)
    kitchen.give(kitchen.milk, 4, use_by: 2)
    tab = kitchen.admin.open_tab("/store/count")
    tab.click("As expected: Atta")
    expect [1, 2, 3].map(line => tab.value(line_field("Atta", line, "Amount")))
      == ["2.5", "100000", "45"]
    tab.click("None left: Milk")
    tab.click("Save the count")
    expect past(kitchen) == [(100_047.5, 100_047.5)]
    expect shelf(kitchen.admin) == [(2.5, 0), (100_000, 0), (45, 0)]
  })
}

test "an ingredient that's deleted while it's on a sheet is skipped" with test_tabs {
  play(() => {
    kitchen = open_kitchen()
    tab = kitchen.admin.open_tab("/store/count")
    for name in ["Milk", "Atta"] { tab.click("None left: {name}") }
    kitchen.admin.send(
      Server.ingredients.remove(Seen.of(kitchen.admin.send(Server.ingredients.list())[1]))
    )
    wait(10s)
    tab.click("Save the count")
    expect past(kitchen) == [(0, 0)]
  })
}

test "a sheet that's half done outlasts a reload, with its time" with test_tabs {
  play(() => {
    kitchen = open_kitchen()
    tab = kitchen.admin.open_tab("/store/count")
    tab.click("Count Atta")
    tab.type(line_field("Atta", 1, "Amount"), "14")
    wait(10m)
    tab.reload()
    tab.click("Continue here")
    expect tab.value("Counted at") == "09:00"
    tab.click("Save the count")
    expect past(kitchen) == [(0, 14)]
  })
}

test "a far date leaves the sheet as it is, and is refused as still to come" with test_tabs {
  far = each("9999-01-01", "9999-12-31")
  play(() => {
    kitchen = open_kitchen()
    tab = kitchen.admin.open_tab("/store/count")
    tab.click("Count Atta")
    tab.type(line_field("Atta", 1, "Amount"), "14")
    tab.type("Counted on", far)
    tab.click("Save the count")
    expect tab.has_text(css("form"), "That's still to come.")
    tab.click("Count Milk")
    tab.click("Add a line of Atta")
    expect tab.value(line_field("Atta", 1, "Amount")) == "14" and tab.count(css(".count-line")) == 3
    expect past(kitchen).is_empty()
  })
}

// ## Past counts

test "past counts are listed latest first, and one is corrected and then deleted" with test_tabs {
  set_time_limit(2m)
  play(() => {
    kitchen = open_kitchen()
    _ = stock_atta(kitchen, 30, [1, 2, 3])
    kitchen.wait_until(15)
    for (at, amount) in [(15, Amount(14)), (8, 30)] { count_atta(kitchen, 1, at, amount) }
    tab = invited("sam", :storekeeper).0.open_tab("/store")
    tab.click("Past counts")
    tab.type(css("label.short-form select"), "Milk")
    expect tab.is_visible("This hasn't been counted yet.")
    tab.type(css("label.short-form select"), "Atta")
    morning = "Mon, Mar 1 at 8:00 AM | 30 kg | 30 kg | No difference"
    expect table_rows(tab) == ["Mon, Mar 1 at 3:00 PM | 20 kg | 14 kg | 6 kg less", morning]

    tab.click("Mon, Mar 1 at 3:00 PM")
    tab.click("Add a line of Atta")
    expect ["Amount", "Written off"].map(it => tab.value(line_field("Atta", 1, it))) == ["14", "0"]
    expect tab.value(line_field("Atta", 2, "Written off")) == "0"
    tab.type(line_field("Atta", 2, "Amount"), "8.5")
    tab.type(line_field("Atta", 1, "Written off"), "15")
    tab.click("Save")
    expect tab.texts(css(".count-line .field-error"))
      == ["A line can't be less than what's written off it."]
    tab.type(line_field("Atta", 1, "Written off"), "4")
    tab.type("Counted at", "14:00")
    tab.click("Save")
    expect table_rows(tab) == ["Mon, Mar 1 at 2:00 PM | 20 kg | 22.5 kg | 2.5 kg more", morning]
    expect gaps(kitchen.admin) == ["Atta 1.5 on 3"]

    tab.visit("/store")
    tab.click("Actions for Atta, use by 2027-05-31")
    tab.click("Correct or delete the count")
    tab.click("Delete")
    expect past(kitchen).size == 2
    tab.click("Yes, delete")
    expect table_rows(tab) == [morning] and gaps(kitchen.admin).is_empty()
    expect joined("ann").open_tab("/store/counts").is_visible("Only a storekeeper can do that.")
  })
}

test "a count is corrected to none left" with test_tabs {
  play(() => {
    kitchen = open_kitchen()
    count_atta(kitchen, 1, 9, 5)
    tab = kitchen.admin.open_tab("/store/counts/{latest_count(kitchen.admin).id}")
    tab.click("Remove line 1 of Atta")
    expect tab.is_visible("None left")
    tab.click("Save")
    expect past(kitchen) == [(0, 0)]
  })
}
