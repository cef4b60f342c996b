// Types the ends of the calendar, a blank and a date beyond them, into each date field of each
// form.
import test_tabs { BrowserTab, css }
import time { Date }
import server/scenarios { TestClient }
import ./counts
import ./expected
import ./freezer
import ./gifts
import ./helpers { arrival, found, hour, march, open_kitchen, pledge, row, save_as_dated, sheet }
import ./main { play }

with scenarios, test_tabs

// `labels` has those of the form's date fields, with commas between them.
table Form     | labels: Str         | button: Str {
  new_meal     | "Date,Until"        | "Add to the plan"
  meal         | "Date"              | "Save"
  new_pledge   | "On"                | "Pledge it"
  pledge       | "On"                | "Save"
  delivery     | "Arrived on,Use by" | "Add to the store"
  new_gift     | "Arrived on,Use by" | "Add to the store"
  gift         | "Arrived on,Use by" | "Save"
  new_freezing | "New use-by date"   | "Freeze it"
  freezing     | "Use by"            | "Save"
  sheet        | "Counted on,Use by" | "Save the count"
  count        | "Counted on,Use by" | "Save"
}

data Ids { milk: Text, meal: Text, count: Text }

fn open(admin: TestClient, form: Form, ids: Ids) -> BrowserTab {
  (address, presses): (Text, List<Text>) = match form {
    :new_meal => ("/new-meal", [])
    :meal => ("/meals/{ids.meal}/edit", [])
    :new_pledge => ("/", ["Pledge Milk"])
    :pledge => ("/pledges", ["Change Milk, 2 L"])
    :delivery => ("/deliveries", ["Receive Milk, 2 L from Admin"])
    :new_gift => ("/store", ["Record a gift"])
    :gift => ("/store", ["Actions for Milk, use by 2027-03-03", "Correct the record"])
    :new_freezing => ("/store", ["Actions for Milk, use by 2027-03-03", "Freeze"])
    :freezing => ("/store", ["Actions for Milk, use by 2027-03-31", "Correct the freezing"])
    :sheet => ("/store/count", ["Count Milk"])
    :count => ("/store/counts/{ids.count}", [])
  }

  tab = admin.open_tab(address)
  for target in presses { tab.click(target) }
  if form is :new_meal { tab.type(css("select[name=repeat]"), "Every week") }
  if form is :new_gift { tab.type(css("dialog select"), "Milk") }
  if form is :new_gift | :sheet { tab.type("Amount", "1") }
  tab
}

fn fill_the_kitchen() -> (TestClient, Ids) {
  kitchen = open_kitchen()
  (admin, milk) = (kitchen.admin, kitchen.milk)
  meal = kitchen.plan("Lunch", 2, [(milk, 30)])
  admin.send(Server.counts.save(sheet(1, hour(8), [found(milk, [(4, march(9))])])))
  kitchen.give(milk, 10, use_by: 3, at: 9)
  admin.send(Server.freezer.freeze(row(admin, 0), 5, march(31)))
  _ = pledge(admin, milk, 2, 2)
  count = copy admin.send(Server.expected.past_counts(milk))[0].id
  (admin, Ids { milk, meal, count })
}

// A panic anywhere in the page fails a test.
test "no date crashes a form" {
  set_time_limit(5m)
  (form, sent) = (each(Form.all), each("0001-01-01", "9999-12-31"))
  labels = form.labels.split(',').list()
  label = labels[each(0..labels.size)]
  play(() => {
    (admin, ids) = fill_the_kitchen()
    tab = open(admin, form, ids)
    expect tab.count(css("input[type=date]")) == labels.size
    for typed in ["", "10000-01-01", sent] {
      tab.type(label, typed)
      expect tab.is_visible(form.button)
    }

    tab.click(form.button)
    expect tab.count(css("main:not(.narrow) h1")) == 1
  })
}

const first_day = Date.of(0, 1, 1) else never
const last_day = Date.of(9999, 12, 31) else never

test "nor does one that has been saved crash a screen" {
  set_time_limit(2m)
  play(() => {
    (admin, ids) = fill_the_kitchen()
    for (arrived, use_by) in [(first_day, first_day), (first_day, last_day), (march(1), last_day)] {
      admin.send(Server.gifts.record(ids.milk, arrival(50, arrived, use_by, hour(9))))
    }

    entries = [found(ids.milk, [(1, first_day), (1, last_day)])]
    save_as_dated(admin, counts.Sheet { date: first_day, time: hour(0), entries })
    oldest = copy admin.send(Server.expected.past_counts(ids.milk))[1].id
    tab = admin.open_tab("/")
    addresses: List<Text> = [
      "/store?finished=true",
      "/store/{ids.milk}",
      "/store/count",
      "/store/counts?of={ids.milk}",
      "/store/counts/{oldest}",
      "/meals/{ids.meal}",
    ]
    for address in addresses {
      tab.visit(address)
      expect tab.count(css("main:not(.narrow) h1")) == 1
    }
  })
}
