import calls { Edit, Seen }
import tasks
import test_tabs { BrowserTab, css }
import server/saved_state
import server/scenarios { TestClient, kill, start, wait }
import ../share/amounts { Quantity, number_text }
import ./account { joined }
import ./deliveries
import ./expected
import ./gifts
import ./helpers {
  TestKitchen, alone, arrival, correct_count, correct_gift, end_of_may, found, gaps, hour, is_gift,
  is_line, last_sunday, lunch, march, open_kitchen, pledge, row, row_where, save_as_dated, sheet,
  shelf, table_rows, with_milk_lunches,
}
import ./kitchen { Settings }
import ./main { play }
import ./meals
import ./people { invited }
import ./schedule
import ./freezer

with scenarios

// Records a gift of atta on Sunday, and plans a lunch that needs 10 kg on each of the days. Returns
// the lunches' ids.
fn stock_atta(kitchen: TestKitchen, amount: Amount, days: [Int]) -> List<Text> {
  kitchen.admin.send(
    Server.gifts.record(kitchen.atta, arrival(amount, last_sunday, end_of_may, hour(10)))
  )
  days.map(day => kitchen.plan("Lunch", day, [(kitchen.atta, 10)]))
}

fn count(kitchen: TestKitchen, day: Int, at: Minute, entry: Entry) {
  save_as_dated(kitchen.admin, sheet(day, at, [entry]))
}

fn count_atta(kitchen: TestKitchen, day: Int, at: Int, amount: Amount) {
  count(kitchen, day, hour(at), found(kitchen.atta, [(amount, end_of_may)]))
}

fn lacked(member: TestClient, meal_id: Str) -> Quantity {
  member.send(Server.schedule.sheet(meal_id)).covered.lines[0].cover.short
}

// ## Making a count

test "a count that finds less replaces the store" {
  play(() => {
    kitchen = open_kitchen()
    (admin, lunches) = (kitchen.admin, stock_atta(kitchen, 30, [1, 2, 3]))
    kitchen.wait_until(15)
    count_atta(kitchen, 1, 15, 14)
    expect gaps(admin) == ["Atta 6 on 3"] and shelf(admin) == [(14, 14)]
    expect lacked(admin, lunches[0]) == 0
    gift = row_where(admin, is_gift)
    expect admin.send(Server.gifts.write_off(gift, 0.01)) fails e
      and e.message == "Only 0 kg of this is left."
    expect correct_gift(admin, gift, it => { it.written_off = 1 }) fails e
      and e.message == "Only 0 kg of this is left."

    admin.send(Server.gifts.remove(gift))
    expect gaps(admin) == ["Atta 6 on 3"] and lacked(admin, lunches[0]) == 10
  })
}

test "a count that finds more feeds no earlier meal, and includes gifts up to its minute" {
  play(() => {
    kitchen = open_kitchen()
    (admin, monday) = (kitchen.admin, copy stock_atta(kitchen, 4, [1, 4])[0])
    kitchen.wait_until(15)
    count_atta(kitchen, 1, 15, 8)
    expect gaps(admin) == ["Atta 2 on 4"] and lacked(admin, monday) == 6

    kitchen.wait_until(16)
    admin.send(Server.gifts.record(kitchen.atta, arrival(5, use_by: end_of_may, at: hour(15))))
    expect gaps(admin) == ["Atta 2 on 4"]
    correct_gift(admin, row_where(admin, lot => lot.arrival.amount == 5), it => {
      it.arrival.arrived_at = hour(15, 1)
    })

    expect gaps(admin).is_empty() and shelf(admin) == [(8, 8), (5, 2)]
    correct_gift(admin, row_where(admin, lot => lot.arrival.amount == 5), it => {
      it.arrival.arrived_at = hour(11)
    })

    expect gaps(admin) == ["Atta 2 on 4"] and lacked(admin, monday) == 1
  })
}

test "a count changes no pledge, and a delivery that it included still settles one" {
  play(() => {
    (kitchen, ann) = (open_kitchen(), joined("ann"))
    admin = kitchen.admin
    _ = kitchen.plan("Thursday", 4, [(kitchen.atta, 30)])
    for (amount, day) in [(Amount(10), 1), (5, 3)] { _ = pledge(ann, kitchen.atta, amount, day) }
    kitchen.wait_until(10)
    count_atta(kitchen, 1, 10, 12)
    expect gaps(ann) == ["Atta 3 on 4"]

    kitchen.wait_until(11)
    seen = Seen.of(admin.send(Server.deliveries.awaited())[0].pledge)
    admin.send(Server.deliveries.receive(seen, arrival(10, use_by: end_of_may, at: hour(9)), false))
    expect gaps(ann) == ["Atta 13 on 4"] and shelf(admin) == [(12, 12)]
    expect admin.send(Server.deliveries.awaited()).map(it => it.pledge.terms.amount) == [5]
  })
}

test "a sheet is saved whole or not at all, and not for a time that's to come or taken" {
  play(() => {
    (kitchen, ann, (sam, _)) = (open_kitchen(), joined("ann"), invited("sam", :storekeeper))
    sam.send(Server.gifts.record(kitchen.milk, arrival(10, last_sunday, march(3), hour(10))))
    _ = kitchen.plan("Lunch", 1, [(kitchen.atta, 10)])
    kitchen.wait_until(10)
    (atta, spoiled) =
      (found(kitchen.atta, [(5, end_of_may)]), found(kitchen.milk, [(2, last_sunday)]))
    expect sam.send(Server.counts.save(sheet(1, hour(10), [atta, spoiled]))) fails e
      and e.field == "entries[1].lines[0].use_by"
    expect sam.send(Server.counts.save(sheet(1, hour(10, 1), [atta]))) fails e and e.field == "time"
    expect sam.send(Server.counts.save(sheet(2, hour(9), [atta]))) fails e and e.field == "date"
    with_write_off = Entry { ..atta, lines: [Line { ..atta.lines[0], written_off: 1 }] }
    for entries in [List<Entry>(), [atta, atta], [with_write_off], [atta, found("saffron", [])]] {
      expect sam.send(Server.counts.save(sheet(1, hour(10), entries))) fails e
        and e.kind is :invalid | :not_found
    }

    expect ann.send(Server.counts.save(sheet(1, hour(10), [atta]))) fails e and e.kind is :forbidden
    expect gaps(ann) == ["Atta 10 on 1"] and shelf(sam) == [(10, 0)]

    sam.send(Server.counts.save(sheet(1, hour(10), [atta])))
    expect gaps(ann) == ["Atta 5 on 1"] and shelf(sam) == [(10, 0), (5, 5)]
    expect sam.send(Server.counts.save(sheet(1, hour(10), [found(kitchen.milk, []), atta]))) fails e
      and e.message.starts_with("Atta already has a count at that minute.")
    expect shelf(sam) == [(10, 0), (5, 5)]
  })
}

test "a count has up to 200 lines, which can be told apart" {
  play(() => {
    kitchen = open_kitchen()
    full = found(kitchen.milk, List.filled(200, (Amount(100_000), march(1))))
    extra = Line { id: 200, amount: 1, use_by: march(1) }
    expect count(kitchen, 1, hour(9), Entry { ..full, lines: full.lines + [extra] }) fails e
      and e.message == "A count of Milk can have up to 200 lines."
    expect count(kitchen, 1, hour(9), Entry { ..full, lines: [extra, extra] }) fails e
      and e.message == "A line of Milk is listed twice."
    count(kitchen, 1, hour(9), full)
    expect shelf(kitchen.admin).size == 200
  })
}

test "if two people count an ingredient at the same minute, just one sheet is saved" {
  play(() => {
    kitchen = open_kitchen()
    (admin, (sam, _)) = (kitchen.admin, invited("sam", :storekeeper))
    both = sheet(1, hour(9), [
      found(kitchen.milk, [(1, march(3))]),
      found(kitchen.atta, [(2, end_of_may)]),
    ])
    just_atta = sheet(1, hour(9), [found(kitchen.atta, [(3, end_of_may)])])
    simulate(only: [], () => {
      replies = tasks.map_index(2, i => if i == 0 {
        admin.post_call(Server.counts.save(both))
      } else {
        sam.post_call(Server.counts.save(just_atta))
      })

      expect replies.count(reply => reply.status() == 200) == 1
      expect shelf(sam) == if replies[0].status() == 200 { [(1, 0), (2, 0)] } else { [(3, 0)] }
    })
  })
}

test "even a count of none keeps its ingredient and its unit, and the clock from going back" {
  play(() => {
    kitchen = open_kitchen()
    admin = kitchen.admin
    count(kitchen, 1, hour(9), found(kitchen.atta, []))
    atta = copy admin.send(Server.ingredients.list())[0]
    expect admin.send(Server.ingredients.remove(Seen.of(atta))) fails e
      and e.message.contains("or a count")
    in_pounds = Edit.of(atta.details, ingredients.Details { ..atta.details, unit: :pounds })
    expect admin.send(Server.ingredients.update(atta.id, in_pounds)) fails e and e.field == "unit"
    was = admin.send(Server.kitchen.about()).settings
    _ = admin.send(Server.kitchen.update(Edit.of(was, Settings {
      ..was,
      zone: "Pacific/Honolulu",
    })))

    expect admin.send(Server.kitchen.about()).today == march(1)
  })
}

// ## Putting one right

fn latest_count(keeper: TestClient) -> SavedCount {
  keeper.send(Server.counts.one(row_where(keeper, is_line).value.counted?.count_id else never))
}

// 20 L came on Sunday. At 09:00 on Monday there's 6 L for March 3, and 7 L for March 30.
fn count_two_lines_of_milk(kitchen: TestKitchen) {
  kitchen.admin.send(
    Server.gifts.record(kitchen.milk, arrival(20, last_sunday, march(30), hour(10)))
  )
  _ = kitchen.plan("Tuesday", 2, [(kitchen.milk, 4)])
  _ = kitchen.plan("Friday", 5, [(kitchen.milk, 10)])
  count(kitchen, 1, hour(9), found(kitchen.milk, [(6, march(3)), (7, march(30))]))
}

test "counted food is used soonest to spoil first, and only what's left is written off" {
  play(() => {
    kitchen = open_kitchen()
    admin = kitchen.admin
    count_two_lines_of_milk(kitchen)
    expect gaps(admin) == ["Milk 3 on 5"] and shelf(admin) == [(6, 4), (7, 7)]
    first = row_where(admin, is_line)
    admin.send(Server.counts.write_off(first, 3))
    expect admin.send(Server.counts.write_off(first, 3)) fails e and e.code == "changed_elsewhere"
    expect admin.send(Server.counts.write_off(row(admin, 1), 8)) fails e
      and e.message == "Only 7 L of this is left."
    expect correct_count(admin, latest_count(admin).id, it => { it.lines[0].amount = 2 }) fails e
      and e.message == "A line can't be less than what's written off it."
    expect gaps(admin) == ["Milk 4 on 5"]
  })
}

test "a write-off can be moved to another line, but not onto what a served meal has had" {
  play(() => {
    kitchen = open_kitchen()
    admin = kitchen.admin
    count_two_lines_of_milk(kitchen)
    admin.send(Server.counts.write_off(row_where(admin, is_line), 6))
    wait(48h)
    id = latest_count(admin).id
    expect shelf(admin) == [(3, 3)]
    expect correct_count(admin, id, it => { it.lines[1].written_off = 4 }) fails e
      and (e.message, e.field) == ("Only 3 L of this is left.", "lines[1].written_off")
    correct_count(admin, id, it => {
      it.lines[0].written_off = 0
      it.lines[1].written_off = 7
    })

    expect shelf(admin) == [(2, 0)] and gaps(admin) == ["Milk 10 on 5"]

    // Once there's a later count, a write-off can only be taken back.
    count(kitchen, 3, hour(9), found(kitchen.milk, []))
    expect correct_count(admin, id, it => { it.lines[0].written_off = 1 }) fails e
      and e.message.starts_with("Only 0 L")
    correct_count(admin, id, it => { it.lines[1].written_off = 0 })
    expect shelf(admin).is_empty()
  })
}

test "a correction follows a new count's rules, and a stale screen deletes nothing" {
  play(() => {
    kitchen = open_kitchen()
    admin = kitchen.admin
    count(kitchen, 1, hour(8), found(kitchen.milk, []))
    count_two_lines_of_milk(kitchen)
    wait(72h)
    seen = Seen.of(latest_count(admin))
    id = seen.value.id
    expect correct_count(admin, id, it => { it.time = hour(8) }) fails e
      and e.message.contains("already has a count")
    expect correct_count(admin, id, it => { it.date = march(4) }) fails e
      and e.field == "lines[0].use_by"
    expect correct_count(admin, id, it => { it.date = march(5) }) fails e and e.field == "date"
    correct_count(admin, id, it => { it.time = hour(7) })
    expect shelf(admin).is_empty()
    expect admin.send(Server.counts.remove(seen)) fails e and e.code == "changed_elsewhere"
  })
}

test "a write-off stays with its gift when a count is dated before it" {
  play(() => {
    kitchen = open_kitchen()
    admin = kitchen.admin
    _ = stock_atta(kitchen, 30, [])
    admin.send(Server.gifts.write_off(row_where(admin, is_gift), 5))
    count_atta(kitchen, 1, 8, 30)
    expect shelf(admin) == [(30, 0)] and row_where(admin, is_gift).value.written_off == 5
    admin.send(Server.counts.write_off(row_where(admin, is_line), 1))
    admin.send(Server.counts.remove(Seen.of(latest_count(admin))))
    expect shelf(admin) == [(25, 0)]
  })
}

test "a member can't read, correct, write off or delete a count" {
  play(() => {
    (kitchen, ann) = (open_kitchen(), joined("ann"))
    count_two_lines_of_milk(kitchen)
    (saved, line) = (latest_count(kitchen.admin), row_where(kitchen.admin, is_line))
    expect ann.send(Server.counts.one(saved.id)) fails e and e.kind is :forbidden
    expect ann.send(Server.expected.past_counts(kitchen.milk)) fails e and e.kind is :forbidden
    expect shelves_at(ann, 1, hour(9)) fails e and e.kind is :forbidden
    early = KitchenTime { date: last_sunday, time: hour(9) }
    expect ann.send(Server.gifts.including_count(kitchen.milk, early)) fails e
      and e.kind is :forbidden
    expect ann.send(Server.counts.correct(saved.id, Edit.of(saved.record, saved.record))) fails e
      and e.kind is :forbidden
    expect ann.send(Server.counts.write_off(line, 1)) fails e and e.kind is :forbidden
    expect ann.send(Server.counts.remove(Seen.of(saved))) fails e and e.kind is :forbidden
  })
}

// ## What's expected

fn shelves_at(keeper: TestClient, day: Int, time: Minute) -> List<expected.Shelf> {
  keeper.send(Server.expected.shelves(KitchenTime { date: march(day), time }))
}

fn atta_expected(kitchen: TestKitchen, day: Int, at: Int) -> List<Quantity> {
  shelves_at(kitchen.admin, day, hour(at))[0].stock.map(it => it.amount)
}

// For each count of atta, what was expected and what was found.
fn past(kitchen: TestKitchen) -> List<(Quantity, Quantity)> {
  kitchen.admin.send(Server.expected.past_counts(kitchen.atta)).map(it => (it.expected, it.found))
}

test "what was expected follows the records, but the store after the count doesn't" {
  play(() => {
    kitchen = open_kitchen()
    (admin, monday) = (kitchen.admin, copy stock_atta(kitchen, 30, [1, 2, 3])[0])
    kitchen.wait_until(15)
    expect atta_expected(kitchen, 1, 15) == [20]
    count_atta(kitchen, 1, 15, 14)
    expect past(kitchen) == [(20, 14)]

    kitchen.wait_until(18)
    (was, larger) =
      (lunch("Lunch", 1, [(kitchen.atta, 10)]), lunch("Lunch", 1, [(kitchen.atta, 16)]))
    _ = admin.send(Server.meals.update(monday, Edit.of(was, larger)))
    expect gaps(admin) == ["Atta 6 on 3"] and past(kitchen) == [(14, 14)]
    admin.send(Server.meals.remove(alone(admin.send(Server.meals.one(monday))), false))
    expect gaps(admin) == ["Atta 6 on 3"] and past(kitchen) == [(30, 14)]
    admin.send(Server.counts.remove(Seen.of(latest_count(admin))))
    expect gaps(admin).is_empty() and shelf(admin) == [(30, 20)] and past(kitchen).is_empty()
  })
}

test "correcting an earlier count changes only what came before the next, even after a restart" {
  play(() => {
    kitchen = open_kitchen()
    (admin, lunches) = (kitchen.admin, stock_atta(kitchen, 30, [1, 2, 3]))
    kitchen.wait_until(15)
    count_atta(kitchen, 1, 12, 18)
    mondays = latest_count(admin).id
    wait(24h)
    expect atta_expected(kitchen, 2, 15) == [8]
    count(kitchen, 2, hour(15), found(kitchen.atta, []))
    expect past(kitchen) == [(8, 0), (20, 18)] and gaps(admin) == ["Atta 10 on 3"]
    correct_count(admin, mondays, it => { it.lines[0].amount = 6 })
    if each(false, true) {
      kill()
      start([])
    }

    expect lacked(admin, lunches[1]) == 4 and past(kitchen) == [(0, 0), (20, 6)]
    expect gaps(admin) == ["Atta 10 on 3"]
  })
}

test "what's expected is added up by use-by date, without spoiled food or pledges" {
  play(() => {
    kitchen = open_kitchen()
    admin = kitchen.admin
    for (amount, use_by) in [(Amount(5), 9), (3, 1), (4, 2), (2, 9)] {
      kitchen.give(kitchen.milk, amount, use_by: use_by)
    }

    _ = kitchen.plan("Tuesday", 2, [(kitchen.milk, 1)])
    _ = pledge(admin, kitchen.milk, 6, 2, agreed_extra: 6)
    wait(24h)
    [atta, milk] = shelves_at(admin, 2, hour(9)) else never
    expect milk.stock.map(it => (it.amount, it.use_by)) == [(4, march(2)), (7, march(9))]
    expect milk.later_meals.map(it => it.title) == ["Tuesday"]
    expect atta.stock.is_empty() and atta.later_meals.is_empty()
    for (day, time) in [(1, hour(9)), (2, hour(12))] {
      expect shelves_at(admin, day, time)[1].later_meals.is_empty()
    }
  })
}

// ## Through the page

test "counted food shows wherever a gift does, and is written off in the same way" with test_tabs {
  play(() => {
    kitchen = open_kitchen()
    count_two_lines_of_milk(kitchen)
    tab = invited("sam", :storekeeper).0.open_tab("/store")
    expect table_rows(tab) == [
      "Milk | Wed, Mar 3 | 6 L counted on Mon, Mar 1 at 9:00 AM | 6 L | 4 L | 2 L",
      "Milk | Tue, Mar 30 | 7 L counted on Mon, Mar 1 at 9:00 AM | 7 L | 7 L | –",
    ]
    expect tab.texts(css(".spoiling li")) == ["Milk: 2 L, use by Wed, Mar 3"]
    tab.click("Actions for Milk, use by 2027-03-03")
    tab.click("Write off")
    tab.type("Amount", "3")
    tab.click("Write it off")
    expect gaps(kitchen.admin) == ["Milk 4 on 5"]

    tab.visit("/store/{kitchen.milk}")
    expect tab.texts(css("tbody tr[aria-rowindex] > :first-child"))[1]
      == "3 L in the store use by Wed, Mar 3 counted Mon, Mar 1 at 9:00 AM"
    tab.visit("/meals/{kitchen.admin.send(Server.schedule.period(0)).meals[1].meal.id}")
    expect table_rows(tab) == ["Milk | 10 L | 6 L | – | 4 L | 6 L with use-by Tue, Mar 30"]
  })
}

fn says_it_is_counted(tab: BrowserTab, time: Str) -> Bool {
  tab.has_text(css("dialog"), "The count on Mon, Mar 1 at {time} already includes this")
}

test "each form for a gift says if a count already includes it" with test_tabs {
  set_time_limit(2m)
  play(() => {
    kitchen = open_kitchen()
    _ = kitchen.plan("Thursday", 4, [(kitchen.atta, 30)])
    _ = pledge(kitchen.admin, kitchen.atta, 10, 1)
    kitchen.wait_until(16)
    for at in [10, 15] { count_atta(kitchen, 1, at, 8) }
    tab = kitchen.admin.open_tab("/store?finished=true")
    tab.click("Record a gift")
    tab.type(css("dialog select"), "Atta")
    tab.type("Amount", "5")
    expect tab.count(css(".already-counted")) == 0
    tab.type("Arrived at", "15:00")
    expect says_it_is_counted(tab, "3:00 PM")
    tab.click("Add to the store")

    tab.click("Actions for Atta, use by 2027-05-30")
    tab.click("Correct the record")
    expect says_it_is_counted(tab, "3:00 PM")
    tab.type("Arrived at", "15:01")
    expect tab.count(css(".already-counted")) == 0
    tab.click("Save")

    tab.visit("/deliveries")
    tab.click("Receive Atta, 10 kg from Admin")
    tab.type("Arrived at", "09:00")
    expect says_it_is_counted(tab, "10:00 AM")
    tab.click("Add to the store")
    expect gaps(kitchen.admin) == ["Atta 17 on 4"]
  })
}

// A field of one line on the sheet, or in a correction.
fn line_field(name: Str, line: Int, label: Str) -> Text {
  input = if label == "Use by" { "[type=date]" } else { "[aria-label='{label}']" }
  css("[aria-label='{name}, line {line}'] input{input}")
}

test "the sheet shows what's expected at its time, and a storekeeper counts less" with test_tabs {
  play(() => {
    kitchen = open_kitchen()
    _ = stock_atta(kitchen, 30, [1, 2, 3])
    tab = invited("sam", :storekeeper).0.open_tab("/store")
    kitchen.wait_until(15)
    tab.click("Count the shelves")
    expect (tab.value("Counted on"), tab.value("Counted at")) == ("2027-03-01", "15:00")
    expect tab.texts(css(".expected"))
      == ["20 kg expected, use by Mon, May 31", "Nothing is expected."]
    expect tab.count(css(".later-meals")) == 0
    tab.type("Counted at", "11:59")
    expect tab.texts(css(".expected"))[0] == "30 kg expected, use by Mon, May 31"
    tab.type("Counted at", "15:00")
    tab.click("Count Atta")
    expect tab.value(line_field("Atta", 1, "Use by")) == "2027-05-31"
    tab.type(line_field("Atta", 1, "Amount"), "14")
    tab.click("Save the count")
    expect table_rows(tab)
      == ["Atta | Mon, May 31 | 14 kg counted on Mon, Mar 1 at 3:00 PM | 14 kg | 14 kg | –"]
    tab.click("Count the shelves")
    expect tab.is_visible("This already has a count at that minute.")
      and not tab.is_visible("Skip Atta")
  })
}

test "the sheet names the day's later meals, and says why it's refused" with test_tabs {
  play(() => {
    kitchen = open_kitchen()
    admin = kitchen.admin
    admin.send(Server.gifts.record(kitchen.milk, arrival(10, last_sunday, march(3), hour(10))))
    _ = kitchen.plan("Monday's lunch", 1, [(kitchen.atta, 10)])
    kitchen.wait_until(10)
    tab = admin.open_tab("/store/count")
    expect tab.texts(css("[aria-label=Atta] .later-meals, [aria-label=Milk] .later-meals"))
      == ["Include whatever has been taken out for Monday's lunch at 12:00 PM."]
    tab.click("Save the count")
    expect tab.is_visible("Count at least one ingredient.")
    for (name, amount) in [("Milk", "2"), ("Atta", "5")] {
      tab.click("Count {name}")
      tab.type(line_field(name, 1, "Amount"), amount)
    }

    tab.type(line_field("Milk", 1, "Use by"), "2027-02-28")
    tab.click("Save the count")
    expect tab.texts(css("[aria-label=Milk] .field-error"))
      == ["That's before the day of the count. Leave out Milk that has spoiled."]
    tab.click(each("Skip Milk", "Remove line 1 of Milk"))
    tab.type("Counted at", "10:01")
    tab.click("Save the count")
    expect tab.has_text(css("form"), "That's still to come.") and gaps(admin) == ["Atta 10 on 1"]
    tab.type("Counted at", "10:00")
    tab.click("Save the count")
    expect gaps(admin) == ["Atta 5 on 1"] and shelf(admin) == [(10, 0), (5, 5)]
    expect joined("ann").open_tab("/store/count").is_visible("This screen is for storekeepers.")
  })
}

test "one press agrees with what's expected, however much that is" with test_tabs {
  play(() => {
    kitchen = open_kitchen()
    for amount in [Amount(100_000), 45] { kitchen.give(kitchen.atta, amount) }
    kitchen.give(kitchen.atta, 2.5, use_by: 9)
    kitchen.give(kitchen.milk, 4, use_by: 2)
    tab = kitchen.admin.open_tab("/store/count")
    tab.click("As expected: Atta")
    expect [1, 2, 3].map(line => tab.value(line_field("Atta", line, "Amount")))
      == ["2.5", "100000", "45"]
    tab.click("None left: Milk")
    tab.click("Save the count")
    expect past(kitchen) == [(100_047.5, 100_047.5)]
    expect shelf(kitchen.admin) == [(2.5, 0), (100_000, 0), (45, 0)]
  })
}

test "an ingredient that's deleted while it's on a sheet is skipped" with test_tabs {
  play(() => {
    kitchen = open_kitchen()
    tab = kitchen.admin.open_tab("/store/count")
    for name in ["Milk", "Atta"] { tab.click("None left: {name}") }
    kitchen.admin.send(
      Server.ingredients.remove(Seen.of(kitchen.admin.send(Server.ingredients.list())[1]))
    )
    wait(10s)
    tab.click("Save the count")
    expect past(kitchen) == [(0, 0)]
  })
}

test "a sheet that's half done outlasts a reload, with its time" with test_tabs {
  play(() => {
    kitchen = open_kitchen()
    tab = kitchen.admin.open_tab("/store/count")
    tab.click("Count Atta")
    tab.type(line_field("Atta", 1, "Amount"), "14")
    wait(10m)
    tab.reload()
    tab.click("Continue here")
    expect tab.value("Counted at") == "09:00"
    tab.click("Save the count")
    expect past(kitchen) == [(0, 14)]
  })
}

test "a far date leaves the sheet as it is, and is refused as still to come" with test_tabs {
  far = each("9999-01-01", "9999-12-31")
  play(() => {
    kitchen = open_kitchen()
    tab = kitchen.admin.open_tab("/store/count")
    tab.click("Count Atta")
    tab.type(line_field("Atta", 1, "Amount"), "14")
    tab.type("Counted on", far)
    tab.click("Save the count")
    expect tab.has_text(css("form"), "That's still to come.")
    tab.click("Count Milk")
    tab.click("Add a line of Atta")
    expect tab.value(line_field("Atta", 1, "Amount")) == "14" and tab.count(css(".count-line")) == 3
    expect past(kitchen).is_empty()
  })
}

// ## A sheet that has gone stale

fn count_10_liters(tab: BrowserTab) {
  tab.click("Count Milk")
  tab.type(line_field("Milk", 1, "Amount"), "10")
  tab.type(line_field("Milk", 1, "Use by"), "2027-03-06")
}

fn listed_in_question(tab: BrowserTab) -> List<Text> { tab.texts(css(".count-question li")) }

const freezing_warning = "The count replaces these freezings, so its lines must include that food."

// The sheet is opened at 09:00, and the 10 L that came at 09:10 is counted at 09:20.
fn count_after_a_gift(kitchen: TestKitchen) -> BrowserTab {
  tab = invited("sam", :storekeeper).0.open_tab("/store/count")
  kitchen.wait_until(9, 10)
  kitchen.admin.send(
    Server.gifts.record(kitchen.milk, arrival(10, use_by: march(6), at: hour(9, 10)))
  )
  kitchen.wait_until(9, 20)
  count_10_liters(tab)
  tab.click("Save the count")
  tab
}

fn count_times(kitchen: TestKitchen, ingredient_id: Str) -> List<(Int, Minute)> {
  made = kitchen.admin.send(Server.expected.past_counts(ingredient_id))
  made.map(it => (Int(it.at.date.day), it.at.minute()))
}

test "a gift that came while the sheet was open isn't counted twice unasked" with test_tabs {
  looked_later = each(true, false)
  play(() => {
    kitchen = with_milk_lunches()
    (admin, tab) = (kitchen.admin, count_after_a_gift(kitchen))
    expect listed_in_question(tab) == ["10 L of Milk arrived on Mon, Mar 1 at 9:10 AM"]
    expect not tab.is_visible(freezing_warning)
    expect shelf(admin) == [(10, 10)] and gaps(admin) == ["Milk 8 on 5"]
    if looked_later {
      tab.click("Save with the present time")
      expect shelf(admin) == [(10, 10)] and gaps(admin) == ["Milk 8 on 5"]
      expect count_times(kitchen, kitchen.milk) == [(1, hour(9, 20))]
    } else {
      tab.click("Save with the sheet's time")
      expect shelf(admin) == [(10, 10), (10, 8)] and gaps(admin).is_empty()
      expect count_times(kitchen, kitchen.milk) == [(1, hour(9))]
    }

    tab.click("Count the shelves")
    expect not tab.is_visible("Skip Milk") and not tab.is_visible("Continue here")
  })
}

test "a sheet that's answered is saved once, even if the reply is lost" with test_tabs {
  play(() => {
    kitchen = with_milk_lunches()
    tab = count_after_a_gift(kitchen)
    tab.set_network(:lost_reply(1))
    tab.click("Save with the present time")
    wait(2m)
    expect count_times(kitchen, kitchen.milk) == [(1, hour(9, 20))] and tab.address() == "/store"
  })
}

test "going back keeps the lines, and a sheet of other food is saved at once" with test_tabs {
  play(() => {
    kitchen = with_milk_lunches()
    tab = count_after_a_gift(kitchen)
    if each(true, false) { tab.click("Go back") } else { tab.press("escape") }
    expect tab.count(css(".count-question")) == 0 and tab.value("Counted at") == "09:00"
    tab.reload()
    tab.click("Continue here")
    expect ["Amount", "Use by"].map(it => tab.value(line_field("Milk", 1, it)))
      == ["10", "2027-03-06"]
    tab.click("Skip Milk")
    tab.click("None left: Atta")
    tab.click("Save the count")
    expect count_times(kitchen, kitchen.atta) == [(1, hour(9))]
    expect count_times(kitchen, kitchen.milk).is_empty()
  })
}

test "the sheet asks again if more has happened, or once a refusal is put right" with test_tabs {
  play(() => {
    kitchen = with_milk_lunches()
    tab = count_after_a_gift(kitchen)
    tab.click("Go back")
    tab.type(line_field("Milk", 1, "Use by"), "2027-03-01")
    tab.click("Save the count")
    wait(30h)
    tab.click("Save with the present time")
    expect listed_in_question(tab).size == 2
    tab.click("Save with the present time")
    expect tab.texts(css("[aria-label=Milk] .field-error"))
      == ["That's before the day of the count. Leave out Milk that has spoiled."]
    tab.type(line_field("Milk", 1, "Use by"), "2027-03-09")
    tab.click("Save the count")
    expect listed_in_question(tab).size == 2 and count_times(kitchen, kitchen.milk).is_empty()
  })
}

test "a meal that was served while the sheet was open isn't taken off twice unasked"
    with test_tabs {
  play(() => {
    kitchen = with_milk_lunches()
    admin = kitchen.admin
    kitchen.give(kitchen.milk, 18, use_by: 6, at: 9)
    tab = admin.open_tab("/store/count")
    wait(30h)
    count_10_liters(tab)
    tab.click("Save the count")
    expect listed_in_question(tab) == ["Tuesday's lunch was served on Tue, Mar 2 at 12:00 PM"]
    expect shelf(admin) == [(10, 10)] and gaps(admin).is_empty()
    tab.click("Save with the present time")
    expect shelf(admin) == [(10, 10)] and gaps(admin).is_empty()
    expect count_times(kitchen, kitchen.milk) == [(2, hour(15))]
  })
}

test "food that was frozen while the sheet was open isn't dropped unasked" with test_tabs {
  play(() => {
    kitchen = with_milk_lunches()
    admin = kitchen.admin
    kitchen.give(kitchen.milk, 20, use_by: 3, at: 9)
    tab = invited("sam", :storekeeper).0.open_tab("/store/count")
    tab.resize(360, 740)
    tab.click("As expected: Milk")
    kitchen.wait_until(9, 5)
    admin.send(Server.freezer.freeze(row_where(admin, is_gift), 12, end_of_may))
    kitchen.wait_until(9, 10)
    tab.click("Save the count")
    expect listed_in_question(tab)
      == ["12 L of Milk was frozen on Mon, Mar 1 at 9:05 AM, to be used by Mon, May 31"]
    expect tab.is_visible(freezing_warning)
      and not tab.overflows_horizontally(css(".count-question"))
    tab.click("Go back")
    expect shelf(admin) == [(8, 8), (12, 10)] and gaps(admin).is_empty()
  })
}

// Lists what a sheet asks about, as in "gift of 10 at 9:10".
fn asked_about(keeper: TestClient, counted: Sheet) -> List<Text> {
  events = keeper.send(Server.counts.question(counted))?.events else []
  events.map(event => {
    what: Text = match event.what {
      :gift(food) => "gift of {number_text(food.amount)}"
      :meal(title) => title
      :freezing(food) => "freezing of {number_text(food.amount)}"
    }

    "{what} at {event.at.time.hour}:{event.at.time.minute.zero_pad(2)}"
  })
}

fn answer_to(keeper: TestClient, counted: Sheet, timing: Timing) -> Answer {
  Answer { stamp: keeper.send(Server.counts.question(counted))?.stamp else never, timing }
}

test "a sheet asks about what came after its minute, of what it counts, and each meal once" {
  play(() => {
    (kitchen, ann) = (open_kitchen(), joined("ann"))
    admin = kitchen.admin
    count(kitchen, 1, hour(7), found(kitchen.atta, [(30, march(9))]))
    for day in [1, 2] {
      _ = kitchen.plan("Lunch", day, [(kitchen.atta, 5), (kitchen.milk, 1)])
    }

    admin.send(Server.freezer.freeze(row_where(admin, is_line), 4, end_of_may))
    kitchen.wait_until(12)
    kitchen.give(kitchen.milk, 6, at: 10)
    admin.send(Server.freezer.freeze(row_where(admin, is_gift), 2, end_of_may))
    (atta, milk) = (found(kitchen.atta, []), found(kitchen.milk, []))
    both = sheet(1, hour(8, 59), [milk, atta])
    expect asked_about(admin, both)
      == ["freezing of 4 at 9:00", "gift of 6 at 10:00", "Lunch at 12:00", "freezing of 2 at 12:00"]
    expect asked_about(admin, sheet(1, hour(9), [atta])) == ["Lunch at 12:00"]
    expect asked_about(admin, sheet(1, hour(10), [milk]))
      == ["Lunch at 12:00", "freezing of 2 at 12:00"]
    expect asked_about(admin, sheet(1, hour(12), [milk, atta])).is_empty()

    expect ann.send(Server.counts.question(both)) fails e and e.kind is :forbidden
    expect ann.send(Server.counts.save(both, answer_to(admin, both, :present))) fails e
      and e.kind is :forbidden
  })
}

test "an answer only covers what was asked about" {
  timing = each(Timing.all)
  play(() => {
    kitchen = open_kitchen()
    admin = kitchen.admin
    kitchen.give(kitchen.milk, 6, at: 9)
    counted = sheet(1, hour(8), [found(kitchen.milk, [(10, march(6))])])
    expect admin.send(Server.counts.save(counted)) fails e and e.code == "stale_sheet"
    answer = answer_to(admin, counted, timing)
    kitchen.give(kitchen.milk, 2, at: 9)
    expect admin.send(Server.counts.save(counted, answer)) fails e and e.code == "stale_sheet"
    expect shelf(admin) == [(6, 0), (2, 0)]

    kitchen.give(kitchen.atta, 5, use_by: 2, at: 9)
    admin.send(Server.counts.save(counted, answer_to(admin, counted, timing)))
    expect shelf(admin).map(it => it.0) == if timing is :present { [5, 10] } else { [5, 10, 6, 2] }
  })
}

test "either time is checked as usual" {
  play(() => {
    kitchen = open_kitchen()
    admin = kitchen.admin
    wait(24h)
    kitchen.give(kitchen.milk, 6, arrived: 2)
    mondays = sheet(1, hour(9), [found(kitchen.milk, [(10, march(1))])])
    expect admin.send(Server.counts.save(mondays, answer_to(admin, mondays, :present))) fails e
      and e.field == "entries[0].lines[0].use_by"
    none_left = sheet(1, hour(9), [found(kitchen.milk, [])])
    for timing in Timing.all {
      answer = answer_to(admin, none_left, timing)
      admin.send(Server.counts.save(none_left, answer))
      expect admin.send(Server.counts.save(none_left, answer)) fails e
        and e.message.starts_with("Milk already has a count at that minute.")
    }
  })
}

test "if a sheet races with a freezing, it asks about it or the freezing is refused" {
  play(() => {
    (kitchen, (sam, _)) = (open_kitchen(), invited("sam", :storekeeper))
    admin = kitchen.admin
    kitchen.give(kitchen.milk, 20, use_by: 3)
    (seen, counted) =
      (row_where(admin, is_gift), sheet(1, hour(8), [found(kitchen.milk, [(20, march(3))])]))
    simulate(only: [], () => {
      replies = tasks.map_index(2, i => if i == 0 {
        admin.post_call(Server.freezer.freeze(seen, 12, end_of_may))
      } else {
        sam.post_call(Server.counts.save(counted))
      })

      expect replies.count(reply => reply.status() == 200) == 1
      expect shelf(sam) == if replies[0].status() == 200 { [(8, 0), (12, 0)] } else { [(20, 0)] }
    })
  })
}

// What's done to the milk while a sheet is open.
type Meanwhile = give | serve | freeze | wait_a_minute

fn coordinators_tx(minutes: Int) -> Tx {
  saved_state.fake_tx("sam", march(1).at(hour(9, minutes)), Role.coordinator.rank())
}

// This knows nothing of what a sheet asks about, but only that the shelf was looked at last of all.
// It calls the mutations with no server, so as to try many more orders.
test "a sheet that's saved at once leaves just what was found, and drops no later freezing" (
  is_counted: Bool,
  happenings: [Meanwhile; 4],
) {
  var db = State {}, tx = coordinators_tx(0), minutes = 0, is_frozen_since = false
  db.ingredients.insert("milk", state.Ingredient { name: "Milk", unit: :liters, keeps_days: 3 })
  if is_counted {
    save(edit db, edit tx, sheet(1, hour(8), [found("milk", [(20, march(3))])]))
  } else {
    gifts.record(edit db, edit tx, "milk", arrival(20, last_sunday, march(3), hour(10)))
  }

  for happening in happenings {
    match happening {
      :give =>
        gifts.record(edit db, edit tx, "milk", arrival(1, use_by: end_of_may, at: hour(9, minutes)))
      :serve => {
        details = meals.Details { ..lunch("Tea", 1, [("milk", 1)]), served_at: hour(9, minutes) }
        _ = meals.add(edit db, edit tx, details, :once, none)
      }
      :freeze => {
        current = plan.for_ingredient(db, "milk", db.clock(tx.now))
        first = current.supplies[0]
        lot = Lot.of_part(db, first.id, first.line, none, current.fates()[0].left())
        freezer.freeze(edit db, edit tx, Seen.of(lot), 1, end_of_may)
        if minutes > 0 { is_frozen_since = true }
      }
      :wait_a_minute => {
        minutes += 1
        tx = coordinators_tx(minutes)
      }
    }
  }

  save(edit db, edit tx, sheet(1, hour(9), [found("milk", [(10, march(3))])])) catch _ {
    expect minutes > 0
    return
  }

  expect plan.for_ingredient(db, "milk", db.clock(tx.now)).fates().map(it => it.left()) == [10]
  expect not is_frozen_since
}

// ## Past counts

test "past counts are listed latest first, and one is corrected and then deleted" with test_tabs {
  set_time_limit(2m)
  play(() => {
    kitchen = open_kitchen()
    _ = stock_atta(kitchen, 30, [1, 2, 3])
    kitchen.wait_until(15)
    for (at, amount) in [(15, Amount(14)), (8, 30)] { count_atta(kitchen, 1, at, amount) }
    tab = invited("sam", :storekeeper).0.open_tab("/store")
    tab.click("Past counts")
    tab.type(css("label.short-form select"), "Milk")
    expect tab.is_visible("This hasn't been counted yet.")
    tab.type(css("label.short-form select"), "Atta")
    morning = "Mon, Mar 1 at 8:00 AM | 30 kg | 30 kg | No difference"
    expect table_rows(tab) == ["Mon, Mar 1 at 3:00 PM | 20 kg | 14 kg | 6 kg less", morning]

    tab.click("Mon, Mar 1 at 3:00 PM")
    tab.click("Add a line of Atta")
    expect ["Amount", "Written off"].map(it => tab.value(line_field("Atta", 1, it))) == ["14", "0"]
    expect tab.value(line_field("Atta", 2, "Written off")) == "0"
    tab.type(line_field("Atta", 2, "Amount"), "8.5")
    tab.type(line_field("Atta", 1, "Written off"), "15")
    tab.click("Save")
    expect tab.texts(css(".count-line .field-error"))
      == ["A line can't be less than what's written off it."]
    tab.type(line_field("Atta", 1, "Written off"), "4")
    tab.type("Counted at", "14:00")
    tab.click("Save")
    expect table_rows(tab) == ["Mon, Mar 1 at 2:00 PM | 20 kg | 22.5 kg | 2.5 kg more", morning]
    expect gaps(kitchen.admin) == ["Atta 1.5 on 3"]

    tab.visit("/store")
    tab.click("Actions for Atta, use by 2027-05-31")
    tab.click("Correct or delete the count")
    tab.click("Delete")
    expect past(kitchen).size == 2
    tab.click("Yes, delete")
    expect table_rows(tab) == [morning] and gaps(kitchen.admin).is_empty()
    expect joined("ann").open_tab("/store/counts").is_visible("Only a storekeeper can do that.")
  })
}

test "a count is corrected to none left" with test_tabs {
  play(() => {
    kitchen = open_kitchen()
    count_atta(kitchen, 1, 9, 5)
    tab = kitchen.admin.open_tab("/store/counts/{latest_count(kitchen.admin).id}")
    tab.click("Remove line 1 of Atta")
    expect tab.is_visible("None left")
    tab.click("Save")
    expect past(kitchen) == [(0, 0)]
  })
}
