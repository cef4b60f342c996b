// Making and correcting counts. The tests of a stale sheet are in meanwhile.tests, those of what's
// expected in expected.tests, and those of the screens in count_pages.tests.
import calls { Edit, Seen }
import tasks
import server/scenarios { TestClient, wait }
import ../share/amounts { Quantity }
import ./account { joined }
import ./deliveries
import ./expected { shelves_at }
import ./gifts
import ./helpers {
  TestKitchen, arrival, correct_count, correct_gift, end_of_may, found, gaps, hour, is_gift,
  is_line, last_sunday, march, open_kitchen, pledge, row, row_where, save_as_dated, sheet, shelf,
}
import ./kitchen { Settings }
import ./main { play }
import ./people { invited }
import ./schedule

with scenarios

// Records a gift of atta on Sunday, and plans a lunch that needs 10 kg on each of the days. Returns
// the lunches' ids.
pub fn stock_atta(kitchen: TestKitchen, amount: Amount, days: [Int]) -> List<Text> {
  kitchen.admin.send(
    Server.gifts.record(kitchen.atta, arrival(amount, last_sunday, end_of_may, hour(10)))
  )
  days.map(day => kitchen.plan("Lunch", day, [(kitchen.atta, 10)]))
}

pub fn count(kitchen: TestKitchen, day: Int, at: Minute, entry: Entry) {
  save_as_dated(kitchen.admin, sheet(day, at, [entry]))
}

pub fn count_atta(kitchen: TestKitchen, day: Int, at: Int, amount: Amount) {
  count(kitchen, day, hour(at), found(kitchen.atta, [(amount, end_of_may)]))
}

pub fn lacked(member: TestClient, meal_id: Str) -> Quantity {
  member.send(Server.schedule.sheet(meal_id)).covered.lines[0].cover.short
}

// ## Making a count

test "a count that finds less replaces the store" {
  play(() => {
    kitchen = open_kitchen()
    (admin, lunches) = (kitchen.admin, stock_atta(kitchen, 30, [1, 2, 3]))
    kitchen.wait_until(15)
    count_atta(kitchen, 1, 15, 14)
    expect gaps(admin) == ["Atta 6 on 3"] and shelf(admin) == [(14, 14)]
    expect lacked(admin, lunches[0]) == 0
    gift = row_where(admin, is_gift)
    expect admin.send(Server.gifts.write_off(gift, 0.01)) fails e
      and e.message == "Only 0 kg of this is left."
    expect correct_gift(admin, gift, it => { it.written_off = 1 }) fails e
      and e.message == "Only 0 kg of this is left."

    admin.send(Server.gifts.remove(gift))
    expect gaps(admin) == ["Atta 6 on 3"] and lacked(admin, lunches[0]) == 10
  })
}

test "a count that finds more feeds no earlier meal, and includes gifts up to its minute" {
  play(() => {
    kitchen = open_kitchen()
    (admin, monday) = (kitchen.admin, copy stock_atta(kitchen, 4, [1, 4])[0])
    kitchen.wait_until(15)
    count_atta(kitchen, 1, 15, 8)
    expect gaps(admin) == ["Atta 2 on 4"] and lacked(admin, monday) == 6

    kitchen.wait_until(16)
    admin.send(Server.gifts.record(kitchen.atta, arrival(5, use_by: end_of_may, at: hour(15))))
    expect gaps(admin) == ["Atta 2 on 4"]
    correct_gift(admin, row_where(admin, lot => lot.arrival.amount == 5), it => {
      it.arrival.arrived_at = hour(15, 1)
    })

    expect gaps(admin).is_empty() and shelf(admin) == [(8, 8), (5, 2)]
    correct_gift(admin, row_where(admin, lot => lot.arrival.amount == 5), it => {
      it.arrival.arrived_at = hour(11)
    })

    expect gaps(admin) == ["Atta 2 on 4"] and lacked(admin, monday) == 1
  })
}

test "a count changes no pledge, and a delivery that it included still settles one" {
  play(() => {
    (kitchen, ann) = (open_kitchen(), joined("ann"))
    admin = kitchen.admin
    _ = kitchen.plan("Thursday", 4, [(kitchen.atta, 30)])
    for (amount, day) in [(Amount(10), 1), (5, 3)] { _ = pledge(ann, kitchen.atta, amount, day) }
    kitchen.wait_until(10)
    count_atta(kitchen, 1, 10, 12)
    expect gaps(ann) == ["Atta 3 on 4"]

    kitchen.wait_until(11)
    seen = Seen.of(admin.send(Server.deliveries.awaited())[0].pledge)
    admin.send(Server.deliveries.receive(seen, arrival(10, use_by: end_of_may, at: hour(9)), false))
    expect gaps(ann) == ["Atta 13 on 4"] and shelf(admin) == [(12, 12)]
    expect admin.send(Server.deliveries.awaited()).map(it => it.pledge.terms.amount) == [5]
  })
}

test "a sheet is saved whole or not at all, and not for a time that's to come or taken" {
  play(() => {
    (kitchen, ann, (sam, _)) = (open_kitchen(), joined("ann"), invited("sam", :storekeeper))
    sam.send(Server.gifts.record(kitchen.milk, arrival(10, last_sunday, march(3), hour(10))))
    _ = kitchen.plan("Lunch", 1, [(kitchen.atta, 10)])
    kitchen.wait_until(10)
    (atta, spoiled) =
      (found(kitchen.atta, [(5, end_of_may)]), found(kitchen.milk, [(2, last_sunday)]))
    expect sam.send(Server.counts.save(sheet(1, hour(10), [atta, spoiled]))) fails e
      and e.field == "entries[1].lines[0].use_by"
    expect sam.send(Server.counts.save(sheet(1, hour(10, 1), [atta]))) fails e and e.field == "time"
    expect sam.send(Server.counts.save(sheet(2, hour(9), [atta]))) fails e and e.field == "date"
    with_write_off = Entry { ..atta, lines: [Line { ..atta.lines[0], written_off: 1 }] }
    for entries in [List<Entry>(), [atta, atta], [with_write_off], [atta, found("saffron", [])]] {
      expect sam.send(Server.counts.save(sheet(1, hour(10), entries))) fails e
        and e.kind is :invalid | :not_found
    }

    expect ann.send(Server.counts.save(sheet(1, hour(10), [atta]))) fails e and e.kind is :forbidden
    expect gaps(ann) == ["Atta 10 on 1"] and shelf(sam) == [(10, 0)]

    sam.send(Server.counts.save(sheet(1, hour(10), [atta])))
    expect gaps(ann) == ["Atta 5 on 1"] and shelf(sam) == [(10, 0), (5, 5)]
    expect sam.send(Server.counts.save(sheet(1, hour(10), [found(kitchen.milk, []), atta]))) fails e
      and e.message.starts_with("Atta already has a count at that minute.")
    expect shelf(sam) == [(10, 0), (5, 5)]
  })
}

test "a count has up to 200 lines, which can be told apart" {
  play(() => {
    kitchen = open_kitchen()
    full = found(kitchen.milk, List.filled(200, (Amount(100_000), march(1))))
    extra = Line { id: 200, amount: 1, use_by: march(1) }
    expect count(kitchen, 1, hour(9), Entry { ..full, lines: full.lines + [extra] }) fails e
      and e.message == "A count of Milk can have up to 200 lines."
    expect count(kitchen, 1, hour(9), Entry { ..full, lines: [extra, extra] }) fails e
      and e.message == "A line of Milk is listed twice."
    count(kitchen, 1, hour(9), full)
    expect shelf(kitchen.admin).size == 200
  })
}

test "if two people count an ingredient at the same minute, just one sheet is saved" {
  play(() => {
    kitchen = open_kitchen()
    (admin, (sam, _)) = (kitchen.admin, invited("sam", :storekeeper))
    both = sheet(1, hour(9), [
      found(kitchen.milk, [(1, march(3))]),
      found(kitchen.atta, [(2, end_of_may)]),
    ])
    just_atta = sheet(1, hour(9), [found(kitchen.atta, [(3, end_of_may)])])
    simulate(only: [], () => {
      replies = tasks.map_index(2, i => if i == 0 {
        admin.post_call(Server.counts.save(both))
      } else {
        sam.post_call(Server.counts.save(just_atta))
      })

      expect replies.count(reply => reply.status() == 200) == 1
      expect shelf(sam) == if replies[0].status() == 200 { [(1, 0), (2, 0)] } else { [(3, 0)] }
    })
  })
}

test "even a count of none keeps its ingredient and its unit, and the clock from going back" {
  play(() => {
    kitchen = open_kitchen()
    admin = kitchen.admin
    count(kitchen, 1, hour(9), found(kitchen.atta, []))
    atta = copy admin.send(Server.ingredients.list())[0]
    expect admin.send(Server.ingredients.remove(Seen.of(atta))) fails e
      and e.message.contains("or a count")
    in_pounds = Edit.of(atta.details, ingredients.Details { ..atta.details, unit: :pounds })
    expect admin.send(Server.ingredients.update(atta.id, in_pounds)) fails e and e.field == "unit"
    was = admin.send(Server.kitchen.about()).settings
    _ = admin.send(Server.kitchen.update(Edit.of(was, Settings {
      ..was,
      zone: "Pacific/Honolulu",
    })))

    expect admin.send(Server.kitchen.about()).today == march(1)
  })
}

// ## Putting one right

pub fn latest_count(keeper: TestClient) -> SavedCount {
  keeper.send(Server.counts.one(row_where(keeper, is_line).value.counted?.count_id else never))
}

// 20 L came on Sunday. At 09:00 on Monday there's 6 L for March 3, and 7 L for March 30.
pub fn count_two_lines_of_milk(kitchen: TestKitchen) {
  kitchen.admin.send(
    Server.gifts.record(kitchen.milk, arrival(20, last_sunday, march(30), hour(10)))
  )
  _ = kitchen.plan("Tuesday", 2, [(kitchen.milk, 4)])
  _ = kitchen.plan("Friday", 5, [(kitchen.milk, 10)])
  count(kitchen, 1, hour(9), found(kitchen.milk, [(6, march(3)), (7, march(30))]))
}

test "counted food is used soonest to spoil first, and only what's left is written off" {
  play(() => {
    kitchen = open_kitchen()
    admin = kitchen.admin
    count_two_lines_of_milk(kitchen)
    expect gaps(admin) == ["Milk 3 on 5"] and shelf(admin) == [(6, 4), (7, 7)]
    first = row_where(admin, is_line)
    admin.send(Server.counts.write_off(first, 3))
    expect admin.send(Server.counts.write_off(first, 3)) fails e and e.code == "changed_elsewhere"
    expect admin.send(Server.counts.write_off(row(admin, 1), 8)) fails e
      and e.message == "Only 7 L of this is left."
    expect correct_count(admin, latest_count(admin).id, it => { it.lines[0].amount = 2 }) fails e
      and e.message == "A line can't be less than what's written off it."
    expect gaps(admin) == ["Milk 4 on 5"]
  })
}

test "a write-off can be moved to another line, but not onto what a served meal has had" {
  play(() => {
    kitchen = open_kitchen()
    admin = kitchen.admin
    count_two_lines_of_milk(kitchen)
    admin.send(Server.counts.write_off(row_where(admin, is_line), 6))
    wait(48h)
    id = latest_count(admin).id
    expect shelf(admin) == [(3, 3)]
    expect correct_count(admin, id, it => { it.lines[1].written_off = 4 }) fails e
      and (e.message, e.field) == ("Only 3 L of this is left.", "lines[1].written_off")
    correct_count(admin, id, it => {
      it.lines[0].written_off = 0
      it.lines[1].written_off = 7
    })

    expect shelf(admin) == [(2, 0)] and gaps(admin) == ["Milk 10 on 5"]

    // Once there's a later count, a write-off can only be taken back.
    count(kitchen, 3, hour(9), found(kitchen.milk, []))
    expect correct_count(admin, id, it => { it.lines[0].written_off = 1 }) fails e
      and e.message.starts_with("Only 0 L")
    correct_count(admin, id, it => { it.lines[1].written_off = 0 })
    expect shelf(admin).is_empty()
  })
}

test "a correction follows a new count's rules, and a stale screen deletes nothing" {
  play(() => {
    kitchen = open_kitchen()
    admin = kitchen.admin
    count(kitchen, 1, hour(8), found(kitchen.milk, []))
    count_two_lines_of_milk(kitchen)
    wait(72h)
    seen = Seen.of(latest_count(admin))
    id = seen.value.id
    expect correct_count(admin, id, it => { it.time = hour(8) }) fails e
      and e.message.contains("already has a count")
    expect correct_count(admin, id, it => { it.date = march(4) }) fails e
      and e.field == "lines[0].use_by"
    expect correct_count(admin, id, it => { it.date = march(5) }) fails e and e.field == "date"
    correct_count(admin, id, it => { it.time = hour(7) })
    expect shelf(admin).is_empty()
    expect admin.send(Server.counts.remove(seen)) fails e and e.code == "changed_elsewhere"
  })
}

test "a write-off stays with its gift when a count is dated before it" {
  play(() => {
    kitchen = open_kitchen()
    admin = kitchen.admin
    _ = stock_atta(kitchen, 30, [])
    admin.send(Server.gifts.write_off(row_where(admin, is_gift), 5))
    count_atta(kitchen, 1, 8, 30)
    expect shelf(admin) == [(30, 0)] and row_where(admin, is_gift).value.written_off == 5
    admin.send(Server.counts.write_off(row_where(admin, is_line), 1))
    admin.send(Server.counts.remove(Seen.of(latest_count(admin))))
    expect shelf(admin) == [(25, 0)]
  })
}

test "a member can't read, correct, write off or delete a count" {
  play(() => {
    (kitchen, ann) = (open_kitchen(), joined("ann"))
    count_two_lines_of_milk(kitchen)
    (saved, line) = (latest_count(kitchen.admin), row_where(kitchen.admin, is_line))
    expect ann.send(Server.counts.one(saved.id)) fails e and e.kind is :forbidden
    expect ann.send(Server.expected.past_counts(kitchen.milk)) fails e and e.kind is :forbidden
    expect shelves_at(ann, 1, hour(9)) fails e and e.kind is :forbidden
    early = KitchenTime { date: last_sunday, time: hour(9) }
    expect ann.send(Server.gifts.including_count(kitchen.milk, early)) fails e
      and e.kind is :forbidden
    expect ann.send(Server.counts.correct(saved.id, Edit.of(saved.record, saved.record))) fails e
      and e.kind is :forbidden
    expect ann.send(Server.counts.write_off(line, 1)) fails e and e.kind is :forbidden
    expect ann.send(Server.counts.remove(Seen.of(saved))) fails e and e.kind is :forbidden
  })
}
