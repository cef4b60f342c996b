import calls { Edit }
import tasks
import test_tabs { BrowserTab, css }
import server/saved_state
import server/scenarios { TestClient, kill, start, wait }
import ../share/amounts { Quantity, number_text }
import ./deliveries
import ./expected
import ./gifts
import ./helpers {
  TestKitchen, arrival, correct_count, correct_gift, end_of_april, end_of_may, found, gaps, hour,
  is_frozen, lunch, march, open_kitchen, pledge, row, row_where, save_as_dated, sheet, table_rows,
  with_milk,
}
import ./ingredients
import ./main { play }
import ./meals
import ./people { invited }
import ./plan
import ./pledges
import ./schedule
import ./timeline

with scenarios

fn freeze_first(keeper: TestClient, amount: Amount, use_by: Date = end_of_may) {
  keeper.send(Server.freezer.freeze(row(keeper, 0), amount, use_by))
}

// Describes each row that isn't finished, as in "10 of 12 frozen by 5/31" if 10 L of that is
// reserved.
fn labels(keeper: TestClient) -> List<Text> {
  keeper.send(Server.gifts.list(false)).map(it => {
    (use_by, mark): (Date, Str) =
      (it.lot.arrival.use_by, if it.lot.frozen is none { "" } else { " frozen" })
    "{number_text(it.reserved)} of {number_text(it.lot.left)}{mark} by {use_by.month}/{use_by.day}"
  })
}

// What each meal lacks or lacked, in date order.
fn lacks(member: TestClient) -> List<Quantity> {
  listed = [i16(-1), 0].flat_map(number => member.send(Server.schedule.period(number)).meals)
  listed.map(it => it.lines[0].cover.short)
}

// ## Freezing

test "freezing what would spoil closes a later gap, and outlasts a restart" {
  is_counted = each(false, true)
  play(() => {
    admin = with_milk(is_counted).admin
    expect gaps(admin) == ["Milk 10 on 5"] and labels(admin) == ["8 of 20 by 3/3"]
    freeze_first(admin, 12)
    expect gaps(admin).is_empty() and labels(admin) == ["8 of 8 by 3/3", "10 of 12 frozen by 5/31"]
    kill()
    start([])
    expect gaps(admin).is_empty() and labels(admin) == ["8 of 8 by 3/3", "10 of 12 frozen by 5/31"]
  })
}

test "if all of it is frozen, that feeds the earlier meal too" {
  is_counted = each(false, true)
  play(() => {
    admin = with_milk(is_counted).admin
    freeze_first(admin, 20)
    expect gaps(admin).is_empty() and labels(admin) == ["18 of 20 frozen by 5/31"]
  })
}

test "frozen food feeds a meal on its new date, and none after" {
  is_counted = each(false, true)
  play(() => {
    admin = with_milk(is_counted).admin
    freeze_first(admin, 9, march(4))
    expect gaps(admin) == ["Milk 10 on 5"]
    freeze_first(admin, 3, march(5))
    expect gaps(admin) == ["Milk 7 on 5"]
    expect labels(admin) == ["8 of 8 by 3/3", "0 of 9 frozen by 3/4", "3 of 3 frozen by 3/5"]
  })
}

test "too much, a date that's no later and a second freezing are refused, and nothing is saved" {
  is_counted = each(false, true)
  play(() => {
    admin = with_milk(is_counted).admin
    expect freeze_first(admin, 20.01) fails e and e.message == "Only 20 L of this is left."
    for day in [2, 3] {
      expect freeze_first(admin, 12, march(day)) fails e
        and e.message == "The new use-by date has to be later than the old one."
    }

    expect labels(admin) == ["8 of 20 by 3/3"]
    wait(27h)
    expect freeze_first(admin, 12.01) fails e and e.message == "Only 12 L of this is left."
    freeze_first(admin, 12, march(9))
    expect freeze_first(admin, 0.01) fails e and e.message == "Only 0 L of this is left."
    expect admin.send(Server.freezer.freeze(row(admin, 1), 1, end_of_may)) fails e
      and e.message == "That's already frozen."
    expect labels(admin) == ["10 of 12 frozen by 3/9"] and lacks(admin) == [0, 0]
  })
}

test "freezing part of a delivery leaves its pledge as it was" {
  play(() => {
    (kitchen, (ann, _)) = (open_kitchen(), invited("ann"))
    admin = kitchen.admin
    _ = kitchen.plan("Lunch", 4, [(kitchen.milk, 30)])
    _ = pledge(ann, kitchen.milk, 25, 2)
    awaited = Seen.of(admin.send(Server.deliveries.awaited())[0].pledge)
    admin.send(Server.deliveries.receive(awaited, arrival(20, use_by: march(3)), true))
    before = ann.send(Server.pledges.mine())
    freeze_first(admin, 12)
    expect ann.send(Server.pledges.mine()) == before and gaps(ann) == ["Milk 13 on 4"]
  })
}

test "if a freezing races with another, or with a write-off, just one is saved" {
  is_spilled = each(false, true)
  play(() => {
    (admin, (sam, _)) = (with_milk().admin, invited("sam", :storekeeper))
    seen = row(sam, 0)
    simulate(only: [], () => {
      replies = tasks.map_index(2, i => if i == 0 {
        admin.post_call(Server.freezer.freeze(seen, 12, end_of_may))
      } else if is_spilled {
        sam.post_call(Server.gifts.write_off(seen, 5))
      } else {
        sam.post_call(Server.freezer.freeze(seen, 5, end_of_may))
      })

      expect replies.count(reply => reply.status() == 200) == 1
      expect row(sam, 0).value.left == if replies[0].status() == 200 { 8 } else { 15 }
    })
  })
}

// ## Writing off and undoing

test "fresher food is used first, and what's left of the frozen can be written off" {
  is_counted = each(false, true)
  play(() => {
    kitchen = with_milk(is_counted)
    admin = kitchen.admin
    freeze_first(admin, 12)
    kitchen.wait_until(10)
    kitchen.give(kitchen.milk, 6, use_by: 6, at: 10)
    expect labels(admin) == ["8 of 8 by 3/3", "6 of 6 by 3/6", "4 of 12 frozen by 5/31"]
    stale = row(admin, 2)
    admin.send(Server.freezer.write_off(stale, 9))
    expect gaps(admin) == ["Milk 1 on 5"]
    expect admin.send(Server.freezer.write_off(stale, 1)) fails e and e.code == "changed_elsewhere"
    expect admin.send(Server.freezer.undo(stale)) fails e and e.code == "changed_elsewhere"
    expect admin.send(Server.freezer.write_off(row(admin, 2), 3.01)) fails e
      and e.message == "Only 3 L of this is left."
    wait(24h * 5)
    expect admin.send(Server.freezer.write_off(row(admin, 2), 0.01)) fails e
      and e.message == "Only 0 L of this is left."
  })
}

test "undoing a freezing gives the food its old date again" {
  is_counted = each(false, true)
  play(() => {
    admin = with_milk(is_counted).admin
    before = admin.send(Server.gifts.list(true))
    freeze_first(admin, 12)
    frozen = row(admin, 1)
    admin.send(Server.freezer.undo(frozen))
    expect gaps(admin) == ["Milk 10 on 5"] and admin.send(Server.gifts.list(true)) == before

    // An old screen doesn't undo another freezing that looks the same.
    freeze_first(admin, 12)
    expect admin.send(Server.freezer.undo(frozen)) fails e
      and e.message == "That freezing has been undone."
  })
}

test "undoing brings back nothing that was written off, even once the rest has been served" {
  is_counted = each(false, true)
  play(() => {
    admin = with_milk(is_counted).admin
    freeze_first(admin, 12)
    admin.send(Server.freezer.write_off(row(admin, 1), 9))
    wait(24h * 5)
    expect lacks(admin) == [0, 7] and labels(admin).is_empty()
    admin.send(Server.freezer.undo(row(admin, 1)))
    expect lacks(admin) == [0, 10] and labels(admin) == ["0 of 3 by 3/3"]
    expect row(admin, 0).value.written_off == 9
  })
}

// Once it has its old date again, this milk would have been Tuesday's.
test "a freezing that's all written off can be undone after a meal has had other food" {
  is_counted = each(false, true)
  play(() => {
    kitchen = with_milk(is_counted)
    admin = kitchen.admin
    freeze_first(admin, 20)
    kitchen.give(kitchen.milk, 9, use_by: 6)
    wait(48h)
    admin.send(Server.freezer.write_off(row(admin, 2), 20))
    admin.send(Server.freezer.undo(row(admin, 2)))
    expect lacks(admin) == [0, 9] and labels(admin) == ["1 of 1 by 3/6"]
  })
}

test "a member sees that there's no gap, but can't freeze, correct, undo or see what's frozen" {
  play(() => {
    (kitchen, (ann, _), (sam, _)) = (with_milk(), invited("ann"), invited("sam", :storekeeper))
    freeze_first(sam, 12)
    expect ann.send(Server.freezer.freeze(row(sam, 0), 1, end_of_may)) fails e
      and e.kind is :forbidden
    expect ann.send(Server.freezer.write_off(row(sam, 1), 1)) fails e and e.kind is :forbidden
    (lot, was) = (row(sam, 1).value, record_of(row(sam, 1).value))
    expect ann.send(Server.freezer.correct(lot, Edit.of(was, Record { ..was, amount: 13 }))) fails e
      and e.kind is :forbidden
    expect ann.send(Server.freezer.undo(row(sam, 1))) fails e and e.kind is :forbidden
    expect ann.send(Server.gifts.list(true)) fails e and e.kind is :forbidden
    expect ann.send(Server.timeline.of_ingredient(kitchen.milk)) fails e and e.kind is :forbidden
    friday = ann.send(Server.schedule.period(0)).meals[1].meal.id
    expect ann.send(Server.schedule.sheet(friday)).picks.is_empty()
    expect gaps(ann).is_empty() and labels(sam) == ["8 of 8 by 3/3", "10 of 12 frozen by 5/31"]
  })
}

// ## Freezing late

// As `with_milk`, and Sunday's lunch needs 10 L too.
fn with_three_lunches(is_counted: Bool = false) -> TestKitchen {
  kitchen = with_milk(is_counted)
  _ = kitchen.plan("Sunday's lunch", 7, [(kitchen.milk, 10)])
  kitchen
}

test "once a meal has been served after its date, food is counted and not frozen" {
  (is_counted, was_frozen_on) = (each(false, true), each(none, some(1), some(4)))
  play(() => {
    kitchen = with_three_lunches(is_counted)
    admin = kitchen.admin
    for day in 1..6 {
      if was_frozen_on == day { freeze_first(admin, 12) }
      wait(24h)
    }

    if was_frozen_on is not none {
      expect gaps(admin) == ["Milk 8 on 7"] and labels(admin) == ["2 of 2 frozen by 5/31"]
      admin.send(Server.freezer.undo(row(admin, 1)))
    }

    expect freeze_first(admin, 12) fails e and e.message.ends_with("Count the shelves instead.")
    expect gaps(admin) == ["Milk 10 on 7"] and labels(admin) == ["0 of 12 by 3/3"]
    admin.send(Server.counts.save(sheet(6, hour(9), [found(kitchen.milk, [(2, end_of_may)])])))
    expect gaps(admin) == ["Milk 8 on 7"]
  })
}

test "food that's past its date can be frozen until the minute of the next meal that needs it" {
  (is_counted, is_served) = (each(false, true), each(false, true))
  play(() => {
    kitchen = with_three_lunches(is_counted)
    admin = kitchen.admin
    _ = kitchen.plan("Thursday's lunch", 4, [(kitchen.atta, 5)])
    wait(24h * 4)
    if is_served {
      kitchen.wait_until(12)
      expect freeze_first(admin, 12) fails e and e.message.ends_with("Count the shelves instead.")
    } else {
      kitchen.wait_until(11, 59)
      freeze_first(admin, 12)
      expect gaps(admin) == ["Milk 8 on 7"]
    }
  })
}

test "a meal on the use-by date itself doesn't stop a freezing" {
  play(() => {
    kitchen = with_milk()
    _ = kitchen.plan("Wednesday's lunch", 3, [(kitchen.milk, 2)])
    wait(72h)
    freeze_first(kitchen.admin, 10)
    expect lacks(kitchen.admin) == [0, 0, 0]
  })
}

test "a meal that's recorded late, as served before a late freezing, has none of it"
    with test_tabs {
  is_counted = each(false, true)
  play(() => {
    kitchen = with_milk(is_counted)
    admin = kitchen.admin
    wait(72h)
    freeze_first(admin, 12)
    breakfast = meals.Details { ..lunch("Breakfast", 4, [(kitchen.milk, 3)]), served_at: hour(7) }
    id = admin.send(Server.meals.add(breakfast, :once, none))
    expect table_rows(admin.open_tab("/meals/{id}")) == ["Milk | 3 L | – | – | 3 L"]
    expect labels(admin) == ["10 of 12 frozen by 5/31"] and gaps(admin).is_empty()
  })
}

// ## Correcting a freezing

fn record_of(lot: Lot) -> Record {
  Record {
    amount: lot.frozen?.amount else never,
    use_by: lot.arrival.use_by,
    written_off: lot.written_off,
  }
}

fn correct_freezing(
  keeper: TestClient,
  amount: Amount,
  use_by: Date = end_of_may,
  written_off: Portion = 0,
) {
  lot = row_where(keeper, is_frozen).value
  change = Edit.of(record_of(lot), Record { amount, use_by, written_off })
  _ = keeper.send(Server.freezer.correct(lot, change))
}

test "a freezing's date and write-off are corrected, and what was eaten stays eaten" {
  is_counted = each(false, true)
  play(() => {
    (admin, (sam, _)) = (with_three_lunches(is_counted).admin, invited("sam", :storekeeper))
    freeze_first(admin, 12)
    wait(24h * 5)
    correct_freezing(sam, 12, end_of_april)
    kill()
    start([])
    expect labels(admin) == ["2 of 2 frozen by 4/30"] and lacks(admin) == [0, 0, 8]
    expect correct_freezing(sam, 12, march(3)) fails e
      and e.message == "That has to be later than the food's own use-by date, which is 2027-03-03."

    admin.send(Server.freezer.write_off(row(admin, 1), 2))
    expect labels(admin).is_empty() and lacks(admin) == [0, 0, 10]
    expect correct_freezing(sam, 12, end_of_april, 2.01) fails e
      and (e.message, e.field) == ("Only 0 L of this is left.", "written_off")
    expect correct_freezing(sam, 1.99, end_of_april, 2) fails e
      and e.message == "More can't be written off than was frozen."
    correct_freezing(sam, 12, end_of_april, 0)
    expect labels(admin) == ["2 of 2 frozen by 4/30"] and lacks(admin) == [0, 0, 8]
  })
}

test "a freezing's amount rises by what's left unfrozen, and may fall even if a meal is then short" {
  is_counted = each(false, true)
  play(() => {
    admin = with_three_lunches(is_counted).admin
    freeze_first(admin, 5)
    wait(24h * 5)
    expect correct_freezing(admin, 12.01) fails e and e.message == "Only 7 L more is left unfrozen."
    correct_freezing(admin, 12)
    expect labels(admin) == ["2 of 2 frozen by 5/31"] and lacks(admin) == [0, 0, 8]
    correct_freezing(admin, 4)
    expect labels(admin) == ["0 of 8 by 3/3"] and lacks(admin) == [0, 6, 10]
  })
}

test "correcting a freezing's date leaves a served meal with the fresh food that it had" {
  is_counted = each(false, true)
  play(() => {
    kitchen = with_three_lunches(is_counted)
    admin = kitchen.admin
    freeze_first(admin, 20)
    kitchen.give(kitchen.milk, 9, use_by: 6)
    wait(28h)
    correct_freezing(admin, 20, end_of_april)
    expect labels(admin) == ["1 of 1 by 3/6", "19 of 20 frozen by 4/30"] and gaps(admin).is_empty()
  })
}

test "what's left to write off goes by the corrected amount and date" {
  is_counted = each(false, true)
  play(() => {
    admin = with_three_lunches(is_counted).admin
    freeze_first(admin, 5, march(4))
    wait(24h * 5)
    expect correct_freezing(admin, 5, end_of_may, 0.01) fails e
      and e.message == "Only 0 L of this is left."
    expect correct_freezing(admin, 12, end_of_may, 2.01) fails e
      and e.message == "Only 2 L of this is left."
    correct_freezing(admin, 12, end_of_may, 2)
    expect lacks(admin) == [0, 0, 10]
    correct_freezing(admin, 12, march(4), 12)
    expect lacks(admin) == [0, 10, 10] and labels(admin).is_empty()
  })
}

test "of two freezings that come to have the same date, the first is used first" {
  is_counted = each(false, true)
  play(() => {
    admin = with_milk(is_counted).admin
    freeze_first(admin, 5, end_of_may)
    freeze_first(admin, 7, end_of_april)
    wait(24h * 5)
    expect labels(admin) == ["0 of 2 frozen by 5/31"]
    first = row(admin, 2).value
    sooner = Record { amount: 5, use_by: end_of_april, written_off: 0 }
    spilled = Edit.of(record_of(first), Record { ..sooner, written_off: 1 })
    expect admin.send(Server.freezer.correct(first, spilled)) fails e
      and e.message == "Only 0 L of this is left."
    _ = admin.send(Server.freezer.correct(first, Edit.of(record_of(first), sooner)))
    expect labels(admin) == ["0 of 2 frozen by 4/30"]
    expect row_where(admin, lot => lot.left > 0).value.frozen?.amount == 7
  })
}

// It's the same with one that an earlier release let in after the meal.
test "a freezing that passes over a served meal is corrected, but can't be made larger" {
  is_counted = each(false, true)
  play(() => {
    admin = with_three_lunches(is_counted).admin
    correct_source(admin, 20, march(6))
    wait(24h * 5)
    freeze_first(admin, 2)
    correct_source(admin, 20, march(3))
    expect correct_freezing(admin, 12) fails e and e.message.ends_with("Count the shelves instead.")
    correct_freezing(admin, 2, end_of_april)
    expect labels(admin) == ["0 of 10 by 3/3", "2 of 2 frozen by 4/30"]
      and lacks(admin) == [0, 10, 8]
  })
}

test "correcting a freezing that a count has replaced changes nothing after the count" {
  play(() => {
    kitchen = with_three_lunches()
    admin = kitchen.admin
    freeze_first(admin, 5)
    wait(24h * 5)
    admin.send(Server.counts.save(sheet(6, hour(9), [found(kitchen.milk, [(2, end_of_may)])])))
    expect correct_freezing(admin, 5.01) fails e and e.message == "Only 0 L more is left unfrozen."
    expect correct_freezing(admin, 5, written_off: 1) fails e
      and e.message == "Only 0 L of this is left."
    correct_freezing(admin, 4, end_of_april)
    expect labels(admin) == ["2 of 2 by 5/31"] and lacks(admin) == [0, 6, 8]
  })
}

test "if a correction races with a write-off or another freezing, just one is saved" {
  is_spilled = each(false, true)
  play(() => {
    (admin, (sam, _)) = (with_milk().admin, invited("sam", :storekeeper))
    freeze_first(admin, 5)
    (rest, frozen) = (row(sam, 0), row(sam, 1))
    was = record_of(frozen.value)
    simulate(only: [], () => {
      replies = tasks.map_index(2, i => if i == 0 {
        admin.post_call(Server.freezer.correct(frozen.value, Edit.of(was, Record {
          ..was,
          amount: 20,
        })))
      } else if is_spilled {
        sam.post_call(Server.freezer.write_off(frozen, 5))
      } else {
        sam.post_call(Server.freezer.freeze(rest, 5, end_of_may))
      })

      expect replies.count(reply => reply.status() == 200) == 1
      expect row(sam, 1).value.frozen?.amount == if replies[0].status() == 200 { 20 } else { 5 }
    })
  })
}

// ## Corrections and counts

// Corrects the gift or the line that's in the first row, whichever it is.
fn correct_source(keeper: TestClient, amount: Amount, use_by: Date, written_off: Portion = 0) {
  seen = row(keeper, 0)
  if seen.value.counted is some(line) {
    correct_count(keeper, line.count_id, it => {
      it.lines = [counts.Line { id: line.line_id, amount, use_by, written_off }]
    })
  } else {
    correct_gift(keeper, seen, it => {
      it = gifts.Record { arrival: gifts.Arrival { ..it.arrival, amount, use_by }, written_off }
    })
  }
}

test "a correction leaves what's frozen as it is, and can't go below it" {
  is_counted = each(false, true)
  play(() => {
    admin = with_milk(is_counted).admin
    freeze_first(admin, 12)
    expect correct_source(admin, 11.99, march(3)) fails e
      and e.message.contains("Undo the freezing")
    expect correct_source(admin, 20, march(3), 8.01) fails e
      and e.message.contains("Undo the freezing")
    correct_source(admin, 15, march(4), 1)
    expect labels(admin) == ["2 of 2 by 3/4", "12 of 12 frozen by 5/31"]
    correct_source(admin, 12, march(4))
    expect labels(admin) == ["12 of 12 frozen by 5/31"] and gaps(admin) == ["Milk 6 on 5"]
  })
}

test "frozen food keeps its date even if the rest is then given a later one" {
  is_counted = each(false, true)
  play(() => {
    admin = with_milk(is_counted).admin
    freeze_first(admin, 15, march(4))
    correct_source(admin, 20, march(9))
    expect labels(admin) == ["8 of 15 frozen by 3/4", "5 of 5 by 3/9"] and lacks(admin) == [0, 5]
  })
}

test "if a served meal turns out to have used more, the frozen food follows" {
  play(() => {
    kitchen = with_milk()
    admin = kitchen.admin
    tuesday = copy admin.send(Server.schedule.period(0)).meals[0].meal
    wait(48h)
    freeze_first(admin, 12)
    more = lunch(tuesday.details.title, 2, [(kitchen.milk, 11)])
    _ = admin.send(Server.meals.update(tuesday.id, Edit.of(tuesday.details, more)))
    expect labels(admin) == ["9 of 9 frozen by 5/31"] and lacks(admin) == [0, 1]
  })
}

test "deleting a gift or a count takes what was frozen of it too" {
  is_counted = each(false, true)
  play(() => {
    admin = with_milk(is_counted).admin
    freeze_first(admin, 12)
    if row(admin, 0).value.counted is some(line) {
      admin.send(Server.counts.remove(Seen.of(admin.send(Server.counts.one(line.count_id)))))
    } else {
      admin.send(Server.gifts.remove(row(admin, 0)))
    }

    expect admin.send(Server.gifts.list(true)).is_empty() and lacks(admin) == [8, 10]
  })
}

test "a count expects frozen food and replaces it, even if it's dated before the freezing" {
  (is_counted, at) = (each(false, true), hour(each(8, 9, 10)))
  play(() => {
    kitchen = with_milk(is_counted)
    admin = kitchen.admin
    freeze_first(admin, 12)
    frozen = row(admin, 1)
    kitchen.wait_until(10)
    stock =
      copy admin.send(Server.expected.shelves(KitchenTime { date: march(1), time: at }))[1].stock
    expect stock.map(it => (it.amount, it.use_by)) == [(8, march(3)), (12, end_of_may)]
    entry = found(kitchen.milk, [(8, march(3)), (9, end_of_may)])
    save_as_dated(admin, sheet(1, at, [entry]))
    expect labels(admin) == ["8 of 8 by 3/3", "9 of 9 by 5/31"] and gaps(admin) == ["Milk 1 on 5"]
    expect admin.send(Server.freezer.write_off(frozen, 1)) fails e and e.code == "changed_elsewhere"
    if is_counted { return }

    replaced =
      admin.send(Server.gifts.list(true)).map(it => it.lot).filter(lot => lot.counted is none)
    expect admin.send(Server.freezer.freeze(Seen.of(replaced[0]), 1, end_of_may)) fails e
      and e.message == "Only 0 L of this is left."
    admin.send(Server.freezer.undo(Seen.of(replaced[1])))
    expect labels(admin) == ["8 of 8 by 3/3", "9 of 9 by 5/31"]
  })
}

// ## Nothing is counted twice

type Liters = Int where 1 <= it <= 20
type Day = Int where 1 <= it <= 12

// What's done to the records, rightly or not. With no `liters`, it freezes all that's left.
type Entry =
  | freeze(liters: Liters?, until: Day)
  | correct(liters: Liters?, until: Day, written_off: Liters?)
  | undo
  | redate_the_gift(Day)
  | next_day

fn in_liters(liters: Liters?) -> Amount? { Amount.of(Quantity(try liters)) }

// The gift's unfrozen part comes first, and then each freezing.
fn lots_in(db: State, now: Moment) -> List<Lot> {
  (source, present) = (Source.gift("gift"), db.clock(now))
  frozen = List.filled_by(source.freezings(db).size, at => Part { source, freezing: at })
  ([Part { source }] + frozen).map(part => lots.current(db, part, present))
}

fn enter(edit db: State, edit tx: Tx, entry: Entry) {
  lots = lots_in(db, tx.now)
  (rest, last) = (lots[0], lots[lots.size - 1])
  match entry {
    :freeze(liters, until) => {
      amount = in_liters(liters) else (Amount.of(rest.left) else return)
      freeze(edit db, edit tx, Seen.of(rest), amount, march(until))
    }
    :correct(liters, until, written_off) => {
      frozen = last.frozen else return
      now = Record {
        amount: in_liters(liters) else (Amount.of(frozen.amount + rest.left) else never),
        use_by: march(until),
        written_off: in_liters(written_off) else 0,
      }

      _ = correct(edit db, edit tx, last, Edit.of(record_of(last), now))
    }
    :undo => if lots.size > 1 { undo(edit db, edit tx, Seen.of(last)) }
    :redate_the_gift(day) => {
      was = gifts.Record { arrival: rest.arrival, written_off: rest.written_off }
      now = gifts.Record { ..was, arrival: arrival(20, use_by: march(day)) }
      _ = gifts.correct(edit db, edit tx, "gift", Edit.of(was, now))
    }
    :next_day => {}
  }
}

// 20 L came on March 1, to be used by March 3, and a lunch needs 2 L on each of ten days.
fn with_daily_lunches() -> State {
  var db = State {}
  db.ingredients.insert("milk", state.Ingredient { name: "Milk", unit: :liters, keeps_days: 3 })
  db.gifts.insert("gift", state.Gift {
    ingredient_id: "milk",
    amount: 20,
    arrived: march(1),
    use_by: march(3),
  })

  needs: List<state.Need> = [state.Need { ingredient_id: "milk", amount: 2 }]
  for day in 1..=10 {
    db.meals.insert("{day}", state.Meal {
      title: "Lunch",
      date: march(day),
      served_at: hour(12),
      guests: none,
      needs,
      series: "",
    })
  }

  db
}

fn frozen_left(db: State, now: Moment) -> Quantity { lots_in(db, now)[1..].sum(lot => lot.left) }

// This knows none of the rules for freezing, but only that each lunch really had its 2 L.
// Correcting a gift may leave a served meal short, so only that step may give frozen milk back. It
// calls the mutations with no server, so as to try many more orders.
test "however freezings are entered or put right, no milk that was eaten is offered" (
  entries: [Entry; 24],
) {
  var db = with_daily_lunches(), day = 2, given_back = Quantity(0)
  for at, entry in entries {
    if entry is :next_day { day += 1 }

    // Each step has a moment of its own, since a new id is made from that.
    var tx = saved_state.fake_tx("sam", march(day).at(hour(9, at)), Role.storekeeper.rank())
    before = frozen_left(db, tx.now)
    enter(edit db, edit tx, entry) catch calls.CallError(refusal) {
      expect refusal.kind is :invalid
    }

    if entry is :redate_the_gift(_) { given_back += max(frozen_left(db, tx.now) - before, 0) }
    usable = lots_in(db, tx.now).filter(lot => lot.arrival.use_by >= march(day))
    expect usable.sum(lot => lot.left) - given_back <= Quantity(20 - 2 * min(day - 1, 10))
  }
}

// Once the gift's date is March 1, Tuesday's lunch can't have had milk that was frozen on
// Wednesday.
test "correcting a gift's date can leave a meal short of the frozen milk that it had" {
  var db = with_daily_lunches()
  entries: List<Entry> = [
    :freeze(none, 4), :redate_the_gift(5), :freeze(none, 6), :redate_the_gift(1),
  ]
  var left = List<Quantity>()
  for at, entry in entries {
    var tx = saved_state.fake_tx("sam", march(3).at(hour(9, at)), Role.storekeeper.rank())
    enter(edit db, edit tx, entry)
    left.push(frozen_left(db, tx.now))
  }

  present = KitchenTime { date: march(3), time: hour(10) }
  expect left == [16, 12, 16, 18]
    and plan.for_ingredient(db, "milk", present).allocation.short[..2] == [0, 2]
}

// ## Through the page

fn open_form(tab: BrowserTab, lot: Str = "Milk, use by 2027-03-03") {
  tab.click("Actions for {lot}")
  tab.click("Freeze")
}

fn send_form(tab: BrowserTab, amount: Str, use_by: Str) {
  tab.type("Amount", amount)
  tab.type("New use-by date", use_by)
  tab.click("Freeze it")
}

fn warnings(tab: BrowserTab) -> List<Text> { tab.texts(css(".spoiling li")) }

test "a storekeeper freezes what the form offers, and then undoes that" with test_tabs {
  play(() => {
    kitchen = with_milk()
    tab = invited("sam", :storekeeper).0.open_tab("/store")
    expect warnings(tab) == ["Milk: 12 L, use by Wed, Mar 3"]
    open_form(tab)
    expect tab.value("Amount") == "12" and tab.count(css("dialog .warning")) == 0
    tab.type("New use-by date", "2027-05-31")
    tab.click("Freeze it")
    expect warnings(tab).is_empty() and gaps(kitchen.admin).is_empty()
    expect table_rows(tab) == [
      "Milk | Wed, Mar 3 | 20 L on Sun, Feb 28 at 10:00 AM | 8 L | 8 L | –",
      "Milk | Mon, May 31 Frozen | 12 L of 20 L on Sun, Feb 28 at 10:00 AM | 12 L | 10 L | 2 L",
    ]

    tab.visit("/store/{kitchen.milk}")
    expect table_rows(tab) == [
      "Needed | 8 | 10",
      "8 L in the store use by Wed, Mar 3 | 8",
      "12 L in the store use by Mon, May 31 | 10 | 2",
      "Short",
    ]

    tab.visit("/store")
    tab.click("Actions for Milk, use by 2027-05-31")
    tab.click("Undo the freezing")
    tab.click("Undo it")
    expect table_rows(tab)
      == ["Milk | Wed, Mar 3 | 20 L on Sun, Feb 28 at 10:00 AM | 20 L | 8 L | 12 L"]
    expect gaps(kitchen.admin) == ["Milk 10 on 5"]
  })
}

test "on a phone, the rest can still be frozen, and the frozen row is written off" with test_tabs {
  play(() => {
    admin = with_milk().admin
    tab = admin.open_tab("/store")
    tab.resize(360, 740)
    open_form(tab)
    expect not tab.overflows_horizontally(css(".form-dialog"))
    send_form(tab, "5", "2027-05-31")
    expect gaps(admin) == ["Milk 5 on 5"] and warnings(tab) == ["Milk: 7 L, use by Wed, Mar 3"]
    expect tab.is_visible("Frozen") and not tab.overflows_horizontally(css("html"))
    open_form(tab)
    expect tab.value("Amount") == "7"
    send_form(tab, "7", "2027-04-30")

    // Nothing is spare now, so it offers all that's left.
    open_form(tab)
    expect tab.value("Amount") == "8"
    tab.click("Cancel")
    tab.click("Actions for Milk, use by 2027-05-31")
    expect not tab.is_visible("Freeze")
    tab.click("Write off")
    tab.type("Amount", "3")
    tab.click("Write it off")
    expect labels(admin) == ["8 of 8 by 3/3", "7 of 7 frozen by 4/30", "2 of 2 frozen by 5/31"]
  })
}

test "the form says why it's refused, and the store warns of frozen food too" with test_tabs {
  play(() => {
    admin = with_milk().admin
    tab = admin.open_tab("/store")
    open_form(tab)
    send_form(tab, "20.01", "2027-05-31")
    expect tab.is_visible("Only 20 L of this is left.")
    send_form(tab, "0", "2027-05-31")
    expect tab.is_visible("Enter an amount above 0, up to 100,000.")
    send_form(tab, "12", "2027-03-03")
    expect tab.is_visible("The new use-by date has to be later than the old one.")
    expect labels(admin) == ["8 of 20 by 3/3"]

    send_form(tab, "12", "2027-03-04")
    expect gaps(admin) == ["Milk 10 on 5"] and warnings(tab) == ["Milk: 12 L, use by Thu, Mar 4"]
  })
}

test "the form warns of food that's past its date, and then says to count it" with test_tabs {
  play(() => {
    admin = with_three_lunches().admin
    wait(72h)
    tab = admin.open_tab("/store")
    open_form(tab)
    expect tab.is_visible("This is past its date. Only go on if it was frozen in time.")
    send_form(tab, "12", "2027-05-31")
    expect gaps(admin) == ["Milk 8 on 7"]

    wait(48h)
    admin.send(Server.freezer.undo(row(admin, 1)))
    tab.reload()
    open_form(tab)
    send_form(tab, "12", "2027-05-31")
    expect tab.has_text(css("dialog .form-error"), "Count the shelves instead.")
    expect gaps(admin) == ["Milk 10 on 7"]
  })
}

test "a freezing is corrected from its row, on a phone and once it's finished too" with test_tabs {
  is_counted = each(false, true)
  play(() => {
    admin = with_three_lunches(is_counted).admin
    freeze_first(admin, 12)
    wait(24h * 5)
    tab = invited("sam", :storekeeper).0.open_tab("/store")
    tab.resize(360, 740)
    tab.click("Actions for Milk, use by 2027-05-31")
    tab.click("Correct the freezing")
    expect ["Amount frozen", "Written off", "Use by"].map(it => tab.value(it))
      == ["12", "0", "2027-05-31"]
    expect not tab.overflows_horizontally(css(".form-dialog"))
    tab.type("Use by", "2027-03-03")
    tab.click("Save")
    expect tab.texts(css(".field-error"))
      == ["That has to be later than the food's own use-by date, which is 2027-03-03."]
    tab.type("Use by", "2027-04-30")
    tab.click("Save")
    expect labels(admin) == ["2 of 2 frozen by 4/30"] and lacks(admin) == [0, 0, 8]

    admin.send(Server.freezer.write_off(row(admin, 1), 2))
    tab.visit("/store?finished=true")
    tab.click("Actions for Milk, use by 2027-04-30")
    tab.click("Correct the freezing")
    tab.type("Written off", "2.01")
    tab.click("Save")
    expect tab.texts(css(".field-error")) == ["Only 0 L of this is left."]
    tab.type("Written off", "0")
    tab.click("Save")
    expect labels(admin) == ["2 of 2 frozen by 4/30"] and gaps(admin) == ["Milk 8 on 7"]
  })
}

test "the form for a write-off says what kind of row it's for" with test_tabs {
  is_counted = each(false, true)
  play(() => {
    admin = with_milk(is_counted).admin
    freeze_first(admin, 12)
    tab = admin.open_tab("/store")
    rest: Str = if is_counted { "This line of the count has 8 L" } else { "This gift has 8 L" }
    for (use_by, text) in [("2027-03-03", rest), ("2027-05-31", "This frozen food has 12 L")] {
      tab.click("Actions for Milk, use by {use_by}")
      tab.click("Write off")
      expect tab.has_text(css("dialog"), text)
      tab.click("Cancel")
    }
  })
}

test "counted tomatoes are frozen for Sunday" with test_tabs {
  play(() => {
    kitchen = open_kitchen()
    admin = kitchen.admin
    details = ingredients.Details { name: "Tomatoes", unit: :kilograms, keeps_days: 5 }
    tomatoes = admin.send(Server.ingredients.add(details))
    admin.send(Server.counts.save(sheet(1, hour(8), [found(tomatoes, [(9, march(2))])])))
    _ = kitchen.plan("Sunday's lunch", 7, [(tomatoes, 6)])
    tab = admin.open_tab("/store")
    open_form(tab, "Tomatoes, use by 2027-03-02")
    expect tab.value("Amount") == "9"
    send_form(tab, "6", "2027-04-30")
    expect gaps(admin).is_empty() and warnings(tab) == ["Tomatoes: 3 kg, use by Tue, Mar 2"]
    expect table_rows(tab)[1]
      == "Tomatoes | Fri, Apr 30 Frozen | 6 kg of 9 kg counted on Mon, Mar 1 at 8:00 AM | 6 kg | 6 kg | –"
  })
}
