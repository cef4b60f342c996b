// Takes random steps in both the server and the ledger. They have to agree on which steps are
// refused, and after each one, on every figure that a screen is sent.
import calls { CallError, Edit, Seen }
import time { Date }
import server/scenarios { TestClient, wait }
import ../share/amounts { Amount, Portion, Quantity }
import ../share/clock { KitchenTime }
import ./account { joined, signed_in }
import ./counts
import ./covers { Cover }
import ./expected
import ./freezer
import ./gifts { Arrival }
import ./helpers { TestKitchen, alone, hour, march, open_kitchen }
import ./ingredients
import ./kitchen { Settings }
import ./ledger { Count, Food, Gift, Ledger, Line, Meal, Pledge, Sitting, Tub }
import ./lots { Counted, FrozenPart, Lot }
import ./main { play }
import ./meals
import ./people { id_of }
import ./pledges { OpenPledge, Terms }
import ./state { ShelfDays }
import ./deliveries
import ./needs
import ./schedule
import ./timeline

// With few amounts and days, steps often meet at the same one.
table Measure | amount: Amount {
  drop        | 0.01
  cup         | 0.75
  can         | 2.5
  pot         | 3.25
  pail        | 4
  churn       | 10
}

type Days = Int where 0 <= it <= 4
type Ahead = Int where -1 <= it <= 4
type Serving = Int where 11 <= it <= 13
type Arriving = Int where 9 <= it <= 14

// It counts back from the newest row, and wraps round.
type Pick = Int where 0 <= it <= 5

// How much extra a giver agrees to, given what the preview says.
type Consent = nothing | almost | exactly | plenty

data Menu { ahead: Ahead, serving: Serving, atta: Measure?, milk: Measure? }
data Parcel { measure: Measure, ago: Ahead, at: Arriving, keeps: Days }
data Offer { measure: Measure, ahead: Ahead, consent: Consent }
data Find { measure: Measure, keeps: Ahead }
data Tally { ago: Ahead, at: Arriving, finds: [Find?; 2] }

type Step =
  | plan(Menu)
  | change_meal(Pick, Menu, keeps_day: Bool)
  | delete_meal(Pick)
  | give(Food, Parcel)
  | correct(Pick, Parcel?, written_off: Measure?)
  | write_off(Pick, Measure)
  | delete_gift(Pick)
  | count(Food, Tally, counts.Timing?)
  | recount(Pick, Tally?, written_off: [Measure?; 2])
  | write_off_line(Pick, Measure)
  | delete_count(Pick)
  | freeze(Pick, Measure?, longer: Ahead)
  | write_off_frozen(Pick, Measure)
  | correct_freezing(Pick, Measure?, longer: Ahead?, written_off: Measure?)
  | undo_freezing(Pick)
  | promise(is_anns: Bool, Food, Offer)
  | change_pledge(Pick, Offer)
  | cancel(Pick, by_giver: Bool)
  | receive(Pick, Parcel, more_is_coming: Bool)
  | disable_or_enable(is_anns: Bool)
  | set_keeps(Food, Days)
  | set_zone(is_behind: Bool)
  | wait_for(Serving)
  | next_day

// A scene starts at 09:00 UTC, when it's still the day before in Honolulu. Hours are counted
// from the start of March 1 in UTC.
data Walk {
  kitchen: TestKitchen,
  givers: List<TestClient>,
  onlooker: TestClient,  // a member who is never disabled
  ledger: Ledger = Ledger {},
  utc_hours: Int = 9,
  signed_in_at: Int = 9,
  is_behind: Bool = false,
}

const giver_names: List<Text> = ["ann", "bo"]

fn date(day: Int) -> Date { march(1).plus_days(day) else never }
fn day_of(on: Date) -> Int { time.days_between(march(1), on) }
fn as_amount(quantity: Quantity) -> Amount { Amount.of(quantity) else never }

fn picked(pick: Pick, size: Int) -> Int? {
  if size == 0 { none } else { size - 1 - pick % size }
}

// Any failure but a refusal in words, such as a broken rule of the store, fails the test.
fn is_accepted(call: fn() fails CallError) -> Bool {
  call() catch refusal {
    expect refusal.kind is :invalid
    return false
  }

  true
}

fn Walk.id_of(self, food: Food) -> Text {
  if food is :atta { @kitchen.atta } else { @kitchen.milk }
}

fn Walk.step(edit self, step: Step) {
  (meal_count, gift_count) = (@ledger.meals.size, @ledger.gifts.size)
  match step {
    :plan(menu) => @plan(menu)
    :change_meal(pick, menu, keeps_day) =>
      @change_meal(picked(pick, meal_count) else return, menu, keeps_day)
    :delete_meal(pick) => @delete_meal(picked(pick, meal_count) else return)
    :give(food, parcel) => @give(food, parcel, none, false)
    :correct(pick, parcel, lost) =>
      @correct(picked(pick, gift_count) else return, parcel, lost?.amount else 0)
    :write_off(pick, measure) => @write_off(picked(pick, gift_count) else return, measure.amount)
    :delete_gift(pick) => @delete_gift(picked(pick, gift_count) else return)
    :count(food, tally, timing) => @count(food, tally, timing)
    :recount(pick, tally, lost) =>
      @recount(picked(pick, @ledger.counts.size) else return, tally, lost)
    :write_off_line(pick, measure) =>
      @write_off_line(picked(pick, @ledger.counts.size) else return, measure.amount)
    :delete_count(pick) => @delete_count(picked(pick, @ledger.counts.size) else return)
    :freeze(pick, measure, longer) => @freeze(pick, measure, longer)
    :write_off_frozen(pick, measure) =>
      @write_off_frozen(picked(pick, @ledger.tubs.size) else return, measure.amount)
    :correct_freezing(pick, measure, longer, lost) => @correct_freezing(
      picked(pick, @ledger.tubs.size) else return,
      measure,
      longer,
      lost?.amount else 0,
    )
    :undo_freezing(pick) => @undo_freezing(picked(pick, @ledger.tubs.size) else return)
    :promise(is_anns, food, offer) => @offer(if is_anns { 0 } else { 1 }, food, offer, none)
    :change_pledge(pick, offer) => {
      pledge = @awaited(pick) else return
      @offer(pledge.giver, pledge.food, offer, pledge)
    }
    :cancel(pick, by_giver) => @cancel(@awaited(pick) else return, by_giver)
    :receive(pick, parcel, more_is_coming) => {
      pledge = @awaited(pick) else return
      @give(pledge.food, parcel, pledge, more_is_coming)
    }
    :disable_or_enable(is_anns) => @disable_or_enable(if is_anns { 0 } else { 1 })
    :set_keeps(food, days) => @set_keeps(food, days)
    :set_zone(is_behind) => @set_zone(is_behind)
    :wait_for(serving) => @pass((serving - @local_hours()).floor_mod(24))
    :next_day => @pass(24)
  }

  source_ids = @sources().map(it => it.0.id)
  @ledger.tubs.retain(tub => source_ids.has(tub.source_id))
  @ledger.give_up_on_the_disabled()
  reached = max(@ledger.today * 24 + @ledger.hour, @local_hours())
  @ledger.today = reached / 24
  @ledger.hour = reached % 24
}

fn Walk.local_hours(self) -> Int {
  if @is_behind { @utc_hours - 10 } else { @utc_hours }
}

fn Walk.pass(edit self, hours: Int) {
  wait(1h * hours)
  @utc_hours += hours
  if @utc_hours - @signed_in_at >= 20 * 24 { @sign_in_again() }
}

// A session only lasts for 30 days.
fn Walk.sign_in_again(edit self) {
  @signed_in_at = @utc_hours
  @kitchen.admin = signed_in("admin")
  @onlooker = signed_in("cy")
  for giver, name in giver_names {
    if not @ledger.is_disabled[giver] { @givers[giver] = signed_in(name) }
  }
}

// ## A coordinator's steps

fn Walk.meal_for(self, menu: Menu) -> Meal {
  var needs = List<(Food, Quantity)>()
  if menu.milk is some(measure) { needs.push((:milk, measure.amount)) }
  if menu.atta is some(measure) { needs.push((:atta, measure.amount)) }
  Meal { id: "", day: @ledger.today + menu.ahead, hour: menu.serving, needs }
}

fn Walk.details(self, meal: Meal) -> meals.Details {
  lines = meal.needs.map(((food, amount)) => meals.Line {
    ingredient_id: @id_of(food),
    amount: as_amount(amount),
  })

  meals.Details {
    title: "Langar",
    date: date(meal.day),
    served_at: hour(meal.hour),
    guests: none,
    lines,
  }
}

fn Walk.plan(edit self, menu: Menu) {
  var meal = @meal_for(menu)
  call = Server.meals.add(@details(meal), :once, none)
  is_saved = is_accepted(() => { meal.id = @kitchen.admin.send(call) })
  expect is_saved == (meal.day >= @ledger.today)
  if is_saved { @ledger.meals.push(meal) }
}

fn Walk.change_meal(edit self, at: Int, menu: Menu, keeps_day: Bool) {
  was = copy @ledger.meals[at]
  var meal = Meal { ..@meal_for(menu), id: was.id }
  if keeps_day { meal.day = was.day }
  call = Server.meals.update(was.id, Edit.of(@details(was), @details(meal)))
  is_saved = is_accepted(() => { _ = @kitchen.admin.send(call) })
  expect is_saved == (meal.day == was.day or min(meal.day, was.day) >= @ledger.today)
  if is_saved { @ledger.meals[at] = meal }
}

fn Walk.delete_meal(edit self, at: Int) {
  meal = copy @ledger.meals[at]
  call = Server.meals.remove(alone(meals.Meal { id: meal.id, details: @details(meal) }), false)
  is_saved = is_accepted(() => @kitchen.admin.send(call))
  expect is_saved == (meal.day >= @ledger.today)
  if is_saved { @ledger.meals.remove(at) }
}

fn Walk.disable_or_enable(edit self, giver: Int) {
  (name, is_disabled) = (giver_names[giver], not @ledger.is_disabled[giver])
  @kitchen.admin.send(Server.people.set_disabled(id_of(@kitchen.admin, name), is_disabled))
  @ledger.is_disabled[giver] = is_disabled
  if not is_disabled { @givers[giver] = signed_in(name) }
}

fn Walk.set_keeps(edit self, food: Food, keeps_days: ShelfDays) {
  was = copy @kitchen.admin.send(Server.ingredients.list())[Int(food)]
  change = Edit.of(was.details, ingredients.Details { ..was.details, keeps_days })
  _ = @kitchen.admin.send(Server.ingredients.update(was.id, change))
  @ledger.keeps_days[Int(food)] = keeps_days
}

fn Walk.set_zone(edit self, is_behind: Bool) {
  was = @kitchen.admin.send(Server.kitchen.about()).settings
  zone: Text = if is_behind { "Pacific/Honolulu" } else { "UTC" }
  _ = @kitchen.admin.send(Server.kitchen.update(Edit.of(was, Settings { ..was, zone })))
  @is_behind = is_behind
}

// ## A storekeeper's steps

fn arrival_of(gift: Gift) -> Arrival {
  Arrival {
    amount: as_amount(gift.amount),
    arrived: date(gift.arrived),
    arrived_at: hour(gift.hour),
    use_by: date(gift.use_by),
  }
}

fn record_of(gift: Gift) -> gifts.Record {
  gifts.Record { arrival: arrival_of(gift), written_off: Portion.of(gift.written_off) else never }
}

fn Walk.lot_of(self, gift: Gift) -> Lot {
  gifts.Record { arrival, written_off } = record_of(gift)
  Lot { id: gift.id, arrival, written_off, left: @ledger.left(gift) }
}

fn Walk.filled(self, gift: Gift, parcel: Parcel) -> Gift {
  arrived = @ledger.today - parcel.ago
  Gift {
    ..gift,
    amount: parcel.measure.amount,
    arrived,
    hour: parcel.at,
    use_by: arrived + parcel.keeps * 2,
  }
}

fn Walk.give(edit self, food: Food, parcel: Parcel, pledge: Pledge?, more_is_coming: Bool) {
  blank = Gift { id: "", food, amount: 0, arrived: 0, use_by: 0, pledge_id: pledge?.id }
  (gift, admin) = (@filled(blank, parcel), copy @kitchen.admin)
  is_saved = is_accepted(() => match pledge {
    some(awaited) => admin.send(
      Server.deliveries.receive(Seen.of(as_open(awaited)), arrival_of(gift), more_is_coming)
    )
    none => admin.send(Server.gifts.record(@id_of(food), arrival_of(gift)))
  })

  expect is_saved == @ledger.has_come(gift)
  if not is_saved { return }
  newest = admin.send(Server.gifts.list(true))
      .filter(it => it.lot.counted is none)
      .map(it => it.lot.id)
      .max()
    else never
  @ledger.add_gift(Gift { ..gift, id: newest }, more_is_coming)
}

fn Walk.correct(edit self, at: Int, parcel: Parcel?, written_off: Quantity) {
  was = copy @ledger.gifts[at]
  refilled = if parcel is some(other) { @filled(was, other) } else { was }
  var trial = copy @ledger
  trial.correct_gift(at, refilled)
  is_left = written_off <= was.written_off or written_off - was.written_off <= trial.left(refilled)
  gift = Gift { ..refilled, written_off }
  call = Server.gifts.correct(was.id, Edit.of(record_of(was), record_of(gift)))
  is_saved = is_accepted(() => { _ = @kitchen.admin.send(call) })
  is_enough = written_off + @ledger.frozen_from(gift.id) <= gift.amount
  expect is_saved == (is_left and is_enough and @ledger.has_come(gift))
  if is_saved { @ledger.correct_gift(at, gift) }
}

fn Walk.write_off(edit self, at: Int, amount: Amount) {
  lot = @lot_of(@ledger.gifts[at])
  is_saved = is_accepted(() => @kitchen.admin.send(Server.gifts.write_off(Seen.of(lot), amount)))
  expect is_saved == (amount <= lot.left)
  if is_saved { @ledger.gifts[at].written_off += amount }
}

fn Walk.delete_gift(edit self, at: Int) {
  @kitchen.admin.send(Server.gifts.remove(Seen.of(@lot_of(@ledger.gifts[at]))))
  @ledger.delete_gift(at)
}

// ## A storekeeper's counts

fn count_record(count: Count) -> counts.Record {
  lines = count.lines.map(line => counts.Line {
    id: line.id,
    amount: as_amount(line.amount),
    use_by: date(line.use_by),
    written_off: Portion.of(line.written_off) else never,
  })

  counts.Record { date: date(count.at.0), time: hour(count.at.1), lines }
}

fn Walk.line_lot(self, count: Count, at: Int) -> Lot {
  (record, id) = (count_record(count), count.jug(count.lines[at]).id)
  counts.Line { id: line_id, amount, use_by, written_off } = record.lines[at]
  Lot {
    id,
    arrival: Arrival { amount, arrived: record.date, arrived_at: record.time, use_by },
    written_off,
    left: @ledger.left_in(count.food, id),
    counted: Counted { count_id: count.id, line_id },
  }
}

// Nothing is written off these lines yet.
fn Walk.tallied(self, id: Str, food: Food, tally: Tally) -> Count {
  day = @ledger.today - tally.ago
  var lines = List<Line>()
  for line_id, find in tally.finds {
    Find { measure, keeps } = find else continue
    lines.push(Line { id: line_id, amount: measure.amount, use_by: day + keeps * 2 })
  }

  Count { id, food, at: (day, tally.at), lines }
}

fn Walk.may_save(self, count: Count) -> Bool {
  count.at <= (@ledger.today, @ledger.hour)
    and count.lines.all(
      line => line.use_by >= count.at.0
        and line.written_off + @ledger.frozen_from(count.jug(line).id) <= line.amount
    )
    and not @ledger.counts.any(
      it => it.id != count.id and (it.food, it.at) == (count.food, count.at)
    )
}

// With no `timing`, the storekeeper goes back if they're asked.
fn Walk.count(edit self, food: Food, tally: Tally, timing: counts.Timing?) {
  var count = @tallied("", food, tally)
  admin = copy @kitchen.admin
  counts.Record { date: day, time, lines } = count_record(count)
  sheet = counts.Sheet {
    date: day,
    time,
    entries: [counts.Entry { ingredient_id: @id_of(food), lines }],
  }

  (asked, since) = (admin.send(Server.counts.question(sheet)), @ledger.since(food, count.at))
  expect (asked?.events else []).map(it => it.id).sorted() == since.sorted()
  var answer: counts.Answer? = none
  if asked is some(question) and timing is some(chosen) {
    answer = counts.Answer { stamp: question.stamp, timing: chosen }
    if chosen is :present { count.at = (@ledger.today, @ledger.hour) }
  }

  is_saved = is_accepted(() => admin.send(Server.counts.save(sheet, answer)))
  expect is_saved == (@may_save(count) and (since.is_empty() or timing is not none))
  if not is_saved { return }
  newest = admin.send(Server.expected.past_counts(@id_of(food))).map(it => it.id).max() else never
  @ledger.counts.push(Count { ..count, id: newest })
}

fn Walk.recount(edit self, at: Int, tally: Tally?, lost: [Measure?]) {
  was = copy @ledger.counts[at]
  var count = if tally is some(other) { @tallied(was.id, was.food, other) } else { copy was }
  for edit line in count.lines { line.written_off = lost[line.id]?.amount else 0 }

  // In the trial, each line has only the part of its write-off that it had before.
  var trial = copy @ledger
  trial.counts[at] = count
  for edit line in trial.counts[at].lines {
    line.written_off =
      min(line.written_off, was.lines.first_where(it => it.id == line.id)?.written_off else 0)
  }

  var is_left = true
  for position, line in count.lines {
    more = line.written_off - trial.counts[at].lines[position].written_off
    if more > trial.left_in(count.food, count.jug(line).id) { is_left = false }
  }

  call = Server.counts.correct(was.id, Edit.of(count_record(was), count_record(count)))
  is_saved = is_accepted(() => { _ = @kitchen.admin.send(call) })
  expect is_saved == (is_left and @may_save(count))
  if is_saved { @ledger.counts[at] = count }
}

fn Walk.write_off_line(edit self, at: Int, amount: Amount) {
  last = picked(0, @ledger.counts[at].lines.size) else return
  lot = @line_lot(@ledger.counts[at], last)
  is_saved = is_accepted(() => @kitchen.admin.send(Server.counts.write_off(Seen.of(lot), amount)))
  expect is_saved == (amount <= lot.left)
  if is_saved { @ledger.counts[at].lines[last].written_off += amount }
}

fn Walk.delete_count(edit self, at: Int) {
  count = @ledger.counts.remove(at)
  saved = @kitchen.admin.send(Server.counts.one(count.id))
  expect saved.record == count_record(count)
  @kitchen.admin.send(Server.counts.remove(Seen.of(saved)))
}

// ## A storekeeper's freezer

// Every gift and every line, whether or not a count has replaced it.
fn Walk.sources(self) -> List<(Lot, Food)> {
  @ledger.gifts.map(gift => (@lot_of(gift), gift.food)) + @ledger.counts.flat_map(
    it => List.filled_by(it.lines.size, at => (@line_lot(it, at), it.food))
  )
}

fn Walk.frozen_lot(self, tub: Tub) -> Lot {
  (source, food) = copy @sources().first_where(it => it.0.id == tub.source_id) else never
  Lot {
    id: tub.id,
    arrival: Arrival { ..source.arrival, use_by: date(tub.use_by) },
    written_off: Portion.of(tub.written_off) else never,
    left: @ledger.left_in(food, tub.id),
    counted: source.counted,
    frozen: FrozenPart { source_id: source.id, amount: as_amount(tub.amount) },
  }
}

// With no `measure`, it freezes all that's left.
fn Walk.freeze(edit self, pick: Pick, measure: Measure?, longer: Ahead) {
  (sources, admin) = (@sources(), copy @kitchen.admin)
  (lot, food) = sources[picked(pick, sources.size) else return]
  amount = measure?.amount else (Amount.of(lot.left) else return)
  use_by = day_of(lot.arrival.use_by) + longer * 2
  is_saved =
    is_accepted(() => admin.send(Server.freezer.freeze(Seen.of(lot), amount, date(use_by))))
  is_late = @ledger.was_needed(food, day_of(lot.arrival.use_by), (@ledger.today, @ledger.hour))
  expect is_saved == (amount <= lot.left and longer > 0 and not is_late)
  if not is_saved { return }

  frozen = admin.send(Server.gifts.list(true)).filter(it => it.lot.frozen is not none)
  id = copy frozen.map(it => it.lot.id).max() else never
  served = @served_covers(food)
  @ledger.tubs.push(Tub {
    id,
    source_id: lot.id,
    amount,
    use_by,
    entered: (@ledger.today, @ledger.hour),
  })

  expect @served_covers(food) == served and @ledger.left_in(food, id) == amount
}

fn Walk.served_covers(self, food: Food) -> List<Cover> {
  @ledger.sittings(food).filter(it => @ledger.has_served(it.meal)).map(it => cover_of([it]))
}

fn Walk.write_off_frozen(edit self, at: Int, amount: Amount) {
  lot = @frozen_lot(@ledger.tubs[at])
  is_saved = is_accepted(() => @kitchen.admin.send(Server.freezer.write_off(Seen.of(lot), amount)))
  expect is_saved == (amount <= lot.left)
  if is_saved { @ledger.tubs[at].written_off += amount }
}

fn tub_record(tub: Tub) -> freezer.Record {
  freezer.Record {
    amount: as_amount(tub.amount),
    use_by: date(tub.use_by),
    written_off: Portion.of(tub.written_off) else never,
  }
}

// It keeps its amount if there's no `measure`, and its date if there's no `longer`.
fn Walk.correct_freezing(
  edit self,
  at: Int,
  measure: Measure?,
  longer: Ahead?,
  written_off: Quantity,
) {
  was = copy @ledger.tubs[at]
  (source, food) = copy @sources().first_where(it => it.0.id == was.source_id) else never
  own_day = day_of(source.arrival.use_by)
  var trial = copy @ledger
  trial.tubs[at].amount = measure?.amount else was.amount
  trial.tubs[at].use_by = longer.map(it => own_day + it * 2) else was.use_by
  tub = Tub { ..trial.tubs[at], written_off }
  more = tub.amount - was.amount
  may_grow =
    more <= 0 or (more <= source.left and not @ledger.was_needed(food, own_day, was.entered))
  is_left =
    written_off <= was.written_off or written_off - was.written_off <= trial.left_in(food, was.id)
  call = Server.freezer.correct(@frozen_lot(was), Edit.of(tub_record(was), tub_record(tub)))
  is_saved = is_accepted(() => { _ = @kitchen.admin.send(call) })
  expect is_saved == (may_grow and is_left and tub.use_by > own_day and written_off <= tub.amount)
  if is_saved { @ledger.tubs[at] = tub }
}

fn Walk.undo_freezing(edit self, at: Int) {
  @kitchen.admin.send(Server.freezer.undo(Seen.of(@frozen_lot(@ledger.tubs[at]))))
  @ledger.pour_back(at)
}

// ## A giver's steps

fn Walk.awaited(self, pick: Pick) -> Pledge? {
  open = @ledger.pledges.filter(pledge => pledge.awaited() > 0)
  open[try picked(pick, open.size)]
}

fn as_open(pledge: Pledge) -> OpenPledge {
  OpenPledge {
    id: pledge.id,
    terms: Terms { amount: as_amount(pledge.awaited()), due: date(pledge.due) },
  }
}

// Returns the ledger with this pledge added, or put in its old self's place.
fn with_pledge(ledger: Ledger, pledge: Pledge) -> Ledger {
  var changed = copy ledger
  match changed.pledges.find_where(other => other.id == pledge.id) {
    some(at) => changed.pledges[at] = pledge
    none => changed.pledges.push(pledge)
  }

  changed
}

fn Walk.offer(edit self, giver: Int, food: Food, offer: Offer, replacing: Pledge?) {
  if @ledger.is_disabled[giver] { return }
  due = @ledger.today + offer.ahead
  var pledge = Pledge { id: replacing?.id else "", giver, food, due, owed: offer.measure.amount }
  without_it = with_pledge(@ledger, Pledge { ..pledge, is_canceled: true }).sittings(food)
  var helps = List<(Text, Quantity)>()
  for at, sitting in with_pledge(@ledger, pledge).sittings(food) {
    if sitting.short != without_it[at].short {
      helps.push((sitting.meal.id, without_it[at].short - sitting.short))
    }
  }

  (client, terms, extra) =
    (copy @givers[giver], as_open(pledge).terms, pledge.owed - helps.sum(it => it.1))
  effect = client.send(Server.pledges.preview(@id_of(food), terms, replacing?.id))
  expect effect.helps.map(it => (it.meal_id, it.amount)) == helps and effect.extra == extra

  agreed: Quantity = match offer.consent {
    :nothing => 0
    :almost => extra - 0.01
    :exactly => extra
    :plenty => 99
  }

  is_saved = is_accepted(() => match replacing {
    some(was) =>
      _ = client.send(Server.pledges.change(was.id, agreed, Edit.of(as_open(was).terms, terms)))
    none => pledge.id = client.send(Server.pledges.make(@id_of(food), agreed, terms))
  })

  expect is_saved == (due >= @ledger.today and (extra == 0 or agreed >= extra))
  if is_saved { @ledger = with_pledge(@ledger, pledge) }
}

fn Walk.cancel(edit self, pledge: Pledge, by_giver: Bool) {
  seen = Seen.of(as_open(pledge))
  if by_giver {
    @givers[pledge.giver].send(Server.pledges.withdraw(seen))
  } else {
    @kitchen.admin.send(Server.deliveries.drop(seen))
  }

  @ledger = with_pledge(@ledger, Pledge { ..pledge, is_canceled: true })
}

// ## What the screens are sent

fn cover_of(sittings: [Sitting]) -> Cover {
  Cover {
    needed: sittings.sum(it => it.needed),
    in_store: sittings.sum(it => it.poured(false)),
    pledged: sittings.sum(it => it.poured(true)),
    short: sittings.sum(it => it.short),
  }
}

fn Walk.expect_needs(self) {
  board = @onlooker.send(Server.needs.board(:year))
  for food in Food.all {
    coming = @ledger.sittings(food).filter(it => not @ledger.has_served(it.meal))
    gaps = coming.filter(it => it.short > 0).map(it => (it.meal.id, it.short))
    listed = if gaps.is_empty() { board.enough } else { board.short }
    found = listed.filter(need => need.ingredient.id == @id_of(food))
    expect found.map(need => (need.total, need.gaps.map(it => (it.meal_id, it.amount))))
      == [(cover_of(coming), gaps)]
  }

  first_gaps = board.short.map(need => {
    meal = @ledger.meals.first_where(it => it.id == need.gaps[0].meal_id) else never
    (meal.day, meal.hour, copy need.ingredient.details.name)
  })

  expect first_gaps == first_gaps.sorted() and board.short.size + board.enough.size == 2
  expect board.meal_count == @ledger.meals.count(meal => not @ledger.has_served(meal))
}

fn Walk.expect_meals(self) {
  // A walk lasts up to 31 days, and a period is 28.
  listed = [i16(-2), -1, 0].flat_map(number => @onlooker.send(Server.schedule.period(number)).meals)
  expect listed.map(it => it.meal.id)
    == @ledger.meals.sorted_by(it => (it.day, it.hour)).map(it => it.id)
  for food in Food.all {
    lines = listed.flat_map(it => it.lines).filter(line => line.ingredient.id == @id_of(food))
    expect lines.map(line => line.cover) == @ledger.sittings(food).map(it => cover_of([it]))
  }
}

fn Walk.expect_store(self) {
  var lots = @ledger.gifts.map(gift => (@lot_of(gift), gift.food))
  for food in Food.all {
    latest = @ledger.counts.filter(it => it.food == food).max_by(it => it.at) else continue
    for at in 0..latest.lines.size { lots.push((@line_lot(latest, at), food)) }
  }

  for tub in @ledger.tubs {
    (_, food) = copy lots.first_where(it => it.0.id == tub.source_id) else continue
    lots.push((@frozen_lot(tub), food))
  }

  lots.sort_by(it => it.0.id[..])
  listed = @kitchen.admin.send(Server.gifts.list(true)).sorted_by(it => it.lot.id[..])
  expect listed.map(it => (it.lot, it.reserved))
    == lots.map(((lot, food)) => (lot, @ledger.taken(food, lot.id, false)))

  unfinished =
    lots.filter(((lot, _)) => day_of(lot.arrival.use_by) + 14 >= @ledger.today and lot.left > 0)
  expect @kitchen.admin.send(Server.gifts.list(false)).map(it => it.lot.id).sorted()
    == unfinished.map(it => it.0.id)
}

fn Walk.expect_counts(self) {
  (today, now) = (@ledger.today, @ledger.hour)
  shelves =
    @kitchen.admin.send(Server.expected.shelves(KitchenTime { date: date(today), time: hour(now) }))
  for food in Food.all {
    expect shelves[Int(food)].stock.map(it => (day_of(it.use_by), it.amount))
      == @ledger.expected(food, (today, now))
    made = @ledger.counts.filter(it => it.food == food).sorted_by(it => it.at).reversed()
    expect @kitchen.admin.send(Server.expected.past_counts(@id_of(food)))
        .map(it => (it.id, it.expected, it.found))
      == made.map(
        it => (
          it.id,
          @ledger.expected(food, it.at).sum(stock => stock.1),
          it.lines.sum(line => line.amount),
        )
      )
  }
}

fn Walk.expect_pledges(self) {
  by_date = @ledger.pledges.sorted_by(pledge => pledge.due)
  expect @kitchen.admin.send(Server.deliveries.awaited()).map(it => (it.pledge, it.giver))
    == by_date.filter(it => it.awaited() > 0).map(it => (as_open(it), giver_names[it.giver]))
  for giver, client in @givers {
    if @ledger.is_disabled[giver] { continue }
    (own, expected) = (client.send(Server.pledges.mine()), by_date.filter(it => it.giver == giver))
    expect own.map(it => it.id) == expected.map(it => it.id)
    for at, pledge in expected {
      expect own[at].delivered
        == @ledger.gifts.filter(it => it.pledge_id == pledge.id).sum(it => it.amount)
      expect match own[at].status {
        :open(open) => pledge.awaited() > 0 and open == as_open(pledge)
        :delivered => pledge.awaited() == 0 and not pledge.is_canceled
        :withdrawn | :dropped => pledge.is_canceled
      }
    }
  }
}

// The cooks' sheets and the timeline only repeat the plan, so they're read once, at the end.
fn Walk.expect_picks(self, food: Food) {
  sittings = @ledger.sittings(food)
  for sitting in sittings {
    picks = @kitchen.admin.send(Server.schedule.sheet(sitting.meal.id)).picks
    expect picks
        .filter(it => it.ingredient_id == @id_of(food))
        .map(it => (it.amount, it.is_pledge, day_of(it.use_by)))
      == sitting.pours.map(it => (it.amount, it.jug.is_pledge, it.jug.until))
  }

  timeline = @kitchen.admin.send(Server.timeline.of_ingredient(@id_of(food)))
  for column, day in timeline.days {
    cover = cover_of(
      sittings.filter(it => it.meal.day == day_of(day) and not @ledger.has_served(it.meal))
    )
    expect (timeline.needed[column], timeline.short[column]) == (cover.needed, cover.short)
    expect timeline.tracks.sum(it => it.used[column]) == cover.in_store + cover.pledged
  }

  usable = @ledger.current_jugs(food).filter(jug => jug.until >= @ledger.today)
  expect timeline.tracks.sum(it => it.left)
    == usable.sum(jug => jug.amount - @ledger.taken(food, jug.id, true))
}

// ## The walks

// Random steps seldom get far from an empty kitchen. After these, a meal has been served and
// another is an hour off. One pledge has come in two parts and fallen short, and another has partly
// come.
const opening: List<Step> = [
  :plan(Menu { ahead: 0, serving: 12, atta: :can, milk: :pot }),
  :plan(Menu { ahead: 1, serving: 12, atta: :can, milk: :pail }),
  :plan(Menu { ahead: 2, serving: 12, atta: :churn, milk: :churn }),
  :plan(Menu { ahead: 4, serving: 12, atta: :pail, milk: :pail }),
  :promise(true, :milk, Offer { measure: :churn, ahead: 2, consent: :nothing }),
  :receive(0, Parcel { measure: :pail, ago: 0, at: 9, keeps: 2 }, true),
  :receive(0, Parcel { measure: :can, ago: 0, at: 9, keeps: 2 }, false),
  :promise(false, :atta, Offer { measure: :churn, ahead: 1, consent: :nothing }),
  :receive(0, Parcel { measure: :pot, ago: 0, at: 9, keeps: 4 }, true),
  :next_day,
  :wait_for(11),
]

fn take_walk(steps: [Step]) {
  play(() => {
    var walk = Walk {
      kitchen: open_kitchen(),
      givers: giver_names.map(name => joined(name)),
      onlooker: joined("cy"),
    }

    for step in opening { walk.step(step) }
    for step in steps {
      walk.step(step)
      walk.expect_needs()
      walk.expect_meals()
      walk.expect_store()
      walk.expect_counts()
      walk.expect_pledges()
    }

    for food in Food.all { walk.expect_picks(food) }
  })
}

test "the server agrees with a plain ledger after every step" (steps: [Step; 30]) with scenarios {
  set_time_limit(5m)
  take_walk(steps)
}

// Random steps seldom save a count and then come back to it. One of these is at a meal's time.
const two_counts: List<Step> = [
  :count(
    :milk,
    Tally {
      ago: 1,
      at: 12,
      finds: [Find { measure: :can, keeps: 1 }, Find { measure: :pail, keeps: 3 }],
    },
    :as_on_sheet,
  ),
  :count(
    :milk,
    Tally {
      ago: 0,
      at: 10,
      finds: [Find { measure: :churn, keeps: 2 }, Find { measure: :pot, keeps: 0 }],
    },
    :as_on_sheet,
  ),
  :write_off_line(0, :cup),
  :wait_for(13),
]

test "they agree in a kitchen that counts its shelves" (steps: [Step; 16]) with scenarios {
  set_time_limit(5m)
  take_walk(two_counts + steps)
}

// Part of a line is frozen, and part of a gift, and more of that once it's past its date. Then a
// meal turns out to have been served by that time, so it's too late for the rest.
const freezings: List<Step> = [
  :give(:atta, Parcel { measure: :churn, ago: 0, at: 11, keeps: 0 }),
  :freeze(4, :pail, 2),
  :freeze(1, :can, 1),
  :write_off_frozen(0, :cup),
  :wait_for(11),
  :freeze(4, :pot, 2),
  :plan(Menu { ahead: 0, serving: 11, atta: :churn, milk: none }),
  :freeze(4, none, 2),
]

test "they agree in a kitchen that freezes food" (steps: [Step; 16]) with scenarios {
  set_time_limit(5m)
  take_walk(two_counts + freezings + steps)
}

// Random steps seldom correct a freezing in a way that's accepted.
test "they agree on each correction of a freezing" (
  corrections: [(Pick, Measure?, Ahead?, Measure?); 12],
) with scenarios {
  set_time_limit(5m)
  var steps = corrections.map(it => Step.correct_freezing(it.0, it.1, it.2, it.3))
  steps.insert(6, :next_day)
  take_walk(two_counts + freezings + steps)
}

test "they still agree after a month in which nothing is done" with scenarios {
  take_walk(List.filled(30, Step.next_day))
}

// The newest gift is all that has come of Bo's pledge, and the one before it closed Ann's.
test "they still agree if a record is put right before, while or after its giver is disabled"
    with scenarios {
  set_time_limit(5m)
  (is_anns, repaired_at) = (each(true, false), each(0..=2))
  pick: Pick = if is_anns { 1 } else { 0 }
  lowering = Step.correct(pick, Parcel { measure: :cup, ago: 1, at: 9, keeps: 4 }, none)
  var steps = List.filled(2, Step.disable_or_enable(is_anns))
  steps.insert(repaired_at, each(lowering, Step.delete_gift(pick)))
  raising = Step.correct(pick, Parcel { measure: :churn, ago: 1, at: 9, keeps: 4 }, none)
  take_walk([raising] + steps)
}
