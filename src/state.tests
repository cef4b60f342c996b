// These tests break each rule in `State.rules` on purpose. The mutations never do, so nothing else
// would notice if a rule were weakened or removed.
import ./helpers { hour, march }

const atta = Ingredient { name: "Atta", unit: :kilograms, keeps_days: 90 }

fn meal_on(day: Int) -> Meal {
  needs: List<Need> = [Need { ingredient_id: "atta", amount: 10 }]
  Meal {
    title: "Lunch",
    date: march(day),
    served_at: hour(12),
    guests: none,
    needs,
    series: "lunches",
  }
}

const anns = Pledge { ingredient_id: "atta", amount: 5, due: march(9) }

// The edits are made on March 10.
fn sample_state() -> State {
  var sample = State {}
  sample.ingredients.insert("atta", atta)
  sample.meals.insert("served", meal_on(9))
  sample.meals.insert("coming", meal_on(10))
  sample.pledges.insert("anns", Private("ann", anns))
  sample.pledges.insert("arrived", Private("ann", anns))
  sample.gifts.insert("receipt", delivery_of("arrived"))
  sample
}

type Kind = meal | pledge | gift | count

// A state with just one row that names an ingredient.
fn with_only(kind: Kind) -> State {
  var sample = State {}
  sample.ingredients.insert("atta", atta)
  match kind {
    :meal => sample.meals.insert("served", meal_on(9))
    :pledge =>
      sample.pledges.insert("anns", Private("ann", Pledge { ..anns, standing: :withdrawn }))
    :gift => sample.gifts.insert("gift", gift_on(9))
    :count => sample.counts.insert("count", count_on(9))
  }

  sample
}

// Returns whether the rules let someone make this edit to the sample state.
fn is_allowed(user_id: Str, role: Role, make_edit: fn(edit State)) -> Bool {
  is_allowed_from(sample_state(), user_id, role, make_edit)
}

fn is_allowed_from(before: State, user_id: Str, role: Role, make_edit: fn(edit State)) -> Bool {
  var after = copy before, tx = saved_state.fake_tx(user_id, march(10).at(hour(9)), role.rank())
  make_edit(edit after)
  saved_state.run_rules(before, after, edit tx)
  tx.broken_rule is none
}

test "only a coordinator sets someone else's name" {
  name = Private<UserName>.new("ann", "Ann")
  expect is_allowed("ann", :member, db => db.names.put("ann", name))
  expect not is_allowed("bo", each(Role.member, Role.storekeeper), db => db.names.put("ann", name))
  expect is_allowed("bo", :coordinator, db => db.names.put("ann", name))
}

test "only a coordinator changes the kitchen's plans" {
  rice = Ingredient { ..atta, name: "Rice" }
  role = each(Role.member, Role.storekeeper, Role.coordinator)
  expect is_allowed("bo", role, db => db.ingredients.put("rice", rice)) == (role is :coordinator)
  expect is_allowed("bo", role, db => { db.kitchen.name = "Bo's" }) == (role is :coordinator)
  expect is_allowed("bo", role, db => db.meals.remove("coming")) == (role is :coordinator)
}

test "the kitchen's clock doesn't go back" {
  behind = Kitchen { zone: "Pacific/Honolulu" }
  expect is_allowed("bo", :admin, db => { db.kitchen.zone = "Asia/Kolkata" })
  held = Kitchen { ..behind, held_day: march(10), held_time: hour(9) }
  expect is_allowed("bo", :admin, db => { db.kitchen = held })
  expect not is_allowed("bo", :admin, db => { db.kitchen = Kitchen { ..held, held_time: hour(8) } })
  expect not is_allowed("bo", :admin, db => { db.kitchen.zone = "Atlantic/Azores" })
  expect is_allowed_from(State {}, "bo", :admin, db => { db.kitchen = behind })
  expect not is_allowed_from(with_only(each(Kind.all)), "bo", :admin, db => { db.kitchen = behind })
}

test "no meal is put on a day that has passed, or taken off one" {
  expect is_allowed("bo", :admin, db => db.meals.put(each("new", "coming"), meal_on(11)))
  expect is_allowed("bo", :admin, db => db.meals.put("served", Meal { ..meal_on(9), needs: [] }))
  expect not is_allowed("bo", :admin, db => db.meals.put(each("new", "coming"), meal_on(9)))
  expect not is_allowed("bo", :admin, db => db.meals.put("served", meal_on(each(8, 10))))
  expect not is_allowed("bo", :admin, db => db.meals.remove("served"))
}

fn gift_on(day: Int) -> Gift {
  Gift { ingredient_id: "atta", amount: 5, arrived: march(day), use_by: march(31) }
}

test "only a storekeeper changes the store" {
  expect is_allowed("sam", :storekeeper, db => db.gifts.put("new", gift_on(10)))
  expect not is_allowed("ann", :member, db => db.gifts.put("new", gift_on(10)))
  (role, id) = (each(Role.member, Role.storekeeper), each("new", "count"))
  expect is_allowed_from(with_only(:count), "sam", role, db => db.counts.put(id, count_on(10)))
    == (role is :storekeeper)
  expect is_allowed_from(with_only(:count), "sam", role, db => db.counts.remove("count"))
    == (role is :storekeeper)
}

fn count_on(day: Int, at: Minute = hour(9), lines: List<CountLine> = []) -> Count {
  Count { ingredient_id: "atta", date: march(day), time: at, lines }
}

test "no count is made at a time that's still to come" {
  (id, count) =
    (each("new", "count"), each(count_on(10), count_on(10, hour(9, 1)), count_on(11, hour(0))))
  expect is_allowed_from(with_only(:count), "sam", :storekeeper, db => db.counts.put(id, count))
    == (count == count_on(10))
}

// The served meal takes its 10 kg from the count, which came before it.
test "only what's left of counted food is written off" {
  line = CountLine { id: 7, amount: 12, use_by: march(31) }
  var before = with_only(:meal)
  before.counts.insert("count", count_on(9, lines: [line]))
  if each(false, true) { before.counts.insert("later", count_on(10)) }
  written_off: Portion = each(0, 2, 2.01)
  spilled = count_on(9, lines: [CountLine { ..line, written_off }])
  expect is_allowed_from(before, "sam", :storekeeper, db => db.counts.put("count", spilled))
    == (written_off <= if before.counts.has("later") { 0 } else { 2 })
}

test "a count stays with its ingredient" {
  var before = with_only(:count)
  before.ingredients.insert("rice", Ingredient { ..atta, name: "Rice" })
  (id, rice) = (each("new", "count"), Count { ..count_on(9), ingredient_id: "rice" })
  expect is_allowed_from(before, "sam", :storekeeper, db => db.counts.put(id, rice))
    == (id == "new")
}

test "no gift is recorded before it arrives" {
  expect not is_allowed("sam", :storekeeper, db => db.gifts.put("new", gift_on(11)))
  (id, minutes) = (each("new", "receipt"), each(0, 1))
  gift = Gift {
    ..delivery_of(if id == "new" { "anns" } else { "arrived" }),
    arrived: march(10),
    arrived_at: hour(9, minutes),
  }

  expect is_allowed("sam", :storekeeper, db => db.gifts.put(id, gift)) == (minutes == 0)

  var before = sample_state()
  before.gifts.insert("today's", gift_on(10))
  later = Gift { ..gift_on(10), arrived_at: hour(10) }
  expect not is_allowed_from(before, "sam", :storekeeper, db => db.gifts.put("today's", later))
}

// The served meal takes its 10 kg from this gift before any other.
test "only what's left of a gift is written off" {
  id = each("receipt", "new")
  gift = if id == "new" { gift_on(9) } else { delivery_of("arrived") }
  expect is_allowed("sam", :storekeeper, db => db.gifts.put(id, Gift {
    ..gift,
    amount: 12,
    written_off: 2,
  }))

  expect not is_allowed("sam", :storekeeper, db => db.gifts.put(id, Gift {
    ..gift,
    amount: 12,
    written_off: 2.01,
  }))

  expect not is_allowed("sam", :storekeeper, db => db.gifts.put(id, Gift {
    ..gift,
    written_off: 1,
  }))
}

test "a meal's share can't be written off once its serving time has come" {
  serving = each(9, 10)
  var before = with_only(:gift)
  before.meals.insert("today's", Meal { ..meal_on(10), served_at: hour(serving) })
  spilled = Gift { ..gift_on(9), written_off: 1 }
  expect is_allowed_from(before, "sam", :storekeeper, db => db.gifts.put("gift", spilled))
    == (serving == 10)
}

// The served meal takes its 10 kg from these 15 kg.
fn put_frozen(
  edit db: State,
  is_counted: Bool,
  freezings: [Freezing],
  written_off: Portion = 0,
  use_by: Int = 12,
) {
  if is_counted {
    line = CountLine { id: 7, amount: 15, use_by: march(use_by), written_off, freezings }
    db.counts.put("count", count_on(9, lines: [line]))
  } else {
    db.gifts.put("gift", Gift {
      ..gift_on(9),
      amount: 15,
      use_by: march(use_by),
      written_off,
      freezings,
    })
  }
}

fn frozen(amount: Amount, use_by: Int = 13, written_off: Portion = 0) -> Freezing {
  entered = KitchenTime { date: march(10), time: hour(9) }
  Freezing { id: "frozen", amount, use_by: march(use_by), entered, written_off }
}

test "only a storekeeper freezes food, and only what's left, until a later date" {
  (is_counted, role) = (each(false, true), each(Role.member, Role.storekeeper))
  var before = with_only(:meal)
  put_frozen(edit before, is_counted, [])
  freezings: List<Freezing> =
    each([frozen(5)], [frozen(5.01)], [frozen(5, 12)], [frozen(3), frozen(3)])
  expect is_allowed_from(before, "sam", role, db => put_frozen(edit db, is_counted, freezings))
    == (role is :storekeeper and freezings == [frozen(5)])
}

test "no food is frozen once a meal has been served after its date" {
  (is_counted, serving) = (each(false, true), each(hour(9), hour(9, 1)))
  var before = with_only(:meal)
  before.meals.insert("today's", Meal { ..meal_on(10), served_at: serving })
  saved: List<Freezing> = each([], [frozen(2)])
  put_frozen(edit before, is_counted, saved, use_by: 9)
  expect is_allowed_from(before, "sam", :storekeeper, db => {
    put_frozen(edit db, is_counted, [frozen(5)], use_by: 9)
  }) == (serving > hour(9))
}

// With 12 kg frozen, the served meal has had the other 3 kg and 7 kg of those.
test "only what's left of frozen food is written off, going by its new amount" {
  is_counted = each(false, true)
  var before = with_only(:meal)
  put_frozen(edit before, is_counted, [frozen(each(12, 15))])
  changed = frozen(12, each(13, 31), each(5, 5.01))
  expect is_allowed_from(before, "sam", :storekeeper, db => put_frozen(edit db, is_counted, [
    changed,
  ])) == (changed.written_off == 5)
}

test "a corrected freezing keeps its time and a later date, and takes only what's left unfrozen" {
  (is_counted, role) = (each(false, true), each(Role.member, Role.storekeeper))
  var before = with_only(:meal)
  put_frozen(edit before, is_counted, [frozen(2)])
  earlier = KitchenTime { date: march(9), time: hour(9) }
  (changed, is_right) = each(
    (frozen(5, 31), true),
    (frozen(1), true),
    (frozen(5.01), false),
    (frozen(2, 12), false),
    (Freezing { ..frozen(2), entered: earlier }, false),
  )

  expect is_allowed_from(before, "sam", role, db => put_frozen(edit db, is_counted, [changed]))
    == (role is :storekeeper and is_right)
}

test "undoing a freezing hands back its write-off, and no more" {
  (is_counted, role) = (each(false, true), each(Role.member, Role.storekeeper))
  var before = with_only(:meal)
  put_frozen(edit before, is_counted, [frozen(15, written_off: 8)])
  written_off: Portion = each(8, 8.01)
  expect is_allowed_from(
    before,
    "sam",
    role,
    db => put_frozen(edit db, is_counted, [], written_off),
  ) == (role is :storekeeper and written_off == 8)
}

fn may_save(user_id: Str, role: Role, id: Str, giver_id: Str, pledge: Pledge) -> Bool {
  is_allowed(user_id, role, db => db.pledges.put(id, Private(giver_id, pledge)))
}

test "a pledge is made in one's own name, and stays in it" {
  coming = Pledge { ..anns, due: march(10) }
  expect may_save("bo", :member, "new", "bo", coming)
  expect not may_save("bo", :admin, "new", "ann", coming)
  expect not may_save("ann", :member, "anns", "bo", anns)
  expect not is_allowed("ann", :admin, db => db.pledges.remove("anns"))
}

test "only its giver changes a pledge, though a storekeeper may drop it" {
  (larger, dropped) = (Pledge { ..anns, amount: 50 }, Pledge { ..anns, standing: :dropped })
  expect may_save("ann", :member, "anns", "ann", larger)
  expect not may_save("bo", :admin, "anns", "ann", larger)
  expect may_save("sam", :storekeeper, "anns", "ann", dropped)
  expect not may_save("bo", :member, "anns", "ann", dropped)
}

test "no pledge is put on a day that has passed" {
  expect not may_save("ann", :member, each("new", "anns"), "ann", Pledge { ..anns, due: march(8) })
}

fn delivery_of(pledge_id: Str) -> Gift {
  Gift { ..gift_on(9), delivery: Delivery { pledge_id, is_last: true } }
}

test "a pledge that has arrived isn't received again" {
  expect is_allowed("sam", :storekeeper, db => db.gifts.put("new", delivery_of("anns")))
  expect not is_allowed(
    "sam",
    :storekeeper,
    db => db.gifts.put("new", delivery_of(each("arrived", "unknown"))),
  )
}

test "a gift stays with its ingredient and its pledge" {
  var before = sample_state()
  before.ingredients.insert("rice", Ingredient { ..atta, name: "Rice" })
  before.gifts.insert("unpledged", gift_on(9))
  (id, gift): (Str, Gift) = each(
    ("receipt", gift_on(9)),
    ("receipt", delivery_of("anns")),
    ("unpledged", delivery_of("anns")),
    ("unpledged", Gift { ..gift_on(9), ingredient_id: "rice" }),
  )

  expect not is_allowed_from(before, "sam", :storekeeper, db => db.gifts.put(id, gift))
}

test "a pledge keeps its ingredient, and a canceled one stays canceled" {
  var before = sample_state()
  before.ingredients.insert("rice", Ingredient { ..atta, name: "Rice" })
  standing = each(Standing.withdrawn, Standing.dropped)
  before.pledges.insert("canceled", Private("ann", Pledge { ..anns, standing }))
  (id, pledge): (Str, Pledge) =
    each(("canceled", anns), ("anns", Pledge { ..anns, ingredient_id: "rice" }))
  expect not is_allowed_from(
    before,
    "ann",
    :member,
    db => db.pledges.put(id, Private("ann", pledge)),
  )
}

test "deleting the record of a delivery reopens its pledge" {
  is_last = each(true, false)
  first = Gift { ..gift_on(9), delivery: Delivery { pledge_id: "arrived", is_last: false } }
  var before = sample_state()
  before.gifts.insert("first", first)
  expect is_allowed_from(before, "sam", :storekeeper, db => {
    db.gifts.remove("first")
    db.gifts.put("receipt", Gift { ..first, delivery: Delivery { pledge_id: "arrived", is_last } })
  }) == not is_last
}

test "an ingredient that's in use stays, and so does its unit" {
  expect is_allowed("bo", :admin, db => db.ingredients.put("atta", Ingredient {
    ..atta,
    name: "Flour",
  }))

  expect not is_allowed("bo", :admin, db => db.ingredients.put("atta", Ingredient {
    ..atta,
    unit: :pounds,
  }))

  expect not is_allowed("bo", :admin, db => db.ingredients.remove("atta"))
  expect not is_allowed_from(
    with_only(each(Kind.all)),
    "bo",
    :admin,
    db => db.ingredients.remove("atta"),
  )
}

test "a meal lists each ingredient once" {
  var before = sample_state()
  before.ingredients.insert("rice", Ingredient { ..atta, name: "Rice" })
  second = each("atta", "rice")
  needs = meal_on(11).needs + [Need { ingredient_id: second, amount: 1 }]
  expect is_allowed_from(before, "bo", :admin, db => db.meals.put("new", Meal {
    ..meal_on(11),
    needs,
  })) == (second == "rice")
}

test "every amount is of a listed ingredient" {
  needs: List<Need> = [Need { ingredient_id: "saffron", amount: 1 }]
  expect not is_allowed("bo", :admin, db => db.meals.put("new", Meal { ..meal_on(11), needs }))
  expect not is_allowed("bo", :admin, db => db.gifts.put("new", Gift {
    ..gift_on(9),
    ingredient_id: "saffron",
  }))

  expect not may_save("ann", :member, "anns", "ann", Pledge { ..anns, ingredient_id: "saffron" })
  saffron = Count { ..count_on(9), ingredient_id: "saffron" }
  expect not is_allowed("bo", :admin, db => db.counts.put("new", saffron))
}

test "a delivery that an earlier release saved still says how much isn't coming" {
  not_coming: Portion = each(0, 5)
  gift = Gift.upgrade(GiftV1 {
    ingredient_id: "atta",
    amount: 1,
    arrived: march(9),
    use_by: march(31),
    delivery: DeliveryV1 { pledge_id: "anns", is_last: false, not_coming },
  })

  expect gift.not_coming() == not_coming and gift.delivery?.pledge_id == "anns"
}

fn in_london(utc: Str) -> Text {
  shown = time_in("Europe/London", time.parse("2027-{utc}Z") else never)
  "{shown.time.hour}:{shown.minute().minute.zero_pad(2)}"
}

test "the clock jumps when summer time starts, and waits when it ends" {
  expect ["03-28T00:59:59", "03-28T01:00:00"].map(in_london) == ["0:59", "2:00"]
  expect ["10-31T00:30:00", "10-31T01:00:00", "10-31T01:30:00", "10-31T02:00:00"].map(in_london)
    == ["1:30", "1:59", "1:59", "2:00"]
}

test "in no zone does the clock go back by itself" {
  since = march(1).at(hour(0)) + 24h * each(0, 150)
  for name in tzdata.names() {
    change = tzdata.load(name)?.next_change(since) else continue
    shown = [-1ms, 0ms, 1ms, 30m, 1h, 2h, 3h].map(later => time_in(name, change + later))
    expect shown == shown.sorted() and shown[0] < shown[6]
  }
}
