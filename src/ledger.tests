// A slow, plain kitchen that follows NOTES.md and shares no code with the server's plan.
// walks.tests takes the same steps in both. Days are counted from March 1.
import ../share/amounts { Quantity }

pub type Food = atta | milk

pub data Meal { id: Text, day: Int, hour: Int, needs: List<(Food, Quantity)> }

// `floor` is the least that this record takes off its pledge, however little came.
pub data Gift {
  id: Text,
  food: Food,
  amount: Quantity,
  arrived: Int,
  hour: Int = 0,
  use_by: Int,
  written_off: Quantity = 0,
  pledge_id: Text? = none,
  floor: Quantity = 0,
}

fn Gift.paid(self) -> Quantity { max(@amount, @floor) }

// Unlike the server, this keeps a running balance. `owed` is negative if too much has come.
pub data Pledge {
  id: Text,
  giver: Int,
  food: Food,
  due: Int,
  owed: Quantity,
  closed_by: Text? = none,
  is_canceled: Bool = false,
}

pub fn Pledge.awaited(self) -> Quantity {
  if @is_canceled or @closed_by is not none { 0 } else { max(@owed, 0) }
}

pub data Line { id: Int, amount: Quantity, use_by: Int, written_off: Quantity = 0 }
pub data Count { id: Text, food: Food, at: (Int, Int), lines: List<Line> }

// Frozen food. `source_id` is the id of the jug that it was poured from.
pub data Tub {
  id: Text,
  source_id: Text,
  amount: Quantity,
  use_by: Int,
  entered: (Int, Int),
  written_off: Quantity = 0,
}

// Each list is in the order that its rows were made.
pub data Ledger {
  today: Int = 0,
  hour: Int = 9,
  keeps_days: [Int; 2] = [90, 3],           // by Food
  is_disabled: [Bool; 2] = [false, false],  // by giver
  meals: List<Meal> = [],
  gifts: List<Gift> = [],
  pledges: List<Pledge> = [],
  counts: List<Count> = [],
  tubs: List<Tub> = [],
}

pub fn Ledger.has_served(self, meal: Meal) -> Bool { (meal.day, meal.hour) <= (@today, @hour) }

pub fn Ledger.has_come(self, gift: Gift) -> Bool { (gift.arrived, gift.hour) <= (@today, @hour) }

// ## Sharing out

pub data Jug {
  id: Text,
  is_pledge: Bool,
  from: (Int, Int),
  until: Int,
  amount: Quantity,
  is_counted: Bool = false,
  missed_meals: List<Text> = [],
}

pub data Pour { jug: Jug, amount: Quantity }
pub data Sitting { meal: Meal, needed: Quantity, pours: List<Pour>, short: Quantity }

pub fn Sitting.poured(self, is_pledge: Bool) -> Quantity {
  @pours.filter(pour => pour.jug.is_pledge == is_pledge).sum(pour => pour.amount)
}

pub fn Ledger.jugs(self, food: Food) -> List<Jug> {
  var jugs = List<Jug>()
  for Gift { id, food: given, amount, arrived, hour, use_by, written_off, .. } in @gifts {
    if given != food { continue }
    jugs.push(Jug {
      id,
      is_pledge: false,
      from: (arrived, hour),
      until: use_by,
      amount: amount - written_off,
    })
  }

  for count in @counts {
    if count.food == food { jugs.append(count.lines.map(line => count.jug(line))) }
  }

  jugs = jugs.flat_map(jug => @with_tubs(jug))
  for pledge in @pledges {
    if pledge.food != food or pledge.due < @today or pledge.awaited() == 0 { continue }
    until = pledge.due + @keeps_days[Int(food)]
    jugs.push(Jug {
      id: pledge.id,
      is_pledge: true,
      from: (pledge.due, 0),
      until,
      amount: pledge.awaited(),
    })
  }

  jugs
}

pub fn Ledger.frozen_from(self, id: Str) -> Quantity {
  @tubs.filter(tub => tub.source_id == id).sum(tub => tub.amount)
}

// Whether this food was needed after its date, and by that time.
pub fn Ledger.was_needed(self, food: Food, use_by: Int, until: (Int, Int)) -> Bool {
  @sittings(food).any(it => it.meal.day > use_by and (it.meal.day, it.meal.hour) <= until)
}

fn Ledger.with_tubs(self, jug: Jug) -> List<Jug> {
  var jugs: List<Jug> = [Jug { ..jug, amount: jug.amount - @frozen_from(jug.id) }]
  for tub in @tubs {
    if tub.source_id != jug.id { continue }
    missed = @meals.filter(meal => meal.day > jug.until and (meal.day, meal.hour) <= tub.entered)
    jugs.push(Jug {
      ..jug,
      id: tub.id,
      until: tub.use_by,
      amount: tub.amount - tub.written_off,
      missed_meals: missed.map(meal => meal.id),
    })
  }

  jugs
}

pub fn Count.jug(self, line: Line) -> Jug {
  Jug {
    id: "{@id}-{line.id}",
    is_pledge: false,
    from: @at,
    until: line.use_by,
    amount: line.amount - line.written_off,
    is_counted: true,
  }
}

pub fn Ledger.pour_back(edit self, position: Int) {
  tub = @tubs.remove(position)
  for edit gift in @gifts {
    if gift.id == tub.source_id { gift.written_off += tub.written_off }
  }

  for edit count in @counts {
    at = count.lines.find_where(line => count.jug(line).id == tub.source_id) else continue
    count.lines[at].written_off += tub.written_off
  }
}

// Within an hour, gifts come first, then meals, then a count.
fn Jug.turn(self) -> ((Int, Int), Int) {
  (@from, if @is_counted { 2 } else { 0 })
}

// Whether a jug has come by the time of a meal, and no count has taken its place.
fn Ledger.is_on_shelf(self, food: Food, jug: Jug, at: (Int, Int)) -> Bool {
  jug.turn() < (at, 1)
    and (jug.is_pledge
      or not @counts.any(it => it.food == food and jug.turn() < (it.at, 2) and it.at < at))
}

// The jugs that no count has replaced.
pub fn Ledger.current_jugs(self, food: Food) -> List<Jug> {
  @jugs(food).filter(jug => @is_on_shelf(food, jug, (9_999, 0)))
}

// What a count at this time should find, as use-by days and amounts.
pub fn Ledger.expected(self, food: Food, at: (Int, Int)) -> List<(Int, Quantity)> {
  pours = @sittings(food).filter(it => (it.meal.day, it.meal.hour) <= at).flat_map(it => it.pours)
  var by_day = Map<Int, Quantity>()
  for jug in @jugs(food) {
    if jug.is_pledge or jug.until < at.0 or not @is_on_shelf(food, jug, at) { continue }
    by_day.get_or_insert(jug.until, 0) += jug.amount
      - pours.filter(it => it.jug.id == jug.id).sum(it => it.amount)
  }

  by_day.map((day, amount) => (day, amount)).filter(it => it.1 > 0).sorted_by(it => it.0)
}

// The ids of what a count at this time would be asked about.
pub fn Ledger.since(self, food: Food, at: (Int, Int)) -> List<Text> {
  (jugs, meals) = (@jugs(food), @sittings(food).map(it => it.meal))
  @gifts.filter(it => it.food == food and (it.arrived, it.hour) > at).map(it => it.id)
    + meals.filter(it => @has_served(it) and (it.day, it.hour) > at).map(it => it.id)
    + @tubs.filter(tub => tub.entered > at and jugs.any(it => it.id == tub.id)).map(it => it.id)
}

// Cooks every meal that there has been or will be, in turn.
pub fn Ledger.sittings(self, food: Food) -> List<Sitting> {
  var jugs = @jugs(food), sittings = List<Sitting>()
  for meal in @meals.sorted_by(it => (it.day, it.hour)) {
    (_, needed) = meal.needs.first_where(need => need.0 == food) else continue
    var short = needed, pours = List<Pour>()
    while short > 0 {
      usable = jugs.filter(
        jug => jug.amount > 0
          and @is_on_shelf(food, jug, (meal.day, meal.hour))
          and meal.day <= jug.until
          and not jug.missed_meals.has(meal.id)
      )
      at_hand = usable.filter(jug => not (jug.is_pledge and @has_served(meal)))
      jug = at_hand.min_by(it => (it.until, it.is_pledge, it.from)) else break
      amount = min(short, jug.amount)
      for edit other in jugs {
        if other.id == jug.id { other.amount -= amount }
      }

      pours.push(Pour { jug, amount })
      short -= amount
    }

    sittings.push(Sitting { meal, needed, pours, short })
  }

  sittings
}

// How much of a gift or a pledge goes to the served meals, or to the coming ones.
pub fn Ledger.taken(self, food: Food, id: Str, is_served: Bool) -> Quantity {
  @sittings(food)
    .filter(sitting => @has_served(sitting.meal) == is_served)
    .sum(sitting => sitting.pours.filter(pour => pour.jug.id == id).sum(pour => pour.amount))
}

pub fn Ledger.left(self, gift: Gift) -> Quantity { @left_in(gift.food, gift.id) }

pub fn Ledger.left_in(self, food: Food, id: Str) -> Quantity {
  jug = @current_jugs(food).first_where(it => it.id == id) else return 0
  jug.amount - @taken(food, id, true)
}

// ## Deliveries

fn Ledger.position_of(self, pledge_id: Text?) -> Int? {
  @pledges.find_where(pledge => some(pledge.id) == pledge_id)
}

pub fn Ledger.add_gift(edit self, gift: Gift, more_is_coming: Bool) {
  @gifts.push(gift)
  at = @position_of(gift.pledge_id) else return
  @pledges[at].owed -= gift.amount
  if not more_is_coming or @pledges[at].owed <= 0 { @pledges[at].closed_by = gift.id }
}

pub fn Ledger.correct_gift(edit self, position: Int, gift: Gift) {
  was = replace(edit @gifts[position], gift)
  at = @position_of(gift.pledge_id) else return
  @pledges[at].owed += was.paid() - gift.paid()
}

pub fn Ledger.delete_gift(edit self, position: Int) {
  gift = @gifts.remove(position)
  at = @position_of(gift.pledge_id) else return
  closer = @pledges[at].closed_by.take()
  if @gifts.find_where(other => some(other.id) == closer) is some(last) {
    @gifts[last].floor = @gifts[last].amount + @pledges[at].owed
    @pledges[at].owed = min(@pledges[at].owed, 0)
  }

  @pledges[at].owed += gift.paid()
}

// The kitchen waits for nothing from someone who is disabled, however it came to be owed.
pub fn Ledger.give_up_on_the_disabled(edit self) {
  is_disabled = @is_disabled
  for edit pledge in @pledges {
    if is_disabled[pledge.giver] and pledge.awaited() > 0 { pledge.is_canceled = true }
  }
}

// ## The model's own test

test "the ledger pours what spoils soonest, and carries the rest forward" {
  ledger = Ledger {
    today: 2,
    meals: [
      Meal { id: "later", day: 4, hour: 7, needs: [(:milk, 9)] },
      Meal { id: "served", day: 1, hour: 7, needs: [(:milk, 2.5)] },
    ],
    gifts: [
      Gift { id: "long", food: :milk, amount: 6, arrived: 0, use_by: 9, written_off: 1 },
      Gift { id: "short", food: :milk, amount: 2, arrived: 1, use_by: 3 },
    ],
    pledges: [
      Pledge { id: "overdue", giver: 0, food: :milk, due: 1, owed: 50 },
      Pledge { id: "coming", giver: 0, food: :milk, due: 2, owed: 3 },
    ],
  }

  expect ledger.sittings(:milk).map(it => (it.poured(false), it.poured(true), it.short))
    == [(2.5, 0, 0), (4.5, 3, 1.5)]
  expect ledger.gifts.map(gift => ledger.left(gift)) == [4.5, 0]
}
