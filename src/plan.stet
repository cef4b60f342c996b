// Works out, from the saved meals, gifts, counts and pledges, where one ingredient goes.
//
// No plan is saved, and no running balance. Each is worked out afresh from a count on, or from the
// first meal, so the meals that have been served take their share before the coming ones do, and a
// record that's corrected late leaves nothing out of step.
import time { Date }
import ../share/amounts { Portion, Quantity }
import ../share/clock { KitchenTime }
import ./access
import ./allocation { Allocation, Demand, Lapse, Share, Supply }
import ./definitions
import ./ingredients { Ingredient }
import ./pledge_rules
import ./rows
import ./state {
  Count, CountLine, Freezing, Gift, Meal, Pledge, ShelfDays, State, frozen_amount,
  returned_write_off,
}
import ./stretches { Mark, MinuteNumber, Stretch }

pub type Plan {
  pub readonly supplies: List<Supply>,
  pub readonly demands: List<Demand>,
  pub readonly allocation: Allocation,
}
  claim @allocation.is_right_for(@supplies, @demands)

  // What spoils soonest comes first, and on the same day, what's in the store.
  claim every i in 0..@supplies.size {
    every j in 0..i {
      (@supplies[j].last_day, @supplies[j].is_pledge)
        <= (@supplies[i].last_day, @supplies[i].is_pledge)
    }
  }

  claim every i in 0..@demands.size {
    every j in 0..i {
      (@demands[j].day, @demands[j].served_at) <= (@demands[i].day, @demands[i].served_at)
    }
  }

// Whether a plan has just what it should of the stretch that runs up to `end`, pledges aside.
spec fn Plan.is_of_stretch(
  self,
  db: State,
  ingredient_id: Str,
  end: Int?,
  present: KitchenTime,
) -> Bool {
  // Each line of the count that opens it is there once, and each gift that came since.
  definitions.has_the_count(db, ingredient_id, end, @supplies)
    and definitions.has_the_gifts(db, ingredient_id, end, @supplies)
    and definitions.repeats_no_supply(@supplies)
    // So is each meal since, whether or not it has been served.
    and definitions.has_the_meals(db, ingredient_id, end, @demands)
    and every demand in @demands { definitions.is_meal(db, ingredient_id, present, demand) }
    and definitions.repeats_no_meal(@demands)
}

// No meal has food that came or was counted after it, or that a count has replaced, and no served
// meal has a pledge.
spec fn Plan.feeds_in_time(self, db: State, present: KitchenTime) -> Bool {
  every share in @allocation.shares {
    definitions.is_in_time(db, present, @supplies[share.supply], @demands[share.demand].meal_id)
  }
}

// The plan from the ingredient's latest count on.
pub fn for_ingredient(db: State, ingredient_id: Str, present: KitchenTime) -> Plan {
  claim if succeeds { result.is_of_stretch(db, ingredient_id, none, present) }
  claim if succeeds { result.feeds_in_time(db, present) }

  // Each awaited pledge of this ingredient is there too, whatever has been counted, and no other.
  // So the kitchen never relies on one that should have come by now.
  claim if succeeds {
    every supply in result.supplies {
      not supply.is_pledge or definitions.is_pledge(db, ingredient_id, present.date, supply)
    }
  }

  claim if succeeds {
    definitions.has_every_pledge(db, ingredient_id, present.date, result.supplies)
  }

  claim if succeeds { definitions.repeats_no_pledge(result.supplies) }

  claim succeeds == (db.ingredients.row(ingredient_id) is not none)

  pledged = pledge_supplies(db, ingredient_id, present.date)
  Records(db, ingredient_id, present).plan_until(db, none, pledged)
}

// Returns a plan for each ingredient.
pub fn for_each(db: State, listed: [Ingredient], present: KitchenTime) -> List<Plan> {
  listed.map(it => for_ingredient(db, it.id, present) catch _ { panic("it's listed") })
}

// Returns a plan for the stretch that runs up to each of `ends`. These have no pledges, which never
// feed a meal that's over.
pub fn until_each(
  db: State,
  ingredient_id: Str,
  ends: [MinuteNumber],
  present: KitchenTime,
) -> List<Plan> {
  claim result.size == ends.size
  claim every at, past in result {
    past.is_of_stretch(db, ingredient_id, ends[at], present)
      and past.feeds_in_time(db, present)
      and every supply in past.supplies { not supply.is_pledge }
  }

  if ends.is_empty() { return [] }
  records = Records(db, ingredient_id, present)
  ends.map(end => records.plan_until(db, end, []))
}

// All of one ingredient's counts, gifts and meals, which are read once for any number of plans.
data Records {
  ingredient_id: Text,
  present: KitchenTime,
  marks: List<Mark>,
  gifts: List<Supply>,
  demands: List<Demand>,
}

spec fn Records.are_all_of(self, db: State) -> Bool {
  (ingredient_id, present) = (@ingredient_id, @present)
  stretches.are_marks_of(db, ingredient_id, @marks)
    and every gift in @gifts { definitions.is_gift(db, ingredient_id, gift) }
    and definitions.has_every_gift(db, ingredient_id, @gifts)
    and definitions.repeats_no_supply(@gifts)
    and every demand in @demands { definitions.is_meal(db, ingredient_id, present, demand) }
    and definitions.has_every_meal(db, ingredient_id, @demands)
    and definitions.repeats_no_meal(@demands)
}

fn Records.new(db: State, ingredient_id: Str, present: KitchenTime) -> Records {
  claim result.are_all_of(db)
    and result.ingredient_id == ingredient_id
    and result.present == present

  Records {
    ingredient_id,
    present,
    marks: stretches.marks_of(db, ingredient_id),
    gifts: gift_supplies(db, ingredient_id),
    demands: demands_for(db, ingredient_id, present),
  }
}

fn Records.plan_until(self, db: State, end: MinuteNumber?, pledged: [Supply]) -> Plan {
  proved require @are_all_of(db)
  proved require definitions.repeats_no_supply(pledged)
    and every supply in pledged { supply.is_pledge and supply.line is none }
  claim result.is_of_stretch(db, @ingredient_id, end, @present)
  claim every supply in result.supplies { not supply.is_pledge or pledged.has(supply) }
  claim every supply in pledged { result.supplies.has(supply) }

  stretch = Stretch(@marks, end)
  proof stretches.is_as_counted(db, @ingredient_id, @marks, stretch)
  counted = opening_supplies(db, stretch)
  prove definitions.has_the_count(db, @ingredient_id, end, counted)
  shared = plan_of(stretch, @gifts, @demands, counted + pledged)
  prove definitions.has_the_count(db, @ingredient_id, end, shared.supplies)
  prove definitions.has_the_gifts(db, @ingredient_id, end, shared.supplies)
  prove definitions.has_the_meals(db, @ingredient_id, end, shared.demands)
  prove definitions.repeats_no_supply(shared.supplies)
  prove definitions.repeats_no_meal(shared.demands)
  shared
}

// Takes just the stretch's part of the gifts and the demands.
fn plan_of(stretch: Stretch, gifts: [Supply], demands: [Demand], besides_gifts: [Supply]) -> Plan {
  claim every supply in result.supplies {
    besides_gifts.has(supply)
      or (gifts.has(supply) and stretch.holds(supply.first_day, supply.first_time))
  }

  claim every supply in besides_gifts { result.supplies.has(supply) }
  claim every gift in gifts {
    result.supplies.has(gift) or not stretch.holds(gift.first_day, gift.first_time)
  }

  claim every demand in result.demands {
    demands.has(demand) and stretch.holds(demand.day, demand.served_at)
  }

  claim every demand in demands {
    result.demands.has(demand) or not stretch.holds(demand.day, demand.served_at)
  }

  claim if definitions.repeats_no_supply(gifts + besides_gifts) {
    definitions.repeats_no_supply(result.supplies)
  }

  claim if definitions.repeats_no_meal(demands) { definitions.repeats_no_meal(result.demands) }

  Plan(
    gifts.filter(gift => stretch.holds(gift.first_day, gift.first_time)) + besides_gifts,
    demands.filter(demand => stretch.holds(demand.day, demand.served_at)),
  )
}

pub fn Plan.new(take supplies: List<Supply>, take demands: List<Demand>) -> Plan {
  claim is_permutation(result.supplies, old supplies)
    and is_permutation(result.demands, old demands)

  supplies.sort_by(
    supply => (supply.last_day, supply.is_pledge, supply.first_day, supply.first_time)
  )
  demands.sort_by(demand => (demand.day, demand.served_at))
  Plan { allocation: allocation.allocate(supplies, demands), supplies, demands }
}

fn gift_supplies(db: State, ingredient_id: Str) -> List<Supply> {
  claim every supply in result { definitions.is_gift(db, ingredient_id, supply) }
  claim definitions.has_every_gift(db, ingredient_id, result)
    and definitions.repeats_no_supply(result)

  claim identical(
    result,
    rows.all_gifts_of(db, ingredient_id).flat_map(((id, gift)) => gift_parts(id, gift)),
  )

  gifts = rows.gifts_of(db, ingredient_id)
  var supplies = List<Supply>()
  for at, (id, gift) in gifts {
    invariant every supply in supplies { at > 0 and supply.id <= gifts[at - 1].0 }
    invariant every supply in supplies { definitions.is_gift(db, ingredient_id, supply) }
    invariant every done in gifts[..at] {
      definitions.has_each_part(supplies, done.0, none, done.1.freezings)
    }

    invariant definitions.repeats_no_supply(supplies)

    supplies.append(gift_parts(id, gift))
  }

  supplies
}

fn gift_parts(id: Str, gift: Gift) -> List<Supply> {
  parts_of(gift_supply(id, gift), gift.freezings)
}

// Splits a gift or a line into what isn't frozen, and then each of its freezings.
fn parts_of(whole: Supply, freezings: [Freezing]) -> List<Supply> {
  proved require whole.freezing is none and whole.lapse is none and not whole.is_pledge
  claim every part in result {
    definitions.is_part(part, whole.amount.units, whole.last_day, freezings)
      and (part.id, part.line, part.is_pledge) == (whole.id, whole.line, whole.is_pledge)
      and (part.first_day, part.first_time) == (whole.first_day, whole.first_time)
  }

  claim definitions.has_each_part(result, whole.id, whole.line, freezings)
  claim definitions.repeats_no_supply(result)

  // Freezing makes no food, and loses none but what's written off.
  claim result.sum(part => part.amount.units)
    == whole.amount.units - freezings.sum(it => it.written_off.units)

  var parts: List<Supply> = [Supply { ..whole, amount: whole.amount - frozen_amount(freezings) }]
  for at, Freezing { amount, use_by, entered, written_off, .. } in freezings {
    parts.push(Supply {
      ..whole,
      freezing: at,
      amount: amount - written_off,
      last_day: use_by.day_number(),
      lapse: Lapse {
        after_day: whole.last_day,
        until_day: entered.date.day_number(),
        until_time: entered.time,
      },
    })
  }

  parts
}

fn gift_supply(id: Str, gift: Gift) -> Supply {
  claim result.first_day == gift.arrived.day_number()
    and result.first_time == gift.arrived_at
    and result.last_day == gift.use_by.day_number()
  claim result.amount + gift.written_off == gift.amount and not result.is_pledge

  Supply {
    id,
    is_pledge: false,
    amount: gift.amount - gift.written_off,
    first_day: gift.arrived.day_number(),
    first_time: gift.arrived_at,
    last_day: gift.use_by.day_number(),
  }
}

fn opening_supplies(db: State, stretch: Stretch) -> List<Supply> {
  id = stretch.opening?.id else return []
  line_supplies(id, db.counts.get(id) else panic("the index lists it"))
}

fn line_supplies(id: Str, count: Count) -> List<Supply> {
  claim every supply in result { supply.id == id and definitions.is_line_of(count, supply) }
  claim every at, line in count.lines { definitions.has_each_part(result, id, at, line.freezings) }
  claim definitions.repeats_no_supply(result)

  var supplies = List<Supply>()
  for at, line in count.lines {
    invariant every supply in supplies { supply.line is some(done) and done < at }
    invariant every supply in supplies { supply.id == id and definitions.is_line_of(count, supply) }
    invariant every done in 0..at {
      definitions.has_each_part(supplies, id, done, count.lines[done].freezings)
    }

    invariant definitions.repeats_no_supply(supplies)

    supplies.append(parts_of(line_supply(id, count, at), line.freezings))
  }

  supplies
}

fn line_supply(id: Str, count: Count, at: Size) -> Supply {
  Supply {
    id,
    line: at,
    is_pledge: false,
    amount: count.lines[at].amount - count.lines[at].written_off,
    first_day: count.date.day_number(),
    first_time: count.time,
    last_day: count.lines[at].use_by.day_number(),
  }
}

fn pledge_supplies(db: State, ingredient_id: Str, today: Date) -> List<Supply> {
  claim if succeeds {
    every supply in result { definitions.is_pledge(db, ingredient_id, today, supply) }
  }

  claim if succeeds {
    definitions.has_every_pledge(db, ingredient_id, today, result)
  }

  claim if succeeds { definitions.repeats_no_supply(result) }
  claim succeeds == (db.ingredients.row(ingredient_id) is not none)

  keeps_days = ingredients.find(db, ingredient_id).keeps_days
  as_supplies(db, access.anonymous_pledges(db, ingredient_id, today), keeps_days, today)
}

fn as_supplies(
  db: State,
  pledges: [(Text, Pledge)],
  keeps_days: ShelfDays,
  today: Date,
) -> List<Supply> {
  proved require every i in 0..pledges.size {
    every j in 0..i { pledges[j].0 < pledges[i].0 }
  }

  claim definitions.repeats_no_supply(result)
  claim every (id, pledge) in pledges {
    if definitions.saved_pledge(db, id) == pledge
        and definitions.is_awaited(db, pledge.ingredient_id, today, id) {
      any supply in result { supply.id == id and supply.is_pledge }
    }
  }

  var supplies = List<Supply>()
  for at, (id, pledge) in pledges {
    invariant every supply in supplies { at > 0 and supply.id <= pledges[at - 1].0 }

    progress = pledge_rules.progress_of(db, id)
    supplies.push(pledge_rules.as_supply(id, pledge, progress, keeps_days, today) else continue)
  }

  supplies
}

fn demands_for(db: State, ingredient_id: Str, present: KitchenTime) -> List<Demand> {
  claim every demand in result { definitions.is_meal(db, ingredient_id, present, demand) }
  claim definitions.has_every_meal(db, ingredient_id, result)
    and definitions.repeats_no_meal(result)

  claim identical(
    result,
    rows.all_meals_with(db, ingredient_id)
      .map(((id, meal)) => demand_of(id, meal, ingredient_id, present)),
  )

  rows.meals_with(db, ingredient_id).map(meal_id => {
    db.meals.read(meal_id, meal => demand_of(meal_id, meal, ingredient_id, present))
      else panic("the index lists it")
  })
}

fn demand_of(meal_id: Str, meal: Meal, ingredient_id: Str, present: KitchenTime) -> Demand {
  need =
    meal.needs.first_where(it => it.ingredient_id == ingredient_id) else panic("the index lists it")
  Demand {
    meal_id,
    amount: need.amount,
    day: meal.date.day_number(),
    served_at: meal.served_at,
    is_served: present.has_reached(meal.date, meal.served_at),
  }
}

// How much of one meal's need is met, and from where. The last three add up to the first.
pub data Cover { needed: Quantity, in_store: Quantity = 0, pledged: Quantity = 0, short: Quantity }

pub fn Cover.add(edit self, other: Cover) {
  @needed += other.needed
  @in_store += other.in_store
  @pledged += other.pledged
  @short += other.short
}

// What one meal is given of the pledges, or of the gifts.
spec fn given_from(supplies: [Supply], shares: [Share], demand: Int, is_pledge: Bool) -> Int {
  shares.sum(
    share => if share.demand == demand and supplies.get(share.supply)?.is_pledge == is_pledge {
      share.amount.units
    } else {
      0
    }
  )
}

// Returns a Cover for each demand.
pub fn Plan.covers(self) -> List<Cover> {
  claim result.size == @demands.size
  claim every d, cover in result {
    cover.needed == @demands[d].amount
      and cover.short == @allocation.short[d]
      and cover.in_store.units == given_from(@supplies, @allocation.shares, d, false)
      and cover.pledged.units == given_from(@supplies, @allocation.shares, d, true)
  }

  claim every cover in result { cover.in_store + cover.pledged + cover.short == cover.needed }

  var covers = List.filled_by(@demands.size, d => Cover {
    needed: @demands[d].amount,
    short: @allocation.short[d],
  })

  for share in @allocation.shares {
    edit cover = covers[share.demand]
    if @supplies[share.supply].is_pledge {
      cover.pledged += share.amount
    } else {
      cover.in_store += share.amount
    }
  }

  covers
}

// What the served meals have left of one supply. Coming meals have `reserved` some of it, and the
// rest is `spare`.
pub data Fate { reserved: Quantity = 0, spare: Quantity }

pub fn Fate.left(self) -> Quantity { @reserved + @spare }

// What the served meals have had of one supply.
spec fn eaten_from(demands: [Demand], shares: [Share], supply: Int) -> Int {
  shares.sum(share => if share.supply == supply and demands.get(share.demand)?.is_served == true {
    share.amount.units
  } else {
    0
  })
}

// Returns a Fate for each supply.
pub fn Plan.fates(self) -> List<Fate> {
  claim result.size == @supplies.size
  claim every s, fate in result { fate.spare == @allocation.spare[s] and fate.reserved >= 0 }

  // What's left is all of the supply that no served meal has had.
  claim every s, fate in result {
    fate.reserved.units + fate.spare.units
      == @supplies[s].amount.units - eaten_from(@demands, @allocation.shares, s)
  }

  var fates = @allocation.spare.map(spare => Fate { spare })
  for at, share in @allocation.shares {
    invariant every s, fate in fates {
      fate.reserved.units + eaten_from(@demands, @allocation.shares[..at], s)
        == allocation.taken_from(@allocation.shares[..at], s)
    }

    if not @demands[share.demand].is_served { fates[share.supply].reserved += share.amount }
  }

  fates
}

// What the served meals would have left of a gift's unfrozen part, if it were saved like this under
// `id`. Nothing is left once there has been a count.
pub fn left_of(db: State, id: Str, gift: Gift, present: KitchenTime) -> Quantity {
  // It depends on nothing but the rows, so the store's rule gets the answer that a mutation got.
  claim result == left_among(
    db,
    rows.all_counts_of(db, gift.ingredient_id).map(((count_id, count)) => Mark(count_id, count)),
    rows.all_gifts_of(db, gift.ingredient_id)
      .flat_map(((other_id, other)) => gift_parts(other_id, other)),
    rows.all_meals_with(db, gift.ingredient_id)
      .map(((meal_id, meal)) => demand_of(meal_id, meal, gift.ingredient_id, present)),
    id,
    gift,
  )

  left_among(
    db,
    stretches.marks_of(db, gift.ingredient_id),
    gift_supplies(db, gift.ingredient_id),
    demands_for(db, gift.ingredient_id, present),
    id,
    gift,
  )
}

fn left_among(
  db: State,
  marks: [Mark],
  gifts: [Supply],
  demands: [Demand],
  id: Str,
  changed: Gift,
) -> Quantity {
  others = gifts.filter(supply => supply.id != id)

  // Gifts with the same dates and time are used in the order of their ids. No pledge feeds a served
  // meal.
  supplies = (others + gift_parts(id, changed)).sorted_by(supply => supply.id[..])
  latest = Stretch(marks, none)
  current = plan_of(latest, supplies, demands, opening_supplies(db, latest))
  at = current.supplies.find_where(supply => supply.id == id and supply.freezing is none)
    else return 0
  current.fates()[at].left()
}

// What the served meals would have left of each line's unfrozen part, if the count were saved like
// this under `id`. Nothing is left once there has been a later count.
pub fn left_of_lines(db: State, id: Str, count: Count, present: KitchenTime) -> List<Quantity> {
  claim result.size == count.lines.size

  left_of_each(Records(db, count.ingredient_id, present), id, count)
}

fn left_of_each(records: Records, id: Str, count: Count) -> List<Quantity> {
  var left = List.filled(count.lines.size, Quantity(0))
  opening = Mark(id, count)
  if records.marks.any(other => other.id != id and other.minute > opening.minute) { return left }
  current = plan_of(
    Stretch { opening, end: none },
    records.gifts,
    records.demands,
    line_supplies(id, count),
  )
  for s, fate in current.fates() {
    supply = current.supplies[s]
    if supply.line is some(at) and supply.freezing is none { left[at] = fate.left() }
  }

  left
}

// What the served meals have left of the supply that has this `id`, `line` and `freezing`. Nothing
// is left once a count has replaced it.
pub fn left_of_part(
  db: State,
  ingredient_id: Str,
  id: Str,
  line: Size?,
  freezing: Size?,
  present: KitchenTime,
) -> Quantity {
  Records(db, ingredient_id, present).plan_until(db, none, []).left_of(id, line, freezing)
}

fn Plan.left_of(self, id: Str, line: Size?, freezing: Size?) -> Quantity {
  at = @supplies.find_where(it => it.id == id and it.line == line and it.freezing == freezing)
    else return 0
  @fates()[at].left()
}

// What they would have left of a freezing that had this date, and `more` of the unfrozen part. That
// is negative if it's to have less.
pub fn left_of_freezing(
  db: State,
  ingredient_id: Str,
  id: Str,
  line: Size?,
  freezing: Size,
  more: Quantity,
  use_by: Date,
  present: KitchenTime,
) -> Quantity {
  current = Records(db, ingredient_id, present).plan_until(db, none, [])

  // If the new date ties with another's, they're used in the order that they were recorded.
  var supplies = current.supplies.sorted_by(it => (it.id[..], it.line else 0, it.freezing else 0))
  for edit supply in supplies {
    if supply.id != id or supply.line != line { continue }
    if supply.freezing is none { supply.amount -= more }
    if supply.freezing == freezing {
      supply.amount += more
      supply.last_day = use_by.day_number()
    }
  }

  Plan(supplies, current.demands).left_of(id, line, freezing)
}

// Whether a meal that needs the ingredient was served after the day `use_by`, and by `until`.
pub fn has_meal_between(db: State, ingredient_id: Str, use_by: Date, until: KitchenTime) -> Bool {
  claim result == definitions.is_used_between(db, ingredient_id, use_by, until)

  demands_for(db, ingredient_id, until).any(it => it.is_served and it.day > use_by.day_number())
}

// A line that has less `left` than is being written off it.
pub data Overdraft { line: Size, left: Quantity }

// Finds the first such line, if the count under `id` were changed to this one. What's left goes by
// the new time and lines, and takes in any write-off that's being taken back.
pub fn overdraft_of(db: State, id: Str, count: Count, present: KitchenTime) -> Overdraft? {
  if count.lines.all(line => line.written_off == 0) { return none }
  saved = db.counts.get(id)?.lines else []
  lines = count.lines.map(line => {
    was = saved.first_where(it => it.id == line.id)
    earlier: Portion =
      was.map(it => it.written_off + returned_write_off(it.freezings, line.freezings)) else 0
    CountLine { ..line, written_off: min(earlier, line.written_off) }
  })

  left = left_of_lines(db, id, Count { ..count, lines }, present)
  for at, line in count.lines {
    if line.written_off - lines[at].written_off > left[at] {
      return Overdraft { line: at, left: left[at] }
    }
  }

  none
}
