// What the served meals have left of the food in the store.
import time { Date }
import ../share/amounts { Portion, Quantity }
import ../share/clock { KitchenTime }
import ./allocation { Demand, Share, Supply }
import ./plan { Plan, Records, plan_of }
import ./plan_inputs
import ./rows
import ./state { Count, CountLine, Gift, State, returned_write_off }
import ./stretches { Mark, Stretch }

// What the served meals have left of one supply. Coming meals have `reserved` some of it, and the
// rest is `spare`.
pub data Fate { reserved: Quantity = 0, spare: Quantity }

pub fn Fate.left(self) -> Quantity { @reserved + @spare }

// What the served meals have had of one supply.
spec fn eaten_from(demands: [Demand], shares: [Share], supply: Int) -> Int {
  shares.sum(share => if share.supply == supply and demands.get(share.demand)?.is_served == true {
    share.amount.units
  } else {
    0
  })
}

// Returns a Fate for each supply.
pub fn fates_of(shared: Plan) -> List<Fate> {
  claim result.size == shared.supplies.size
  claim every s, fate in result {
    fate.spare == shared.allocation.spare[s] and fate.reserved >= 0
  }

  // What's left is all of the supply that no served meal has had.
  claim every s, fate in result {
    fate.reserved.units + fate.spare.units
      == shared.supplies[s].amount.units - eaten_from(shared.demands, shared.allocation.shares, s)
  }

  var fates = shared.allocation.spare.map(spare => Fate { spare })
  for at, share in shared.allocation.shares {
    invariant every s, fate in fates {
      fate.reserved.units + eaten_from(shared.demands, shared.allocation.shares[..at], s)
        == allocation.taken_from(shared.allocation.shares[..at], s)
    }

    if not shared.demands[share.demand].is_served { fates[share.supply].reserved += share.amount }
  }

  fates
}

// What the served meals would have left of a gift's unfrozen part, if it were saved like this under
// `id`. Nothing is left once there has been a count.
pub fn left_of(db: State, id: Str, gift: Gift, present: KitchenTime) -> Quantity {
  // It depends on nothing but the rows, so the store's rule gets the answer that a mutation got.
  claim result == left_among(
    db,
    rows.all_counts_of(db, gift.ingredient_id).map(((count_id, count)) => Mark(count_id, count)),
    rows.all_gifts_of(db, gift.ingredient_id)
      .flat_map(((other_id, other)) => plan_inputs.gift_parts(other_id, other)),
    rows.all_meals_with(db, gift.ingredient_id)
      .map(((meal_id, meal)) => plan_inputs.demand_of(meal_id, meal, gift.ingredient_id, present)),
    id,
    gift,
  )

  left_among(
    db,
    stretches.marks_of(db, gift.ingredient_id),
    plan_inputs.gift_supplies(db, gift.ingredient_id),
    plan_inputs.demands_for(db, gift.ingredient_id, present),
    id,
    gift,
  )
}

fn left_among(
  db: State,
  marks: [Mark],
  gifts: [Supply],
  demands: [Demand],
  id: Str,
  changed: Gift,
) -> Quantity {
  others = gifts.filter(supply => supply.id != id)

  // Gifts with the same dates and time are used in the order of their ids. No pledge feeds a served
  // meal.
  supplies = (others + plan_inputs.gift_parts(id, changed)).sorted_by(supply => supply.id[..])
  latest = Stretch(marks, none)
  current = plan_of(latest, supplies, demands, plan_inputs.opening_supplies(db, latest))
  at = current.supplies.find_where(supply => supply.id == id and supply.freezing is none)
    else return 0
  fates_of(current)[at].left()
}

// What the served meals would have left of each line's unfrozen part, if the count were saved like
// this under `id`. Nothing is left once there has been a later count.
pub fn left_of_lines(db: State, id: Str, count: Count, present: KitchenTime) -> List<Quantity> {
  claim result.size == count.lines.size

  left_of_each(Records(db, count.ingredient_id, present), id, count)
}

fn left_of_each(records: Records, id: Str, count: Count) -> List<Quantity> {
  var left = List.filled(count.lines.size, Quantity(0))
  opening = Mark(id, count)
  if records.marks.any(other => other.id != id and other.minute > opening.minute) { return left }
  current = plan_of(
    Stretch { opening, end: none },
    records.gifts,
    records.demands,
    plan_inputs.line_supplies(id, count),
  )
  for s, fate in fates_of(current) {
    supply = current.supplies[s]
    if supply.line is some(at) and supply.freezing is none { left[at] = fate.left() }
  }

  left
}

// What the served meals have left of the supply that has this `id`, `line` and `freezing`. Nothing
// is left once a count has replaced it.
pub fn left_of_part(
  db: State,
  ingredient_id: Str,
  id: Str,
  line: Size?,
  freezing: Size?,
  present: KitchenTime,
) -> Quantity {
  left_in(Records(db, ingredient_id, present).plan_until(db, none, []), id, line, freezing)
}

fn left_in(shared: Plan, id: Str, line: Size?, freezing: Size?) -> Quantity {
  at = shared.supplies.find_where(it => it.id == id and it.line == line and it.freezing == freezing)
    else return 0
  fates_of(shared)[at].left()
}

// What they would have left of a freezing that had this date, and `more` of the unfrozen part. That
// is negative if it's to have less.
pub fn left_of_freezing(
  db: State,
  ingredient_id: Str,
  id: Str,
  line: Size?,
  freezing: Size,
  more: Quantity,
  use_by: Date,
  present: KitchenTime,
) -> Quantity {
  current = Records(db, ingredient_id, present).plan_until(db, none, [])

  // If the new date ties with another's, they're used in the order that they were recorded.
  var supplies = current.supplies.sorted_by(it => (it.id[..], it.line else 0, it.freezing else 0))
  for edit supply in supplies {
    if supply.id != id or supply.line != line { continue }
    if supply.freezing is none { supply.amount -= more }
    if supply.freezing == freezing {
      supply.amount += more
      supply.last_day = use_by.day_number()
    }
  }

  left_in(Plan(supplies, current.demands), id, line, freezing)
}

// A line that has less `left` than is being written off it.
pub data Overdraft { line: Size, left: Quantity }

// Finds the first such line, if the count under `id` were changed to this one. What's left goes by
// the new time and lines, and takes in any write-off that's being taken back.
pub fn overdraft_of(db: State, id: Str, count: Count, present: KitchenTime) -> Overdraft? {
  if count.lines.all(line => line.written_off == 0) { return none }
  saved = db.counts.get(id)?.lines else []
  lines = count.lines.map(line => {
    was = saved.first_where(it => it.id == line.id)
    earlier: Portion =
      was.map(it => it.written_off + returned_write_off(it.freezings, line.freezings)) else 0
    CountLine { ..line, written_off: min(earlier, line.written_off) }
  })

  left = left_of_lines(db, id, Count { ..count, lines }, present)
  for at, line in count.lines {
    if line.written_off - lines[at].written_off > left[at] {
      return Overdraft { line: at, left: left[at] }
    }
  }

  none
}
