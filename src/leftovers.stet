// What the served meals have left of the food in the store, which is all that may be written off or
// frozen. `fates_of` reads that from a plan. To ask about one part, call `left_of`, which makes the
// plan and then does the same.
import ../share/amounts { Portion, Quantity }
import ../share/clock { KitchenTime }
import ./allocation { Demand, Share, Supply }
import ./food { Part, Row }
import ./plan { Plan, plan_of }
import ./plan_inputs { demand_of, gift_parts }
import ./rows
import ./state { Count, CountLine, Gift, State, returned_write_off }
import ./stretches { Mark, Stretch }

// What the served meals have left of one supply. Coming meals have `reserved` some of it, and the
// rest is `spare`.
pub data Fate { reserved: Quantity = 0, spare: Quantity }

pub fn Fate.left(self) -> Quantity { @reserved + @spare }

// What the served meals have had of one supply.
spec fn eaten_from(demands: [Demand], shares: [Share], supply: Int) -> Int {
  shares.sum(share => if share.supply == supply and demands.get(share.demand)?.is_served == true {
    share.amount.units
  } else {
    0
  })
}

// Returns a Fate for each supply.
pub fn fates_of(shared: Plan) -> List<Fate> {
  claim result.size == shared.supplies.size
  claim every s, fate in result {
    fate.spare == shared.allocation.spare[s] and fate.reserved >= 0
  }

  // What's left is all of the supply that no served meal has had.
  claim every s, fate in result {
    fate.reserved.units + fate.spare.units
      == shared.supplies[s].amount.units - eaten_from(shared.demands, shared.allocation.shares, s)
  }

  var fates = shared.allocation.spare.map(spare => Fate { spare })
  for at, share in shared.allocation.shares {
    invariant every s, fate in fates {
      fate.reserved.units + eaten_from(shared.demands, shared.allocation.shares[..at], s)
        == allocation.taken_from(shared.allocation.shares[..at], s)
    }

    if not shared.demands[share.demand].is_served { fates[share.supply].reserved += share.amount }
  }

  fates
}

// What's left of one part, `supposing` that its gift or its count were saved like that, or else as
// it stands. Nothing is left once a count has replaced it.
pub fn left_of(db: State, part: Part, present: KitchenTime, supposing: Row? = none) -> Quantity {
  row = supposing else (part.source.saved_row(db) else return 0)
  left_with(db, row, present).get(part) else 0
}

// What's left of each part that would be in the store, if this row were saved.
fn left_with(db: State, row: Row, present: KitchenTime) -> Map<Part, Quantity> {
  // It depends on nothing but the rows, so the store's rule gets the answer that a mutation got.
  claim identical(
    result,
    left_among(
      db,
      rows.all_counts_of(db, row.ingredient_id()).map(((id, count)) => Mark(id, count)),
      rows.all_gifts_of(db, row.ingredient_id()).flat_map(((id, gift)) => gift_parts(id, gift)),
      rows.all_meals_with(db, row.ingredient_id())
        .map(((id, meal)) => demand_of(id, meal, row.ingredient_id(), present)),
      row,
    ),
  )

  ingredient_id = row.ingredient_id()
  left_among(
    db,
    stretches.marks_of(db, ingredient_id),
    plan_inputs.gift_supplies(db, ingredient_id),
    plan_inputs.demands_for(db, ingredient_id, present),
    row,
  )
}

// This plans the latest stretch with the row in place of the saved one. It leaves the pledges out,
// since none feeds a served meal.
fn left_among(
  db: State,
  marks: [Mark],
  gifts: [Supply],
  demands: [Demand],
  row: Row,
) -> Map<Part, Quantity> {
  current = match row {
    :gift(id, gift) => {
      changed = with_gift(gifts, id, gift)
      latest = Stretch(marks, none)
      plan_of(latest, changed, demands, plan_inputs.opening_supplies(db, latest))
    }
    :count(id, count) => {
      opening = Mark(id, count)
      if marks.any(other => other.id != id and other.minute > opening.minute) { return Map() }
      plan_of(Stretch { opening, end: none }, gifts, demands, plan_inputs.line_supplies(id, count))
    }
  }

  var left = Map<Part, Quantity>()
  for at, fate in fates_of(current) {
    if current.supplies[at].origin is :store(part) { left[part] = fate.left() }
  }

  left
}

// Gifts are in the order of their ids, which settles a tie. So this one goes in at its own place.
fn with_gift(gifts: [Supply], id: Str, gift: Gift) -> List<Supply> {
  (first, end) =
    (gifts.partition_point(it => gift_id(it) < id), gifts.partition_point(it => gift_id(it) <= id))
  gifts[..first] + gift_parts(id, gift) + gifts[end..]
}

fn gift_id(supply: Supply) -> Str {
  :store(Part { source: :gift(id), .. }) = supply.origin else panic("these are all gifts")
  id
}

// A line that has less `left` than is being written off it.
pub data Overdraft { line: Size, left: Quantity }

// Finds the first such line, if the count under `id` were changed to this one. What's left goes by
// the new time and lines, and takes in any write-off that's being taken back.
pub fn overdraft_of(db: State, id: Str, count: Count, present: KitchenTime) -> Overdraft? {
  if count.lines.all(line => line.written_off == 0) { return none }
  saved = db.counts.get(id)?.lines else []
  lines = count.lines.map(line => {
    was = saved.first_where(it => it.id == line.id)
    earlier: Portion =
      was.map(it => it.written_off + returned_write_off(it.freezings, line.freezings)) else 0
    CountLine { ..line, written_off: min(earlier, line.written_off) }
  })

  left_of_parts = left_with(db, :count(id, Count { ..count, lines }), present)
  for at, line in count.lines {
    left = left_of_parts.get(Part { source: :line(id, at) }) else 0
    if line.written_off - lines[at].written_off > left { return Overdraft { line: at, left } }
  }

  none
}
