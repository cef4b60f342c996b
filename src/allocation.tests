import ../share/amounts { Quantity }
import ./helpers { hour }

fn gift(amount: Portion, first_day: DayNumber, last_day: DayNumber) -> Supply {
  origin = Origin.store(Part { source: :gift("") })
  Supply { origin, amount, first_day, first_time: hour(0), last_day }
}

fn meal(amount: Portion, day: DayNumber) -> Demand {
  Demand { meal_id: "", amount, day, served_at: hour(12), is_served: false }
}

test "a surplus is carried forward until it runs out" {
  result = allocate([gift(25, 1, 30)], [meal(10, 1), meal(10, 8), meal(10, 15)])
  expect result.short == [0, 0, 5] and result.spare == [0]
}

test "a gift counts on its first and last days, and on no others" {
  result = allocate([gift(100, 2, 4)], [meal(1, 1), meal(1, 2), meal(1, 4), meal(1, 5)])
  expect result.short == [1, 0, 0, 1] and result.spare == [98]
}

test "on its first day, a gift counts only from the minute that it arrives" {
  at_noon = Supply { ..gift(100, 2, 4), first_time: hour(12) }
  sittings =
    [hour(11, 59), hour(12), hour(12, 1)].map(served_at => Demand { ..meal(1, 2), served_at })
  breakfast = Demand { ..meal(1, 3), served_at: hour(7) }
  expect allocate([at_noon], sittings + [breakfast]).short == [1, 0, 0, 0]
}

test "what spoils soonest is used first, even if it came later" {
  result = allocate([gift(6, 2, 3), gift(10, 1, 9)], [meal(8, 3), meal(8, 5)])
  expect result.shares == [
    Share { supply: 0, demand: 0, amount: 6 },
    Share { supply: 1, demand: 0, amount: 2 },
    Share { supply: 1, demand: 1, amount: 8 },
  ]
}

test "with nothing given, all is short, and with no meals, all is spare" {
  expect allocate([], [meal(2.5, 1)]).short == [2.5]
  expect allocate([gift(2.5, 1, 1)], []).spare == [2.5]
}

type Small = Int where 0 <= it <= 5

// The model knows nothing of spoiling first. It pairs single units with meals, and moves earlier
// pairs aside whenever that makes room, which is known to find the most pairs that there can be.
test "no other way of sharing would leave the meals up to any day less short" (
  gifts: List<(Small, Small, Small)>,
  meals: List<(Small, Small)>,
) {
  supplies = gifts
    .map(((units, day, keeps)) => gift(Quantity(units), day, day + keeps))
    .sorted_by(supply => supply.last_day)
  demands =
    meals.map(((units, day)) => meal(Quantity(units), day * 2)).sorted_by(demand => demand.day)
  short = allocate(supplies, demands).short

  var model = Pairing { units: supplies.flat_map(it => List.filled(it.amount.to_int(:down), it)) }
  for d, demand in demands {
    var unfed = 0
    for _ in 0..demand.amount.to_int(:down) {
      var tried = Set<Int>()
      if not model.feed(demand.day, edit tried) { unfed += 1 }
    }

    expect short[d] == Quantity(unfed)
  }
}

// `eaten_on` has the day on which a unit is used, by the unit's position.
data Pairing { units: List<Supply>, eaten_on: Map<Int, Int> = Map() }

fn Pairing.feed(edit self, day: Int, edit tried: Set<Int>) -> Bool {
  for at in reverse 0..@units.size {
    if not (@units[at].first_day <= day <= @units[at].last_day) or not tried.add(at) { continue }
    if copy @eaten_on.get(at) is some(other_day) and not @feed(other_day, edit tried) { continue }
    @eaten_on[at] = day
    return true
  }

  false
}
