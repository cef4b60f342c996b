// Where one ingredient goes over the next two weeks, gift by gift. It's for storekeepers.
import time { Date, TimeOfDay }
import server/backend { Now, User }
import ../share/amounts { Quantity }
import ./access
import ./allocation { Demand, Supply }
import ./ingredients { Ingredient }
import ./plan { Plan }
import ./roles { Role }
import ./state { State }

const day_count = 14

// An amount for each of the days, and then one for all the days after them.
pub type Amounts = List<Quantity>

// One gift, pledge, line of a count or freezing. What's `left` of it now is what's `used` and
// what's `spare`. Only counted food, frozen or not, has `counted_at`, which is on the day that it
// `arrives`.
pub data Track {
  is_pledge: Bool,
  arrives: Date,
  counted_at: TimeOfDay?,
  use_by: Date,
  left: Quantity,
  used: Amounts,
  spare: Quantity,
}

// The tracks are in the order that they're used.
pub data Timeline {
  ingredient: Ingredient,
  days: List<Date>,
  needed: Amounts,
  tracks: List<Track>,
  short: Amounts,
}

export query of_ingredient(user: User, db: State, now: Now, id: Text) -> Timeline {
  claim if succeeds { user.role >= Role.storekeeper.rank() }

  access.permit(user.role, :keep_store)
  (ingredient, present) = (Ingredient(id, ingredients.find(db, id)), db.clock(now))
  (current, today) = (plan.for_ingredient(db, id, present), present.date)
  var needed = zeros(), short = zeros()
  for d, demand in current.demands {
    column = column_of(demand, today) else continue
    needed[column] += demand.amount
    short[column] += current.allocation.short[d]
  }

  last_day = today.plus_days(day_count - 1) else panic("that's nowhere near the year 9999")
  Timeline {
    ingredient,
    days: today.through(last_day),
    needed,
    tracks: tracks_of(current, today),
    short,
  }
}

fn tracks_of(current: Plan, today: Date) -> List<Track> {
  var used = List.filled(current.supplies.size, zeros())
  for share in current.allocation.shares {
    column = column_of(current.demands[share.demand], today) else continue
    used[share.supply][column] += share.amount
  }

  tracks = List.filled_by(current.supplies.size, at => Track {
    is_pledge: current.supplies[at].is_pledge(),
    arrives: Date.from_day_number(current.supplies[at].first_day),
    counted_at: counted_at(current.supplies[at]),
    use_by: Date.from_day_number(current.supplies[at].last_day),
    left: used[at].sum() + current.allocation.spare[at],
    used: used[at],
    spare: current.allocation.spare[at],
  })

  tracks.filter(track => track.left > 0 and track.use_by >= today)
}

fn counted_at(supply: Supply) -> TimeOfDay? {
  if supply.origin is :store(part) and part.source is :line(_, _) {
    supply.first_time
  } else {
    none
  }
}

fn zeros() -> Amounts { List.filled(day_count + 1, Quantity(0)) }

// Returns none for a meal that has been served.
fn column_of(demand: Demand, today: Date) -> Int? {
  if demand.is_served { none } else { min(demand.day - today.day_number(), day_count) }
}
