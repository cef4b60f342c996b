// Where a pledge stands, and how much of it counts.
import time { Date, DayNumber }
import ../share/amounts { Portion }
import ../share/clock { midnight }
import ./allocation { Supply }
import ./rows
import ./state { Pledge, ShelfDays, State }

// What has come of a pledge. It's worked out from the gifts that name it, so correcting or deleting
// one of those corrects the pledge too.
pub data Progress { delivered: Portion = 0, not_coming: Portion = 0, is_finished: Bool = false }

pub fn progress_of(db: State, pledge_id: Str) -> Progress {
  spec deliveries = rows.all_deliveries_of(db, pledge_id)
  claim result.delivered.units == deliveries.sum(row => row.1.amount.units)
  claim result.not_coming.units == deliveries.sum(row => row.1.not_coming().units)
  claim result.is_finished == any row in deliveries { row.1.delivery?.is_last == true }

  var progress = Progress {}
  for (_, gift) in rows.deliveries_of(db, pledge_id) {
    progress.delivered += gift.amount
    progress.not_coming += gift.not_coming()
    if gift.delivery?.is_last == true { progress.is_finished = true }
  }

  progress
}

pub fn still_to_come(pledge: Pledge, progress: Progress) -> Portion {
  spec rest = pledge.amount.units - progress.delivered.units - progress.not_coming.units
  claim result.units
    == if pledge.standing is :open and not progress.is_finished { max(rest, 0) } else { 0 }

  if pledge.standing is not :open or progress.is_finished { return 0 }
  unaccounted(pledge, progress)
}

// The part of a pledge that has neither arrived nor been set down as not coming.
pub fn unaccounted(pledge: Pledge, progress: Progress) -> Portion {
  accounted = progress.delivered + progress.not_coming
  if accounted < pledge.amount { pledge.amount - accounted } else { 0 }
}

// Returns none if the pledge doesn't count.
pub fn as_supply(
  id: Str,
  pledge: Pledge,
  progress: Progress,
  keeps_days: ShelfDays,
  today: Date,
) -> Supply? {
  claim (result is not none)
    == (pledge.due >= today
      and pledge.standing is :open
      and not progress.is_finished
      and progress.delivered + progress.not_coming < pledge.amount)

  // What has arrived is counted as a gift, so it isn't counted here too.
  claim if result is some(supply) {
    supply.amount + progress.delivered + progress.not_coming == pledge.amount
  }

  claim if result is some(supply) {
    supply.origin == :pledge(id)
      and supply.first_day == pledge.due.day_number()
      and supply.first_time == midnight
      and supply.last_day == min(supply.first_day + keeps_days, last_known_day)
  }

  amount = still_to_come(pledge, progress)
  if amount == 0 or pledge.due < today { return none }
  first_day = pledge.due.day_number()
  Supply {
    origin: :pledge(id),
    amount,
    first_day,
    first_time: midnight,
    last_day: min(first_day + keeps_days, last_known_day),
  }
}

const last_known_day: DayNumber = 2_932_896  // December 31, 9999
