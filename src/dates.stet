// The test that's shared by the dates of meals and pledges.
import calls
import time { Date }

// A year is further than anyone plans, so a later date is most likely a slip.
const max_days_ahead = 366

pub fn check_is_coming(date: Date, today: Date, field: Str) {
  claim succeeds == (date >= today and date.day_number() - today.day_number() <= 366)

  if date < today {
    fail calls.invalid("That day has passed. Choose today or later.", field: field)
  }

  if time.days_between(today, date) > max_days_ahead {
    fail calls.invalid("Choose a day within the next year.", field: field)
  }
}
