// How the screens write days and times.
import locale
import time { Date, TimeOfDay }
import ../../src/meals

// As in "Sun, Mar 7". The year is only given if it's far off, since a use-by date can be.
pub fn day_text(day: Date, today: Date) -> Text {
  if time.days_between(today, day).abs() > 180 { return locale.date(day) }
  "{locale.date(day, :short_weekday)}, {locale.date(day, :month_and_day)}"
}

// As in "Sun, Mar 7 at 3:00 PM".
pub fn time_text(day: Date, at: TimeOfDay, today: Date) -> Text {
  "{day_text(day, today)} at {locale.time(at)}"
}

// As in "tomorrow" or "in 6 days".
pub fn how_soon(day: Date, today: Date) -> Text {
  days = time.days_between(today, day)
  match days {
    0 => "today"
    1 => "tomorrow"
    -1 => "yesterday"
    else => if days > 0 { "in {days} days" } else { "{-days} days ago" }
  }
}

const first_day = Date.of(0, 1, 1) else never
const last_day = Date.of(9999, 12, 31) else never

// `day` may have been typed, so this goes no further than the calendar does.
pub fn days_after(day: Date, count: Int) -> Date {
  claim never panics

  day.plus_days(count) else if count < 0 { first_day } else { last_day }
}

// As in "12:30 PM, for about 400 people".
pub fn serving_text(details: meals.Details) -> Text {
  at = locale.time(details.served_at)
  guests = details.guests else return at
  "{at}, for about {guests.with_commas()} {if guests == 1 { "person" } else { "people" }}"
}
