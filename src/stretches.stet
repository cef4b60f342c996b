// Counts cut an ingredient's history into stretches. Each runs from just after one count up to and
// including the minute of the next, since within a minute the count comes last. No food passes from
// one stretch to another, so each has a plan of its own.
import time { Date, DayNumber, TimeOfDay }
import ./rows
import ./state { Count, State }

// Minutes on the kitchen's clock, counted from the start of 1970.
pub type MinuteNumber = Int

pub fn minute_number(day: DayNumber, time: TimeOfDay) -> MinuteNumber {
  day * 1_440 + time.hour * 60 + time.minute
}

// A count without its lines, of which there may be many.
pub data Mark { id: Text, minute: MinuteNumber }

pub fn Mark.new(id: Str, count: Count) -> Mark {
  Mark { id, minute: minute_number(count.date.day_number(), count.time) }
}

pub fn marks_of(db: State, ingredient_id: Str) -> List<Mark> {
  claim identical(
    result,
    rows.all_counts_of(db, ingredient_id).map(((id, count)) => Mark(id, count)),
  )

  rows.counts_of(db, ingredient_id).map(id => {
    db.counts.read(id, count => Mark(id, count)) else panic("the index lists it")
  })
}

// The count that ends the stretch which this time is in, or none if there's been no count since.
pub fn next_count(marks: [Mark], date: Date, time: TimeOfDay) -> Mark? {
  minute = minute_number(date.day_number(), time)
  marks.filter(mark => mark.minute >= minute).min_by(mark => mark.minute)
}

// The first stretch has no `opening`, and the latest has no `end`.
pub data Stretch { opening: Mark?, end: MinuteNumber? }

pub fn Stretch.new(marks: [Mark], end: MinuteNumber?) -> Stretch {
  earlier = marks.filter(mark => end is not some(last) or mark.minute < last)
  Stretch { opening: earlier.max_by(mark => mark.minute), end }
}

pub fn Stretch.holds(self, day: DayNumber, time: TimeOfDay) -> Bool {
  minute = minute_number(day, time)
  (@opening is not some(count) or count.minute < minute) and minute <= (@end else minute)
}
