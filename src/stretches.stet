// Counts cut an ingredient's history into stretches. Each runs from just after one count up to and
// including the minute of the next, since within a minute the count comes last. No food passes from
// one stretch to another, so each has a plan of its own.
import time { Date, DayNumber, TimeOfDay }
import ./definitions
import ./rows
import ./state { Count, State }

// Minutes on the kitchen's clock, counted from the start of 1970.
pub type MinuteNumber = Int

pub fn minute_number(day: DayNumber, time: TimeOfDay) -> MinuteNumber {
  day * 1_440 + time.hour * 60 + time.minute
}

// A count without its lines, of which there may be many.
pub data Mark { id: Text, minute: MinuteNumber }

pub fn Mark.new(id: Str, count: Count) -> Mark {
  Mark { id, minute: minute_number(count.date.day_number(), count.time) }
}

pub spec fn are_marks_of(db: State, ingredient_id: Str, marks: [Mark]) -> Bool {
  every mark in marks {
    db.counts.row(mark.id) is some(count)
      and count.ingredient_id == ingredient_id
      and mark.minute == definitions.counted_at(count)
  }
    and every id: Text {
      if db.counts.row(id) is some(count) and count.ingredient_id == ingredient_id {
        any mark in marks { mark.id == id }
      }
    }
}

pub fn marks_of(db: State, ingredient_id: Str) -> List<Mark> {
  claim are_marks_of(db, ingredient_id, result)
  claim identical(
    result,
    rows.all_counts_of(db, ingredient_id).map(((id, count)) => Mark(id, count)),
  )

  rows.counts_of(db, ingredient_id).map(id => {
    db.counts.read(id, count => Mark(id, count)) else panic("the index lists it")
  })
}

// The count that ends the stretch which this time is in, or none if there's been no count since.
pub fn next_count(marks: [Mark], date: Date, time: TimeOfDay) -> Mark? {
  minute = minute_number(date.day_number(), time)
  marks.filter(mark => mark.minute >= minute).min_by(mark => mark.minute)
}

// The first stretch has no `opening`, and the latest has no `end`.
pub data Stretch { opening: Mark?, end: MinuteNumber? }

// Whether it opens with the last of these counts that's before its end.
spec fn Stretch.opens_last(self, marks: [Mark]) -> Bool {
  (@opening is not some(first)
      or (marks.has(first) and first.minute < (@end else first.minute + 1)))
    and every mark in marks {
      (@end is some(last) and last <= mark.minute)
        or (@opening is some(opening) and mark.minute <= opening.minute)
    }
}

pub fn Stretch.new(marks: [Mark], end: MinuteNumber?) -> Stretch {
  claim result.end == end and result.opens_last(marks)

  earlier = marks.filter(mark => end is not some(last) or mark.minute < last)
  Stretch { opening: earlier.max_by(mark => mark.minute), end }
}

pub fn Stretch.holds(self, day: DayNumber, time: TimeOfDay) -> Bool {
  minute = minute_number(day, time)
  (@opening is not some(count) or count.minute < minute) and minute <= (@end else minute)
}

pub proof fn is_as_counted(db: State, ingredient_id: Str, marks: [Mark], stretch: Stretch) {
  require are_marks_of(db, ingredient_id, marks) and stretch.opens_last(marks)
  claim every date: Date {
    every time: TimeOfDay {
      stretch.holds(date.day_number(), time) == definitions.is_in_stretch(
        db,
        ingredient_id,
        stretch.end,
        definitions.minute_of(date, time),
      )
    }
  }

  claim match stretch.opening {
    some(opening) => definitions.opens_stretch(db, ingredient_id, stretch.end, opening.id)
    none => every id: Text {
      not definitions.opens_stretch(db, ingredient_id, stretch.end, id)
    }
  }
}
