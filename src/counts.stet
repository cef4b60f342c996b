// Counts of the shelves, each of which says what was really there. All of this is for storekeepers.
import calls
import time { Date }
import server/backend { Tx }
import ../share/amounts { Amount, max_count_lines }
import ../share/clock { KitchenTime, Minute }
import ./access
import ./ingredients
import ./state { Count, CountLine, State }

// The page gives each new line an `id` that no other line of its count has had.
pub data Line { key id: Int, amount: Amount, use_by: Date }

// One ingredient on a sheet. It has no lines if none is left.
pub data Entry { key ingredient_id: Text, lines: List<Line> }

// An ingredient that was skipped has no entry.
pub data Sheet { date: Date, time: Minute, entries: List<Entry> }

export mutation save(edit db: State, edit tx: Tx, sheet: Sheet) {
  access.permit(tx.role, :keep_store)
  Sheet { date, time, entries } = sheet
  if entries.is_empty() { fail calls.invalid("Count at least one ingredient.") }
  check_has_come(date, time, db.clock(tx.now))
  for at, Entry { ingredient_id, lines } in entries {
    id = tx.new_id()
    check_minute_is_free(db, id, ingredient_id, date, time)
    checked = checked_lines(ingredients.find(db, ingredient_id).name, date, lines, "entries[{at}].")
    db.counts.insert(id, Count { ingredient_id, date, time, lines: checked })
  }
}

fn check_has_come(date: Date, time: Minute, present: KitchenTime) {
  if not present.has_reached(date, time) {
    field: Str = if date > present.date { "date" } else { "time" }
    fail calls.invalid(
      "That's still to come. Give the time that the shelves were counted.",
      field: field,
    )
  }
}

fn check_minute_is_free(db: State, id: Str, ingredient_id: Text, date: Date, time: Minute) {
  (other_id, _) = db.counts.find(it => it.minute, (ingredient_id, date.at(time))) else return
  if other_id != id {
    name = ingredients.find(db, ingredient_id).name
    fail calls.invalid(
      "{name} already has a count at that minute. Correct that one, or choose another time."
    )
  }
}

// `place` leads to the lines in the form, so that a refusal is shown at its field.
fn checked_lines(name: Str, date: Date, lines: [Line], place: Str) -> List<CountLine> {
  if lines.size > max_count_lines {
    fail calls.invalid("A count of {name} can have up to {max_count_lines} lines.")
  }

  var checked = List<CountLine>(), ids = Set<Int>()
  for at, Line { id, amount, use_by } in lines {
    if not ids.add(id) { fail calls.invalid("A line of {name} is listed twice.") }
    if use_by < date {
      fail calls.invalid(
        "That's before the day of the count. Leave out {name} that has spoiled.",
        field: "{place}lines[{at}].use_by",
      )
    }

    checked.push(CountLine { id, amount, use_by })
  }

  checked
}
