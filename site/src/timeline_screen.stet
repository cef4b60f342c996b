// Draws each gift or pledge of one ingredient as a band across the days that it can be used, with
// what each day's meals take from it.
import fields
import locale
import time { Date }
import extra/data_table
import ../../share/amounts { Quantity, amount_text, number_text }
import ../../src/kitchen
import ../../src/timeline { Timeline, Track }
import ./shell { Shell }
import ./words

type Line = needed | supply(track: Track) | short

data Row { position: Int }

Row is fields.Fields

// A day's column is named by its position, and so is the one for all the later days.
fn columns_for(days: [Date]) -> List<data_table.Column> {
  var columns: List<data_table.Column> = [
    data_table.column("what", "Used in this order", width: 180, has_data: false),
  ]
  for at, day in days {
    label = "{locale.date(day, :short_weekday)} {day.day}"
    columns.push(data_table.column("{at}", label, width: 51, has_data: false))
  }

  columns.push(data_table.column("{days.size}", "Later", width: 51, has_data: false))
  columns.push(data_table.column("spare", "Spare", width: 51, has_data: false))
  columns
}

view TimelineScreen(id: Text) at "/store/{id}" in Shell {
  live about = await Server.kitchen.about()
  live shown = await Server.timeline.of_ingredient(id)
  live details = @shown.ingredient.details
  live lines: List<Line> =
    [Line.needed] + @shown.tracks.map(track => Line.supply(track)) + [Line.short]
  live rows = List.filled_by(@lines.size, position => Row { position })
  live table =
    data_table.table(@rows, row => "{row.position}", columns_for(@shown.days), is_paged: false)

  <title>{@details.name}</title>
  <header>
    <hgroup>
      <h1>"{@details.name}, day by day"</h1>
      <p>
        "Each band runs from a gift's arrival to its use-by date. Its figures are the {@details.unit.name} that go to each day's meals."
      </p>
    </hgroup>
    <a class="button" href="/store/counts?of={id}">"Past counts"</a>
  </header>
  <data_table.Table
    table={@table}
    label="{@details.name}, day by day"
    class="timeline pin-first"
    cards={false}
  >
    view cell(row, field) {
      line = @lines.get(row.position) else return
      if field == "what" {
        <LineLabel line={line} shown={@shown} today={@about.today}/>
      } else {
        <DayCell line={line} shown={@shown} column={field.to_int()}/>
      }
    }
  </data_table.Table>
}

view LineLabel(line: Line, shown: Timeline, today: Date) {
  match line {
    :needed => <strong>"Needed"</strong>
    :short => <strong class="lacking">"Short"</strong>
    :supply(track) => <div>
      "{amount_text(track.left, shown.ingredient.details.unit)} "
      if track.is_pledge {
        "pledged " <small>"for {words.day_text(track.arrives, today)}"</small>
      } else {
        "in the store " <small>"use by {words.day_text(track.use_by, today)}"</small>
        if track.counted_at is some(time) {
          " " <small>"counted {words.time_text(track.arrives, time, today)}"</small>
        }
      }
    </div>
  }
}

// `column` is none for the spare amount.
view DayCell(line: Line, shown: Timeline, column: Int?) {
  match (line, column) {
    (:needed, some(at)) => <strong>{figure(shown.needed[at])}</strong>
    (:short, some(at)) => <strong class="lacking">{figure(shown.short[at])}</strong>
    (:supply(track), some(at)) => <Band
      track={track}
      day={words.days_after(shown.days[0], at)}
      used={track.used[at]}
      is_later={at == shown.days.size}
    />
    (:supply(track), none) => <span>{figure(track.spare)}</span>
    else => {}
  }
}

// The last column stands for `day` and all those after it.
view Band(track: Track, day: Date, used: Quantity, is_later: Bool) {
  if day <= track.use_by and (track.arrives <= day or is_later) {
    <span
      class="band"
      class.pledged={track.is_pledge}
      class.first={day == track.arrives}
      class.last={day == track.use_by and not is_later}
    >
      if used > 0 { <b>{figure(used)}</b> }
    </span>
  }
}

fn figure(quantity: Quantity) -> Text {
  if quantity == 0 { "" } else { number_text(quantity) }
}
