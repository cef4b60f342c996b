// One ingredient's counts, latest first, and the screen on which one is put right.
import calls
import editing { Draft }
import fields
import router
import time { Date }
import extra/data_table
import widgets/dialog
import ../../share/amounts { Quantity, Unit, amount_text }
import ../../src/counts { SavedCount }
import ../../src/expected { PastCount }
import ../../src/ingredients
import ../../src/kitchen
import ./count_fields { CountLines, CountTime }
import ./parts { Buttons, trim_portion_zeros, trim_zeros }
import ./shell { Shell }
import ./words

view PastCountsScreen(edit of: Text = "") at "/store/counts" in Shell {
  live about = await Server.kitchen.about()
  live all = await Server.ingredients.list()
  live past = await Server.expected.past_counts(@of)

  <title>"Past counts"</title>
  <header>
    <hgroup>
      <h1>"Past counts"</h1>
      <p>
        "What was expected goes by the records as they now stand. Choose a count to correct or delete it."
      </p>
    </hgroup>
    <a class="button primary" href="/store/count">"Count the shelves"</a>
  </header>
  <label class="short-form">
    "Ingredient"
    <select value={edit @of}>
      <option value="">"Choose one"</option>
      for ingredient in @all {
        <option value={ingredient.id}>{ingredient.details.name}</option>
      }
    </select>
  </label>
  if @all.first_where(it => it.id == @of) is some(chosen) {
    <CountTable key={chosen.id} past={@past} details={chosen.details} today={@about.today}/>
  }
}

data Row { id: Text, position: Int }

Row is fields.Fields

view CountTable(past: [PastCount], details: ingredients.Details, today: Date) {
  live columns = [
    data_table.column("at", "Counted", cell_class: "wrap", has_data: false),
    data_table.column("expected", "Expected", numeric: true, has_data: false),
    data_table.column("found", "Found", numeric: true, has_data: false),
    data_table.column("difference", "Difference", numeric: true, has_data: false),
  ]
  live rows = List.filled_by(past.size, position => Row { id: past[position].id, position })
  live table = data_table.table(@rows, row => row.id, @columns)

  <data_table.Table
    table={@table}
    label="Counts of {details.name}"
    empty="This hasn't been counted yet."
  >
    view cell(row, field) {
      count = past.get(row.position) else return
      match field {
        "at" => <a href="/store/counts/{count.id}">
          {words.time_text(count.at.date, count.at.time, today)}
        </a>
        "expected" => "{amount_text(count.expected, details.unit)}"
        "found" => "{amount_text(count.found, details.unit)}"
        else => "{difference_text(count.found - count.expected, details.unit)}"
      }
    }
  </data_table.Table>
  <data_table.Footer table={@table}/>
}

fn difference_text(more: Quantity, unit: Unit) -> Text {
  if more == 0 { return "No difference" }
  "{amount_text(more.abs(), unit)} {if more > 0 { "more" } else { "less" }}"
}

view CorrectCountScreen(id: Text) at "/store/counts/{id}" in Shell {
  live saved = await Server.counts.one(id)

  <title>"Correct a count"</title>
  <h1>"Correct a count of {@saved.ingredient.details.name}"</h1>
  <CorrectCountForm saved={@saved}/>
}

view CorrectCountForm(saved: SavedCount) {
  live details = saved.ingredient.details
  live decision = calls.deciding_on(saved)
  var draft = Draft.of(saved.record).preset((edit new) => {
    for edit line in new.lines {
      trim_zeros(edit line.amount)
      trim_portion_zeros(edit line.written_off)
    }
  })

  fn leave() { router.replace("/store/counts?of={saved.ingredient.id}") }

  action delete() {
    skip if running

    question = "Delete this count of {@details.name}?"
    detail =
      "The store will be as if it had never been made, and its write-offs and freezings go too."
    if await dialog.confirm(question, detail: detail, accept: "Yes, delete", is_destructive: true) {
      await Server.counts.remove(@decision.seen)
      leave()
    }
  }

  <form
    class="card count-sheet"
    edits={edit @draft}
    key={saved.id}
    on.submit={
      await Server.counts.correct(saved.id, form)
      leave()
    }
  >
    <CountTime date={edit @draft.date} time={edit @draft.time}/>
    <CountLines
      lines={edit @draft.lines}
      ingredient={saved.ingredient}
      next_use_by={words.days_after(saved.record.date, @details.keeps_days)}
      shows_write_offs
    />
    <Buttons label="Save" on.cancel={leave()}>
      <button type="button" class="ghost apart" on.click={delete()}>"Delete"</button>
    </Buttons>
  </form>
}
