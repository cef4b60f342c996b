// One meal: what it needs, how much of that is covered, and which gifts the cooks should take.
import fields
import time { Date }
import extra/data_table
import ../../share/amounts { Unit, amount_text }
import ../../src/account
import ../../src/kitchen
import ../../src/schedule { CoveredLine, MealSheet, Pick }
import ./meals_screen { Readiness }
import ./parts { Figure }
import ./shell { Shell }
import ./words

view MealScreen(id: Text) at "/meals/{id}" in Shell {
  live me = await Server.account.me()
  live about = await Server.kitchen.about()
  live sheet = await Server.schedule.sheet(id)
  live details = @sheet.covered.meal.details

  <title>{@details.title}</title>
  <header>
    <hgroup>
      <h1>{@details.title}</h1>
      <p>
        "{words.day_text(@details.date, @about.today)} at {words.serving_text(@details)} "
        <Readiness covered={@sheet.covered} today={@about.today}/>
      </p>
    </hgroup>
  </header>
  <LineTable sheet={@sheet} today={@about.today} shows_picks={@me.duties.has(:keep_store)}/>
}

data Row { position: Int, name: Text }

Row is fields.Fields

view LineTable(sheet: MealSheet, today: Date, shows_picks: Bool) {
  live lines = sheet.covered.lines
  live is_served = sheet.covered.meal.details.date < today
  live columns = [
    data_table.column("name", "Ingredient", sortable: false),
    figure_column("needed", if @is_served { "Used" } else { "Needed" }),
    figure_column("in_store", "From the store"),
    figure_column("pledged", "Pledged"),
    figure_column("short", if @is_served { "Not in the records" } else { "Short" }),
    data_table.column("picks", "Take from", cell_class: "wrap", has_data: false),
  ].filter(column => shows_picks or column.field != "picks")
  live rows = List.filled_by(@lines.size, at => Row {
    position: at,
    name: @lines[at].ingredient.details.name,
  })

  live table = data_table.table(@rows, row => row.name, @columns, is_paged: false)

  <data_table.Table table={@table} label="Ingredients" empty="This meal has no ingredients.">
    view cell(row, field) {
      line = @lines.get(row.position) else return
      <LineCell line={line} field={field} picks={sheet.picks} today={today}/>
    }
  </data_table.Table>
}

fn figure_column(field: Str, label: Str) -> data_table.Column {
  data_table.column(field, label, numeric: true, has_data: false)
}

view LineCell(line: CoveredLine, field: Str, picks: [Pick], today: Date) {
  live unit = line.ingredient.details.unit

  match field {
    "name" => <strong>{line.ingredient.details.name}</strong>
    "needed" => <Figure quantity={line.cover.needed} unit={@unit}/>
    "in_store" => <Figure quantity={line.cover.in_store} unit={@unit}/>
    "pledged" => <Figure quantity={line.cover.pledged} unit={@unit}/>
    "short" => <strong class="lacking"><Figure quantity={line.cover.short} unit={@unit}/></strong>
    else => <ul class="picks">
      for at, pick in picks.filter(it => it.ingredient_id == line.ingredient.id) key at {
        <li>{pick_text(pick, @unit, today)}</li>
      }
    </ul>
  }
}

fn pick_text(pick: Pick, unit: Unit, today: Date) -> Text {
  amount = amount_text(pick.amount, unit)
  if pick.is_pledge {
    return "{amount} pledged for {words.day_text(pick.arrives, today)}"
  }

  "{amount} with use-by {words.day_text(pick.use_by, today)}"
}
