// One meal: what it needs, how much of that is covered, and which gifts the cooks should take.
import calls
import fields
import router
import time { Date }
import extra/data_table
import widgets/dialog
import widgets/menus
import ../../share/amounts { Unit, amount_text }
import ../../src/account
import ../../src/kitchen
import ../../src/meals { Series }
import ../../src/schedule { CoveredLine, MealSheet, Pick }
import ./meals_screen { Readiness }
import ./parts { Figure }
import ./shell { Shell }
import ./words

view MealScreen(id: Text) at "/meals/{id}" in Shell {
  live me = await Server.account.me()
  live about = await Server.kitchen.about()
  live sheet = await Server.schedule.sheet(id)
  live details = @sheet.covered.meal.details

  <title>{@details.title}</title>
  <header>
    <hgroup>
      <h1>{@details.title}</h1>
      <p>
        "{words.day_text(@details.date, @about.today)} at {words.serving_text(@details)} "
        <Readiness covered={@sheet.covered}/>
      </p>
    </hgroup>
    if @me.duties.has(:plan_meals) {
      <MealButtons series={@sheet.series} has_passed={@details.date < @about.today}/>
    }
  </header>
  <LineTable sheet={@sheet} today={@about.today} shows_picks={@me.duties.has(:keep_store)}/>
}

// A meal that was called off can be deleted until its day has passed, even after its serving time.
view MealButtons(series: Series, has_passed: Bool) {
  live meal = series.first
  live decision = calls.deciding_on(series)
  live repeats = series.later_count.with_noun("later repeat", "later repeats")

  action delete(with_later: Bool) {
    skip if running

    title = @meal.details.title
    question = if with_later { "Delete {title} and its {@repeats}?" } else { "Delete {title}?" }
    detail = "What was set aside will go to other meals. If this has been cooked, keep it."
    if await dialog.confirm(question, detail: detail, accept: "Yes, delete", is_destructive: true) {
      await Server.meals.remove(@decision.seen, with_later)
      router.replace("/meals")
    }
  }

  <div class="row">
    if not has_passed {
      <menus.Menu class="ghost">
        view label() { "Delete" }
        <menus.MenuItem on.click={delete(false)}>"Just this meal"</menus.MenuItem>
        if series.later_count > 0 {
          <menus.MenuItem on.click={delete(true)}>"This and its {@repeats}"</menus.MenuItem>
        }
      </menus.Menu>
    }
    <a class="button" href="/meals/{@meal.id}/copy">"Plan it again"</a>
    <a class="button primary" href="/meals/{@meal.id}/edit">
      if has_passed { "Correct the amounts" } else { "Change" }
    </a>
  </div>
}

data Row { position: Int, name: Text }

Row is fields.Fields

view LineTable(sheet: MealSheet, today: Date, shows_picks: Bool) {
  live lines = sheet.covered.lines
  live is_served = sheet.covered.is_served
  live columns = [
    data_table.column("name", "Ingredient", sortable: false),
    figure_column("needed", "Needed"),
    figure_column("in_store", if @is_served { "From gifts" } else { "In the store" }),
    figure_column("pledged", "Pledged"),
    figure_column("short", if @is_served { "Lacked" } else { "Short" }),
    data_table.column("picks", "Take from", width: 290, cell_class: "wrap", has_data: false),
  ].filter(column => shows_picks or column.field != "picks")
  live rows = List.filled_by(@lines.size, at => Row {
    position: at,
    name: @lines[at].ingredient.details.name,
  })

  live table = data_table.table(@rows, row => row.name, @columns, is_paged: false)

  <data_table.Table table={@table} label="Ingredients" empty="This meal has no ingredients.">
    view cell(row, field) {
      line = @lines.get(row.position) else return
      <LineCell line={line} field={field} picks={sheet.picks} today={today}/>
    }
  </data_table.Table>
}

fn figure_column(field: Str, label: Str) -> data_table.Column {
  data_table.column(field, label, width: 130, numeric: true, has_data: false)
}

view LineCell(line: CoveredLine, field: Str, picks: [Pick], today: Date) {
  live unit = line.ingredient.details.unit

  match field {
    "name" => <strong>{line.ingredient.details.name}</strong>
    "needed" => <Figure quantity={line.cover.needed} unit={@unit}/>
    "in_store" => <Figure quantity={line.cover.in_store} unit={@unit}/>
    "pledged" => <Figure quantity={line.cover.pledged} unit={@unit}/>
    "short" => <strong class="lacking"><Figure quantity={line.cover.short} unit={@unit}/></strong>
    else => <ul class="picks">
      for at, pick in picks.filter(it => it.ingredient_id == line.ingredient.id) key at {
        <li>{pick_text(pick, @unit, today)}</li>
      }
    </ul>
  }
}

fn pick_text(pick: Pick, unit: Unit, today: Date) -> Text {
  amount = amount_text(pick.amount, unit)
  if pick.is_pledge {
    return "{amount} pledged for {words.day_text(pick.arrives, today)}"
  }

  "{amount} with use-by {words.day_text(pick.use_by, today)}"
}
