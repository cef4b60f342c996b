// The list of ingredients, which coordinators keep.
import editing { Draft }
import fields
import extra/data_table
import widgets/dialog
import ../../share/amounts { Unit }
import ../../src/account
import ../../src/ingredients { Details, Ingredient }
import ./layout { Field }
import ./shell { Shell }

data Row { id: Text, name: Text, unit: Text, keeps_days: Int, note: Text }

Row is fields.Fields

fn Row.new(ingredient: Ingredient) -> Row {
  Details { name, unit, keeps_days, note } = ingredient.details
  Row { id: ingredient.id, name, unit: unit.name, keeps_days, note }
}

view IngredientsScreen() at "/ingredients" in Shell {
  live me = await Server.account.me()
  live all = await Server.ingredients.list()
  live columns = [
    data_table.column("name", "Ingredient"),
    data_table.column("unit", "Measured in"),
    data_table.column("keeps_days", "Days it keeps"),
    data_table.column("note", "Note for givers", sortable: false, cell_class: "wrap"),
  ]
  live table = data_table.table(@all.map(it => Row(it)), row => row.id, @columns, is_paged: false)
  var is_adding = false

  <title>"Ingredients"</title>
  <header>
    <hgroup>
      <h1>"Ingredients"</h1>
      <p>"What the kitchen cooks with, and how long each usually keeps."</p>
    </hgroup>
    if @me.duties.has(:plan_meals) {
      <button class="primary" on.click={@is_adding = true}>"Add an ingredient"</button>
    }
  </header>
  <data_table.Table table={@table} label="Ingredients" empty="There are no ingredients yet."/>
  if @is_adding { <NewIngredient on.close={@is_adding = false}/> }
}

view NewIngredient(on.close) {
  var draft = Draft<Details>.blank().preset((edit new) => new.unit.set(:kilograms))

  <dialog.Dialog aria-label="New ingredient" on.close={on.close()}>
    <h2>"New ingredient"</h2>
    <form
      edits={edit @draft}
      key={1}
      on.submit={
        _ = await Server.ingredients.add(form)
        on.close()
      }
    >
      <IngredientFields draft={edit @draft}/>
      <footer>
        <button type="button" on.click={on.close()}>"Cancel"</button>
        <button class="primary">"Add"</button>
      </footer>
    </form>
  </dialog.Dialog>
}

view IngredientFields(edit draft: Draft<Details>) {
  <Field label="Name" value={edit @draft.name} required autofocus/>
  <div class="pair">
    <label>
      "Measured in"
      <select value={edit @draft.unit}>
        for unit in Unit.all { <option value={unit.name}>{unit.name}</option> }
      </select>
    </label>
    <Field label="Days it keeps" inputmode="numeric" value={edit @draft.keeps_days} required/>
  </div>
  <p class="muted">
    "A pledge counts for that many days. Once it arrives, its real use-by date does."
  </p>
  <Field
    label="Note for givers"
    placeholder="Whole wheat, in sealed bags"
    value={edit @draft.note}
  />
}
