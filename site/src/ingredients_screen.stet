// The list of ingredients, which coordinators keep.
import fields
import icons { Icon }
import extra/data_table
import ../../src/account
import ../../src/ingredients { Details, Ingredient }
import ./ingredient_forms { ChangeIngredient, NewIngredient }
import ./shell { Shell }

data Row { id: Text, name: Text, unit: Text, keeps_days: Int, note: Text }

Row is fields.Fields

fn Row.new(ingredient: Ingredient) -> Row {
  Details { name, unit, keeps_days, note } = ingredient.details
  Row { id: ingredient.id, name, unit: unit.name, keeps_days, note }
}

view IngredientsScreen() at "/ingredients" in Shell {
  live me = await Server.account.me()
  live all = await Server.ingredients.list()
  live columns = [
    data_table.column("name", "Ingredient"),
    data_table.column("unit", "Measured in"),
    data_table.column("keeps_days", "Days it keeps"),
    data_table.column("note", "Note for givers", sortable: false, cell_class: "wrap"),
    data_table.actions_column("Actions"),
  ]
  live table = data_table.table(@all.map(it => Row(it)), row => row.id, @columns, is_paged: false)
  live may_edit = @me.duties.has(:plan_meals)
  var is_adding = false
  var editing_id: Text? = none

  <title>"Ingredients"</title>
  <header>
    <hgroup>
      <h1>"Ingredients"</h1>
      <p>"What the kitchen cooks with, and how long each usually keeps."</p>
    </hgroup>
    if @may_edit {
      <button class="primary" on.click={@is_adding = true}>"Add an ingredient"</button>
    }
  </header>
  if @all.is_empty() {
    <div class="empty">
      <p>"There are no ingredients yet."</p>
      if @may_edit {
        <button on.click={await Server.ingredients.add_staples()}>
          "Start with the usual ones"
        </button>
      }
    </div>
  } else {
    <data_table.Table table={@table} label="Ingredients">
      view cell(row, field) {
        if field != "actions" {
          "{@table.cell_text(row, field)}"
        } else if @may_edit {
          <button class="ghost icon" aria-label="Change {row.name}" on.click={@editing_id = row.id}>
            <Icon name={icons.pencil}/>
          </button>
        }
      }
    </data_table.Table>
  }
  if @all.first_where(it => some(it.id) == @editing_id) is some(ingredient) {
    <ChangeIngredient ingredient={ingredient} on.close={@editing_id = none}/>
  }
  if @is_adding { <NewIngredient on.close={@is_adding = false}/> }
}
