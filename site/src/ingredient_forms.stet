// The dialogs in which a coordinator adds an ingredient, changes one or deletes it.
import calls
import editing { Draft }
import widgets/dialog
import ../../share/amounts { Unit }
import ../../src/ingredients { Details, Ingredient }
import ./layout { Field }
import ./parts { Buttons, FormDialog }

pub view NewIngredient(on.close) {
  var draft = Draft<Details>.blank().preset((edit new) => new.unit.set(:kilograms))

  <FormDialog title="New ingredient" on.close={on.close()}>
    <form
      edits={edit @draft}
      key={1}
      on.submit={
        _ = await Server.ingredients.add(form)
        on.close()
      }
    >
      <IngredientFields draft={edit @draft}/>
      <Buttons label="Add" on.cancel={on.close()}/>
    </form>
  </FormDialog>
}

pub view ChangeIngredient(ingredient: Ingredient, on.close) {
  live decision = calls.deciding_on(ingredient)
  var draft = Draft.of(ingredient.details)

  action delete() {
    skip if running

    question = "Delete {ingredient.details.name}?"
    if await dialog.confirm(question, accept: "Delete it", is_destructive: true) {
      await Server.ingredients.remove(@decision.seen)
    }
  }

  <FormDialog title="Change {ingredient.details.name}" on.close={on.close()}>
    <form
      edits={edit @draft}
      key={ingredient.id}
      on.submit={
        await Server.ingredients.update(ingredient.id, form)
        on.close()
      }
    >
      <IngredientFields draft={edit @draft}/>
      <Buttons label="Save" on.cancel={on.close()}>
        <button type="button" class="ghost apart" on.click={delete()}>"Delete"</button>
      </Buttons>
    </form>
  </FormDialog>
}

view IngredientFields(edit draft: Draft<Details>) {
  <Field label="Name" value={edit @draft.name} required autofocus/>
  <div class="pair">
    <label>
      "Measured in"
      <select value={edit @draft.unit}>
        for unit in Unit.all { <option value={unit.name}>{unit.name}</option> }
      </select>
    </label>
    <Field label="Days it keeps" inputmode="numeric" value={edit @draft.keeps_days} required/>
  </div>
  <p class="muted">
    "A pledge counts for that many days. Once it arrives, its real use-by date does."
  </p>
  <Field
    label="Note for givers"
    placeholder="Whole wheat, in sealed bags"
    value={edit @draft.note}
  />
}
