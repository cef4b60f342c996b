// Small pieces that several screens draw.
import editing { Draft }
import locale
import time { Date }
import widgets/dialog
import ../../share/amounts { Amount, Portion, Quantity, Unit, amount_text, field_text }
import ../../src/ingredients { Ingredient }

pub view FormDialog(title: Str, on.close, children: view()) {
  <dialog.Dialog class="form-dialog" aria-label={title} on.close={on.close()}>
    <h2>{title}</h2>
    children()
  </dialog.Dialog>
}

// A form's last row. `children` is for any other button.
pub view Buttons(label: Str, on.cancel, children: view()) {
  <footer>
    children()
    <button type="button" on.click={on.cancel()}>"Cancel"</button>
    <button class="primary">{label}</button>
  </footer>
}

pub view AmountField(label: Str, unit: Unit, ...input) {
  <div>
    <label>
      {label}
      <span class="input">
        <input aria-label={label} inputmode="decimal" autocomplete="off" required .../>
        <span>{unit.plural}</span>
      </span>
    </label>
  </div>
}

// Left to itself, a draft shows 45 as 45.00. Only what's shown is changed, or the form would take
// it for an edit, which could clash with someone else's.
pub fn trim_zeros(edit amount: Draft<Amount>) {
  saved = amount.value() else return
  editing.enter(edit amount, saved.text(), shown: field_text(saved))
}

// The same for what's written off, since no function can take a draft of any type.
pub fn trim_portion_zeros(edit portion: Draft<Portion>) {
  saved = portion.value() else return
  editing.enter(edit portion, saved.text(), shown: field_text(saved))
}

// An amount in a table, where a dash is easier to scan past than a zero.
pub view Figure(quantity: Quantity, unit: Unit) {
  if quantity == 0 { <span class="muted">"–"</span> } else { {amount_text(quantity, unit)} }
}

// A leaf from a calendar.
pub view DateTile(day: Date) {
  <time class="date-tile" datetime="{day}">
    <span>{locale.date(day, :short_weekday)}</span>
    <b>"{day.day}"</b>
    <span>{locale.date(day, :short_month)}</span>
  </time>
}

// Asks for an ingredient, and then draws `body` for it.
pub view IngredientDialog(title: Str, all: [Ingredient], on.close, body: view(Ingredient)) {
  var chosen_id = ""

  <FormDialog title={title} on.close={on.close()}>
    <label>
      "Ingredient"
      <select value={edit @chosen_id} autofocus>
        <option value="">"Choose one"</option>
        for ingredient in all {
          <option value={ingredient.id}>{ingredient.details.name}</option>
        }
      </select>
    </label>
    if all.first_where(it => it.id == @chosen_id) is some(chosen) {
      body(chosen)
    } else {
      <footer><button on.click={on.close()}>"Cancel"</button></footer>
    }
  </FormDialog>
}
