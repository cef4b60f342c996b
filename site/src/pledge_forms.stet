// The dialogs in which a member makes a pledge or changes one. Both show what it would do as it's
// typed.
import calls
import editing { Draft }
import time { Date }
import widgets/toasts
import ../../share/amounts { Quantity, amount_text, field_text }
import ../../src/ingredients { Ingredient }
import ../../src/kitchen { About }
import ../../src/needs { MealAmount }
import ../../src/pledges { Effect, OpenPledge, Terms }
import ./layout { Field }
import ./parts { AmountField, Buttons, FormDialog, trim_zeros }
import ./words

// The most meals that a preview lists one by one.
const max_listed = 4

// The day before the meal gives the cooks time, if the food keeps that long.
fn suggested_day(meal_day: Date, ingredient: Ingredient, today: Date) -> Date {
  if meal_day > today and ingredient.details.keeps_days > 0 {
    words.days_after(meal_day, -1)
  } else {
    meal_day
  }
}

// The form starts out filling `gap`, if there is one.
pub view NewPledgeForm(ingredient: Ingredient, gap: MealAmount?, about: About, on.close) {
  var agreed_extra: Quantity = 0
  var draft = Draft<Terms>.blank().preset((edit new) => {
    new.due.set(suggested_day(gap?.date else about.today, ingredient, about.today))
    if gap is some(filled) { editing.enter(edit new.amount, field_text(filled.amount)) }
  })

  <form
    edits={edit @draft}
    key={ingredient.id}
    on.submit={
      _ = await Server.pledges.make(ingredient.id, @agreed_extra, form)
      toasts.show("Thank you for your seva. It's listed under My pledges.", kind: :success)
      on.close()
    }
  >
    <TermsFields
      draft={edit @draft}
      agreed_extra={edit @agreed_extra}
      ingredient={ingredient}
      replacing={none}
      today={about.today}
    />
    <p class="muted">
      if not about.settings.drop_off.is_blank() { "{about.settings.drop_off}" <br/> }
      "Only the storekeepers and coordinators will see your name."
    </p>
    <Buttons label="Pledge it" on.cancel={on.close()}/>
  </form>
}

pub view ChangePledge(pledge: OpenPledge, ingredient: Ingredient, today: Date, on.close) {
  var agreed_extra: Quantity = 0
  var draft = Draft.of(pledge.terms).preset((edit new) => trim_zeros(edit new.amount))

  <FormDialog title="Change your pledge of {ingredient.details.name}" on.close={on.close()}>
    <form
      edits={edit @draft}
      key={pledge.id}
      on.submit={
        await Server.pledges.change(pledge.id, @agreed_extra, form)
        on.close()
      }
    >
      <TermsFields
        draft={edit @draft}
        agreed_extra={edit @agreed_extra}
        ingredient={ingredient}
        replacing={pledge.id}
        today={today}
      />
      <Buttons label="Save" on.cancel={on.close()}/>
    </form>
  </FormDialog>
}

view TermsFields(
  edit draft: Draft<Terms>,
  edit agreed_extra: Quantity,
  ingredient: Ingredient,
  replacing: Text?,
  today: Date,
) {
  if not ingredient.details.note.is_blank() { <p>{ingredient.details.note}</p> }

  // An agreement is for one amount and day. Otherwise it could be sent after its box had gone.
  <div class="pair" on.input={@agreed_extra = 0}>
    <AmountField
      label="I'll bring"
      unit={ingredient.details.unit}
      value={edit @draft.amount}
      autofocus
    />
    <Field label="On" type="date" value={edit @draft.due} required/>
  </div>
  if @draft.value() is some(terms) and terms.due >= today {
    <Preview
      agreed_extra={edit @agreed_extra}
      ingredient_id={ingredient.id}
      terms={terms}
      replacing={replacing}
      today={today}
    />
  }
}

view Preview(
  edit agreed_extra: Quantity,
  ingredient_id: Text,
  terms: Terms,
  replacing: Text?,
  today: Date,
) {
  live latest = Server.pledges.preview(ingredient_id, terms, replacing)
  live shown = calls.keep_previous(@latest)

  effect = @shown.value else return

  <div class="preview" role="status">
    if not effect.helps.is_empty() { <Helps effect={effect} today={today}/> }
    if effect.extra > 0 {
      extra = amount_text(effect.extra, effect.unit)
      <p class="lacking">
        "{extra} of this fills no gap in the planned meals. It would be kept for later ones, for as long as it lasts."
      </p>
      <label>
        <input
          type="checkbox"
          checked={@agreed_extra >= effect.extra}
          on.change={@agreed_extra = if checked { effect.extra } else { 0 }}
        />
        "Bring the extra {extra} anyway"
      </label>
    }
  </div>
}

view Helps(effect: Effect, today: Date) {
  live cut = min(max_listed, effect.helps.size)
  live rest = effect.helps[@cut..]

  <strong>"This would fill"</strong>
  <ul>
    for help in effect.helps[..@cut] {
      <li>
        "{amount_text(help.amount, effect.unit)} for {help.title}, {words.day_text(help.date, today)}"
      </li>
    }
    if not @rest.is_empty() {
      <li>
        "{amount_text(@rest.sum(help => help.amount), effect.unit)} for {@rest.size.with_noun("later meal", "later meals")}"
      </li>
    }
  </ul>
}
