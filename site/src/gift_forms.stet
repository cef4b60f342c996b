// The dialogs in which a storekeeper records a gift, or corrects its record.
import editing { Draft }
import locale
import widgets/toasts
import ../../share/clock { KitchenTime }
import ../../src/deliveries
import ../../src/gifts { Arrival, Record }
import ../../src/ingredients { Ingredient }
import ../../src/lots { ListedLot }
import ./at_present { AtPresent }
import ./layout { Field }
import ./parts {
  AmountField, Buttons, FormDialog, IngredientDialog, trim_portion_zeros, trim_zeros,
}
import ./words

pub view RecordGift(all: [Ingredient], on.close) {
  <IngredientDialog title="Record a gift or a purchase" all={all} on.close={on.close()}>
    view body(chosen) {
      <AtPresent key={chosen.id} on.give_up={on.close()}>
        view body(present) {
          <NewGiftForm ingredient={chosen} present={present} on.close={on.close()}/>
        }
      </AtPresent>
    }
  </IngredientDialog>
}

view NewGiftForm(ingredient: Ingredient, present: KitchenTime, on.close) {
  var draft =
    Draft<Arrival>.blank().preset((edit new) => suggest_dates(edit new, ingredient, present))

  <form
    edits={edit @draft}
    key={ingredient.id}
    on.submit={
      await Server.gifts.record(ingredient.id, form)
      toasts.show("{ingredient.details.name} is in the store.", kind: :success)
      on.close()
    }
  >
    <AwaitedWarning ingredient={ingredient}/>
    <ArrivalFields draft={edit @draft} ingredient={ingredient}/>
    <Buttons label="Add to the store" on.cancel={on.close()}/>
  </form>
}

// The app can't tell that a gift is one that was pledged, and would count both.
view AwaitedWarning(ingredient: Ingredient) {
  live awaited = Server.deliveries.awaited()
  live count = @awaited?.count(it => it.ingredient.id == ingredient.id) else 0

  if @count > 0 {
    name = ingredient.details.name
    <p class="alert warning">
      "{@count.with_noun("pledge of {name} is", "pledges of {name} are")} awaited. If this gift was pledged, receive it from the list of deliveries instead, or it will be counted twice."
    </p>
  }
}

pub fn suggest_dates(edit draft: Draft<Arrival>, ingredient: Ingredient, present: KitchenTime) {
  draft.arrived.set(present.date)
  draft.arrived_at.set(present.minute())
  draft.use_by.set(words.days_after(present.date, ingredient.details.keeps_days))
}

pub view ArrivalFields(edit draft: Draft<Arrival>, ingredient: Ingredient) {
  <AmountField label="Amount" unit={ingredient.details.unit} value={edit @draft.amount}/>
  <DateFields draft={edit @draft}/>
  <p class="muted">"The use-by date starts as a guess, so check it against the packet."</p>
  if time_of(@draft) is some(arrived) {
    <MissedMeals ingredient_id={ingredient.id} arrived={arrived}/>
    <AlreadyCounted ingredient_id={ingredient.id} arrived={arrived}/>
  }
}

view DateFields(edit draft: Draft<Arrival>) {
  <div class="trio">
    <Field label="Arrived on" type="date" value={edit @draft.arrived} required/>
    <Field label="Arrived at" type="time" value={edit @draft.arrived_at} required/>
    <Field label="Use by" type="date" value={edit @draft.use_by} required/>
  </div>
}

// Returns none until both the day and the time of arrival are filled in.
fn time_of(draft: Draft<Arrival>) -> KitchenTime? {
  KitchenTime { date: try draft.arrived.value(), time: try draft.arrived_at.value() }
}

view AlreadyCounted(ingredient_id: Text, arrived: KitchenTime) {
  live including = Server.gifts.including_count(ingredient_id, arrived)

  if @including is some(some(count)) {
    <p class="alert warning already-counted" role="status">
      "The count on {words.time_text(count.date, count.time, arrived.date)} already includes this, so it adds nothing to the store after that. If it came later, change the time."
    </p>
  }
}

view MissedMeals(ingredient_id: Text, arrived: KitchenTime) {
  live missed = Server.gifts.missed_meals(ingredient_id, arrived)

  if @missed is some(missed) and not missed.is_empty() {
    <div class="alert warning missed" role="status">
      <strong>"Served before this arrived"</strong>
      <ul>
        for at, meal in missed key at { <li>"{meal.title}, at {locale.time(meal.served_at)}"</li> }
      </ul>
      <p>
        "This won't count toward a meal that was served before it. If it came earlier, change the time."
      </p>
    </div>
  }
}

pub view CorrectGift(listed: ListedLot, on.close) {
  live unit = listed.ingredient.details.unit
  var draft = Draft.of(Record { arrival: listed.lot.arrival, written_off: listed.lot.written_off })
    .preset((edit new) => {
      trim_zeros(edit new.arrival.amount)
      trim_portion_zeros(edit new.written_off)
    })

  <FormDialog title="Correct the record of {listed.ingredient.details.name}" on.close={on.close()}>
    <form
      edits={edit @draft}
      key={listed.lot.id}
      on.submit={
        await Server.gifts.correct(listed.lot.id, form)
        on.close()
      }
    >
      <div class="pair">
        <AmountField label="Amount that arrived" unit={@unit} value={edit @draft.arrival.amount}/>
        <AmountField label="Written off" unit={@unit} value={edit @draft.written_off}/>
      </div>
      <DateFields draft={edit @draft.arrival}/>
      if time_of(@draft.arrival) is some(arrived) {
        <AlreadyCounted ingredient_id={listed.ingredient.id} arrived={arrived}/>
      }
      <Buttons label="Save" on.cancel={on.close()}/>
    </form>
  </FormDialog>
}
