// What a sheet asks before it's saved, if food has come, gone or been frozen since its time.
import time { Date }
import widgets/dialog
import ../../share/amounts { amount_text }
import ../../share/clock { KitchenTime }
import ../../src/counts { Timing }
import ../../src/meanwhile { Event, FoodAmount }
import ./words

const title = "When did you look at the shelves?"

// This goes inside the sheet's form, which either choice of time sends again.
pub view CountQuestion(
  events: [Event],
  sheet_time: KitchenTime,
  today: Date,
  on.choose: Timing,
  on.back,
) {
  <dialog.AlertDialog class="form-dialog count-question" aria-label={title} on.close={on.back()}>
    <h2>{title}</h2>
    <p>
      "This sheet's time is {words.time_text(sheet_time.date, sheet_time.time, today)}. Since then:"
    </p>
    <ul tabindex="0" aria-label="Since the sheet's time" autofocus>
      for it in events { <li>{event_text(it, today)}</li> }
    </ul>
    if events.any(it => it.what is :freezing(_)) {
      <p class="alert warning">
        "The count replaces these freezings, so its lines must include that food."
      </p>
    }
    <p class="muted">
      "If you looked before these, save with the sheet's time. If you looked after them, save with the present time."
    </p>
    <footer>
      <button type="button" on.click={on.back()}>"Go back"</button>
      <button on.click={on.choose(:as_on_sheet)}>"Save with the sheet's time"</button>
      <button on.click={on.choose(:present)}>"Save with the present time"</button>
    </footer>
  </dialog.AlertDialog>
}

fn event_text(event: Event, today: Date) -> Text {
  when = words.time_text(event.at.date, event.at.time, today)
  match event.what {
    :gift(food) => "{food_text(food)} arrived on {when}"
    :meal(name) => "{name} was served on {when}"
    :freezing(food) =>
      "{food_text(food)} was frozen on {when}, to be used by {words.day_text(food.use_by, today)}"
  }
}

fn food_text(food: FoodAmount) -> Text {
  "{amount_text(food.amount, food.ingredient.details.unit)} of {food.ingredient.details.name}"
}
