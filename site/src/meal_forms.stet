// The screens where a coordinator plans a meal or changes one.
import editing { Draft }
import icons { Icon }
import router
import time { Date, TimeOfDay }
import ../../share/amounts { Amount, Quantity, field_text }
import ../../src/account
import ../../src/ingredients { Ingredient }
import ../../src/kitchen
import ../../src/meals { Details, Meal, Repeat }
import ./layout { Field }
import ./parts { AmountField, Buttons, trim_zeros }
import ./shell { ForCoordinators, Shell }
import ./words

view NewMealScreen() at "/new-meal" in Shell {
  live me = await Server.account.me()
  live about = await Server.kitchen.about()
  live all = await Server.ingredients.list()
  live noon = TimeOfDay.of(12, 0, 0) else never
  live blank = Details {
    title: "Langar",
    date: words.days_after(@about.today, 1),
    served_at: @noon,
    guests: none,
    lines: [],
  }

  <title>"Plan a meal"</title>
  <h1>"Plan a meal"</h1>
  <ForCoordinators me={@me}><NewMealForm start={@blank} all={@all}/></ForCoordinators>
}

view CopyMealScreen(id: Text) at "/meals/{id}/copy" in Shell {
  live me = await Server.account.me()
  live about = await Server.kitchen.about()
  live all = await Server.ingredients.list()
  live meal = await Server.meals.one(id)
  live start = Details {
    ..@meal.details,
    date: same_weekday_ahead(@meal.details.date, @about.today),
  }

  <title>"Plan it again"</title>
  <h1>"Plan it again"</h1>
  <ForCoordinators me={@me}><NewMealForm start={@start} all={@all}/></ForCoordinators>
}

// The first day after `day` that's on the same day of the week, and hasn't passed.
fn same_weekday_ahead(day: Date, today: Date) -> Date {
  words.days_after(day, max(1, time.days_between(day, today).ceil_div(7)) * 7)
}

fn trim_amounts(edit draft: Draft<Details>) {
  for edit line in draft.lines { trim_zeros(edit line.amount) }
}

view NewMealForm(start: Details, all: [Ingredient]) {
  var draft = Draft<Details>.blank().preset((edit new) => {
    new.set(start)
    trim_amounts(edit new)
  })

  var repeat = Repeat.once

  <form
    class="card meal-form"
    edits={edit @draft}
    key={1}
    on.submit={
      id = await Server.meals.add(form)
      router.push(if @repeat is :once { "/meals/{id}" } else { "/meals" })
    }
  >
    <MealFields draft={edit @draft} all={all} has_passed={false}/>
    <div class="pair">
      <label>
        "Repeat"
        <select name="repeat" value={edit @repeat}>
          for choice in Repeat.all { <option value={choice.name}>{choice.label}</option> }
        </select>
      </label>
      if @repeat is not :once { <Field label="Until" name="until" type="date" required/> }
    </div>
    <Buttons label="Add to the plan" on.cancel={router.push("/meals")}/>
  </form>
}

view EditMealScreen(id: Text) at "/meals/{id}/edit" in Shell {
  live me = await Server.account.me()
  live about = await Server.kitchen.about()
  live all = await Server.ingredients.list()
  live meal = await Server.meals.one(id)
  live has_passed = @meal.details.date < @about.today

  <title>"Change a meal"</title>
  <hgroup>
    <h1>"Change a meal"</h1>
    if @has_passed {
      <p>"This has been served. Enter what was really used, and the store will follow."</p>
    }
  </hgroup>
  <ForCoordinators me={@me}>
    <EditMealForm meal={@meal} all={@all} has_passed={@has_passed}/>
  </ForCoordinators>
}

view EditMealForm(meal: Meal, all: [Ingredient], has_passed: Bool) {
  var draft = Draft.of(meal.details).preset((edit new) => trim_amounts(edit new))

  <form
    class="card meal-form"
    edits={edit @draft}
    key={meal.id}
    on.submit={
      await Server.meals.update(meal.id, form)
      router.push("/meals/{meal.id}")
    }
  >
    <MealFields draft={edit @draft} all={all} has_passed={has_passed}/>
    <Buttons label="Save" on.cancel={router.push("/meals/{meal.id}")}/>
  </form>
}

view MealFields(edit draft: Draft<Details>, all: [Ingredient], has_passed: Bool) {
  <Field label="Name" value={edit @draft.title} required/>
  <div class="trio">
    <Field label="Date" type="date" value={edit @draft.date} required disabled={has_passed}/>
    <Field label="Served at" type="time" value={edit @draft.served_at} required/>
    <Field label="People expected" inputmode="numeric" value={edit @draft.guests}/>
  </div>
  <ScaleButton draft={edit @draft}/>
  <h2>"Ingredients"</h2>
  <LineFields draft={edit @draft} all={all}/>
}

// Offers to keep the helpings the same when the number of people changes.
view ScaleButton(edit draft: Draft<Details>) {
  var amounts_are_for: Int? = @draft.guests.value()

  fn scale(from: Int, to: Int) {
    for edit line in @draft.lines {
      amount: Quantity = line.amount.value() else continue
      if amount.mul_div(to, from, :up) is some(exact) and Amount.of(exact) is some(scaled) {
        editing.enter(edit line.amount, field_text(scaled))
      } else {
        editing.enter(edit line.amount, "")  // It's too large, so the form will ask for another.
      }
    }

    @amounts_are_for = to
  }

  if @amounts_are_for is some(from) and @draft.guests.value() is some(to) and from != to {
    <button type="button" class="small scale" on.click={scale(from, to)}>
      <Icon name={icons.scale}/>
      "Scale the amounts from {from} people to {to}"
    </button>
  }
}

view LineFields(edit draft: Draft<Details>, all: [Ingredient]) {
  live unlisted = all.filter(it => not @draft.lines.any(line => line.ingredient_id.text() == it.id))

  <div class="lines">
    for i, line in @draft.lines {
      details = all.first_where(it => it.id == line.ingredient_id.text())?.details
      name = details?.name else "A deleted ingredient"
      <div class="line">
        <AmountField
          label={name}
          unit={details?.unit else :kilograms}
          value={edit @draft.lines[i].amount}
          autofocus={line.amount.text().is_empty()}
        />
        <button
          type="button"
          class="ghost icon"
          aria-label="Remove {name}"
          on.click={_ = @draft.lines.remove(i)}
        >
          <Icon name={icons.x}/>
        </button>
      </div>
    }
  </div>
  <div class="row choices">
    for ingredient in @unlisted {
      <button
        type="button"
        class="small"
        aria-label="Add {ingredient.details.name}"
        on.click={@draft.lines.add().ingredient_id.set(ingredient.id)}
      >
        <Icon name={icons.plus}/>
        {ingredient.details.name}
      </button>
    }
    <a href="/ingredients">"Change the list of ingredients"</a>
  </div>
}
