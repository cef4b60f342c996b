// The meals, four weeks at a time.
import icons { Icon }
import ../../share/amounts { amount_text }
import ../../src/account
import ../../src/kitchen
import ../../src/schedule { CoveredMeal }
import ./parts { DateTile }
import ./shell { Shell }
import ./words

view MealsScreen(period: i16 = 0) at "/meals" in Shell {
  live me = await Server.account.me()
  live about = await Server.kitchen.about()
  live shown = await Server.schedule.period(period)
  live today = @about.today

  <title>"Meals"</title>
  <header>
    <hgroup>
      <h1>
        if period < 0 { "Served meals" } else { "Coming meals" }
      </h1>
      <p>
        "{words.day_text(@shown.first_day, @today)} to {words.day_text(@shown.last_day, @today)}"
      </p>
    </hgroup>
    if @me.duties.has(:plan_meals) { <a class="button primary" href="/new-meal">"Plan a meal"</a> }
  </header>
  if @shown.meals.is_empty() {
    <p class="empty">"There are no meals in these four weeks."</p>
  }
  <ul class="tiles">
    for covered in @shown.meals key covered.meal.id { <MealRow covered={covered}/> }
  </ul>
  <nav class="row" aria-label="Other weeks">
    if @shown.has_earlier or period > 0 {
      <a class="button ghost" href="/meals?period={period - 1}">
        <Icon name={icons.arrow_left}/>"Earlier"
      </a>
    }
    if @shown.has_later or period < 0 {
      <a class="button ghost end" href="/meals?period={period + 1}">
        "Later"<Icon name={icons.arrow_right}/>
      </a>
    }
  </nav>
}

view MealRow(covered: CoveredMeal) {
  live details = covered.meal.details
  live lacking = covered.lines.filter(line => line.cover.short > 0)

  <li class="tile meal">
    <DateTile day={@details.date}/>
    <div>
      <h2><a href="/meals/{covered.meal.id}">{@details.title}</a></h2>
      <p class="muted">{words.serving_text(@details)}</p>
      if not @lacking.is_empty() and not covered.is_served {
        <p class="lacking">
          "Needs {@lacking.map(line => "{line.ingredient.details.name} {amount_text(line.cover.short, line.ingredient.details.unit)}").join(" · ")}"
        </p>
      }
    </div>
    <Readiness covered={covered}/>
  </li>
}

pub view Readiness(covered: CoveredMeal) {
  live short = covered.lines.count(line => line.cover.short > 0)

  if covered.is_served {
    <span class="badge">"Served"</span>
  } else if covered.lines.is_empty() {
    <span class="badge">"No ingredients yet"</span>
  } else if @short > 0 {
    <span class="badge warning">"{@short} of {covered.lines.size} short"</span>
  } else if covered.lines.any(line => line.cover.pledged > 0) {
    <span class="badge primary">"Covered, with pledges"</span>
  } else {
    <span class="badge success">"All in the store"</span>
  }
}
