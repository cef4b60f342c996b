// One ingredient that's short: its first gap, the later ones, and how much is already covered.
import time { Date }
import ../../share/amounts { Quantity, Unit, amount_text }
import ../../src/covers { Cover }
import ../../src/needs { MealAmount, Need }
import ./parts { DateTile }
import ./words

// A gap that's no further off than this is marked as urgent.
const urgent_days = 2

pub view NeedCard(need: Need, today: Date, on.pledge: MealAmount) {
  live details = need.ingredient.details

  first = need.gaps.first() else return

  <li class="tile need" class.urgent={time.days_between(today, first.date) <= urgent_days}>
    <DateTile day={first.date}/>
    <div>
      <h2>
        "{@details.name} " <span class="lacking">{amount_text(first.amount, @details.unit)}</span>
      </h2>
      <p class="first-gap">
        "short for "
        <a href="/meals/{first.meal_id}">{first.title}</a>
        ", {words.how_soon(first.date, today)}"
      </p>
      if not @details.note.is_blank() { <p class="muted">{@details.note}</p> }
    </div>
    <button class="primary" aria-label="Pledge {@details.name}" on.click={on.pledge(first)}>
      "Pledge"
    </button>
    <footer>
      <CoverBar cover={need.total} unit={@details.unit}/>
      if need.gaps.size > 1 {
        <LaterGaps need={need} today={today} on.pledge={on.pledge(value)}/>
      }
    </footer>
  </li>
}

view LaterGaps(need: Need, today: Date, on.pledge: MealAmount) {
  live unit = need.ingredient.details.unit
  live later = need.gaps[1..]

  <details>
    <summary>
      "Then {amount_text(@later.sum(gap => gap.amount), @unit)} for {@later.size.with_noun("later meal", "later meals")}"
    </summary>
    <ul>
      for gap in @later {
        <li>
          <span>"{words.day_text(gap.date, today)}: {gap.title} "</span>
          <button
            class="link"
            aria-label="Pledge {need.ingredient.details.name} for {gap.title}, {words.day_text(gap.date, today)}"
            on.click={on.pledge(gap)}
          >
            "Pledge {amount_text(gap.amount, @unit)}"
          </button>
        </li>
      }
    </ul>
  </details>
}

view CoverBar(cover: Cover, unit: Unit) {
  <div class="cover-bar" aria-hidden="true">
    <span class="in-store" style.width="{percent(cover.in_store, cover.needed)}%"></span>
    <span class="pledged" style.width="{percent(cover.pledged, cover.needed)}%"></span>
  </div>
  <ul class="legend">
    if cover.in_store > 0 {
      <li class="in-store">"{amount_text(cover.in_store, unit)} in the store"</li>
    }
    if cover.pledged > 0 {
      <li class="pledged">"{amount_text(cover.pledged, unit)} pledged"</li>
    }
    <li>"{amount_text(cover.short, unit)} short in all"</li>
  </ul>
}

// It's rounded down, so that a bar with a gap is never full.
fn percent(part: Quantity, whole: Quantity) -> Int {
  if whole == 0 { 0 } else { part.units * 100 / whole.units }
}
