// The first screen: what the kitchen is short of, with the earliest gap on top.
import icons { Icon }
import page { Clipboard, Window }
import time { Date }
import widgets/toasts
import ../../share/amounts { amount_text }
import ../../share/horizons { Horizon }
import ../../src/account
import ../../src/ingredients { Ingredient }
import ../../src/kitchen { About }
import ../../src/needs { Board, MealAmount, Need }
import ../../src/pledges
import ./first_steps { FirstSteps }
import ./need_card { NeedCard }
import ./parts { FormDialog }
import ./pledge_forms { NewPledgeForm }
import ./pledges_screen { OverdueNotice }
import ./shell { Shell }
import ./words

view NeedsScreen(edit ahead: Horizon = :fortnight) at "/" in Shell {
  live me = await Server.account.me()
  live about = await Server.kitchen.about()
  live board = await Server.needs.board(@ahead)
  live mine = await Server.pledges.mine()
  live today = @about.today

  // The dialog is the screen's and not a card's, so it stays if someone else fills the gap.
  var pledging: (Ingredient, MealAmount)? = none

  <title>"What the Langar Needs"</title>
  <header class="banner">
    <hgroup>
      <h1>"What the langar needs"</h1>
      <p>{summary(@board, @ahead, @today)}</p>
    </hgroup>
    if not @about.settings.drop_off.is_blank() {
      <p class="drop-off"><Icon name={icons.map_pin}/>{@about.settings.drop_off}</p>
    }
  </header>
  if @me.duties.has(:plan_meals) { <FirstSteps about={@about} board={@board}/> }
  <OverdueNotice mine={@mine} today={@today}/>
  <div class="row screen-only">
    <div class="segmented" role="group" aria-label="How far ahead">
      for horizon in Horizon.all {
        <button aria-pressed={horizon == @ahead} on.click={@ahead = horizon}>
          {horizon.label}
        </button>
      }
    </div>
    if not @board.short.is_empty() { <ShareButtons text={as_message(@board, @about)}/> }
  </div>
  <div class="needs">
    <div class="stack">
      if @board.short.is_empty() {
        <p class="empty">"There's nothing to bring just now."</p>
      }
      <ul class="tiles">
        for need in @board.short key need.ingredient.id {
          <NeedCard need={need} today={@today} on.pledge={@pledging = (need.ingredient, value)}/>
        }
      </ul>
    </div>
    if not @board.enough.is_empty() { <Enough needs={@board.enough} today={@today}/> }
  </div>
  if @pledging is some((ingredient, gap)) {
    <FormDialog title="Pledge {ingredient.details.name}" on.close={@pledging = none}>
      <NewPledgeForm ingredient={ingredient} gap={gap} about={@about} on.close={@pledging = none}/>
    </FormDialog>
  }
}

fn summary(board: Board, horizon: Horizon, today: Date) -> Text {
  if board.meal_count == 0 { return "There are no meals {horizon.phrase}." }
  meals = "the {board.meal_count.with_noun("meal", "meals")} {horizon.phrase}"
  first_gap = board.short.first()?.gaps.first() else return "Everything is covered for {meals}."
  "{board.short.size.with_noun("ingredient is", "ingredients are")} short for {meals}. The first gap is {words.how_soon(first_gap.date, today)}."
}

// The list as plain text, to paste into the congregation's group chat.
fn as_message(board: Board, about: About) -> Text {
  lines = board.short.map(need => {
    details = need.ingredient.details
    gaps = need.gaps.map(
      gap => "{amount_text(gap.amount, details.unit)} for {words.day_text(gap.date, about.today)}"
    )
    "• {details.name}: {gaps.join("; ")}"
  })

  heading =
    "{about.settings.name}: what the langar needs, as of {words.day_text(about.today, about.today)}"
  "{heading}\n{lines.join("\n")}\nPlease pledge before you buy, so that nothing is bought twice."
}

view ShareButtons(text: Str) {
  <button
    class="ghost end"
    aria-label="Copy the list"
    on.click={
      if await Clipboard.write(text) {
        toasts.show("The list is copied, ready to paste into a message.", kind: :success)
      } else {
        toasts.show("Your browser didn't allow copying.", kind: :error)
      }
    }
  >
    <Icon name={icons.copy_icon}/>
    <span class="wide-only">"Copy the list"</span>
  </button>
  <button class="ghost wide-only" on.click={Window.print()}>
    <Icon name={icons.printer}/>"Print"
  </button>
}

view Enough(needs: [Need], today: Date) {
  <aside class="enough">
    <h2>"Enough for now"</h2>
    <p class="muted">"Please hold off on these, so that nothing goes to waste."</p>
    <ul>
      for need in needs key need.ingredient.id {
        <li>
          <Icon name={icons.check}/>
          <div>
            {need.ingredient.details.name}
            if need.later_gap is some(day) {
              " " <small>"Next needed {words.day_text(day, today)}"</small>
            }
          </div>
        </li>
      }
    </ul>
  </aside>
}
