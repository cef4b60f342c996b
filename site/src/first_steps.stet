// Tells a coordinator what's still to do in a new kitchen.
import ../../src/kitchen { About }
import ../../src/needs { Board }

pub view FirstSteps(about: About, board: Board) {
  live lacks_zone = about.settings.zone is none
  live lacks_ingredients = board.short.is_empty() and board.enough.is_empty()

  if @lacks_zone or @lacks_ingredients or board.meal_count == 0 {
    <ol class="first-steps screen-only" aria-label="Still to do">
      if @lacks_zone {
        <li>
          <a href="/settings">"Set the kitchen's time zone"</a>
          ", so that its day ends at your midnight."
        </li>
      }
      if @lacks_ingredients {
        <li><a href="/ingredients">"List the ingredients"</a> " that you cook with."</li>
      }
      if board.meal_count == 0 {
        <li><a href="/new-meal">"Plan a meal"</a> ", and what it lacks will appear here."</li>
      }
    </ol>
  }
}
