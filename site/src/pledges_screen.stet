// A member's own pledges: the open ones by date, and then the rest, latest first.
import calls
import time { Date }
import widgets/dialog
import ../../share/amounts { amount_text }
import ../../src/ingredients
import ../../src/kitchen
import ../../src/pledges { OpenPledge, OwnPledge }
import ./parts { DateTile, IngredientDialog }
import ./pledge_forms { ChangePledge, NewPledgeForm }
import ./shell { Shell }
import ./words

view PledgesScreen() at "/pledges" in Shell {
  live about = await Server.kitchen.about()
  live all = await Server.ingredients.list()
  live mine = await Server.pledges.mine()
  live closed = @mine.filter(own => own.status is not :open(_)).reversed()
  var is_pledging = false

  <title>"My pledges"</title>
  <header>
    <hgroup>
      <h1>"My pledges"</h1>
      <p>"Other members can't see these."</p>
    </hgroup>
    <button on.click={@is_pledging = true}>"Make a pledge"</button>
  </header>
  if @closed.size == @mine.size {
    <p class="empty">
      <span>"You have nothing to bring. " <a href="/">"See what's needed"</a></span>
    </p>
  }
  <ul class="tiles">
    for own in @mine {
      if own.status is :open(pledge) {
        <OpenRow own={own} pledge={pledge} today={@about.today}/>
      }
    }
  </ul>
  if not @closed.is_empty() {
    <h2>"Earlier"</h2>
    <ul class="list">
      for own in @closed { <ClosedRow own={own} today={@about.today}/> }
    </ul>
  }
  if @is_pledging {
    <IngredientDialog title="Make a pledge" all={@all} on.close={@is_pledging = false}>
      view body(chosen) {
        <NewPledgeForm
          key={chosen.id}
          ingredient={chosen}
          gap={none}
          about={@about}
          on.close={@is_pledging = false}
        />
      }
    </IngredientDialog>
  }
}

view OpenRow(own: OwnPledge, pledge: OpenPledge, today: Date) {
  live details = own.ingredient.details
  live amount = amount_text(pledge.terms.amount, @details.unit)
  live is_overdue = pledge.terms.due < today
  live decision = calls.deciding_on(pledge)
  var is_changing = false

  action withdraw() {
    skip if running

    question = "Cancel your pledge of {@amount} of {@details.name}?"
    if await dialog.confirm(
      question,
      accept: "Cancel the pledge",
      decline: "Keep it",
      is_destructive: true,
    ) {
      await Server.pledges.withdraw(@decision.seen)
    }
  }

  <li class="tile pledge" class.overdue={@is_overdue}>
    <DateTile day={pledge.terms.due}/>
    <div>
      <h2>"{@details.name}, {@amount}"</h2>
      <p class={if @is_overdue { "danger" } else { "muted" }}>
        if @is_overdue {
          "Overdue, so it no longer counts. If you can still bring it, choose a new day."
        } else {
          "Due {words.how_soon(pledge.terms.due, today)}."
        }
        if own.delivered > 0 {
          " Another {amount_text(own.delivered, @details.unit)} has arrived."
        }
      </p>
    </div>
    <span class="row">
      <button class="ghost" aria-label="Cancel {@details.name}, {@amount}" on.click={withdraw()}>
        "Cancel"
      </button>
      <button aria-label="Change {@details.name}, {@amount}" on.click={@is_changing = true}>
        "Change"
      </button>
    </span>
    if @is_changing {
      <ChangePledge
        pledge={pledge}
        ingredient={own.ingredient}
        today={today}
        on.close={@is_changing = false}
      />
    }
  </li>
}

view ClosedRow(own: OwnPledge, today: Date) {
  live details = own.ingredient.details

  <li class="closed-pledge">
    <div>
      "{@details.name}, {amount_text(own.amount, @details.unit)} "
      <small>"Pledged for {words.day_text(own.due, today)}"</small>
    </div>
    if own.delivered > 0 {
      <span class="badge success">"{amount_text(own.delivered, @details.unit)} arrived"</span>
    }
    match own.status {
      :withdrawn => <span class="badge">"Canceled by you"</span>
      :dropped => <span class="badge">"Canceled by the kitchen"</span>
      else => {}
    }
  </li>
}

// Shown on the first screen, since an overdue pledge has quietly become a gap again.
pub view OverdueNotice(mine: [OwnPledge], today: Date) {
  live count = mine.count(own => own.status is :open(_) and own.due < today)

  if @count > 0 {
    <p class="alert warning screen-only">
      <span>
        "You have {@count.with_noun("overdue pledge", "overdue pledges")}, which the kitchen no longer counts on. "
        <a href="/pledges">"Choose a new day, or cancel"</a>
      </span>
    </p>
  }
}
