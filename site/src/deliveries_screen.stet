// The storekeeper's screen at the door: the pledges that are awaited, by date.
import calls
import editing { Draft }
import text_search
import time { Date }
import widgets/dialog
import widgets/toasts
import ../../share/amounts { Quantity, amount_text, field_text }
import ../../share/clock { KitchenTime }
import ../../src/deliveries { Awaited }
import ../../src/gifts { Arrival }
import ../../src/ingredients
import ../../src/kitchen
import ./at_present { AtPresent }
import ./gift_forms { ArrivalFields, RecordGift, suggest_dates }
import ./parts { Buttons, DateTile, FormDialog }
import ./shell { Shell }
import ./words

view DeliveriesScreen() at "/deliveries" in Shell {
  live about = await Server.kitchen.about()
  live all = await Server.ingredients.list()
  live awaited = await Server.deliveries.awaited()
  live today = @about.today

  // The search isn't kept in the address, since it may be a giver's name.
  var search = ""
  live shown =
    @awaited.filter(it => text_search.contains("{it.giver} {it.ingredient.details.name}", @search))
  var is_recording = false

  <title>"Deliveries"</title>
  <header>
    <hgroup>
      <h1>"Deliveries"</h1>
      <p>"The names are here so that you can match what arrives. Please keep them to yourself."</p>
    </hgroup>
    <button on.click={@is_recording = true}>"Record an unpledged gift"</button>
  </header>
  if @awaited.is_empty() {
    <p class="empty">"No pledges are awaited."</p>
  } else {
    <input
      type="search"
      class="short-form"
      aria-label="Search"
      placeholder="Find a giver or an ingredient"
      data-never-store=""
      value={edit @search}
    />
    if @shown.is_empty() { <p class="empty">"No awaited pledge matches that."</p> }
  }
  <Group
    title="Due today"
    listed={@shown.filter(it => it.pledge.terms.due == @today)}
    today={@today}
  />
  <Group
    title="Overdue, and no longer counted"
    listed={@shown.filter(it => it.pledge.terms.due < @today)}
    today={@today}
  />
  <Group
    title="Coming later"
    listed={@shown.filter(it => it.pledge.terms.due > @today)}
    today={@today}
  />
  if @is_recording {
    <RecordGift all={@all} on.close={@is_recording = false}/>
  }
}

view Group(title: Str, listed: [Awaited], today: Date) {
  if not listed.is_empty() {
    <h2>{title}</h2>
    <ul class="tiles">
      for awaited in listed key awaited.pledge.id { <AwaitedRow awaited={awaited} today={today}/> }
    </ul>
  }
}

fn what(awaited: Awaited) -> Text {
  details = awaited.ingredient.details
  "{details.name}, {amount_text(awaited.pledge.terms.amount, details.unit)}"
}

view AwaitedRow(awaited: Awaited, today: Date) {
  live due = awaited.pledge.terms.due
  live label = "{what(awaited)} from {awaited.giver}"
  live decision = calls.deciding_on(awaited.pledge)
  var is_receiving = false

  action drop() {
    skip if running

    question = "Cancel the pledge of {@label}?"
    detail = "They'll see that the kitchen has canceled it."
    if await dialog.confirm(
      question,
      detail: detail,
      accept: "Cancel the pledge",
      decline: "Keep it",
      is_destructive: true,
    ) {
      await Server.deliveries.drop(@decision.seen)
    }
  }

  <li class="tile awaited" class.overdue={@due < today}>
    <DateTile day={@due}/>
    <div>
      <h3>{what(awaited)}</h3>
      <p class="muted">"{awaited.giver}, due {words.how_soon(@due, today)}"</p>
    </div>
    <span class="row">
      <button class="ghost" aria-label="Not coming: {@label}" on.click={drop()}>
        "Not coming"
      </button>
      <button
        class.primary={@due == today}
        aria-label="Receive {@label}"
        on.click={@is_receiving = true}
      >
        "Receive"
      </button>
    </span>
    if @is_receiving {
      <AtPresent on.give_up={@is_receiving = false}>
        view body(present) {
          <Receive awaited={awaited} present={present} on.close={@is_receiving = false}/>
        }
      </AtPresent>
    }
  </li>
}

view Receive(awaited: Awaited, present: KitchenTime, on.close) {
  live details = awaited.ingredient.details
  live expected = awaited.pledge.terms.amount
  live decision = calls.deciding_on(awaited.pledge)
  var draft = Draft<Arrival>.blank().preset((edit new) => {
    suggest_dates(edit new, awaited.ingredient, present)
    editing.enter(edit new.amount, field_text(@expected))
  })

  live rest: Quantity = @expected - (@draft.amount.value() else @expected)

  <FormDialog title="{@details.name} from {awaited.giver}" on.close={on.close()}>
    <form
      edits={edit @draft}
      key={awaited.pledge.id}
      on.submit={
        await Server.deliveries.receive(@decision.seen, form)
        toasts.show("{@details.name} is in the store.", kind: :success)
        on.close()
      }
    >
      <ArrivalFields draft={edit @draft} ingredient={awaited.ingredient}/>
      <label hidden={@rest <= 0}>
        <input type="checkbox" name="more_is_coming"/>
        "The other {amount_text(@rest, @details.unit)} is still coming"
      </label>
      <Buttons label="Add to the store" on.cancel={on.close()}/>
    </form>
  </FormDialog>
}
