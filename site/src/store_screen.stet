// What's in the store, soonest to spoil first.
import calls
import fields
import icons { Icon }
import time { Date }
import extra/data_table
import widgets/dialog
import widgets/menus
import ../../share/amounts { Amount, Unit, amount_text }
import ../../src/freezer
import ../../src/gifts
import ../../src/ingredients
import ../../src/kitchen
import ../../src/lots { ListedLot }
import ./freezer_forms { CorrectFreezing, Freeze }
import ./gift_forms { CorrectGift, RecordGift }
import ./lot_facts { Kind, kind_of, spare }
import ./parts { Figure }
import ./shell { Shell }
import ./words
import ./write_off_form { WriteOff }

// Spare food is pointed out once it has no longer than this, so that a meal can be planned for it.
const warning_days = 7

// `arrived` is only for sorting, so it doesn't matter that it's read as UTC.
data Row { id: Text, name: Text, arrived: Moment, use_by: Date }

Row is fields.Fields

fn Row.new(listed: ListedLot) -> Row {
  gifts.Arrival { arrived, arrived_at, use_by, .. } = listed.lot.arrival
  Row {
    id: listed.lot.id,
    name: listed.ingredient.details.name,
    arrived: arrived.at(arrived_at),
    use_by,
  }
}

type Opened = recording | correcting(id: Text) | writing_off(id: Text) | freezing(id: Text)

view StoreScreen(edit finished: Bool = false) at "/store" in Shell {
  live about = await Server.kitchen.about()
  live all = await Server.ingredients.list()
  live lots = await Server.gifts.list(@finished)
  live lots_by_id = Map.of(@lots, listed => (listed.lot.id, listed))
  live columns = [
    data_table.column("name", "Ingredient", filter: true),
    data_table.column("use_by", "Use by", cell_class: "wrap"),
    data_table.column("arrived", "Arrived", cell_class: "wrap"),
    data_table.column("left", "Left", numeric: true, has_data: false),
    data_table.column("reserved", "For coming meals", numeric: true, has_data: false),
    data_table.column("spare", "Spare", numeric: true, has_data: false),
    data_table.actions_column("Actions"),
  ]

  // The finished gifts go back to the kitchen's first, so the latest are shown before them.
  live order: Str = if @finished { "-arrived" } else { "use_by" }
  live table =
    data_table.table(@lots.map(it => Row(it)), row => row.id, @columns, default_sort: @order)
  var opened: Opened? = none

  <title>"Store"</title>
  <header>
    <hgroup>
      <h1>"Store"</h1>
      <p>
        "What should be on the shelves, now that the served meals have had their share. Choose an ingredient to see it day by day."
      </p>
    </hgroup>
    <div class="row">
      <a class="button ghost" href="/store/counts">"Past counts"</a>
      <a class="button" href="/store/count">"Count the shelves"</a>
      <button class="primary" on.click={@opened = :recording}>"Record a gift"</button>
    </div>
  </header>
  <SpoilingSoon lots={@lots} today={@about.today}/>
  <div class="row">
    <data_table.Filter table={@table} field="name"/>
    <label><input type="checkbox" checked={edit @finished}/>"Show finished gifts too"</label>
  </div>
  <data_table.Table
    table={@table}
    class="lots"
    label="Gifts in the store"
    empty="The store is empty."
  >
    view cell(row, field) {
      listed = @lots_by_id.get(row.id) else return
      if field == "actions" {
        <LotMenu listed={listed} on.open={@opened = value}/>
      } else {
        <LotCell listed={listed} field={field} today={@about.today}/>
      }
    }
  </data_table.Table>
  <data_table.Footer table={@table}/>
  match @opened {
    some(:recording) => <RecordGift all={@all} on.close={@opened = none}/>
    some(:correcting(id)) => if @lots_by_id.get(id) is some(listed) {
      if kind_of(listed.lot) is :freezing(amount, _) {
        <CorrectFreezing listed={listed} amount={amount} on.close={@opened = none}/>
      } else {
        <CorrectGift listed={listed} on.close={@opened = none}/>
      }
    }
    some(:writing_off(id)) => if @lots_by_id.get(id) is some(listed) {
      <WriteOff listed={listed} on.close={@opened = none}/>
    }
    some(:freezing(id)) => if @lots_by_id.get(id) is some(listed) {
      <Freeze listed={listed} today={@about.today} on.close={@opened = none}/>
    }
    none => {}
  }
}

view SpoilingSoon(lots: [ListedLot], today: Date) {
  live at_risk = lots.filter(
    it => spare(it) > 0 and 0 <= time.days_between(today, it.lot.arrival.use_by) <= warning_days
  )

  if not @at_risk.is_empty() {
    <div class="alert warning spoiling">
      <strong>"No planned meal will use these in time"</strong>
      <ul>
        for listed in @at_risk key listed.lot.id {
          details = listed.ingredient.details
          <li>
            "{details.name}: {amount_text(spare(listed), details.unit)}, use by {words.day_text(listed.lot.arrival.use_by, today)}"
          </li>
        }
      </ul>
    </div>
  }
}

// As in "12 L of 20 L counted". `whole` is the amount of the gift or the line.
fn origin_text(kind: Kind, whole: Amount, unit: Unit) -> Text {
  whole_text = amount_text(whole, unit)
  match kind {
    :gift => whole_text
    :line(_) => "{whole_text} counted"
    :freezing(amount, false) => "{amount_text(amount, unit)} of {whole_text}"
    :freezing(amount, true) => "{amount_text(amount, unit)} of {whole_text} counted"
  }
}

view LotCell(listed: ListedLot, field: Str, today: Date) {
  live unit = listed.ingredient.details.unit
  live arrival = listed.lot.arrival
  live kind = kind_of(listed.lot)
  live is_spoiled = @arrival.use_by < today

  match field {
    "name" => <a href="/store/{listed.ingredient.id}">{listed.ingredient.details.name}</a>
    "use_by" => <span>
      {words.day_text(@arrival.use_by, today)}
      if @kind is :freezing(_, _) { " " <span class="badge">"Frozen"</span> }
      if @is_spoiled and listed.lot.left > 0 {
        " " <span class="badge danger">"Past its date"</span>
      }
    </span>
    "arrived" => "{origin_text(@kind, @arrival.amount, @unit)} on {words.time_text(@arrival.arrived, @arrival.arrived_at, today)}"
    "left" => "{amount_text(listed.lot.left, @unit)}"
    "reserved" => <Figure quantity={listed.reserved} unit={@unit}/>
    else => <Figure quantity={if @is_spoiled { 0 } else { spare(listed) }} unit={@unit}/>
  }
}

view LotMenu(listed: ListedLot, on.open: Opened) {
  live name = listed.ingredient.details.name
  live kind = kind_of(listed.lot)
  live decision = calls.deciding_on(listed.lot)

  action delete() {
    skip if running

    detail = "Only do this if it was recorded by mistake. If it has spoiled, write it off instead. Any of it that's frozen is deleted too."
    if await dialog.confirm(
      "Delete this gift of {@name}?",
      detail: detail,
      accept: "Delete",
      is_destructive: true,
    ) {
      await Server.gifts.remove(@decision.seen)
    }
  }

  action undo_freezing() {
    skip if running

    detail = "Only do this if it was entered by mistake. If its amount or date is wrong, correct it instead. The food gets its old date again, and what's written off it stays written off."
    if await dialog.confirm("Undo this freezing of {@name}?", detail: detail, accept: "Undo it") {
      await Server.freezer.undo(@decision.seen)
    }
  }

  <menus.Menu
    class="ghost icon"
    aria-label="Actions for {@name}, use by {listed.lot.arrival.use_by}"
  >
    view label() { <Icon name={icons.ellipsis}/> }
    if listed.lot.left > 0 {
      <menus.MenuItem on.click={on.open(:writing_off(listed.lot.id))}>"Write off"</menus.MenuItem>
    }
    if listed.lot.left > 0 and @kind is not :freezing(_, _) {
      <menus.MenuItem on.click={on.open(:freezing(listed.lot.id))}>"Freeze"</menus.MenuItem>
    }
    match @kind {
      :gift => {
        <menus.MenuItem on.click={on.open(:correcting(listed.lot.id))}>
          "Correct the record"
        </menus.MenuItem>
        <menus.MenuItem on.click={delete()}>"Delete the record"</menus.MenuItem>
      }
      :line(count_id) => <menus.MenuLink href="/store/counts/{count_id}">
        "Correct or delete the count"
      </menus.MenuLink>
      :freezing(_, _) => {
        <menus.MenuItem on.click={on.open(:correcting(listed.lot.id))}>
          "Correct the freezing"
        </menus.MenuItem>
        <menus.MenuItem on.click={undo_freezing()}>"Undo the freezing"</menus.MenuItem>
      }
    }
  </menus.Menu>
}
