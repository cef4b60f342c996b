// The sheet on which a storekeeper says what's really on the shelves.
import calls
import drafts
import editing { Draft }
import locale
import router
import time { Date }
import widgets/toasts
import ../../share/amounts { amount_text, max_amount }
import ../../share/clock { KitchenTime }
import ../../src/account
import ../../src/counts { Answer, Entry, Sheet }
import ../../src/expected { Shelf, Stock }
import ../../src/meanwhile { Question }
import ./at_present { AtPresent }
import ./count_fields { CountLines, CountTime, add_line }
import ./count_question { CountQuestion }
import ./shell { Shell }
import ./words

view CountScreen() at "/store/count" in Shell {
  live me = await Server.account.me()

  <title>"Count the shelves"</title>
  <hgroup>
    <h1>"Count the shelves"</h1>
    <p>
      "A count replaces all that the store had of an ingredient. Leave out spoiled food. What you skip stays as it is."
    </p>
  </hgroup>
  if @me.duties.has(:keep_store) {
    <AtPresent on.give_up={router.replace("/store")}>
      view body(present) { <SheetForm present={present}/> }
    </AtPresent>
  } else {
    <p class="empty">"This screen is for storekeepers."</p>
  }
  <drafts.UnsavedDrafts/>
}

view SheetForm(present: KitchenTime) {
  var draft = Draft<Sheet>.blank().preset((edit new) => {
    new.date.set(present.date)
    new.time.set(present.minute())
  })

  var question: Question? = none
  var answer: Answer? = none

  live at = KitchenTime {
    date: @draft.date.value() else present.date,
    time: @draft.time.value() else present.minute(),
  }

  live latest = Server.expected.shelves(@at)
  live shelves = calls.keep_previous(@latest)

  // An ingredient that's deleted meanwhile loses its Skip button, and would have the sheet refused.
  task skip_deleted {
    restart on @latest

    listed = copy @latest else return
    @draft.entries.retain(entry => listed.any(it => it.ingredient.id == entry.ingredient_id.text()))
  }

  <form
    class="count-sheet"
    edits={edit @draft}
    key={1}
    on.submit={
      // An answer is for one try, so a sheet that's refused and then changed asks again.
      given = @answer.take()
      @question = none
      await Server.counts.save(form, answer: given) catch refusal {
        if refusal.code != "stale_sheet" { fail refusal }
        @question = await Server.counts.question(form) else fail refusal
        return
      }

      toasts.show("The count is saved.", kind: :success)
      router.push("/store")
    }
  >
    <drafts.Autosave name="count"/>
    <CountTime date={edit @draft.date} time={edit @draft.time}/>
    <ul class="tiles">
      for shelf in @shelves.value else [] key shelf.ingredient.id {
        <ShelfTile
          entries={edit @draft.entries}
          shelf={shelf}
          day={@at.date}
          is_stale={@shelves.is_stale}
        />
      }
    </ul>
    <footer>
      <button
        type="button"
        on.click={
          form.reset()
          router.push("/store")
        }
      >
        "Cancel"
      </button>
      <button class="primary">"Save the count"</button>
    </footer>
    if @question is some(asked) {
      <CountQuestion
        events={asked.events}
        sheet_time={@at}
        today={present.date}
        on.back={@question = none}
        on.choose={@answer = Answer { stamp: asked.stamp, timing: value }}
      />
    }
  </form>
}

// `is_stale` says that the shelf is still the one for an earlier choice of time.
view ShelfTile(edit entries: Draft<List<Entry>>, shelf: Shelf, day: Date, is_stale: Bool) {
  live ingredient = shelf.ingredient
  live name = @ingredient.details.name
  live position = @entries.find_where(entry => entry.ingredient_id.text() == @ingredient.id)

  // A new line starts with the first date that's expected and has no line yet.
  live used =
    @position.map(at => @entries[at].lines.filter_map(line => line.use_by.value())) else []
  live next_use_by = shelf.stock.first_where(it => not @used.has(it.use_by))?.use_by
    else words.days_after(day, @ingredient.details.keeps_days)

  fn begin(found: [Stock]) {
    edit entry = @entries.add()
    entry.ingredient_id.set(@ingredient.id)
    for stock in found {
      // Several gifts can add up to more than one line may hold.
      var rest = stock.amount
      while rest > 0 {
        add_line(edit entry.lines, stock.use_by, amount: min(rest, max_amount))
        rest -= max_amount
      }
    }
  }

  fn begin_blank() {
    use_by = copy @next_use_by
    begin([])
    add_line(edit @entries[@entries.size - 1].lines, use_by)
  }

  fn skip() {
    id = copy @ingredient.id
    @entries.retain(entry => entry.ingredient_id.text() != id)
  }

  <li class="tile shelf" class.counted={@position is not none} aria-label={@name}>
    <Expected shelf={shelf} day={day}/>
    if @position is some(at) {
      // Taking back a line that was added by mistake mustn't say that none is left.
      <CountLines
        lines={edit @entries[at].lines}
        ingredient={@ingredient}
        next_use_by={@next_use_by}
        on.emptied={skip()}
      >
        <button type="button" class="ghost" aria-label="Skip {@name}" on.click={skip()}>
          "Skip"
        </button>
      </CountLines>
    } else {
      <span class="row choices">
        <button
          type="button"
          aria-label="As expected: {@name}"
          disabled={is_stale}
          on.click={begin(shelf.stock)}
        >
          "As expected"
        </button>
        <button type="button" aria-label="Count {@name}" on.click={begin_blank()}>"Count"</button>
        <button type="button" aria-label="None left: {@name}" on.click={begin([])}>
          "None left"
        </button>
      </span>
    }
  </li>
}

view Expected(shelf: Shelf, day: Date) {
  live details = shelf.ingredient.details

  <div>
    <h2>{@details.name}</h2>
    if shelf.stock.is_empty() { <p class="expected muted">"Nothing is expected."</p> }
    for stock in shelf.stock {
      <p class="expected">
        "{amount_text(stock.amount, @details.unit)} expected, use by {words.day_text(stock.use_by, day)}"
      </p>
    }
    if not shelf.later_meals.is_empty() {
      <p class="later-meals lacking">
        "Include whatever has been taken out for {shelf.later_meals.map(meal => "{meal.title} at {locale.time(meal.served_at)}").join(", ")}."
      </p>
    }
    if shelf.is_counted {
      <p class="danger">"This already has a count at that minute."</p>
    }
  </div>
}
