// The dialogs in which a storekeeper freezes food, or corrects a freezing.
import calls
import editing { Draft }
import time { Date }
import ../../share/amounts { Amount, amount_text, field_text }
import ../../src/freezer
import ../../src/lots { ListedLot }
import ./layout { Field }
import ./lot_facts { spare }
import ./parts { AmountField, Buttons, FormDialog, trim_portion_zeros, trim_zeros }
import ./words

pub view Freeze(listed: ListedLot, today: Date, on.close) {
  live details = listed.ingredient.details
  live use_by = listed.lot.arrival.use_by
  live decision = calls.deciding_on(listed.lot)

  <FormDialog title="Freeze {@details.name}" on.close={on.close()}>
    <form
      on.submit={
        await Server.freezer.freeze(@decision.seen, form)
        on.close()
      }
    >
      <p class="muted">
        "This has {amount_text(listed.lot.left, @details.unit)} left, to be used by {words.day_text(@use_by, today)}, with {amount_text(spare(listed), @details.unit)} spare."
      </p>
      if @use_by < today {
        <p class="alert warning">"This is past its date. Only go on if it was frozen in time."</p>
      }
      <div class="trio">
        <AmountField
          label="Amount"
          unit={@details.unit}
          name="amount"
          value={field_text(if spare(listed) > 0 { spare(listed) } else { listed.lot.left })}
        />
        <Field label="New use-by date" type="date" name="use_by" required/>
      </div>
      <Buttons label="Freeze it" on.cancel={on.close()}/>
    </form>
  </FormDialog>
}

// `amount` is how much of the lot's gift or line was frozen.
pub view CorrectFreezing(listed: ListedLot, amount: Amount, on.close) {
  live details = listed.ingredient.details
  var draft = Draft.of(freezer.Record {
    amount,
    use_by: listed.lot.arrival.use_by,
    written_off: listed.lot.written_off,
  })
    .preset((edit new) => {
      trim_zeros(edit new.amount)
      trim_portion_zeros(edit new.written_off)
    })

  <FormDialog title="Correct the freezing of {@details.name}" on.close={on.close()}>
    <form
      edits={edit @draft}
      key={listed.lot.id}
      on.submit={
        await Server.freezer.correct(listed.lot, form)
        on.close()
      }
    >
      <p class="muted">"Give all that was frozen, including what meals have had since."</p>
      <div class="pair">
        <AmountField label="Amount frozen" unit={@details.unit} value={edit @draft.amount}/>
        <AmountField label="Written off" unit={@details.unit} value={edit @draft.written_off}/>
      </div>
      <Field label="Use by" type="date" value={edit @draft.use_by} required/>
      <Buttons label="Save" on.cancel={on.close()}/>
    </form>
  </FormDialog>
}
