// The dialog in which a storekeeper writes off some of any row of the store.
import calls
import ../../share/amounts { amount_text, field_text }
import ../../src/counts
import ../../src/freezer
import ../../src/gifts { ListedLot }
import ./parts { AmountField, Buttons, FormDialog }

pub view WriteOff(listed: ListedLot, on.close) {
  live details = listed.ingredient.details
  live kind: Str = if listed.lot.frozen is not none {
    "frozen food"
  } else if listed.lot.counted is none {
    "gift"
  } else {
    "line of the count"
  }

  live decision = calls.deciding_on(listed.lot)

  <FormDialog title="Write off {@details.name}" on.close={on.close()}>
    <form
      on.submit={
        if listed.lot.frozen is not none {
          await Server.freezer.write_off(@decision.seen, form)
        } else if listed.lot.counted is none {
          await Server.gifts.write_off(@decision.seen, form)
        } else {
          await Server.counts.write_off(@decision.seen, form)
        }

        on.close()
      }
    >
      <p class="muted">
        "For food that has spoiled, been spilled or been passed on. This {@kind} has {amount_text(listed.lot.left, @details.unit)} left."
      </p>
      <AmountField
        label="Amount"
        unit={@details.unit}
        name="amount"
        value={field_text(listed.lot.left)}
      />
      <Buttons label="Write it off" on.cancel={on.close()}/>
    </form>
  </FormDialog>
}
