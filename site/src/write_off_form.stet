// The dialog in which a storekeeper writes off some of any row of the store.
import calls
import ../../share/amounts { amount_text, field_text }
import ../../src/counts
import ../../src/freezer
import ../../src/gifts
import ../../src/lots { ListedLot }
import ./lot_facts { Kind, kind_of }
import ./parts { AmountField, Buttons, FormDialog }

table noun(kind: Kind) -> Str {
  :gift           => "gift"
  :line(_)        => "line of the count"
  :freezing(_, _) => "frozen food"
}

pub view WriteOff(listed: ListedLot, on.close) {
  live details = listed.ingredient.details
  live kind = kind_of(listed.lot)
  live decision = calls.deciding_on(listed.lot)

  <FormDialog title="Write off {@details.name}" on.close={on.close()}>
    <form
      on.submit={
        match @kind {
          :gift => await Server.gifts.write_off(@decision.seen, form)
          :line(_) => await Server.counts.write_off(@decision.seen, form)
          :freezing(_, _) => await Server.freezer.write_off(@decision.seen, form)
        }

        on.close()
      }
    >
      <p class="muted">
        "For food that has spoiled, been spilled or been passed on. This {noun(@kind)} has {amount_text(listed.lot.left, @details.unit)} left."
      </p>
      <AmountField
        label="Amount"
        unit={@details.unit}
        name="amount"
        value={field_text(listed.lot.left)}
      />
      <Buttons label="Write it off" on.cancel={on.close()}/>
    </form>
  </FormDialog>
}
