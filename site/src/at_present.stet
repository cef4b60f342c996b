// Asks the server for the time as a form appears, since the screen may have been open for hours.
import widgets/toasts
import ../../share/clock { KitchenTime }
import ../../src/kitchen

pub view AtPresent(on.give_up, body: view(KitchenTime)) {
  var asked: KitchenTime? = none

  task ask {
    @asked = await Server.kitchen.present() catch refusal {
      toasts.show(refusal.message, kind: :error)
      await on.give_up()
      return
    }
  }

  if @asked is some(present) { body(present) }
}
