// The kitchen's settings, for coordinators.
import editing { Draft }
import locale
import widgets/combobox { Option }
import widgets/toasts
import ../../src/kitchen
import ./layout { Field }
import ./shell { ForCoordinators, Shell }
import ../../src/account

view SettingsScreen() at "/settings" in Shell {
  live me = await Server.account.me()
  live about = await Server.kitchen.about()

  <title>"Kitchen settings"</title>
  <h1>"Kitchen settings"</h1>
  <ForCoordinators me={@me}><SettingsForm about={@about}/></ForCoordinators>
}

fn zone_option(name: Str) -> Option { Option { value: name, label: name.replace("_", " ") } }

view SettingsForm(about: kitchen.About) {
  var draft = Draft.of(about.settings)
  var search = ""
  live zones = Server.kitchen.zones(@search)

  <form
    class="card short-form"
    edits={edit @draft}
    key={1}
    on.submit={
      await Server.kitchen.update(form)
      toasts.show("The settings are saved.", kind: :success)
    }
  >
    <Field label="Gurdwara's name" value={edit @draft.name} required/>
    <label>
      "Where and when to bring gifts"
      <textarea
        value={edit @draft.drop_off}
        placeholder="The kitchen's side door, from 7 am to 8 pm"
      ></textarea>
    </label>
    <div class="zone">
      <label for="zone">"Time zone"</label>
      <combobox.SelectField
        id="zone"
        placeholder="Type a nearby city"
        value={edit @draft.zone}
        options={@zones.map(names => names.map(zone_option))}
        saved={about.settings.zone.map(name => zone_option(name))}
        on.search={@search = value}
      />
    </div>
    <p class="muted">
      "Meals are served and gifts arrive by the time there, and at midnight, pledges that haven't come stop counting. The kitchen's date is now {locale.date(about.today, :full)}. Once there are meals, pledges, gifts or counts, changing the zone never takes its date or time back."
    </p>
    <button class="primary">"Save"</button>
  </form>
}
