// Where an admin sets up the practice.
import editing { Draft }
import locale
import text_search
import widgets/combobox { Option, SelectField }
import widgets/toasts
import ../../src/practice
import ./layout { Field }
import ./shell { Shell }

view PracticeScreen() at "/practice" in Shell {
  live details = await Server.practice.details()
  live zones = await Server.practice.zones()
  var typed = ""
  var device_zone = locale.zone_name() else "UTC"
  var draft =
    Draft.of(@details).preset((edit new) => if @details is none { new.zone.set(@device_zone) })

  <title>"Practice"</title>
  <hgroup>
    <h1>"Practice"</h1>
    <p>"Clients see these details beside their appointment."</p>
  </hgroup>
  <form
    class="card short-form"
    edits={edit @draft}
    key={1}
    on.submit={
      await Server.practice.save(form)
      toasts.show("Saved.", kind: :success)
    }
  >
    <Field label="Name" value={edit @draft.name} required/>
    <Field label="Address and phone" value={edit @draft.contact}/>
    <label>
      "Time zone"
      <SelectField
        value={edit @draft.zone}
        options={@zones
          .filter(zone => text_search.contains(label(zone), @typed))
          .map(zone => as_option(zone))}
        saved={as_option(@details?.zone else @device_zone)}
        on.search={@typed = value}
        required
      />
    </label>
    <p class="muted">"Everyone sees times on the office's clock, wherever they are."</p>
    <footer><button class="primary">"Save"</button></footer>
  </form>
}

fn label(zone: Str) -> Text { zone.replace("_", " ") }
fn as_option(zone: Str) -> Option { Option { value: zone, label: label(zone) } }
