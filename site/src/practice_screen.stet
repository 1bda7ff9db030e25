// Where an admin sets up the practice.
import editing { Draft }
import locale
import widgets/toasts
import ../../src/practice
import ./layout { Field }
import ./shell { Shell }

view PracticeScreen() at "/practice" in Shell {
  live details = await Server.practice.details()
  live zones = await Server.practice.zones()
  var device_zone = locale.zone_name() else "UTC"
  var draft =
    Draft.of(@details).preset((edit new) => if @details is none { new.zone.set(@device_zone) })

  <title>"Practice"</title>
  <hgroup>
    <h1>"Practice"</h1>
    <p>"Clients see these details beside their appointment."</p>
  </hgroup>
  <form
    class="card short-form"
    edits={edit @draft}
    key={1}
    on.submit={
      await Server.practice.save(form)
      toasts.show("Saved.", kind: :success)
    }
  >
    <Field label="Name" value={edit @draft.name} required/>
    <Field label="Address and phone" value={edit @draft.contact}/>
    <label>
      "Time zone"
      <select value={edit @draft.zone}>
        for zone in @zones { <option value={zone}>{zone}</option> }
      </select>
    </label>
    <p class="muted">"Everyone sees times on the office's clock, wherever they are."</p>
    <footer><button class="primary">"Save"</button></footer>
  </form>
}
