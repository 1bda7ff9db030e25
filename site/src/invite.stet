// A button that opens the form for inviting someone by mail.
import icons { Icon }
import widgets/dialog
import widgets/toasts
import ../../src/people
import ../../src/roles { Role }
import ./layout { Field }

pub view InviteButton(label: Str, may_give_roles: Bool = false) {
  var is_open = false

  <button class="primary" on.click={@is_open = true}><Icon name={icons.user_plus}/>{label}</button>
  if @is_open {
    <dialog.Dialog aria-label={label} on.close={@is_open = false}>
      <h2>{label}</h2>
      <form
        on.submit={
          await Server.people.invite(form)
          toasts.show("They'll get a link by email, to choose a password.", kind: :success)
          @is_open = false
        }
      >
        <Field label="Their name" name="name" required autocomplete="off"/>
        <Field label="Their email" name="email" type="email" required autocomplete="off"/>
        if may_give_roles {
          <label>
            "Their role"
            <select name="role">
              for role in Role.all { <option value={role}>{role.name}</option> }
            </select>
          </label>
          <p class="muted">"An admin can demote or disable any other admin, including you."</p>
        } else {
          <input type="hidden" name="role" value="client"/>
        }
        <footer>
          <button type="button" on.click={@is_open = false}>"Cancel"</button>
          <button class="primary">"Invite"</button>
        </footer>
      </form>
    </dialog.Dialog>
  }
}
