// The frame around the screens that need an account.
import avatar { Avatar }
import icons { Icon }
import router
import widgets/dialog
import widgets/toasts
import widgets/tooltips
import ../../src/account
import ../../src/practice
import ./layout { Layout }

pub view Shell(children: view()) in Layout {
  live me = await Server.account.me()
  live details = await Server.practice.details()

  // Shows each tick and each booking as it happens, whoever made it.
  task live { await Server.follow_changes() }

  <div class="shell">
    <header>
      <a class="brand" href="/"><Icon name={icons.stamp}/>{@details?.name else "Appointments"}</a>
      <nav>
        if @me.role is :client {
          <a href="/" aria-current={current("")}>
            <Icon name={icons.calendar_check}/>"Your appointment"
          </a>
          <a href="/times" aria-current={current("times")}>
            <Icon name={icons.calendar_days}/>"Choose a time"
          </a>
        } else {
          <a href="/book" aria-current={current("book")}>
            <Icon name={icons.calendar_days}/>"Book"
          </a>
          <a href="/clients" aria-current={current("clients")}>
            <Icon name={icons.folder_open}/>"Clients"
          </a>
          <a href="/line" aria-current={current("line")}>
            <Icon name={icons.list_ordered}/>"Standby"
          </a>
          <a href="/people" aria-current={current("people")}>
            <Icon name={icons.key_round}/>"People"
          </a>
        }
        if @me.duties.has(:run_practice) {
          <a href="/practice" aria-current={current("practice")}>
            <Icon name={icons.building_2}/>"Practice"
          </a>
        }
      </nav>
      <div class="row">
        <a class="account" href="/account" aria-label="Your account">
          <Avatar name={@me.name}/>
          <span class="wide-only">{@me.name}</span>
        </a>
        <button class="ghost small" on.click={Server.sign_out("/")}>"Sign out"</button>
      </div>
    </header>
    <main class="flow">children()</main>
  </div>
  <dialog.ConfirmDialog/>
  <toasts.ToastList/>
  <tooltips.Tooltips/>
}

fn current(section: Str) -> Literal? {
  if (router.segments().first() else "") == section { "page" } else { none }
}
