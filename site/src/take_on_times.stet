// The menu from which an accountant takes on the times of someone who has left.
import icons { Icon }
import widgets/dialog
import widgets/menus { Menu, MenuItem }
import widgets/toasts
import ../../src/state { TakenOn }
import ../../src/times { Leaver }

pub view TakeOnTimes() {
  live leavers = Server.times.leavers()

  if @leavers is some(leavers) and not leavers.is_empty() {
    <Menu>
      view label() { <Icon name={icons.user_plus}/>"Take on times" }
      for leaver in leavers {
        <MenuItem on.click={await take_on(leaver)}>
          "{leaver.name} ({leaver.time_count.with_noun("time", "times")})"
        </MenuItem>
      }
    </Menu>
  }
}

fn take_on(take leaver: Leaver) {
  is_sure = await dialog.confirm(
    "Take on {leaver.name}'s times to come?",
    detail: "They all become yours, free and held, apart from any that overlap your own. Each client keeps their time, and is told that it's now with you. The times stay yours even if {leaver.name} comes back.",
    accept: "Take them on",
  )
  if not is_sure { return }
  taken = await Server.times.take_on(leaver.id)
  toasts.show(summary(taken, leaver), kind: :success)
}

fn summary(taken: TakenOn, leaver: Leaver) -> Text {
  got = "You took on {taken.count.with_noun("time", "times")}."
  if taken.overlapping == 0 { return got }
  "{got} {leaver.name} still has {taken.overlapping.with_commas()} that would overlap your own."
}
