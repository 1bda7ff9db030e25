// What a client is promised as they choose a time.
import calls { Edit, Seen }
import test_tabs { BrowserTab, css }
import server/scenarios { TestClient, becomes_true, wait }
import ./account { UserName }
import ./appointment
import ./helpers {
  Cast, ask_for_papers, day_of, file_of, hold_of, in_march, nadirs_march, own_time, stand_by,
  tick_all, ticking, wait_until,
}
import ./main { play }
import ./papers
import ./times

with scenarios, test_tabs

fn pressed(client: TestClient, day: Int) -> BrowserTab {
  tab = client.open_tab("/times")
  press(tab, day)
  tab
}

fn press(tab: BrowserTab, day: Int) { tab.click(css(".choice[aria-label*='Mar {day},']")) }
fn confirm(tab: BrowserTab) { tab.click(css("dialog .primary")) }

type ListChange = grows | unticked | cleared

fn change_list(admin: TestClient, name: Str, change: ListChange) {
  file = file_of(admin, name)
  match change {
    :grows => ask_for_papers(admin, name, ["1099-B"])
    :unticked => admin.send(ticking(admin, name, "W-2", is_received: false))
    :cleared => admin.send(Server.papers.clear(file.client.id, Seen.of(file.papers)))
  }
}

test "a client who was promised a firm time is refused if their list is no longer complete" {
  change = each(ListChange.all)
  play(() => {
    Cast { office, admin, ann, .. } = nadirs_march()
    office.book(ann, 25)
    tab = pressed(ann, 4)
    expect tab.has_text(css("dialog"), "it will be firm at once")
    change_list(admin, "ann", change)
    screen = ann.send(Server.appointment.mine())
    confirm(tab)
    expect day_of(ann) == 25 and ann.send(Server.appointment.mine()) == screen
    expect tab.has_text(css("body"), "look again")

    tab.click("Back")
    press(tab, 4)
    expect tab.has_text(css("dialog"), "Its papers are due already")
    tab.click("Pencil in this time")
    expect day_of(ann) == 4
  })
}

test "she keeps the grace that the new paper gave her" {
  play(() => {
    Cast { office, admin, ann, .. } = nadirs_march()
    office.book(ann, 4)
    tab = pressed(ann, 11)
    change_list(admin, "ann", :grows)
    confirm(tab)
    expect day_of(ann) == 4 and hold_of(ann) == :penciled
  })
}

test "so is one who was taking a time, even if it has come free" {
  is_given_up = each(false, true)
  play(() => {
    Cast { office, admin, ann, bo, .. } = nadirs_march()
    office.book(bo, 4)
    tab = pressed(ann, 4)
    change_list(admin, "ann", :grows)
    if is_given_up { bo.send(Server.appointment.give_up(office.time_id(9))) }

    tab.click("Take this time")
    expect day_of(ann) is none and tab.has_text(css("dialog"), "look again")
  })
}

test "one whose last paper comes in meanwhile gets the time, and it's firm" {
  play(() => {
    Cast { admin, bo, .. } = nadirs_march()
    tab = pressed(bo, 11)
    admin.send(ticking(admin, "bo", "W-2"))
    confirm(tab)
    expect day_of(bo) == 11 and hold_of(bo) == :firm
  })
}

test "a client is refused a time that has passed to another accountant, even a namesake" {
  name = each<UserName>("maxine", "nadir")
  play(() => {
    Cast { office, maxine, nadir_id, ann, .. } = nadirs_march()
    tab = pressed(ann, 4)
    expect tab.has_text(css("dialog"), "60 minutes with nadir")
    _ = maxine.send(Server.account.rename(Edit.of("maxine", name)))
    office.set_disabled(nadir_id, true)
    _ = maxine.send(Server.times.take_on(nadir_id))
    confirm(tab)
    expect day_of(ann) is none and tab.has_text(css("body"), "look again")

    tab.click("Back")
    press(tab, 4)
    expect tab.has_text(css("dialog"), "60 minutes with {name}")
    confirm(tab)
    expect day_of(ann) == 4
  })
}

test "but not one whose accountant has only changed their name" {
  play(() => {
    Cast { nadir, ann, .. } = nadirs_march()
    tab = pressed(ann, 4)
    _ = nadir.send(Server.account.rename(Edit.of("nadir", "Nadir Khan")))
    confirm(tab)
    expect day_of(ann) == 4
  })
}

test "a client is refused if the time that they were to give up has started" {
  play(() => {
    Cast { office, ann, .. } = nadirs_march()
    office.book(ann, 4)
    wait_until(4, 8, minute: 59)
    tab = pressed(ann, 11)
    wait(2m)
    confirm(tab)
    expect day_of(ann) is none and tab.has_text(css("dialog"), "has changed")
  })
}

// ## The time that they have

fn expect_to_read(tab: BrowserTab, words: Str) {
  expect becomes_true(5s, () => tab.has_text(css("hgroup"), words))
  expect tab.has_text(css("hgroup"), "keep") == words.contains("keep")
}

test "a client is only told that they keep their time if nothing but they could change it" {
  play(() => {
    Cast { office, nadir_id, ann, bo, .. } = nadirs_march()
    (anns, bos) = (ann.open_tab("/times"), bo.open_tab("/times"))
    office.book(bo, 4)
    expect_to_read(bos, "You have Thu Mar 4, 2027 at 9:00 AM, which is open to others")
    office.book(bo, 11)
    expect_to_read(bos, "opens to others Sat Mar 6, 2027 at 9:00 AM")
    office.book(ann, 18)
    expect_to_read(
      anns,
      "You have Thu Mar 18, 2027 at 9:00 AM, and keep it until you choose another.",
    )
    stand_by(ann, request: in_march(last: 3))
    expect_to_read(anns, "Standby may replace it")

    office.set_disabled(nadir_id, true)
    for tab in [anns, bos] {
      expect_to_read(tab, "its accountant is no longer available")
      expect not tab.has_text(css("hgroup"), "open") and not tab.has_text(css("hgroup"), "Standby")
    }
  })
}

test "nor that it stays theirs, as they withdraw a request" {
  play(() => {
    Cast { office, bo, .. } = nadirs_march()
    office.book(bo, 4)
    stand_by(bo)
    tab = bo.open_tab("/")
    tab.click("Withdraw it")
    expect tab.has_text(css("dialog"), "You'll lose your place in line.")
    expect not tab.has_text(css("dialog"), "stays yours")
  })
}

// ## Whatever happens before they read a promise, or after

type Step =
  | change_list(ListChange)
  | tick_all
  | set_nadir_disabled(Bool)
  | maxine_takes_over
  | bo_books
  | bo_gives_up
  | stand_by
  | time_passes

type Steps = List<Step> where it.size <= 3

// Does this to Ann, or to the times that she's looking at, unless the app refuses it just then.
fn Cast.try_step(self, step: Step, pause: Duration = 24h + 1m) {
  file = file_of(@admin, "ann")
  _ = match step {
    :change_list(change) => {
      if change is :grows or file.papers.any(it => it.name == "W-2") {
        change_list(@admin, "ann", change)
      }

      return
    }
    :tick_all => return tick_all(@admin, "ann")
    :set_nadir_disabled(is_disabled) => return @office.set_disabled(@nadir_id, is_disabled)
    :maxine_takes_over => {
      @office.set_disabled(@nadir_id, true)
      @maxine.post_call(Server.times.take_on(@nadir_id))
    }
    :bo_books => @bo.post_call(@office.penciling(@bo, 9))
    :bo_gives_up => @bo.post_call(Server.appointment.give_up(@office.time_id(9)))
    :stand_by => return stand_by(@ann)
    :time_passes => return wait(pause)
  }
}

test "a booking is just what its client read, and is only refused if something has changed" (
  before: Steps,
  meanwhile: Steps,
) {
  set_time_limit(5m)
  play(() => {
    cast = nadirs_march()
    Cast { ann, .. } = cast
    for step in before { cast.try_step(step) }
    (choices, earlier) =
      (ann.send(Server.appointment.choices()), ann.send(Server.appointment.mine()))
    time = (choices.first() else return).time
    tab = pressed(ann, Int(time.starts.date.day))
    shown = tab.texts(css("hgroup, dialog")).join(" ")

    // A day takes seconds to simulate while a tab is open.
    for step in meanwhile { cast.try_step(step, pause: 1h) }

    // Standby has had its turn by then, so only her confirmation changes her time.
    wait(20m)
    screen = ann.send(Server.appointment.mine())
    is_as_shown = ann.send(Server.appointment.choices()) == choices
      and screen.standing == earlier.standing
      and screen.appointment?.time.id == earlier.appointment?.time.id
    confirm(tab)
    if tab.count(css("dialog")) == 0 {
      booked = ann.send(Server.appointment.mine()).appointment else panic("it went through")
      expect booked.time.id == time.id and shown.contains("minutes with {booked.time.accountant}")
      expect booked.status.hold is :firm or not shown.contains("firm")
    } else {
      expect ann.send(Server.appointment.mine()) == screen and not is_as_shown
    }
  })
}

test "a client who reads that they keep their time does, whoever wants it" (steps: Steps) {
  set_time_limit(5m)
  play(() => {
    cast = nadirs_march()
    Cast { office, ann, cy, .. } = cast
    office.book(ann, 11)
    for step in steps { cast.try_step(step) }
    held = own_time(ann) else never
    tab = ann.open_tab("/times")
    if not tab.has_text(css("hgroup"), "keep it") { return }
    tab.close()
    stand_by(
      cy,
      request: in_march(first: Int(held.starts.date.day), last: Int(held.starts.date.day)),
    )
    wait(held.starts.at - 1m - Clock.now())
    expect own_time(ann) == held and hold_of(ann) != :withheld
  })
}
