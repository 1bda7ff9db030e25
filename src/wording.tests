// The words on a client's screen and in their mail.
import test_tabs { css }
import server/scenarios { checkpoint, wait }
import ./appointment
import ./desk
import ./helpers {
  Cast, ask_for_papers, day_of, file_of, nadirs_march, open_with_times, ready, tick_all, unready,
  until_due, wait_until,
}
import ./main { play }

with scenarios

test "an update that an earlier build gave reads as it did" {
  expect message(:papers_asked(1), OfficeClock(none)).headline == "Your accountant needs 1 paper"
}

// ## Dates

// The book spans years, and so do a client's updates and ticks, so a date needs its year. Every
// date in these scenes is in March 2027.
fn expect_whole_dates(text: Str) {
  after_months = text.split_text("Mar ").list()[1..]
  expect not after_months.is_empty()
  for rest in after_months {
    day_size = rest.bytes.skip(0, digits)
    expect rest[day_size..].starts_with(", 2027")
  }
}

const digits = ascii_set("0123456789")

test "every date on a screen or in a mail has its year" with test_tabs {
  play(() => {
    (office, since) = (open_with_times(9, 14), checkpoint())
    admin = office.admin
    (ann, bo) = (ready(admin, "ann"), unready(admin, "bo"))
    (ann_id, bo_id) = (file_of(admin, "ann").client.id, file_of(admin, "bo").client.id)
    admin.send(Server.desk.pencil_in(office.time_id(13), bo_id))
    wait(1m)
    admin.send(Server.desk.call_off(office.time_id(13), bo_id))
    office.pencil(bo, 9)
    expect_whole_dates(bo.open_tab("/").screen())
    wait(until_due)
    office.take_over(ann, 9)

    for client in [ann, bo] {
      tab = client.open_tab("/")
      expect_whole_dates(tab.screen())
      tab.visit("/times")
      tab.click(css(".choice", showing: "11:00 AM"))
      expect_whole_dates(tab.screen())
    }

    for address in ["/clients", "/clients/{ann_id}", "/clients/{bo_id}"] {
      expect_whole_dates(admin.open_tab(address).screen())
    }

    // The days of the staff's week are under a heading that has the year.
    book = admin.open_tab("/book")
    book.click(css(".entry", showing: "bo"))
    expect_whole_dates(book.texts(css("dialog")).join(" "))
    expect_whole_dates(since.outgoing_calls("MAIL bo@").map(mail => mail.body).join(" "))
  })
}

// ## The reason for a move

test "a client whose papers were in when they were due isn't told that they weren't"
    with test_tabs {
  play(() => {
    Cast { office, admin, ann, cy, .. } = nadirs_march()
    office.book(ann, 11)
    wait_until(8, 10)
    ask_for_papers(admin, "ann", ["1099-B"])
    wait_until(9, 11)
    since = checkpoint()
    cy.send(office.taking(cy, 9, day: 11))
    wait(1m)
    expect day_of(ann) == 18

    for words in [ann.open_tab("/").screen(), since.outgoing_calls("MAIL ann@")[0].body] {
      expect words.contains(
        "Papers were still missing while Thu Mar 11, 2027 at 9:00 AM was open to others"
      )
      expect not words.contains("when they were due")
    }
  })
}

type Step = tick | untick | ask_for_more | nothing

// One for each day from March 2 to 9, at 10:00.
type Steps = List<Step> where it.size <= 8

fn Cast.take_step(self, step: Step, day: Int) {
  if step is :ask_for_more { ask_for_papers(@admin, "ann", ["Form {day}"]) }
  if step is :tick | :untick { tick_all(@admin, "ann", is_received: step is :tick) }
}

test "the reason for a move is true of what its client's screen showed" (steps: Steps) {
  set_time_limit(5m)
  play(() => {
    cast = nadirs_march()
    Cast { office, ann, cy, .. } = cast
    office.book(ann, 11)
    var was_missing_when_due = false
    for day in 2..=9 {
      wait_until(day, 9)
      if day == 6 {
        was_missing_when_due = ann.send(Server.appointment.mine()).standing is :missing
      }

      wait_until(day, 10)

      // Something is missing by the last day, so that she's always moved.
      cast.take_step(if day == 9 { :untick } else { steps.get(day - 2) else :nothing }, day)
    }

    wait_until(10, 11)
    screen = ann.send(Server.appointment.mine())
    cy.send(office.taking(cy, 9, day: 11))
    move = ann.send(Server.appointment.mine()).updates.first_where(it => it.needs_notice) else never
    meanings: List<(Text, Bool)> = [
      ("missing when they were due", was_missing_when_due),
      (
        "was open to others",
        screen.standing is :missing and screen.appointment?.status.hold == :open,
      ),
    ]
    given = meanings.filter(it => move.message.detail.contains(it.0))
    expect given.size == 1 and given[0].1
  })
}
