// The reason that a client is given for being moved.
import test_tabs
import server/scenarios { checkpoint, wait }
import ./appointment
import ./helpers { Cast, ask_for_papers, day_of, nadirs_march, tick_all, wait_until }
import ./main { play }

with scenarios

test "a client whose papers were in when they were due isn't told that they weren't"
    with test_tabs {
  play(() => {
    Cast { office, admin, ann, cy, .. } = nadirs_march()
    office.book(ann, 11)
    wait_until(8, 10)
    ask_for_papers(admin, "ann", ["1099-B"])
    wait_until(9, 11)
    since = checkpoint()
    cy.send(office.taking(cy, 9, day: 11))
    wait(1m)
    expect day_of(ann) == 18

    for words in [ann.open_tab("/").screen(), since.outgoing_calls("MAIL ann@")[0].body] {
      expect words.contains(
        "Papers were still missing while Thu Mar 11, 2027 at 9:00 AM was open to others"
      )
      expect not words.contains("when they were due")
    }
  })
}

// ## However their papers came and went

type Step = tick | untick | ask_for_more | nothing

// One for each day from March 2 to 9, at 10:00.
type Steps = List<Step> where it.size <= 8

fn Cast.take_step(self, step: Step, day: Int) {
  if step is :ask_for_more { ask_for_papers(@admin, "ann", ["Form {day}"]) }
  if step is :tick | :untick { tick_all(@admin, "ann", is_received: step is :tick) }
}

test "the reason for a move is true of what its client's screen showed" (steps: Steps) {
  set_time_limit(5m)
  play(() => {
    cast = nadirs_march()
    Cast { office, ann, cy, .. } = cast
    office.book(ann, 11)
    var was_missing_when_due = false
    for day in 2..=9 {
      wait_until(day, 9)
      if day == 6 {
        was_missing_when_due = ann.send(Server.appointment.mine()).standing is :missing
      }

      wait_until(day, 10)

      // Something is missing by the last day, so that she's always moved.
      cast.take_step(if day == 9 { :untick } else { steps.get(day - 2) else :nothing }, day)
    }

    wait_until(10, 11)
    screen = ann.send(Server.appointment.mine())
    cy.send(office.taking(cy, 9, day: 11))
    move = ann.send(Server.appointment.mine()).updates.first_where(it => it.needs_notice) else never
    meanings: List<(Text, Bool)> = [
      ("missing when they were due", was_missing_when_due),
      (
        "was open to others",
        screen.standing is :missing and screen.appointment?.status.hold == :open,
      ),
    ]
    given = meanings.filter(it => move.message.detail.contains(it.0))
    expect given.size == 1 and given[0].1
  })
}
