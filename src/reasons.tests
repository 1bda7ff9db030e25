// The reason that a client is given for being moved.
import test_tabs
import server/scenarios { checkpoint, wait }
import ./main { play }
import ./office { Office, nadirs_march, wait_until }
import ./papers { ask_for_papers }
import ./standby_cases { day_of }

with scenarios

test "a client whose papers were in when they were due isn't told that they weren't"
    with test_tabs {
  play(() => {
    office = nadirs_march()
    Office { admin, ann, cy, .. } = office
    office.book(ann, 11)
    wait_until(8, 10)
    ask_for_papers(admin, "ann", ["1099-B"])
    wait_until(9, 11)
    since = checkpoint()
    cy.send(office.taking(cy, 9, day: 11))
    wait(1m)
    expect day_of(ann) == 18

    for words in [ann.open_tab("/").screen(), since.outgoing_calls("MAIL ann@")[0].body] {
      expect words.contains(
        "Papers were still missing while Thu Mar 11, 2027 at 9:00 AM was open to others"
      )
      expect not words.contains("when they were due")
    }
  })
}
