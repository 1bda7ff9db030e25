import test_tabs
import server/scenarios { becomes_true, kill, start, wait }
import ./appointment
import ./desk
import ./helpers {
  ask_for_papers, file_of, headlines, hours_on, joined, open_with_times, ready, ticking, unready,
  until_due,
}
import ./main { play }
import ./times

with scenarios

const due_soon = "Your papers are due Sun Mar 7, 2027 at 10:00 AM"
const grace_ends = "Your time opens to others Tue Mar 9, 2027 at 9:00 AM"
const opened = "Your time on Wed Mar 10, 2027 at 10:00 AM is open to others"

test "a client with papers missing is warned two days ahead, and again when their time opens"
    with test_tabs {
  play(() => {
    office = open_with_times(10, 11)
    bo = unready(office.admin, "bo")
    office.pencil(bo, 10)
    wait(96h)
    expect headlines(bo)[1..] == []
    wait(2h)
    expect headlines(bo)[1..] == [due_soon]

    kill()
    start([])
    wait(46h + 50m)
    tab = bo.open_tab("/")
    expect tab.is_visible("Penciled in")
    expect becomes_true(11m, () => tab.is_visible("Open to others"))
    tab.close()  // An open page would ask for changes all through the wait.
    wait(100h)
    expect headlines(bo)[1..] == [due_soon, opened]
  })
}

test "nobody is reminded who is ready, has no list or has given up their time" {
  play(() => {
    office = open_with_times(9, 12)
    (ann, bo, cy) = (ready(office.admin, "ann"), joined("bo"), unready(office.admin, "cy"))
    office.pencil(ann, 9)
    office.pencil(bo, 10)
    office.pencil(cy, 11)
    cy.send(Server.appointment.give_up(office.time_id(11)))
    wait(until_due)
    expect [ann, bo, cy].map(client => headlines(client).size) == [2, 0, 1]
  })
}

test "a client is warned at once if a new paper, or a tick taken back, will open their time" {
  play(() => {
    (office, bo) = (open_with_times(10, 11), joined("bo"))
    admin = office.admin
    office.pencil(bo, 10)
    wait(until_due)
    ask_for_papers(admin, "bo", ["W-2"])
    admin.send(ticking(admin, "bo", "W-2"))
    admin.send(ticking(admin, "bo", "W-2", is_received: false))
    expect headlines(bo) == [
      "1 paper is missing",
      grace_ends,
      "All of your papers are in",
      "A paper is missing after all",
      grace_ends,
    ]
  })
}

test "a client whom the desk pencils into a time that's open already is told so" {
  play(() => {
    office = open_with_times(10, 11)
    bo = unready(office.admin, "bo")
    wait(until_due)
    office.admin.send(
      Server.desk.pencil_in(office.time_id(10), file_of(office.admin, "bo").client.id)
    )
    expect headlines(bo)[1..] == ["We've booked you for Wed Mar 10, 2027 at 10:00 AM", opened]
  })
}

test "a client who is moved to a time that will soon be open is told so" {
  (day, warning) = each((10, grace_ends), (12, "Your papers are due Tue Mar 9, 2027 at 10:00 AM"))
  play(() => {
    office = open_with_times(9, 10)
    _ = office.admin.send(Server.times.post(hours_on(day, 10, 11)))
    (ann, bo) = (ready(office.admin, "ann"), unready(office.admin, "bo"))
    office.pencil(bo, 9)
    wait(until_due)
    office.take_over(ann, 9)
    expect headlines(bo)[4..] == [warning]
  })
}
