// A day's grace, for a client who is moved or whose papers go missing.
import test_tabs { css }
import server/scenarios { TestClient, checkpoint, kill, start, wait }
import ./helpers {
  Cast, ask_for_papers, headlines, hold_of, hour_at, hour_of, hours_offered, mailed_headlines,
  monday, open_office, thursday, tick_all, ticking, tuesday, wait_until,
}
import ./main { play }
import ./times

with scenarios, test_tabs

const opens_on_tuesday = "Opens to others Tue Mar 2, 2027 at 10:00 AM, tomorrow."
const warning = "Your time opens to others Tue Mar 2, 2027 at 10:00 AM"

// Ann has just taken Bo's 9:00, so he has 10:00, and 11:00 is free.
fn after_a_move() -> Cast {
  cast = open_office([9, 10, 11])
  cast.office.pencil(cast.bo, 9)
  cast.office.take_over(cast.ann, 9)
  cast
}

fn outlook(client: TestClient) -> Text {
  tab = client.open_tab("/")
  shown = tab.texts(css(".outlook strong")).join("")
  tab.close()  // An open page would ask for changes all through a wait.
  shown
}

test "a client who is moved can't be moved again for a day, even after a restart" {
  play(() => {
    Cast { office, ann, bo, .. } = after_a_move()
    expect hour_of(bo) == 10 and outlook(bo) == opens_on_tuesday and headlines(bo).last() == warning
    kill()
    start([])
    wait_until(tuesday, 9, 59)
    expect hours_offered(ann) == [11]
    expect office.take_over(ann, 10) fails e and e.message.contains("isn't open to others")

    // The first move took a moment.
    wait_until(tuesday, 10, 0, 5)
    expect outlook(bo)
      == "Open to others, since your day's grace ended Tue Mar 2, 2027 at 10:00 AM."
    expect headlines(bo).last() == "Your time on Thu Mar 4, 2027 at 10:00 AM is open to others"
    expect hours_offered(ann) == [10, 11]
    office.take_over(ann, 10)
    expect hour_of(bo) == 11
  })
}

test "the book gives that moment too" {
  play(() => {
    tab = after_a_move().admin.open_tab("/book")
    expect tab.texts(css(".entry .hold-badge")) == ["Firm", "Penciled in"]
    tab.click(css(".entry", showing: "bo"))
    expect tab.is_visible("Opens to others Tue Mar 2, 2027 at 10:00 AM.")
    tab.click("Open their file")
    expect tab.is_visible("Opens to others Tue Mar 2, 2027 at 10:00 AM.")
  })
}

test "a grace ends if the client leaves that time, and doesn't come back with them" {
  play(() => {
    Cast { office, bo, .. } = after_a_move()
    office.pencil(bo, 11)
    expect outlook(bo) == "Open to others, since papers were due Sat Feb 27, 2027 at 11:00 AM."
    office.pencil(bo, 10)
    expect hold_of(bo) == :open
  })
}

test "choosing the same time again neither ends a grace nor lengthens it" {
  play(() => {
    Cast { office, bo, .. } = after_a_move()
    wait_until(monday, 15)
    office.pencil(bo, 10)
    office.take_over(bo, 10)
    expect outlook(bo) == opens_on_tuesday
  })
}

test "a tick that's taken back starts a grace, and a second missing paper doesn't lengthen it" {
  play(() => {
    Cast { office, admin, ann, cy, .. } = open_office([9, 10])
    office.pencil(cy, 9)
    since = checkpoint()
    admin.send(ticking(admin, "cy", "W-2", is_received: false))
    expect hours_offered(ann) == [10]
    wait_until(monday, 15)
    expect mailed_headlines(since, "cy") == ["A paper is missing after all", warning]
    ask_for_papers(admin, "cy", ["1099-B"])
    expect outlook(cy) == opens_on_tuesday
    wait_until(monday, 16)
    tick_all(admin, "cy")
    expect hold_of(cy) == :firm

    // Each slip has a grace of its own.
    admin.send(ticking(admin, "cy", "W-2", is_received: false))
    expect outlook(cy) == "Opens to others Tue Mar 2, 2027 at 4:00 PM, tomorrow."
  })
}

test "a time whose papers are due after the grace ends opens as posted" {
  play(() => {
    Cast { office, admin, maxine, cy, .. } = open_office([])
    _ = maxine.send(Server.times.post(hour_at(9, day: 11)))
    office.book(cy, 11)
    admin.send(ticking(admin, "cy", "W-2", is_received: false))
    expect outlook(cy) == "Opens to others Sat Mar 6, 2027 at 9:00 AM, in 5 days."
    wait_until(thursday, 9, 1)
    expect headlines(cy)[2..]
      == ["A paper is missing after all", "Your papers are due Sat Mar 6, 2027 at 9:00 AM"]
  })
}

test "a time whose grace runs into its last 12 hours never opens" {
  hour = each(21, 22)
  play(() => {
    Cast { office, admin, ann, cy, .. } = open_office([9, 10])
    office.pencil(cy, 9)
    wait_until(tuesday, hour)
    admin.send(ticking(admin, "cy", "W-2", is_received: false))
    expect outlook(cy) == "This time can't be taken." and office.holder(9)?.status.hold == :closed
    while hour_of(cy) == 9 {
      expect hours_offered(ann) == [10]
      wait(1h)
    }

    expect headlines(cy)[2..] == ["A paper is missing after all"]
  })
}
