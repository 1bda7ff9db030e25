import test_tabs { css }
import server/scenarios { TestClient, wait }
import ./appointment
import ./desk
import ./helpers {
  ask_for_papers, entries_on, file_of, holder_of, hours_on, joined, open_with_times, promise_of,
  ready, unready, until_due,
}
import ./main { play }
import ./people
import ./times

with scenarios

// It's March 8. On March 10 Ann and Di are ready, Bo is late, Cy has no list and three times are
// free. Ed's time is on March 12, and his papers aren't due yet. Flo has no time.
fn busy_week() -> TestClient {
  office = open_with_times(9, 16)
  admin = office.admin
  _ = admin.send(Server.times.post(hours_on(12, 9, 10)))
  office.pencil(ready(admin, "ann"), 10)
  office.pencil(unready(admin, "bo"), 9)
  office.pencil(joined("cy"), 12)
  office.pencil(ready(admin, "di"), 13)
  friday = entries_on(admin, 12)[0]
  unready(admin, "ed").send(Server.appointment.pencil_in(friday.time.id, none, promise_of(friday)))
  ask_for_papers(admin, "ed", ["1099-B"])
  _ = unready(admin, "flo")
  wait(until_due)
  admin
}

test "the book shows who has each time and how surely, and counts them" with test_tabs {
  play(() => {
    tab = busy_week().open_tab("/book")
    expect tab.texts(css(".entry strong")) == ["bo", "ann", "cy", "di", "ed"]
    expect tab.texts(css(".entry .hold-badge"))
      == ["Open to others", "Firm", "Awaiting list", "Firm", "Penciled in"]
    expect tab.texts(css(".entry .count")) == ["0/1", "1/1", "1/1", "0/2"]
    expect tab.texts(css(".tally dt"))
      == ["Firm", "Penciled in", "Open to others", "Can't be taken", "Awaiting list", "Free"]
    expect tab.texts(css(".tally dd")) == ["2", "1", "1", "0", "1", "3"]
    tab.click(css(".entry", showing: "Open to others"))
    expect tab.is_visible("60 minutes with Admin. Papers due Sun Mar 7, 2027 at 9:00 AM.")
    tab.click("Close")
    tab.click("Previous week")
    expect tab.is_visible("No times are posted for this week.")
  })
}

test "the clients are listed by whose papers are due first, and can be filtered" with test_tabs {
  play(() => {
    tab = busy_week().open_tab("/clients")
    expect tab.texts(css(".row-link")) == ["bo", "cy", "ed", "ann", "di", "flo"]
    expect tab.texts(css("td.due"))
      == ["Sun Mar 7, 2027", "Sun Mar 7, 2027", "Tue Mar 9, 2027", "", "", ""]
    expect tab.texts(css("td.starts"))[..3] == [
      "Wed Mar 10, 2027 at 9:00 AM",
      "Wed Mar 10, 2027 at 12:00 PM",
      "Fri Mar 12, 2027 at 9:00 AM",
    ]
    tab.visit("/clients?filter=status:firm")
    expect tab.texts(css(".row-link")) == ["ann", "di"]
    tab.click("di")
    expect tab.is_visible("Wednesday, Mar 10, 2027 at 1:00 PM") and tab.is_visible("Firm")
    expect tab.is_visible("Papers due Sun Mar 7, 2027 at 1:00 PM")
  })
}

test "a past time keeps its client's name after they book again, and isn't counted" with test_tabs {
  play(() => {
    (office, ann) = (open_with_times(8, 12), joined("ann"))
    office.pencil(ann, 8)
    wait(216h)
    office.pencil(ann, 11)
    tab = office.admin.open_tab("/book")
    expect tab.texts(css(".entry strong")) == ["ann", "ann"]
    expect tab.texts(css(".tally dd")) == ["0", "0", "0", "0", "1", "1"]
  })
}

test "it keeps the name of a client who never accepted their invitation, too" {
  play(() => {
    office = open_with_times(8, 12)
    admin = office.admin
    admin.send(Server.people.invite("ann", "ann@example.com", :client))
    ann_id = file_of(admin, "ann").client.id
    admin.send(Server.desk.pencil_in(office.time_id(8), ann_id))
    wait(216h)
    admin.send(Server.desk.pencil_in(office.time_id(11), ann_id))
    admin.send(Server.desk.call_off(office.time_id(11), ann_id))

    withdrawal = admin.post_call(Server.people.withdraw(ann_id))
    expect holder_of(entries_on(admin, 10)[0])?.name == "ann"
    expect withdrawal.contains("Disable their account instead")
  })
}

test "a Saturday has a column only if it has times" with test_tabs {
  play(() => {
    admin = open_with_times(9, 10).admin
    tab = admin.open_tab("/book?day=2027-03-10")
    expect tab.texts(css(".day > h2")).last() == "Fri Mar 12"
    _ = admin.send(Server.times.post(hours_on(13, 9, 10)))
    tab.reload()
    expect tab.texts(css(".day > h2")).last() == "Sat Mar 13"
  })
}
