import calls { Edit }
import test_tabs { css }
import server/scenarios { TestClient, wait }
import ./account
import ./appointment
import ./clients
import ./helpers {
  Office, entries_on, file_of, headlines, hour_of, hours_offered, hours_on, invited, joined,
  open_practice, open_with_times, ready, unready, until_due,
}
import ./main { play }
import ./times

with scenarios

test "the receptionist pencils in a client who has phoned, and they're told" with test_tabs {
  play(() => {
    (office, ann, bo) = (open_with_times(9, 11), joined("ann"), joined("bo"))
    office.pencil(bo, 9)
    tab = invited("rita", :receptionist).0.open_tab("/book?day=2027-03-10")
    expect not tab.is_visible("Post times")
    tab.click(css(".entry", showing: "Free"))
    tab.type("Client", "example")
    expect tab.texts(css("[role=option]")) == ["ann (ann@example.com)"]
    tab.click("ann (ann@example.com)")
    tab.click("Pencil them in")
    expect tab.texts(css(".entry strong")) == ["bo", "ann"]
    expect headlines(ann) == ["We've booked you for Wed Mar 10, 2027 at 10:00 AM"]
  })
}

test "staff can't move a client, hand their time to another, or book one of themselves" {
  play(() => {
    office = open_with_times(9, 11)
    admin = office.admin
    (bo, _, (_, rita_id)) =
      (unready(admin, "bo"), ready(admin, "ann"), invited("rita", :receptionist))
    office.pencil(bo, 9)
    wait(until_due)
    (ann_id, bo_id) = (file_of(admin, "ann").client.id, file_of(admin, "bo").client.id)
    expect admin.send(Server.desk.pencil_in(office.time_id(10), bo_id)) fails e
      and e.message.contains("already have")
    expect admin.send(Server.desk.pencil_in(office.time_id(9), ann_id)) fails e
      and e.message.contains("just booked")
    expect admin.send(Server.desk.pencil_in(office.time_id(10), rita_id)) fails e
      and e.kind is :not_found
    expect hour_of(bo) == 9
  })
}

test "calling off an appointment takes its time out of the book, and tells the client"
    with test_tabs {
  play(() => {
    office = open_with_times(9, 11)
    (ann, bo) = (ready(office.admin, "ann"), joined("bo"))
    office.pencil(ann, 9)
    gone = office.time_id(9)
    tab = office.admin.open_tab("/book?day=2027-03-10")
    tab.click(css(".entry", showing: "ann"))
    tab.click("Call off…")
    tab.click("Call it off")
    expect tab.texts(css(".entry time")) == ["10:00 AM"] and tab.count(css("dialog")) == 0
    expect hour_of(ann) is none and hours_offered(bo) == [10]
    expect ann.open_tab("/")
      .is_visible("Your appointment on Wed Mar 10, 2027 at 9:00 AM is called off")
    expect bo.send(Server.appointment.pencil_in(gone, none, office.promise())) fails e
      and e.message == "That time is no longer in the book."
  })
}

test "a screen that's behind can't call off, or remove, the time of a client it hasn't shown" {
  play(() => {
    office = open_with_times(9, 12)
    admin = office.admin
    (ann, bo) = (ready(admin, "ann"), unready(admin, "bo"))
    office.pencil(bo, 9)
    wait(until_due)
    calling_off = Server.desk.call_off(office.time_id(9), file_of(admin, "bo").client.id)
    removing = Server.desk.remove_free([office.time_id(11), office.time_id(10)])
    office.take_over(ann, 9)
    expect admin.send(calling_off) fails e and e.message.contains("no longer theirs")
    expect admin.send(removing) fails e and e.message.contains("just booked")
    expect entries_on(admin, 10).size == 3 and (hour_of(ann), hour_of(bo)) == (9, 10)
  })
}

test "a day's free times are removed together, but not a colleague's" with test_tabs {
  play(() => {
    (office, (max, _)) = (open_with_times(9, 12), invited("max", :accountant))
    _ = max.send(Server.times.post(hours_on(10, 14, 15)))
    office.pencil(joined("ann"), 10)
    tab = office.admin.open_tab("/book?day=2027-03-10")
    tab.click(css(".entry", showing: "9:00 AM"))
    tab.click("Remove Admin's 2 free times that day")
    expect tab.texts(css(".entry time")) == ["10:00 AM", "2:00 PM"]
  })
}

test "nor are those of a colleague who has the same name" with test_tabs {
  play(() => {
    (admin, (max, _)) = (open_with_times(9, 11).admin, invited("max", :accountant))
    _ = max.send(Server.account.rename(Edit.of("max", "Admin")))
    _ = max.send(Server.times.post(hours_on(10, 14, 15)))
    tab = admin.open_tab("/book?day=2027-03-10")
    tab.click(css(".entry", showing: "9:00 AM"))
    tab.click(css("button", showing: "free times that day"))
    expect tab.texts(css(".entry time")) == ["2:00 PM"]
  })
}

test "a time that has started can't be called off, removed or filled" {
  play(() => {
    (office, ann) = (open_with_times(8, 10), joined("ann"))
    office.pencil(ann, 8)
    wait(216h)
    ann_id = file_of(office.admin, "ann").client.id
    for call in [
      Server.desk.call_off(office.time_id(8), ann_id),
      Server.desk.remove_free([office.time_id(9)]),
      Server.desk.pencil_in(office.time_id(9), ann_id),
    ] {
      expect office.admin.send(call) fails e and e.message == "That time has already started."
    }
  })
}

// ## Namesakes

type DeskJob = remove_day | pencil_in | call_off | tick

// Max and Mia have three times each. Ann and Bo hold one of each's, and Cy and Di have none.
// Everyone is called Pat. Returns the admin.
fn practice_of_pats() -> TestClient {
  admin = open_practice()
  office = Office { admin, day: 10 }
  var pats = List<(Text, TestClient)>()
  for (name, client_name, hour) in [("max", "ann", 9), ("mia", "bo", 13)] {
    (accountant, client) = (invited(name, :accountant).0, unready(admin, client_name))
    _ = accountant.send(Server.times.post(hours_on(10, hour, hour + 3)))
    office.pencil(client, hour)
    pats.extend([(name, accountant), (client_name, client)])
  }

  for name in ["cy", "di"] { pats.push((name, joined(name))) }
  for (name, pat) in pats { _ = pat.send(Server.account.rename(Edit.of(name, "Pat"))) }
  admin
}

test "what the desk does to one person is done to nobody else of that name" with test_tabs {
  job = each(DeskJob.all)
  (hour, holder, other) = each((9, "ann", "cy"), (13, "bo", "di"))
  play(() => {
    admin = practice_of_pats()
    (hours_before, clients_before) = (hours_in_book(admin), admin.send(Server.clients.list()))
    tab = admin.open_tab("/book?day=2027-03-10")
    card_hour = if job is :remove_day | :pencil_in { hour + 1 } else { hour }
    tab.click(css(".entry", showing: "{card_hour % 12}:00 {if hour < 12 { "AM" } else { "PM" }}"))
    (removed, changed): (List<Int>, List<Text>) = match job {
      :remove_day => {
        tab.click(css("button", showing: "free times that day"))
        ([hour + 1, hour + 2], [])
      }
      :pencil_in => {
        tab.type("Client", "Pat")
        tab.click("Pat ({other}@example.com)")
        tab.click("Pencil them in")
        ([], ["{other}@example.com"])
      }
      :call_off => {
        tab.click("Call off…")
        tab.click("Call it off")
        ([hour], ["{holder}@example.com"])
      }
      :tick => {
        tab.click("Open their file")
        tab.click("W-2")
        ([], ["{holder}@example.com"])
      }
    }

    expect hours_before.filter(it => not hours_in_book(admin).has(it)) == removed
    clients = admin.send(Server.clients.list())
    expect clients.filter(it => not clients_before.has(it)).map(it => it.email) == changed
  })
}

fn hours_in_book(staff: TestClient) -> List<Int> {
  entries_on(staff, 10).map(it => Int(it.time.starts.time.hour))
}
