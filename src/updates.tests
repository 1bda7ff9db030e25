import calls { Seen }
import test_tabs { css }
import server/scenarios { becomes_true, wait }
import ./appointment
import ./helpers {
  ask_for_papers, file_of, headlines, joined, open_with_times, ready, ticking, unready, until_due,
}
import ./main { play }
import ./papers

with scenarios

test "a moved client is told at once, and the desk can see whether they know" with test_tabs {
  play(() => {
    office = open_with_times(9, 11)
    admin = office.admin
    (ann, bo) = (ready(admin, "annabel"), unready(admin, "bonifacio"))
    office.pencil(bo, 9)
    wait(until_due)
    (tab, desk) =
      (bo.open_tab("/"), admin.open_tab("/clients/{file_of(admin, "bonifacio").client.id}"))
    office.take_over(ann, 9)

    expect becomes_true(5s, () => tab.is_visible("Wednesday, Mar 10, 2027 at 10:00 AM"))
    expect tab.texts(css(".change strong"))
      == ["Your appointment has moved to Wed Mar 10, 2027 at 10:00 AM"]
    expect tab.has_text(
      css(".change"),
      "Wed Mar 10, 2027 at 9:00 AM was open to others, so it went to a client who was ready",
    )
    expect not tab.received_text().contains("annabel")
    expect becomes_true(5s, () => desk.is_visible("Not seen yet"))

    tab.click("Got it")
    expect tab.count(css(".change")) == 0
    expect becomes_true(5s, () => not desk.is_visible("Not seen yet"))
  })
}

test "confirming one move doesn't hide a second, and nobody can confirm another's" {
  play(() => {
    office = open_with_times(9, 12)
    (ann, bo, cy) =
      (ready(office.admin, "ann"), unready(office.admin, "bo"), ready(office.admin, "cy"))
    office.pencil(bo, 9)
    wait(until_due)
    office.take_over(ann, 9)
    news = bo.send(Server.appointment.mine()).updates.filter(it => it.needs_notice)
    first_move = Server.updates.mark_seen(news[0].id)
    wait(24h)
    office.take_over(cy, 10)

    expect ann.send(first_move) fails e and e.kind is :not_found
    bo.send(first_move)
    unseen = bo.send(Server.appointment.mine()).updates.filter(it => it.needs_notice)
    expect unseen.map(it => it.message.headline)
      == ["Your appointment has moved to Wed Mar 10, 2027 at 11:00 AM"]
  })
}

test "a client is told when their list grows, is complete or stops being, but not of every tick" {
  play(() => {
    (admin, ann) = (open_with_times(9, 10).admin, joined("ann"))
    ask_for_papers(admin, "ann", ["W-2", "Photo ID"])
    ask_for_papers(admin, "ann", ["W-2"])
    for paper in ["W-2", "Photo ID", "Photo ID"] { admin.send(ticking(admin, "ann", paper)) }
    admin.send(ticking(admin, "ann", "W-2", is_received: false))
    file = file_of(admin, "ann")
    admin.send(Server.papers.remove(file.papers[0].id, file.client.id))
    ask_for_papers(admin, "ann", ["1099-B"])
    expect headlines(ann) == [
      "2 papers are missing",
      "All of your papers are in",
      "A paper is missing after all",
      "All of your papers are in",
      "1 paper is missing",
    ]
  })
}

test "a client is told when a complete list is emptied, since their time is no longer firm" {
  play(() => {
    admin = open_with_times(9, 10).admin
    clients = [ready(admin, "ann"), ready(admin, "bo"), unready(admin, "cy")]
    [ann, bo, cy] = ["ann", "bo", "cy"].map(name => file_of(admin, name)) else never
    admin.send(Server.papers.remove(ann.papers[0].id, ann.client.id))
    for file in [bo, cy] {
      admin.send(Server.papers.clear(file.client.id, Seen.of(file.papers)))
    }

    cleared = "Your list of papers has been cleared"
    expect clients.map(client => headlines(client).last() == cleared) == [true, true, false]
  })
}

test "word of a move goes once the client has chosen another time, since it's no longer true" {
  play(() => {
    office = open_with_times(9, 12)
    (ann, bo) = (ready(office.admin, "ann"), unready(office.admin, "bo"))
    office.pencil(bo, 9)
    wait(until_due)
    office.take_over(ann, 9)
    office.pencil(bo, 11)
    expect not bo.send(Server.appointment.mine()).updates.any(it => it.needs_notice)
  })
}
