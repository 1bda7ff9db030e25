// What a client sees, and does, through the page.
import test_tabs { css, open_blank_tab }
import time
import server/scenarios { becomes_true, wait }
import ../share/posting { Posting }
import ./helpers {
  ask_for_papers, hour_of, hours_on, joined, march, nadirs_march, open_practice, open_with_times,
  ready, sign_in_by_form, ticking, unready, until_due,
}
import ./main { play }
import ./times

with scenarios, test_tabs

test "a client pencils in a time, sees what's missing and when it opens, and sees it turn firm" {
  play(() => {
    (admin, ann) = (open_with_times(9, 11).admin, joined("ann"))
    ask_for_papers(admin, "ann", ["Photo ID", "W-2", "1099-B"])
    admin.send(ticking(admin, "ann", "Photo ID"))
    tab = ann.open_tab("/")
    tab.click(css("main a", text: "Choose a time"))
    tab.click("Choose Wed Mar 10, 2027 at 10:00 AM with Admin")
    expect tab.has_text(css("dialog"), "Your papers will be due Sun Mar 7, 2027 at 10:00 AM.")
    tab.click("Pencil in this time")

    expect tab.is_visible("Wednesday, Mar 10, 2027 at 10:00 AM") and tab.is_visible("Penciled in")
    expect tab.is_visible("Opens to others Sun Mar 7, 2027 at 10:00 AM, in 6 days.")
    expect tab.is_visible("Bring in 2 papers to make your time firm.")
    expect tab.texts(css(".papers span")) == ["W-2", "1099-B", "Photo ID"]
    expect tab.texts(css(".papers small")) == ["Missing", "Missing", "Received Mar 1, 2027"]
    expect tab.attribute(css(".track span"), "style") is some(style) and style.contains("33%")
    expect tab.is_visible("60 minutes with Admin") and tab.is_visible("12 Mill Street, 555-0142")

    for paper in ["W-2", "1099-B"] { admin.send(ticking(admin, "ann", paper)) }
    expect becomes_true(5s, () => tab.is_visible("Firm") and tab.is_visible("3 of 3 in"))
  })
}

test "a client with no list reads that there's nothing to do, and that they keep their time" {
  play(() => {
    _ = nadirs_march()
    tab = joined("zed").open_tab("/times")
    tab.click("Choose Thu Mar 11, 2027 at 9:00 AM with nadir")
    tab.click("Pencil in this time")
    expect tab.is_visible("There's nothing to do until your list arrives.")
    expect tab.texts(css(".hold-badge")) == ["Awaiting list"]
    expect tab.is_visible("Papers will be due Sat Mar 6, 2027 at 9:00 AM.")
    expect tab.has_text(css(".outlook"), "Nobody can take this time while you're waiting")
    tab.click("Choose a time")
    expect tab.has_text(css("hgroup"), "and keep it until you choose another.")
  })
}

test "a ready client sees which times are open to them, and takes one" {
  play(() => {
    office = open_with_times(9, 12)
    (ann, bo) = (ready(office.admin, "ann"), unready(office.admin, "bo"))
    office.pencil(bo, 9)
    office.pencil(ann, 11)
    wait(until_due)
    expect bo.open_tab("/")
      .is_visible("Open to others, since papers were due Sun Mar 7, 2027 at 9:00 AM.")

    tab = ann.open_tab("/times")
    expect tab.texts(css(".choice strong")) == ["9:00 AM", "10:00 AM"]
    expect tab.texts(css(".held strong")) == ["9:00 AM"]
    tab.click("Take Wed Mar 10, 2027 at 9:00 AM with Admin")
    expect tab.has_text(css("dialog"), "You'll give up Wed Mar 10, 2027 at 11:00 AM.")
    tab.click("Take this time")
    expect tab.is_visible("Wednesday, Mar 10, 2027 at 9:00 AM") and hour_of(bo) == 10
  })
}

test "each time that's offered shows its length, whether it's free or open" {
  play(() => {
    office = open_with_times(9, 10)
    _ = office.admin.send(Server.times.post(Posting { ..hours_on(10, 10, 12), minutes: 90 }))
    (ann, bo) = (ready(office.admin, "ann"), unready(office.admin, "bo"))
    office.pencil(bo, 9)
    wait(until_due)
    expect ann.open_tab("/times").texts(css(".choice strong + small"))
      == ["60 minutes", "90 minutes"]
  })
}

test "a taker is told if the last tick lands while they're making up their mind" {
  play(() => {
    office = open_with_times(9, 11)
    admin = office.admin
    (ann, bo) = (ready(admin, "ann"), unready(admin, "bo"))
    office.pencil(bo, 9)
    wait(until_due)
    tab = ann.open_tab("/times")
    tab.click("Take Wed Mar 10, 2027 at 9:00 AM with Admin")
    admin.send(ticking(admin, "bo", "W-2"))
    expect becomes_true(5s, () => tab.count(css(".held")) == 0)
    tab.click("Take this time")
    expect tab.has_text(css("body"), "That time isn't open to others now.") and hour_of(bo) == 9
  })
}

test "a time is taken once, whatever the network does" {
  play(() => {
    office = open_with_times(9, 12)
    (ann, bo) = (ready(office.admin, "ann"), unready(office.admin, "bo"))
    office.pencil(bo, 9)
    wait(until_due)
    tab = ann.open_tab("/times")
    tab.click("Take Wed Mar 10, 2027 at 9:00 AM with Admin")
    tab.set_network(each(:lost_request(1), :lost_reply(1), :repeat(5s)))
    tab.click("Take this time")
    wait(45s)
    expect tab.is_visible("Firm") and (hour_of(ann), hour_of(bo)) == (9, 10)
  })
}

test "a client gives up their time, once they've said that they're sure" {
  play(() => {
    (office, ann) = (open_with_times(9, 10), joined("ann"))
    office.pencil(ann, 9)
    tab = ann.open_tab("/times")
    expect tab.has_text(css(".empty"), "No times are free just now.")
    tab.visit("/")
    tab.click("Give it up")
    tab.click("Keep it")
    expect tab.is_visible("Awaiting list")
    tab.click("Give it up")
    tab.click("Give up this time")
    expect tab.is_visible("You have no appointment")
  })
}

test "times are on the office's clock wherever the client is, ten days at a time" {
  play(() => {
    admin = open_practice("America/Los_Angeles")
    _ = admin.send(Server.times.post(Posting { ..hours_on(10, 17, 18), last_day: march(20) }))
    (_, tab) = (joined("ann"), open_blank_tab())
    tab.set_time_zone("Asia/Tokyo")
    tab.visit("/times")
    sign_in_by_form(tab, "ann", "a-password")
    expect tab.texts(css(".days h2"))[0] == "Wednesday, Mar 10, 2027"
    expect tab.texts(css(".choice strong")) == List.filled(10, "5:00 PM")
    tab.click("Show later days")
    expect tab.texts(css(".days h2")).last() == "Saturday, Mar 20, 2027"
  })
}

test "staff start at the book" {
  play(() => { expect open_practice().open_tab("/").address() == "/book" })
}

test "a client whose time has started is shown when it was" {
  play(() => {
    (office, ann) = (open_with_times(9, 10), joined("ann"))
    office.pencil(ann, 9)
    wait(216h)
    expect ann.open_tab("/").is_visible("Your last appointment was Wed Mar 10, 2027 at 9:00 AM")
  })
}

test "a client with papers missing is warned before they choose a time that's open already" {
  play(() => {
    bo = unready(open_with_times(9, 10).admin, "bo")
    wait(until_due)
    tab = bo.open_tab("/times")
    tab.click("Choose Wed Mar 10, 2027 at 9:00 AM with Admin")
    expect tab.has_text(css("dialog"), "Its papers are due already")
  })
}

test "a client sees their four newest updates, and can ask for the rest" {
  play(() => {
    (admin, bo) = (open_practice(), joined("bo"))
    ask_for_papers(admin, "bo", ["W-2", "Photo ID"])
    for number in 1..=4 { ask_for_papers(admin, "bo", ["Receipt {number}"]) }
    tab = bo.open_tab("/")
    expect tab.texts(css(".updates p")) == [6, 5, 4, 3].map(count => "{count} papers are missing")
    tab.click("Show earlier ones")
    expect tab.texts(css(".updates p"))[4..] == ["2 papers are missing"]
  })
}

test "a client who is moved into next year is told which year it is" {
  play(() => {
    office = open_with_times(9, 10)
    day = time.Date.of(2028, 3, 15) else never
    _ = office.admin.send(Server.times.post(Posting {
      ..hours_on(1, 9, 10),
      first_day: day,
      last_day: day,
    }))

    (ann, bo) = (ready(office.admin, "ann"), unready(office.admin, "bo"))
    office.pencil(bo, 9)
    wait(until_due)
    expect ann.open_tab("/times").texts(css(".days h2"))
      == ["Wednesday, Mar 10, 2027", "Wednesday, Mar 15, 2028"]
    office.take_over(ann, 9)
    tab = bo.open_tab("/")
    expect tab.is_visible("Your appointment has moved to Wed Mar 15, 2028 at 9:00 AM")
    expect tab.is_visible("Wednesday, Mar 15, 2028 at 9:00 AM")
  })
}
