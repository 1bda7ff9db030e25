// Standing by, through the page.
import test_tabs { css }
import server/scenarios { becomes_true, wait }
import ./helpers {
  Cast, clock_time, day_of, hour_at, in_march, joined, nadirs_march, office_with, request_of,
  stand_by, ticking, wait_until,
}
import ./main { play }
import ./people
import ./request { Request }
import ./times

with scenarios, test_tabs

test "a client reads that they'll be moved, asks, sees their request, and then their new time" {
  play(() => {
    Cast { office, nadir, ann, .. } = office_with([18])
    office.book(ann, 18)
    tab = ann.open_tab("/")
    tab.click("Stand by")
    expect tab.has_text(css("form"), "you'll be moved to it without being asked again.")
    tab.type("First date", "2027-03-12")
    tab.type("Last date", "2027-03-05")
    tab.click("Stand by")
    expect tab.has_text(css("form"), "The last date can't be before the first.")

    tab.type("First date", "2027-03-02")
    for day in ["Mon", "Wed", "Sat", "Sun"] { tab.click(day) }
    tab.type("Earliest start", "09:00")
    tab.type("Latest start", "11:30")
    tab.type("Accountant", "nadir")
    tab.click("Stand by")
    expect tab.texts(css(".standby dd"))
      == ["Mar 2, 2027 to Mar 5, 2027", "Tue, Thu, Fri", "9:00 AM to 11:30 AM", "nadir"]
    expect not tab.screen().contains("waiting for your list")

    _ = nadir.send(Server.times.post(hour_at(11)))
    expect becomes_true(1m, () => tab.is_visible("Thursday, Mar 4, 2027 at 11:00 AM"))
    expect tab.is_visible("Firm") and not tab.is_visible("You're standing by")
    tab.reload()
    expect tab.texts(css(".change strong")) == ["Your new time is Thu Mar 4, 2027 at 11:00 AM"]
    expect tab.has_text(
      css(".change"),
      "It's with nadir, and replaces Thu Mar 18, 2027 at 9:00 AM.",
    )
    tab.click("Got it")
    expect tab.count(css(".change")) == 0
  })
}

test "a client sees that their request is waiting for their list, changes it and withdraws it" {
  play(() => {
    Cast { admin, bo, .. } = office_with([])
    tab = bo.open_tab("/times")
    tab.click("Stand by")
    tab.click("Stand by")
    expect tab.texts(css(".standby dd"))
      == ["Mar 1, 2027 to Apr 1, 2027", "Any day", "Any hour", "Any accountant"]
    expect tab.has_text(css(".standby"), "waiting for your list to be complete")
    admin.send(ticking(admin, "bo", "W-2"))
    expect becomes_true(5s, () => not tab.screen().contains("waiting for your list"))

    tab.click("Change request")
    tab.type("Last date", "2027-03-30")
    tab.click("Save request")
    expect request_of(bo) == in_march(first: 1, last: 30)
    tab.click("Withdraw it")
    tab.click("Withdraw my request")
    expect request_of(bo) is none and tab.is_visible("Stand by")
  })
}

test "Sunday ends the week, in a posting, a request and the book" {
  play(() => {
    Cast { office, maxine, ann, bo, .. } = nadirs_march()
    book = maxine.open_tab("/book")
    book.click("Post times")
    book.type("First day", "2027-03-06")
    book.type("Last day", "2027-03-08")
    for day in ["Tue", "Wed", "Thu", "Fri", "Sun"] { book.click(day) }
    book.type("Until", "10:00")
    book.click("Post 2 times")
    expect book.is_visible("Posted 2 times.")
    expect book.texts(css(".day > h2"))[4..] == ["Fri Mar 5", "Sun Mar 7"]

    office.book(ann, 25)
    stand_by(ann, request: Request { ..in_march(), weekdays: [:sun] })
    wait(1m)
    expect day_of(ann) == 7

    stand_by(bo, request: Request { ..in_march(), weekdays: [:sun, :mon] })
    expect bo.open_tab("/").texts(css(".standby dd"))[1] == "Mon, Sun"
  })
}

test "a client whose request names an accountant who has left can ask for any instead" {
  play(() => {
    Cast { admin, nadir_id, ann, .. } = office_with([])
    stand_by(ann, request: Request { ..in_march(), accountant_id: nadir_id })
    admin.send(Server.people.set_disabled(nadir_id, true))
    tab = ann.open_tab("/")
    expect tab.texts(css(".standby dd"))[3] == "An accountant who is no longer available"
    tab.click("Change request")
    tab.click("Save request")
    expect tab.has_text(css("form"), "Please choose another.")
    tab.type("Accountant", "Any accountant")
    tab.click("Save request")
    expect request_of(ann) == in_march()
  })
}

test "a client is warned before they change or give up a time, but not before their first" {
  is_giving_up = each(false, true)
  play(() => {
    (Cast { ann, .. }, warning) = (office_with([11, 18]), "This ends your request to stand by.")
    stand_by(ann, request: in_march(last: 10))
    tab = ann.open_tab("/times")
    tab.click("Choose Thu Mar 11, 2027 at 9:00 AM with maxine")
    expect not tab.screen().contains(warning)
    tab.click("Book this time")
    expect tab.is_visible("You're standing by")

    if is_giving_up {
      tab.click("Give it up")
    } else {
      tab.click("Change time")
      tab.click("Choose Thu Mar 18, 2027 at 9:00 AM with maxine")
    }

    expect tab.has_text(css("dialog"), warning)
    tab.click(if is_giving_up { "Give up this time" } else { "Book this time" })
    expect request_of(ann) is none and not tab.is_visible("You're standing by")
    expect day_of(ann) == if is_giving_up { none } else { some(18) }
  })
}

test "a screen that's left open stops showing a request that has run out" {
  play(() => {
    Cast { cy, .. } = office_with([])
    stand_by(cy, request: in_march(first: 1, last: 1))
    wait(13h + 58m)
    tab = cy.open_tab("/")
    expect tab.texts(css(".standby dd"))[0] == "Mar 1, 2027"
    expect becomes_true(3m, () => not tab.is_visible("You're standing by"))
  })
}

test "staff see the line in order, with each request, and who is being passed over" {
  play(() => {
    Cast { admin, maxine, nadir_id, ann, bo, .. } = office_with([])
    di = joined("di")
    tab = maxine.open_tab("/book")
    tab.click("Standby")
    expect tab.is_visible("Nobody is standing by.")

    stand_by(di, request: in_march(last: 2))
    stand_by(ann, request: Request {
      ..in_march(),
      weekdays: [:fri, :mon],
      latest: clock_time(11),
      accountant_id: nadir_id,
    })

    stand_by(bo)
    expect becomes_true(5s, () => tab.texts(css(".row-link")) == ["1. di", "2. ann", "3. bo"])
    expect tab.texts(css("tbody tr:nth-child(2) > *"))[2..]
      == ["Mar 2, 2027 to Mar 31, 2027", "Mon, Fri", "12:00 AM to 11:00 AM", "nadir"]
    expect tab.texts(css("tbody .badge"))
      == ["Passed over: no list yet", "Waiting for a time", "Passed over: papers missing"]

    wait_until(1, 10, minute: 1)
    admin.send(ticking(admin, "bo", "W-2"))
    wait_until(1, 10, minute: 15, second: 55)
    expect tab.texts(css("tbody .badge"))[2] == "Passed over until 10:16 AM"
    expect becomes_true(10s, () => tab.texts(css("tbody .badge"))[2] == "Waiting for a time")
  })
}
