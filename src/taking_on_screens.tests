// What taking on a colleague's times looks like, to staff and to clients.
import test_tabs { css }
import server/scenarios { becomes_true }
import ./helpers { Cast, hour_at, invited, nadirs_march, wait_until }
import ./main { play }
import ./people
import ./times

with scenarios, test_tabs

test "an accountant picks who has left, confirms, and is shown how many they got" {
  play(() => {
    Cast { office, maxine, nadir_id, ann, .. } = nadirs_march()
    office.book(ann, 11)
    (book, home) = (maxine.open_tab("/book?day=2027-03-11"), ann.open_tab("/"))
    expect not book.is_visible("Take on times")
    office.set_disabled(nadir_id, true)
    expect becomes_true(
      5s,
      () => book.is_visible("Take on times") and book.count(css(".left")) == 1,
    )
    expect becomes_true(5s, () => home.screen().contains("Please choose another time."))

    book.click("Take on times")
    book.click("nadir (3 times)")
    book.click("Cancel")
    expect office.accountants() == ["nadir", "nadir", "nadir"]
    book.click("Take on times")
    book.click("nadir (3 times)")
    expect book.has_text(css("dialog"), "Take on nadir's times to come?")
    book.click("Take them on")
    expect book.is_visible("You took on 3 times.") and not book.is_visible("Take on times")
    expect book.count(css(".left")) == 0 and book.has_text(css(".entry"), "maxine")

    news = "Your appointment on Thu Mar 11, 2027 at 9:00 AM is now with maxine"
    expect becomes_true(5s, () => home.texts(css(".change strong")) == [news])
    expect home.is_visible("Firm") and home.is_visible("60 minutes with maxine")
    expect not home.screen().contains("choose another")
    home.click("Got it")
    expect home.count(css(".change")) == 0
  })
}

test "the menu has just those who have left with times to come, and isn't for a receptionist" {
  play(() => {
    Cast { office, admin, nadir_id, .. } = nadirs_march()
    (rita, _) = invited("rita", :receptionist)
    for (name, day) in [("zed", 2), ("olga", 30), ("abe", 31)] {
      (colleague, id) = invited(name, :accountant)
      _ = colleague.send(Server.times.post(hour_at(9, day: day)))
      admin.send(Server.people.set_role(id, :client))
    }

    wait_until(4, 9)
    office.set_disabled(nadir_id, true)
    tab = admin.open_tab("/book")
    tab.click("Take on times")
    expect tab.texts(css("[role=menuitem]")) == ["abe (1 time)", "nadir (2 times)", "olga (1 time)"]
    expect not rita.open_tab("/book").is_visible("Take on times")
  })
}

test "it's refused if they come back before it's confirmed" {
  play(() => {
    Cast { office, maxine, nadir_id, .. } = nadirs_march()
    office.set_disabled(nadir_id, true)
    tab = maxine.open_tab("/book")
    tab.click("Take on times")
    tab.click("nadir (3 times)")
    office.set_disabled(nadir_id, false)
    expect becomes_true(5s, () => tab.count(css(".left")) == 0)
    tab.click("Take them on")
    expect tab.screen().contains("have come back, so their times stay theirs.")
    expect office.accountants() == ["nadir", "nadir", "nadir"]
  })
}

test "they're shown how many stayed behind, and can make room for those" {
  play(() => {
    Cast { office, maxine, nadir_id, .. } = nadirs_march()
    _ = maxine.send(Server.times.post(hour_at(9)))
    office.set_disabled(nadir_id, true)
    tab = maxine.open_tab("/book")
    for step in ["Take on times", "nadir (3 times)", "Take them on"] { tab.click(step) }
    expect tab.is_visible("You took on 2 times. nadir still has 1 that would overlap your own.")
    for step in ["Take on times", "nadir (1 time)", "Take them on"] { tab.click(step) }
    expect tab.screen().contains("Each of their times overlaps one of your own.")

    tab.click(css(".entry", showing: "maxine"))
    tab.click("Remove this time")
    for step in ["Take on times", "nadir (1 time)", "Take them on"] { tab.click(step) }
    expect tab.is_visible("You took on 1 time.")
  })
}

test "a new accountant doesn't hide a move that the client hasn't yet seen" {
  play(() => {
    Cast { office, maxine, nadir_id, ann, bo, .. } = nadirs_march()
    office.book(bo, 4)
    office.take_over(ann, 9)
    office.set_disabled(nadir_id, true)
    _ = maxine.send(Server.times.take_on(nadir_id))
    tab = bo.open_tab("/")
    expect tab.texts(css(".change strong")) == [
      "Your appointment has moved to Thu Mar 11, 2027 at 9:00 AM",
      "Your appointment on Thu Mar 11, 2027 at 9:00 AM is now with maxine",
    ]
    tab.click("Got it")
    expect tab.count(css(".change")) == 0
  })
}
