// Nobody is moved on their way in.
import test_tabs { css }
import server/scenarios { becomes_true, wait }
import ./desk
import ./helpers {
  Cast, file_of, headlines, hold_of, hour_of, hours_offered, nadirs_march, open_office, thursday,
  wait_until, wednesday,
}
import ./main { play }

with scenarios

test "a time can be taken with a minute to go before its last 12 hours" {
  play(() => {
    Cast { office, ann, bo, .. } = open_office([9, 10])
    office.pencil(bo, 9)
    wait_until(wednesday, 20, 59)
    expect hours_offered(ann) == [9, 10]
    office.take_over(ann, 9)
    expect hour_of(bo) == 10
  })
}

test "after that it can't, though a free time can be booked until it starts" {
  play(() => {
    Cast { office, ann, bo, .. } = open_office([9, 10])
    office.pencil(bo, 9)
    wait_until(wednesday, 21)
    expect hours_offered(ann) == [10] and hold_of(bo) == :closed
    expect office.take_over(ann, 9) fails e and e.message.contains("isn't open to others")
    wait_until(thursday, 8)
    office.pencil(ann, 10)
    expect (hour_of(bo), hour_of(ann)) == (9, 10)
  })
}

test "the client and the desk see until when it's open, and then that it can't be taken"
    with test_tabs {
  play(() => {
    Cast { office, admin, bo, .. } = open_office([9, 10])
    office.pencil(bo, 9)
    wait_until(wednesday, 20, 59)
    (tab, book, told) = (bo.open_tab("/"), admin.open_tab("/book"), headlines(bo))
    file = admin.open_tab("/clients/{file_of(admin, "bo").client.id}")
    book.click(css(".entry", showing: "bo"))
    expect tab.has_text(css(".outlook"), "It's open until Wed Mar 3, 2027 at 9:00 PM")
    for staffs in [copy book, copy file] {
      expect staffs.screen().contains("until Wed Mar 3, 2027 at 9:00 PM.")
    }

    expect becomes_true(70s, () => tab.is_visible("This time can't be taken."))
    wait(2s)
    expect tab.texts(css(".hold-badge")) == ["Can't be taken"]
    expect tab.texts(css(".papers .missing span")) == ["W-2"]
    expect book.texts(css(".entry .hold-badge")) == ["Can't be taken"]
    expect book.texts(css(".entry .count")) == ["0/1"]
    for staffs in [book, file] {
      expect staffs.is_visible("Papers are missing, but it's too late for anyone to take it.")
    }

    expect headlines(bo) == told
  })
}

test "a client who gets a time in its last 12 hours isn't warned that it's open" with test_tabs {
  play(() => {
    Cast { office, admin, bo, .. } = open_office([9, 10])
    wait_until(wednesday, 21)
    tab = bo.open_tab("/times")
    tab.click("Choose Thu Mar 4, 2027 at 9:00 AM with maxine")
    expect tab.has_text(css("dialog"), "nobody can take it from you")
    admin.send(Server.desk.pencil_in(office.time_id(9), file_of(admin, "bo").client.id))
    expect headlines(bo)[1..] == ["We've booked you for Thu Mar 4, 2027 at 9:00 AM"]
  })
}

test "one who chooses such a time reads that nobody can take it, and that they keep it"
    with test_tabs {
  play(() => {
    Cast { bo, .. } = nadirs_march()
    wait_until(wednesday, 21, minute: 1)
    tab = bo.open_tab("/times")
    tab.click("Choose Thu Mar 4, 2027 at 9:00 AM with nadir")
    expect tab.is_visible(
      "It's so soon that nobody can take it from you, even if papers are missing."
    )
    tab.click("Pencil in this time")
    tab.click("Choose a time")
    expect tab.has_text(
      css("hgroup"),
      "You have Thu Mar 4, 2027 at 9:00 AM, and keep it until you choose another.",
    )
  })
}
