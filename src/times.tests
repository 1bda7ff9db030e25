import test_tabs { css }
import tzdata
import server/scenarios { wait }
import ./helpers {
  Cast, entries_on, hour_at, hours_on, invited, joined, march, nadirs_march, open_practice,
  signed_in, wait_until,
}
import ./main { play }

with scenarios

test "an accountant posts a run of times, and sees them in the book" with test_tabs {
  play(() => {
    _ = open_practice()
    tab = invited("max", :accountant).0.open_tab("/book")
    expect tab.is_visible("No times are posted for this week.")
    tab.click("Post times")
    tab.type("First day", "2027-03-09")
    tab.type("Last day", "2027-03-14")
    tab.click("Wed")
    tab.type("From", "09:00")
    tab.type("Until", "11:00")
    tab.type("Minutes each", "45")
    tab.type("Papers are due this many days before", "4")
    tab.click("Post 6 times")

    expect tab.texts(css("h1")) == ["Mar 8 – Mar 14, 2027"]
    expect tab.texts(css(".day:has(.entry) h2")) == ["Tue Mar 9", "Thu Mar 11", "Fri Mar 12"]
    expect tab.texts(css(".entry time"))[..2] == ["9:00 AM", "9:45 AM"]
    tab.click("Post times")
    expect tab.value("Papers are due this many days before") == "4"
  })
}

test "the form suggests the rest of the week's mornings, due as the last time posted was"
    with test_tabs {
  play(() => {
    Cast { office, maxine, nadir, .. } = nadirs_march()
    _ = maxine.send(Server.times.post(Posting { ..hour_at(9, day: 30), lead_days: 12 }))
    wait_until(1, 10, minute: 1)
    tab = nadir.open_tab("/book")
    tab.click("Post times")
    tab.click("Post 15 times")
    expect tab.is_visible("Posted 12 times. Skipped 3 that had passed or overlapped your others.")
    expect office.entry(11, day: 5).time.due.at == time.parse("2027-02-21T11:00:00Z")
  })
}

test "posting skips times that have passed or overlap, but not another accountant's" {
  play(() => {
    (admin, (max, _)) = (open_practice(), invited("max", :accountant))
    expect max.send(Server.times.post(hours_on(1, 8, 12))) == Posted { added: 2, skipped: 2 }
    longer = Posting { ..hours_on(1, 10, 15), minutes: 90 }
    expect max.send(Server.times.post(longer)) == Posted { added: 1, skipped: 2 }
    expect max.send(Server.times.post(hours_on(1, 12, 13))).added == 1
    expect max.send(Server.times.post(longer)) fails e and e.message.contains("overlap")
    expect admin.send(Server.times.post(hours_on(1, 10, 11))).added == 1
    expect entries_on(max, 1).map(it => it.time.starts.time.hour) == [10, 10, 11, 12, 13]
  })
}

test "a plan that makes no sense is refused, with the reason" {
  play(() => {
    plan = hours_on(10, 9, 12)
    expect signed_in("admin").send(Server.times.post(plan)) fails e
      and e.message.contains("set up the practice")

    admin = open_practice()
    far_off = time.Date.of(9999, 12, 31) else never
    next_year = time.Date.of(2028, 3, 1) else never
    mistakes: List<(Posting, Text)> = [
      (Posting { ..plan, last_day: march(9) }, "The last day can't be before the first."),
      (Posting { ..plan, weekdays: [:mon] }, "None of those dates is on a day that you ticked."),
      (hours_on(10, 12, 9), "No appointment of that length fits those hours."),
      (Posting { ..plan, last_day: next_year }, "Post up to 1,000 times at once."),
      (
        Posting { ..plan, first_day: far_off, last_day: far_off },
        "Post up to a year at once, and no more than two years ahead.",
      ),
    ]
    for (mistake, reason) in mistakes {
      expect admin.send(Server.times.post(mistake)) fails e and e.message == reason
    }

    wait(24h)
    expect admin.send(Server.times.post(hours_on(1, 9, 12))) fails e
      and e.message == "Those days have passed."
  })
}

test "neither a client nor a receptionist can post times" {
  play(() => {
    _ = open_practice()
    for other in [joined("ann"), invited("rita", :receptionist).0] {
      expect other.send(Server.times.post(hours_on(10, 9, 12))) fails e and e.kind is :forbidden
    }
  })
}

test "papers are due at the same hour on the office's clock, even if it changes in between" {
  clock = OfficeClock(state.Practice { name: "Reed & Lowe", contact: "", zone: "America/Chicago" })
  [slot] = planned_slots(hours_on(15, 9, 10), clock, "max") else panic("one time fits")
  expect time.format(slot.starts_at) == "2027-03-15T14:00:00.000Z"
  expect time.format(slot.due_at) == "2027-03-12T15:00:00.000Z"
}

test "in every zone, a time opens before it starts, even as the clocks change" {
  (first, last) = (Clock.now(), Clock.now() + 24h * max_days_ahead)
  for name in tzdata.names() {
    clock = OfficeClock(state.Practice { name: "Reed & Lowe", contact: "", zone: name })
    var at = first
    while tzdata.load(name)?.next_change(at) is some(change) and change < last {
      at = change
      day = clock.when(change).date
      plan = Posting {
        ..hours_on(1, 0, 23),
        first_day: day,
        last_day: day.plus_days(1) else never,
        lead_days: 1,
      }

      for slot in planned_slots(plan, clock, "max") {
        expect slot.is_in_order() and 22h <= slot.starts_at - slot.due_at <= 26h
      }
    }
  }
}

test "the longest time is seen by a short one that starts just before it ends" {
  play(() => {
    admin = open_practice()
    _ = admin.send(Server.times.post(Posting { ..hours_on(10, 9, 17), minutes: 480 }))
    short = Posting { ..hours_on(10, 16, 18), minutes: 10 }
    expect admin.send(Server.times.post(short)) == Posted { added: 6, skipped: 6 }
  })
}

test "the time zone can't change while there are times to come" {
  play(() => {
    _ = open_practice().send(Server.times.post(hours_on(1, 10, 11)))
    expect open_practice("Asia/Tokyo") fails e and e.message.contains("times to come")
    wait(2h)
    _ = open_practice("Asia/Tokyo")
  })
}
