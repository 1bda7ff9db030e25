// These tests break each rule about notices and reminders on purpose, as rules.tests does the rest.

const told_of_time = "a client is told just what someone else did to their time"
const told_the_truth = "what a notice says is true as it's saved"

test "a client who is moved has to be told" {
  expect broken_rule("ann", :client, db => {
    displace(edit db, "ann", "bo", "next week")
    db.notices.remove(("bo", "new"))
  }) == told_of_time
}

test "a move can't be announced as something else, or with the wrong times" {
  (from, to) = (start_of("tomorrow"), start_of("next week"))
  event = each(
    Event.booked(to),
    :called_off(from),
    :missing_again,
    :moved(from, from),
    :moved(to, to),
    :moved(to, from),
  )
  expect broken_rule("ann", :client, db => {
    displace(edit db, "ann", "bo", "next week")
    tell(edit db, "bo", event)
  }) == told_of_time
}

test "nor can a booking by the desk, or calling one off" {
  expect broken_rule("rita", :receptionist, db => {
    book(edit db, "cy", "next week")
    tell(edit db, "cy", :booked(start_of("next month")))
  }) == told_of_time

  expect broken_rule("rita", :receptionist, db => {
    db.bookings.remove("di")
    db.slots.remove("in two days")
    tell(edit db, "di", :all_in)
  }) == told_of_time
}

test "a client is told when their list grows, becomes complete or stops being complete" {
  (client_id, papers, event) = each<(Text, List<Paper>, Event)>(
    ("cy", [paper("W-2", none), paper("1099", none)], :papers_missing(2)),
    ("di", [paper("W-2", now), paper("1099", none)], :papers_missing(1)),
    ("bo", [paper("W-2", now)], :all_in),
    ("di", [paper("W-2", none)], :missing_again),
    ("di", [], :list_cleared),
  )
  expect broken_rule("max", :accountant, db => give_list(edit db, client_id, papers))
    == "a client is told when their list grows, becomes complete or stops being complete"
  expect broken_rule("max", :accountant, db => {
    give_list(edit db, client_id, papers)
    tell(edit db, client_id, event)
    if papers.any(it => it.received_at is none) { db.start_grace(client_id, now) }
    warn(edit db, client_id)
  }) is none
}

test "one whose list grows is told how many papers are missing in all" {
  event = each(Event.papers_missing(2), :papers_missing(1), :papers_missing(3), :papers_asked(1))
  broken = broken_rule("max", :accountant, db => {
    give_list(edit db, "bo", [paper("W-2", none), paper("1099", none)])
    tell(edit db, "bo", event)
  })

  expect (broken is none) == (event == :papers_missing(2))
}

test "a notice that's true can be saved" {
  (client_id, event) =
    each(("di", Event.all_in), ("bo", :opened(start_of("tomorrow"))), ("ed", :due_soon(now + 1ms)))
  expect broken_rule("", :client, db => tell(edit db, client_id, event)) is none
}

test "a notice that's false can't" {
  (client_id, event) = each(
    ("bo", Event.moved(start_of("tomorrow"), start_of("next week"))),
    ("bo", :booked(start_of("tomorrow"))),
    ("bo", :called_off(start_of("tomorrow"))),
    ("bo", :papers_asked(1)),
    ("bo", :papers_missing(1)),
    ("bo", :all_in),
    ("di", :missing_again),
    ("di", :list_cleared),
    ("ed", :due_soon(now + 1h)),
    ("bo", :due_soon(now - 48h)),
    ("ed", :opened(start_of("not yet due"))),
    ("bo", :opened(start_of("next week"))),
    ("di", :opened(start_of("in two days"))),
    ("ed", :due_while_withheld(now + 1ms, now + 1ms)),
    ("di", :accountant_left("in two days", start_of("in two days"))),
    ("di", :accountant_back("in two days", start_of("in two days"), "Max")),
  )
  expect broken_rule("", :client, db => tell(edit db, client_id, event)) == told_the_truth
  expect broken_rule("", :client, db => {
    db.notices.put(("di", "new"), Notice { at: now - 1h, event: :all_in })
  }) == told_the_truth
}

test "nor can a warning about a time that can't open any more" {
  var before = sample_state()
  before.slots.put("tomorrow", slot_in(12h))
  expect broken_rule_from(before, "", :client, db => tell(edit db, "bo", :opened(now + 12h)))
    == told_the_truth
}

test "nor one that says that a time is open, or is going to be, while its accountant has left" {
  var before = sample_state()
  before.accountants.remove("max")
  set_grace(edit before, "bo", now + 1h)
  (client_id, event, broken) = each<(Text, Event, Text?)>(
    ("ed", :due_soon(now + 1ms), told_the_truth),
    ("ed", :due_while_withheld(now + 1ms, now + 1ms), none),
    ("bo", :grace_ends(now + 1h), told_the_truth),
    ("bo", :due_while_withheld(now - 48h, now + 1h), none),
    ("bo", :due_while_withheld(now + 1h, now + 1h), told_the_truth),
  )
  expect broken_rule_from(before, "", :client, db => tell(edit db, client_id, event)) == broken
  expect broken_rule_from(without_max(), "", :client, db => tell(edit db, "bo", :opened(now + 24h)))
    == told_the_truth
}

test "nor one that leaves out a grace, or makes one up" {
  var before = sample_state()
  set_grace(edit before, "bo", now + 1h)
  set_grace(edit before, "ed", now + 60h + 1ms)  // It runs into the last 12 hours.
  expect broken_rule_from(before, "", :client, db => tell(edit db, "bo", :grace_ends(now + 1h)))
    is none
  (client_id, event) = each(
    ("bo", Event.opened(start_of("tomorrow"))),
    ("bo", :grace_ends(now + 2h)),
    ("ed", :due_soon(now + 1ms)),
    ("ed", :grace_ends(now + 60h + 1ms)),
  )
  expect broken_rule_from(before, "", :client, db => tell(edit db, client_id, event))
    == told_the_truth
  expect broken_rule("", :client, db => tell(edit db, "ed", :grace_ends(now + 1ms)))
    == told_the_truth
}

test "a client who is served can't be told of the wrong time, accountant or old time" {
  (starts, had) = (start_of("too short"), some(start_of("in two days")))
  (event, broken) = each<(Event, Text?)>(
    (:served("too short", starts, "Max", had), none),
    (:served("next week", starts, "Max", had), told_the_truth),
    (:served("too short", starts + 1ms, "Max", had), told_the_truth),
    (:served("too short", starts, "Client bo", had), told_the_truth),
    (:served("too short", starts, "Max", none), told_the_truth),
  )
  expect broken_rule("di", :client, db => {
    book(edit db, "di", "too short")
    tell(edit db, "di", event)
  }) == broken
}

test "a client whose time passes to another accountant is told whom it's now with" {
  rule = "a client whose time passes to another accountant is told whom it's now with"
  starts = start_of("in two days")
  (event, broken) = each<(Event, Text?)>(
    (:taken_on("in two days", starts, "Ada"), none),
    (:taken_on("in two days", starts, "Max"), rule),
    (:taken_on("in two days", starts + 1ms, "Ada"), rule),
    (:taken_on("tomorrow", starts, "Ada"), rule),
    (:all_in, rule),
  )
  expect broken_rule_from(without_max(), "ada", :admin, db => {
    pass(edit db, "in two days", "ada")
    tell(edit db, "di", event)
  }) == broken
}

test "nobody is told so unless it has passed, and is theirs" {
  starts = start_of("in two days")
  expect broken_rule("max", :accountant, db => {
    tell(edit db, "di", :taken_on("in two days", starts, "Max"))
  }) == told_the_truth

  expect broken_rule_from(without_max(), "ada", :admin, db => {
    pass(edit db, "in two days", "ada")
    for id in ["di", "bo"] { tell(edit db, id, :taken_on("in two days", starts, "Ada")) }
  }) == told_the_truth
}

test "a notice is never changed or removed" {
  rule = "a notice is never changed or removed"
  expect broken_rule("bo", :client, db => db.notices.remove(("bo", "a"))) == rule
  expect broken_rule("ada", :admin, db => {
    db.notices.put(("bo", "a"), Notice { at: now, event: :missing_again })
  }) == rule
}

test "only its client marks a notice as seen, and that is never undone" {
  rule = "only its client marks a notice as seen, and that is never undone"
  expect broken_rule("bo", :client, db => db.last_seen.put("bo", "c")) is none
  expect broken_rule("ada", :admin, db => db.last_seen.put("bo", "c")) == rule
  expect broken_rule("bo", :client, db => db.last_seen.put("bo", "a")) == rule
  expect broken_rule("bo", :client, db => db.last_seen.put("bo", "z")) == rule
  expect broken_rule("bo", :client, db => db.last_seen.remove("bo")) == rule
}

test "a reminder is set for each client whose time hasn't yet opened" {
  rule = "a reminder is set for each client whose time hasn't yet opened"
  expect broken_rule("cy", :client, db => db.bookings.put("cy", Booking { slot_id: "next week" }))
    == rule
  expect broken_rule("", :client, db => db.reminders.remove("ed")) == rule
  expect broken_rule("", :client, db => db.reminders.put("ed", now + 2ms)) == rule
  expect broken_rule("cy", :client, db => {
    book(edit db, "cy", "next week")
    db.reminders.put("cy", start_of("next week") - 72h)
  }) == rule
}

test "a client is warned at once if someone else leaves their time open, or about to be" {
  rule = "a client is warned at once if someone else leaves their time open, or about to be"
  expect broken_rule("bo", :client, db => book(edit db, "bo", "in an hour")) is none
  expect broken_rule("di", :client, db => {
    displace(edit db, "di", "bo", "in two days")
    db.notices.remove(("bo", "warning"))
  }) == rule

  expect broken_rule("rita", :receptionist, db => {
    give_list(edit db, "di", [paper("W-2", none)])
    db.start_grace("di", now)
    tell(edit db, "di", :missing_again)
  }) == rule
}

test "or if their time is taken on" {
  is_warned = each(false, true)
  broken = broken_rule_from(without_max(), "ada", :admin, db => {
    pass(edit db, "tomorrow", "ada")
    tell(edit db, "bo", :taken_on("tomorrow", start_of("tomorrow"), "Ada"))
    if is_warned { warn(edit db, "bo") }
  })

  rule = "a client is warned at once if someone else leaves their time open, or about to be"
  expect broken == if is_warned { none } else { some(rule) }
}

// A test's Tx has no accounts, so an earlier rule would refuse this, and it's called by itself.
test "or if their accountant comes back" {
  var before = sample_state()
  before.accountants.remove("max")
  forgotten = each<Text?>(none, "bo", "ed")  // Bo's time is open, and Ed's is about to be.
  var after = copy before
  after.accountants.put("max", ())
  for id in ["bo", "ed"] {
    if id != forgotten { warn(edit after, id) }
  }

  tx = saved_state.fake_tx("ada", now, Role.admin.rank())
  expect warns_at_once(before, after, tx) == (forgotten is none)
}

// These are Max's clients with a time to come. Ann's was yesterday.
const with_max: List<(Text, Text)> = [
  ("bo", "tomorrow"), ("di", "in two days"), ("ed", "not yet due"), ("flo", "in two hours"),
]

test "a client whose accountant leaves is told, and only as they do" {
  forgotten = each<Text?>(none, "bo", "di", "flo")
  broken = broken_rule("ada", :admin, db => {
    db.accountants.remove("max")
    for (id, slot_id) in with_max {
      if id != forgotten {
        tell(edit db, id, :accountant_left(slot_id, start_of(slot_id)))
      }
    }
  })

  expect broken == forgotten.map(_ => "a client whose accountant leaves or comes back is told")
  expect broken_rule_from(without_max(), "ada", :admin, db => {
    tell(edit db, "di", :accountant_left("in two days", start_of("in two days")))
  }) == told_the_truth
}

test "so is one whose accountant comes back" {
  (before, forgotten) = (without_max(), each<Text?>(none, "bo", "di", "flo"))
  var after = copy before
  after.accountants.put("max", ())
  for (id, slot_id) in with_max {
    if id != forgotten {
      tell(edit after, id, :accountant_back(slot_id, start_of(slot_id), "Max"))
    }
  }

  tx = saved_state.fake_tx("ada", now, Role.admin.rank())
  expect tells_of_leaving(before, after, tx) == (forgotten is none)
  expect tells_the_truth(before, after, tx)
}
