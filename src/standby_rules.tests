// These tests break each rule about standing by on purpose, as rules.tests does the rest.
import ./helpers { in_march }

fn put_in_line(edit db: State, client_id: Str, place: Int, asked_at: Moment = now) {
  db.standbys.put(client_id, Standby { request: in_march(), place, asked_at })
}

// Di is first in line, and Bo is second.
fn sample_line() -> State {
  var db = sample_state()
  put_in_line(edit db, "di", 1, asked_at: now - 48h)
  put_in_line(edit db, "bo", 2, asked_at: now - 48h)
  db
}

test "only a client makes or changes their request, and it goes to the back of the line" {
  rule = "only a client makes or changes their request, and it goes to the back of the line"
  before = sample_line()
  expect broken_rule_from(before, "di", :client, db => put_in_line(edit db, "di", 3)) is none
  (user_id, role, client_id, place, asked_at) = each(
    ("ada", Role.admin, "cy", 3, now),
    ("bo", Role.client, "cy", 3, now),
    ("cy", Role.receptionist, "cy", 3, now),
    ("max", Role.client, "max", 3, now),
    ("cy", Role.client, "cy", 2, now),
    ("di", Role.client, "di", 1, now),
    ("cy", Role.client, "cy", 3, now - 1ms),
  )
  expect broken_rule_from(
    before,
    user_id,
    role,
    db => put_in_line(edit db, client_id, place, asked_at: asked_at),
  ) == rule
}

test "only its client ends a request, unless it has run out or they've gone" {
  rule = "only its client ends a request, unless it has run out or they've gone"
  var before = sample_line()
  put_in_line(edit before, "cy", 3)
  put_in_line(edit before, "ann", 4, asked_at: start_of("yesterday") - 1ms)
  expect broken_rule_from(before, "di", :client, db => db.standbys.remove("di")) is none
  expect broken_rule_from(before, "", :client, db => db.standbys.remove("ann")) is none
  expect broken_rule_from(before, "ada", :admin, db => db.remove_client("cy")) is none
  (user_id, role) = each(("ada", Role.admin), ("bo", Role.client), ("", Role.client))
  expect broken_rule_from(before, user_id, role, db => db.standbys.remove("di")) == rule
}

test "a request ends when its client leaves their time, has had it, or stops being a client" {
  rule = "a request ends when its client leaves their time, has had it, or stops being a client"
  var before = sample_line()
  put_in_line(edit before, "cy", 3)
  put_in_line(edit before, "ann", 4, asked_at: start_of("yesterday") - 1ms)
  expect broken_rule_from(before, "cy", :client, db => book(edit db, "cy", "next week")) is none
  expect broken_rule_from(before, "di", :client, db => book(edit db, "di", "next week")) == rule
  expect broken_rule_from(before, "di", :client, db => db.bookings.remove("di")) == rule
  expect broken_rule_from(before, "ada", :admin, db => db.clients.remove("cy")) == rule
  expect broken_rule_from(before, "ann", :client, db => {
    db.visits.put("yesterday", "ann")
    book(edit db, "ann", "next week")
  }) == rule
}
