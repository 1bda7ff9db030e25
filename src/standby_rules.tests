// These tests break each rule about standing by on purpose, as state.tests does the rest.
import ./standby { in_march }

fn put_in_line(edit db: State, client_id: Str, place: Int, asked_at: Moment = now) {
  db.standbys.put(client_id, Standby { request: in_march(), place, asked_at })
}

// Di is first in line, and Bo is second.
fn sample_line() -> State {
  var db = sample_state()
  put_in_line(edit db, "di", 1, asked_at: now - 48h)
  put_in_line(edit db, "bo", 2, asked_at: now - 48h)
  db
}

test "only a client makes or changes their request, and it goes to the back of the line" {
  rule = "only a client makes or changes their request, and it goes to the back of the line"
  before = sample_line()
  expect broken_rule_from(before, "di", :client, db => put_in_line(edit db, "di", 3)) is none
  (user_id, role, client_id, place, asked_at) = each(
    ("ada", Role.admin, "cy", 3, now),
    ("bo", Role.client, "cy", 3, now),
    ("cy", Role.receptionist, "cy", 3, now),
    ("max", Role.client, "max", 3, now),
    ("cy", Role.client, "cy", 2, now),
    ("di", Role.client, "di", 1, now),
    ("cy", Role.client, "cy", 3, now - 1ms),
  )
  expect broken_rule_from(
    before,
    user_id,
    role,
    db => put_in_line(edit db, client_id, place, asked_at: asked_at),
  ) == rule
}
