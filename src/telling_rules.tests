// These tests break each rule about notices and reminders on purpose, as state.tests does the rest.

test "a notice is never changed or removed" {
  rule = "a notice is never changed or removed"
  expect broken_rule("bo", :client, db => db.notices.remove(("bo", "a"))) == rule
  expect broken_rule("ada", :admin, db => {
    db.notices.put(("bo", "a"), Notice { at: now, event: :missing_again })
  }) == rule
}

test "only its client marks a notice as seen, and that is never undone" {
  rule = "only its client marks a notice as seen, and that is never undone"
  expect broken_rule("bo", :client, db => db.last_seen.put("bo", "c")) is none
  expect broken_rule("ada", :admin, db => db.last_seen.put("bo", "c")) == rule
  expect broken_rule("bo", :client, db => db.last_seen.put("bo", "a")) == rule
  expect broken_rule("bo", :client, db => db.last_seen.put("bo", "z")) == rule
  expect broken_rule("bo", :client, db => db.last_seen.remove("bo")) == rule
}
