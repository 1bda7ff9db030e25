// These tests break each rule in rules.stet on purpose. The mutations never do, so nothing else
// would notice if a rule were weakened or removed.

const now = Moment.epoch() + 1_000h

// A time of Max's that starts this long from now, and opens to others three days before that.
fn slot_in(wait: Duration) -> Slot {
  Slot {
    accountant_id: "max",
    opens_at: now + wait - 72h,
    starts_at: now + wait,
    ends_at: now + wait + 1h,
  }
}

fn sample_state() -> State {
  var db = State {}
  db.slots.put("tomorrow", slot_in(24h))
  db
}

// Returns the name of the rule that this edit breaks, if any.
fn broken_rule(user_id: Str, role: Role, make_edit: fn(edit State)) -> Text? {
  before = sample_state()
  var after = copy before, tx = saved_state.fake_tx(user_id, now, role.rank())
  make_edit(edit after)
  saved_state.run_rules(before, after, edit tx)
  tx.broken_rule.map(rule => "{rule.text()}")
}

test "only staff can set someone else's name" {
  expect broken_rule("ann", :client, db => db.names.put("ann", "Ann")) is none
  expect broken_rule("rita", :receptionist, db => db.names.put("ann", "Ann")) is none
  expect broken_rule("bo", :client, db => db.names.put("ann", "Ann"))
    == "only staff can set someone else's name"
}

test "only an admin can set up the practice" {
  practice = Practice { name: "Reed & Lowe", contact: "", zone: "UTC" }
  expect broken_rule("ada", :admin, db => { db.practice = practice }) is none
  expect broken_rule("max", :accountant, db => { db.practice = practice })
    == "only an admin can set up the practice"
}

test "an accountant posts their own times, ahead, and they never change" {
  rule = "an accountant posts their own times, ahead, and they never change"
  expect broken_rule("max", :accountant, db => db.slots.put("new", slot_in(1h))) is none
  expect broken_rule("max", :receptionist, db => db.slots.put("new", slot_in(1h))) == rule
  expect broken_rule("ada", :admin, db => db.slots.put("new", slot_in(1h))) == rule
  expect broken_rule("max", :accountant, db => db.slots.put("new", slot_in(0s))) == rule
  expect broken_rule("max", :accountant, db => db.slots.put("tomorrow", slot_in(25h))) == rule
}
