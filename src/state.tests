// These tests break each rule in rules.stet on purpose. The mutations never do, so nothing else
// would notice if a rule were weakened or removed.

// Returns the name of the rule that this edit breaks, if any.
fn broken_rule(user_id: Str, role: Role, make_edit: fn(edit State)) -> Text? {
  before = State {}
  var after = copy before, tx = saved_state.fake_tx(user_id, Moment.epoch(), role.rank())
  make_edit(edit after)
  saved_state.run_rules(before, after, edit tx)
  tx.broken_rule.map(rule => "{rule.text()}")
}

test "only staff can set someone else's name" {
  expect broken_rule("ann", :client, db => db.names.put("ann", "Ann")) is none
  expect broken_rule("rita", :receptionist, db => db.names.put("ann", "Ann")) is none
  expect broken_rule("bo", :client, db => db.names.put("ann", "Ann"))
    == "only staff can set someone else's name"
}

test "only an admin can set up the practice" {
  practice = Practice { name: "Reed & Lowe", contact: "", zone: "UTC" }
  expect broken_rule("ada", :admin, db => { db.practice = practice }) is none
  expect broken_rule("max", :accountant, db => { db.practice = practice })
    == "only an admin can set up the practice"
}
