// These tests break each rule in rules.stet on purpose. The mutations never do, so nothing else
// would notice if a rule were weakened or removed. The rules about notices are broken in
// telling_rules.tests, and those about standing by in standby_rules.tests.

test "only staff can set someone else's name" {
  expect broken_rule("ann", :client, db => db.names.put("ann", "Ann")) is none
  expect broken_rule("rita", :receptionist, db => db.names.put("gus", "Gus")) is none
  expect broken_rule("bo", :client, db => db.names.put("ann", "Ann"))
    == "only staff can set someone else's name"
}

test "once someone has a name, only they change it" {
  (role, name) = (each(Role.receptionist, :admin), each<Name>("Sam Lee", "CLIENT ANN"))
  expect broken_rule("ada", role, db => db.names.put("ann", name))
    == "once someone has a name, only they change it"
}

test "a client keeps their name while they have a list, or any time in the book" {
  var before = sample_state()
  before.names.put("gus", "Gus")
  before.visits.put("last week", "gus")
  before.bookings.remove("bo")
  expect broken_rule_from(before, "ada", :admin, db => db.remove_name("cy")) is none

  // Bo has only a list, Flo only a time to come, and Gus only a visit.
  in_use = each("bo", "flo", "gus")
  expect broken_rule_from(before, "ada", :admin, db => db.remove_name(in_use))
    == "a client keeps their name while they have a list, or any time in the book"
}

test "only staff decide who is a client, apart from someone who is joining" {
  rule = "only staff decide who is a client, apart from someone who is joining"
  expect broken_rule("gus", :client, db => db.add_client("gus", "gus@example.com")) is none
  expect broken_rule("rita", :receptionist, db => db.add_client("gus", "gus@example.com")) is none
  expect broken_rule("bo", :client, db => db.add_client("gus", "gus@example.com")) == rule
  expect broken_rule("bo", :client, db => db.add_client("bo", "ann@example.com")) == rule
  expect broken_rule("max", :client, db => db.add_client("max", "max@example.com")) == rule
  expect broken_rule("cy", :client, db => db.remove_client("cy")) == rule
}

test "only an admin can take a client who has a file off the list of clients" {
  expect broken_rule("rita", :receptionist, db => db.remove_client("cy")) is none
  expect broken_rule("ada", :admin, db => db.remove_client("ann")) is none
  with_file = each("ann", "flo")
  expect broken_rule("max", :accountant, db => db.remove_client(with_file))
    == "only an admin can take a client who has a file off the list of clients"
}

// A test's Tx has no accounts, so nobody here is really an accountant.
test "the list of accountants only changes to agree with their accounts" {
  var before = sample_state()
  before.accountants.put("nadir", ())
  expect broken_rule_from(before, "ada", :admin, db => db.accountants.remove("nadir")) is none
  expect broken_rule("ada", :admin, db => db.accountants.put("bo", ()))
    == "the list of accountants only changes to agree with their accounts"
}

test "only an admin can set up the practice" {
  practice = Practice { name: "Reed & Lowe", contact: "", zone: "UTC" }
  expect broken_rule("ada", :admin, db => { db.practice = practice }) is none
  expect broken_rule("max", :accountant, db => { db.practice = practice })
    == "only an admin can set up the practice"
}

test "the time zone is set before any time is posted, and stays while any is to come" {
  rule = "the time zone is set before any time is posted, and stays while any is to come"
  in_tokyo = Practice { name: "Reed", contact: "", zone: "Asia/Tokyo" }
  expect broken_rule("ada", :admin, db => { db.practice = in_tokyo }) == rule
  expect broken_rule("ada", :admin, db => { db.practice = none }) == rule
  expect broken_rule_from(State {}, "ada", :admin, db => { db.practice = in_tokyo }) is none
  expect broken_rule_from(State {}, "max", :accountant, db => db.slots.put("new", slot_in(1h)))
    == rule
}

test "an accountant posts their own times, ahead" {
  rule = "an accountant posts their own times, ahead"
  expect broken_rule("max", :accountant, db => db.slots.put("new", slot_in(3h))) is none
  expect broken_rule("max", :receptionist, db => db.slots.put("new", slot_in(1h))) == rule
  expect broken_rule("ada", :admin, db => db.slots.put("new", slot_in(1h))) == rule
  expect broken_rule("max", :accountant, db => db.slots.put("new", slot_in(0s))) == rule
}

test "only a time's accountant ever changes, and its client then keeps it" {
  rule = "only a time's accountant ever changes, and its client then keeps it"
  expect broken_rule("max", :accountant, db => db.slots.put("tomorrow", slot_in(25h))) == rule
  expect broken_rule("max", :accountant, db => {
    pass(edit db, "nadir's", "max")
    book(edit db, "cy", "nadir's")
  }) == rule

  good = slot_in(100h)
  expect broken_rule("max", :accountant, db => db.slots.put("nadir's", good)) is none
  bad = each(
    Slot { ..good, due_at: good.due_at + 1ms },
    Slot { ..good, starts_at: good.starts_at + 1ms },
    Slot { ..good, ends_at: good.ends_at + 1ms },
  )
  expect broken_rule("max", :accountant, db => db.slots.put("nadir's", bad)) == rule
}

test "a time only passes from someone who has left, to the accountant who asked" {
  rule = "a time only passes from someone who has left, to the accountant who asked"
  expect broken_rule("ada", :admin, db => pass(edit db, "nadir's", "ada")) is none
  expect broken_rule("ada", :admin, db => pass(edit db, "next week", "ada")) == rule
  expect broken_rule("ada", :admin, db => pass(edit db, "nadir's", "max")) == rule
  expect broken_rule("rita", :receptionist, db => pass(edit db, "nadir's", "rita")) == rule
}

test "nor does one pass once it has started, or if it overlaps one of the taker's own" {
  (wait, rule) = each(
    (0s, "a time that has started stays in the book, with its client"),
    (24h + 59m, "an accountant's times never overlap"),
  )
  var before = sample_state()
  before.slots.put("nadir's", Slot { ..slot_in(wait), accountant_id: "nadir" })
  expect broken_rule_from(before, "max", :accountant, db => pass(edit db, "nadir's", "max")) == rule
}

test "a time's papers are due before it starts, and it isn't too long" {
  good = slot_in(200h)
  longest = Slot { ..good, due_at: good.starts_at - 1ms, ends_at: good.starts_at + 8h }
  expect broken_rule("max", :accountant, db => db.slots.put("new", longest)) is none
  bad = each(
    Slot { ..good, due_at: good.starts_at },
    Slot { ..good, ends_at: good.starts_at },
    Slot { ..longest, ends_at: longest.ends_at + 1ms },
  )
  expect broken_rule("max", :accountant, db => db.slots.put("new", bad))
    == "a time's papers are due before it starts, and it isn't too long"
}

test "an accountant's times never overlap" {
  for touching in [slot_in(23h), slot_in(25h)] {
    expect broken_rule("max", :accountant, db => db.slots.put("new", touching)) is none
  }

  expect broken_rule("ada", :admin, db => {
    db.slots.put("new", Slot { ..slot_in(24h), accountant_id: "ada" })
  }) is none

  bad = each(slot_in(23h + 1ms), slot_in(24h), slot_in(25h - 1ms), Slot {
    ..slot_in(20h),
    ends_at: now + 28h,
  })

  expect broken_rule("max", :accountant, db => db.slots.put("new", bad))
    == "an accountant's times never overlap"
}

// The rules before this one would panic as they read such a list, so it's called by itself.
test "a list is saved under its owner's id" {
  var after = State {}
  after.checklists.put("cy", Private("bo", [paper("W-2", now)]))
  expect not files_lists_by_owner(State {}, after)
}

test "only staff can remove a time, and no client is left holding it" {
  rule = "only staff can remove a time, and no client is left holding it"
  expect broken_rule("rita", :receptionist, db => db.slots.remove("next week")) is none
  expect broken_rule("bo", :client, db => db.slots.remove("next week")) == rule
  expect broken_rule("rita", :receptionist, db => db.slots.remove("tomorrow")) == rule
}

test "only staff can tick a paper off" {
  expect broken_rule("rita", :receptionist, db => {
    give_list(edit db, "bo", [paper("W-2", now)])
    tell(edit db, "bo", :all_in)
  }) is none

  expect broken_rule("bo", :client, db => give_list(edit db, "bo", [paper("W-2", now)]))
    == "only staff can tick a paper off"
}

test "only an accountant decides what's on a list" {
  rule = "only an accountant decides what's on a list"
  expect broken_rule("max", :accountant, db => give_list(edit db, "bo", [])) is none
  expect broken_rule("rita", :receptionist, db => give_list(edit db, "bo", [paper("1099", none)]))
    == rule
  expect broken_rule("rita", :receptionist, db => db.checklists.remove("bo")) == rule
}

test "nobody books a time that has started" {
  rule = "nobody books a time that has started"
  expect broken_rule("cy", :client, db => book(edit db, "cy", "next week")) is none
  slot_id = each("last week", "unknown")
  expect broken_rule("cy", :client, db => book(edit db, "cy", slot_id)) == rule
}

test "nobody newly gets a time whose accountant has left" {
  rule = "nobody newly gets a time whose accountant has left"
  expect broken_rule("cy", :client, db => book(edit db, "cy", "nadir's")) == rule
  expect broken_rule("ann", :client, db => displace(edit db, "ann", "bo", "nadir's")) == rule
}

test "a time that has started stays in the book, with its client" {
  rule = "a time that has started stays in the book, with its client"
  expect broken_rule("ann", :client, db => db.release("ann", now)) is none
  expect broken_rule("ann", :client, db => db.bookings.remove("ann")) == rule
  expect broken_rule("max", :accountant, db => db.slots.remove("last week")) == rule
}

test "a visit is only saved for the client who held that time, and is never removed" {
  rule = "a visit is only saved for the client who held that time, and is never removed"
  expect broken_rule("ada", :admin, db => db.visits.remove("last week")) == rule
  (slot_id, client_id) = each(("last week", "ann"), ("yesterday", "bo"), ("tomorrow", "bo"))
  expect broken_rule("ada", :admin, db => db.visits.put(slot_id, client_id)) == rule
}

test "only staff can book a time for someone else" {
  expect broken_rule("rita", :receptionist, db => {
    book(edit db, "cy", "next week")
    tell(edit db, "cy", :booked(start_of("next week")))
  }) is none

  expect broken_rule("bo", :client, db => book(edit db, "cy", "next week"))
    == "only staff can book a time for someone else"
}

test "only a client has a time to come" {
  rule = "only a client has a time to come"
  expect broken_rule("max", :accountant, db => book(edit db, "max", "next week")) == rule
  expect broken_rule("ada", :admin, db => db.remove_client("bo")) == rule
}

test "a client whose list is complete is never displaced" {
  rule = "a client whose list is complete is never displaced"
  expect broken_rule("ann", :client, db => displace(edit db, "ann", "bo", "next week")) is none
  expect broken_rule("ann", :client, db => displace(edit db, "ann", "di", "next week")) == rule
  expect broken_rule("ada", :admin, db => db.bookings.remove("di")) == rule
}

test "a client is only displaced once their missing papers are due" {
  not_late = each("ed", "flo")
  expect broken_rule("ann", :client, db => displace(edit db, "ann", not_late, "next week"))
    == "a client is only displaced once their missing papers are due"
}

test "nobody is displaced during their grace" {
  (left, broken) =
    each<(Duration, Text?)>((0s, none), (1ms, "nobody is displaced during their grace"))
  var before = sample_state()
  set_grace(edit before, "bo", now + left)
  expect broken_rule_from(before, "ann", :client, db => displace(edit db, "ann", "bo", "next week"))
    == broken
}

const grace_rule = "a client gets a day's grace just when they're moved, or their papers go missing"

test "a client who is moved, or whose papers go missing, gets exactly a day's grace" {
  wrong = each<Moment?>(none, now + 24h - 1ms, now + 24h + 1ms)
  expect broken_rule("ann", :client, db => {
    displace(edit db, "ann", "bo", "next week")
    set_grace(edit db, "bo", wrong)
  }) == grace_rule

  expect broken_rule("rita", :receptionist, db => {
    give_list(edit db, "di", [paper("W-2", none)])
    tell(edit db, "di", :missing_again)
    set_grace(edit db, "di", wrong)
    warn(edit db, "di")
  }) == grace_rule
}

test "nothing else starts a grace, lengthens it or cuts it short" {
  var before = sample_state()
  set_grace(edit before, "bo", now + 1h)
  expect broken_rule_from(before, "bo", :client, db => set_grace(edit db, "bo", none)) == grace_rule
  expect broken_rule_from(before, "max", :accountant, db => {
    give_list(edit db, "bo", [paper("W-2", none), paper("1099", none)])
    tell(edit db, "bo", :papers_missing(2))
    db.start_grace("bo", now)
  }) == grace_rule

  expect broken_rule_from(before, "bo", :client, db => {
    book(edit db, "bo", "next week")
    set_grace(edit db, "bo", now + 1h)
  }) == grace_rule

  expect broken_rule("rita", :receptionist, db => {
    book(edit db, "cy", "next week")
    tell(edit db, "cy", :booked(start_of("next week")))
    db.start_grace("cy", now)
  }) == grace_rule
}

test "nobody is displaced in the last 12 hours before their time" {
  rule = "nobody is displaced in the last 12 hours before their time"
  (wait, broken) = each<(Duration, Text?)>((12h + 1ms, none), (12h, rule), (3h, rule))
  var before = sample_state()
  before.slots.put("tomorrow", slot_in(wait))
  expect broken_rule_from(before, "ann", :client, db => displace(edit db, "ann", "bo", "next week"))
    == broken
}

test "a time is only taken by a client whose list is complete, for themselves" {
  rule = "a time is only taken by a client whose list is complete, for themselves"
  not_ready = each("cy", "ed")
  expect broken_rule(not_ready, :client, db => displace(edit db, not_ready, "bo", "next week"))
    == rule
  expect broken_rule("ann", :client, db => book(edit db, "bo", "next week")) == rule
}

test "a client who is displaced gets a later time" {
  rule = "a client who is displaced gets a later time"
  expect broken_rule("ann", :client, db => displace(edit db, "ann", "bo", "in an hour")) == rule
  expect broken_rule("ann", :client, db => {
    displace(edit db, "ann", "bo", "next week")
    db.bookings.remove("bo")
  }) == rule
}

test "a client who is displaced gets a time that's at least as long" {
  expect broken_rule("ann", :client, db => displace(edit db, "ann", "bo", "too short"))
    == "a client who is displaced gets a time that's at least as long"
}

test "no free time that would do is passed over for a client who is displaced" {
  rule = "no free time that would do is passed over for a client who is displaced"
  expect broken_rule("ann", :client, db => displace(edit db, "ann", "bo", "next month")) == rule

  // Di's own time is the next that's free, once she has left it.
  expect broken_rule("di", :client, db => displace(edit db, "di", "bo", "in two days")) is none
  expect broken_rule("di", :client, db => displace(edit db, "di", "bo", "next week")) == rule
}

test "staff can call an appointment off, but can't move its client" {
  expect broken_rule("rita", :receptionist, db => {
    db.bookings.remove("di")
    db.slots.remove("in two days")
    tell(edit db, "di", :called_off(start_of("in two days")))
  }) is none

  // Ann's list is still complete from when she was a client.
  expect broken_rule("ann", :receptionist, db => displace(edit db, "ann", "bo", "next week"))
    == "staff can call an appointment off, but can't move its client"
}

test "removing a client's time is no way to move them" {
  (client_id, slot_id, rule) = each(
    ("di", "in two days", "a client whose list is complete is never displaced"),
    ("ed", "not yet due", "a client is only displaced once their missing papers are due"),
    ("bo", "tomorrow", "a time is only taken by a client whose list is complete, for themselves"),
  )
  expect broken_rule("ada", :admin, db => {
    db.slots.remove(slot_id)
    book(edit db, client_id, "next week")
    tell(edit db, client_id, :moved(from: start_of(slot_id), to: start_of("next week")))
  }) == rule
}
