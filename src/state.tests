// A sample State, and ways to edit one with none of the app's checks. These are for the tests of
// this module's parts, which can reach its private tables. Scenes use helpers.tests instead.
import ./checklist { PaperName }

const now = Moment.epoch() + 1_000h

// A time of Max's that starts this long from now, with papers due three days before that.
fn slot_in(wait: Duration) -> Slot {
  Slot {
    accountant_id: "max",
    due_at: now + wait - 72h,
    starts_at: now + wait,
    ends_at: now + wait + 1h,
  }
}

// Ann and Di are ready, Bo and Ed have papers missing, and Cy and Flo have no list. Nadir has left.
fn sample_state() -> State {
  var db = State { practice: Practice { name: "Reed", contact: "", zone: "UTC" } }
  for id in ["ann", "bo", "cy", "di", "ed", "flo"] {
    db.add_client(id, "{id}@example.com")
    db.names.put(id, "Client {id}")
  }

  db.names.put("max", "Max")
  db.accountants.put("max", ())
  db.slots.put("last week", slot_in(-168h))
  db.slots.put("yesterday", slot_in(-24h))
  db.slots.put("tomorrow", slot_in(24h))
  db.slots.put("next week", slot_in(168h))
  db.slots.put("next month", slot_in(720h))
  db.slots.put("in an hour", slot_in(1h))
  db.slots.put("in two hours", slot_in(2h))
  db.slots.put("in two days", slot_in(48h))
  db.slots.put("not yet due", slot_in(72h + 1ms))
  db.slots.put("nadir's", Slot { ..slot_in(100h), accountant_id: "nadir" })
  db.slots.put("too short", Slot { ..slot_in(110h), ends_at: now + 111h - 1ms })
  book(edit db, "ann", "yesterday")
  book(edit db, "di", "in two days")
  book(edit db, "ed", "not yet due")
  book(edit db, "flo", "in two hours")
  give_list(edit db, "di", [paper("W-2", now)])
  give_list(edit db, "ed", [paper("W-2", none)])
  book(edit db, "bo", "tomorrow")
  give_list(edit db, "ann", [paper("W-2", now)])
  give_list(edit db, "bo", [paper("W-2", none)])
  db.visits.put("last week", "bo")
  for id in ["a", "b", "c"] {
    db.notices.put(("bo", id), Notice { at: now - 1h, event: :papers_asked(1) })
  }

  db.last_seen.put("bo", "b")
  db
}

fn book(edit db: State, client_id: Str, slot_id: Str) {
  db.bookings.put(client_id, Booking { slot_id })
  db.schedule_reminder(client_id, now)
}

fn tell(edit db: State, client_id: Str, event: Event) {
  db.notices.put((client_id, "new"), Notice { at: now, event })
}

fn warn(edit db: State, client_id: Str) {
  event = db.warning_for(client_id, now) else return
  db.notices.put((client_id, "warning"), Notice { at: now, event })
}

fn start_of(slot_id: Str) -> Moment {
  sample_state().slots.get(slot_id)?.starts_at else panic("it isn't in the sample")
}

fn paper(name: PaperName, received_at: Moment?) -> Paper { Paper { id: name, name, received_at } }

fn give_list(edit db: State, client_id: Str, take papers: List<Paper>) {
  db.checklists.put(client_id, Private(client_id, papers))
}

fn pass(edit db: State, slot_id: Str, accountant_id: Str) {
  slot = db.slots.get(slot_id) else panic("it isn't in the sample")
  db.slots.put(slot_id, Slot { ..slot, accountant_id })
}

// Moves a client, and gives the time that they had to the taker, with none of take_over's checks.
fn displace(edit db: State, taker_id: Str, client_id: Str, to_slot_id: Str) {
  lost = db.bookings.get(client_id) else panic("they have no time")
  lost_start = db.slots.get(lost.slot_id)?.starts_at else panic("it isn't in the book")
  db.release(taker_id, now)
  book(edit db, client_id, to_slot_id)
  db.start_grace(client_id, now)
  book(edit db, taker_id, lost.slot_id)
  tell(edit db, client_id, :moved(from: lost_start, to: start_of(to_slot_id)))
  warn(edit db, client_id)
}

fn set_grace(edit db: State, client_id: Str, grace_until: Moment?) {
  booking = db.bookings.get(client_id) else panic("they have no time")
  db.bookings.put(client_id, Booking { ..booking, grace_until })
  db.schedule_reminder(client_id, now)
}

// Max has left, so Ada can take on his times.
fn without_max() -> State {
  var db = sample_state()
  db.accountants.remove("max")
  db.accountants.put("ada", ())
  db.names.put("ada", "Ada")
  db
}

// Returns the name of the rule that this edit breaks, if any.
fn broken_rule(user_id: Str, role: Role, make_edit: fn(edit State)) -> Text? {
  broken_rule_from(sample_state(), user_id, role, make_edit)
}

fn broken_rule_from(before: State, user_id: Str, role: Role, make_edit: fn(edit State)) -> Text? {
  var after = copy before, tx = saved_state.fake_tx(user_id, now, role.rank())
  make_edit(edit after)
  saved_state.run_rules(before, after, edit tx)
  tx.broken_rule.map(rule => "{rule.text()}")
}
