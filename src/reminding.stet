// Reminders for a client whose papers are missing. They only inform: whether a time is open is
// worked out from the clock whenever it's asked, so a reminder that runs late changes nothing.
part of state

const warning_time = 48h

data ReminderIndexes { due: store.Due }

ReminderIndexes is store.Indexes<Text, Moment> {
  fn add_keys(edit self, _client_id: Text, at: Moment) { @due.add(at) }
}

// There's one reminder shortly before the time opens, and another when it does. A last one, as it
// closes, tells nobody anything, but it's a change, and so brings open screens up to date.
fn State.schedule_reminder(edit self, client_id: Str, now: Moment) {
  @reminders.remove(client_id)
  opening = @opening_for(client_id, (@held_by(client_id, now) else return).slot)
  if now < opening.from - warning_time {
    @reminders.put(client_id, opening.from - warning_time)
  } else if now < opening.from {
    @reminders.put(client_id, opening.from)
  } else if now < opening.until {
    @reminders.put(client_id, opening.until)
  }
}

// For a client whose papers are missing, that their time soon opens to others, or that it has.
fn State.warning_for(self, client_id: Str, now: Moment) -> Event? {
  slot = (try @held_by(client_id, now)).slot
  Opening { from: opens_at, until } = @opening_for(client_id, slot)
  if now < opens_at - warning_time { return none }
  match @holding_for(client_id, slot, now).hold {
    :penciled => if opens_at == slot.due_at { :due_soon(opens_at) } else { :grace_ends(opens_at) }
    :open => :opened(slot.starts_at)

    // It could open at once when it has an accountant again, so they still need the warning.
    :withheld if @standing_of(client_id) is :missing and now < opens_at < until =>
      :due_while_withheld(slot.due_at, opens_at)
    else => none
  }
}

pub fn State.remind(edit self, edit tx: Tx, client_id: Str) {
  if @warning_for(client_id, tx.now) is some(event) { @tell(edit tx, client_id, event) }
}

// For times that were withheld, and that others could now take.
fn State.remind_holders(edit self, edit tx: Tx, slot_ids: [Text]) {
  claim @adds_only_warnings(old self, tx.now)
  claim every slot_id in slot_ids { @has_warned_holder(old self, slot_id, tx.now) }

  for done, slot_id in slot_ids {
    invariant @adds_only_warnings(old self, tx.now)
    invariant every i in 0..done { @has_warned_holder(old self, slot_ids[i], tx.now) }

    if @holder_of(slot_id) is some(client_id) { @remind(edit tx, client_id) }
  }
}

pub fn send_reminders() {
  jobs.when_due(
    database,
    db => db.reminders.times(it => it.due),
    (db, tx, client_id) => {
      db.remind(edit tx, client_id)
      db.schedule_reminder(client_id, tx.now)
    },
  )
}

// ## What `remind_holders` does, for its proof

spec fn State.adds_only_warnings(self, earlier: State, now: Moment) -> Bool {
  identical(self, State { ..earlier, notices: @notices }) and every key: (Text, Text) {
    @notices.row(key) == earlier.notices.row(key)
      or (earlier.notices.row(key) is none
        and @notices.row(key) is some(notice)
        and notice.at == now
        and earlier.warning_for(key.0, now) == notice.event)
  }
}

spec fn State.has_warned_holder(self, earlier: State, slot_id: Str, now: Moment) -> Bool {
  every id: Text {
    if earlier.holds(id, slot_id) and earlier.warning_for(id, now) is some(event) {
      @has_told(earlier, id, event)
    }
  }
}
