// What each rule in rules.stet about notices and reminders asks of a change.
part of state

// Tests whether this change gives the client a notice of that event.
fn is_told(before: State, after: State, client_id: Str, event: Event) -> Bool {
  claim result == any id: Text {
    after.notices.row((client_id, id))?.event == event
      and before.notices.row((client_id, id)) is none
  }

  theirs = after.notices.all().under(client_id).keys()
  theirs.any(key => not before.notices.has(key) and after.notices.get(key)?.event == event)
}

// What a change does to a client's time, going by the book alone.
fn change_of_time(before: State, after: State, client_id: Str, now: Moment) -> Event? {
  match (before.held_by(client_id, now), after.held_by(client_id, now)) {
    (none, some(given)) => :booked(given.slot.starts_at)
    (some(lost), none) => :called_off(lost.slot.starts_at)
    (some(lost), some(given)) if lost.slot_id != given.slot_id =>
      :moved(from: lost.slot.starts_at, to: given.slot.starts_at)
    else => none
  }
}

fn tells_the_client(before: State, after: State, tx: Tx) -> Bool {
  after.bookings.all_changes(before.bookings, (id, old_booking, new_booking) => {
    id == tx.user_id
      or old_booking?.slot_id == new_booking?.slot_id
      or (change_of_time(before, after, id, tx.now) is some(event)
        and is_told(before, after, id, event))
  })
}

fn tells_of_passing(before: State, after: State) -> Bool {
  all_altered(before, after, (slot_id, _, slot) => {
    client_id = after.holder_of(slot_id) else return true
    event = Event.taken_on(slot_id, slot.starts_at, after.accountant_at(slot_id))
    is_told(before, after, client_id, event)
  })
}

fn tells_of_leaving(before: State, after: State, tx: Tx) -> Bool {
  after.accountants.all_changes(before.accountants, (id, was_there, is_there) => {
    was_there == is_there or after.accountant_times_to_come(id, tx.now).all(slot_id => {
      client_id = after.holder_of(slot_id) else return true
      starts = (after.slots.get(slot_id) else return true).starts_at
      event: Event = if is_there is none {
        :accountant_left(slot_id, starts)
      } else {
        :accountant_back(slot_id, starts, after.accountant_at(slot_id))
      }

      is_told(before, after, client_id, event)
    })
  })
}

fn tells_of_the_list(before: State, after: State) -> Bool {
  after.checklists.all_changes(before.checklists, (id, _, _) => {
    if after.saved_papers(id).size > before.saved_papers(id).size {
      return is_told(before, after, id, :papers_missing(after.missing_count(id)))
    }

    match (before.standing_of(id), after.standing_of(id)) {
      (:missing, :complete) => is_told(before, after, id, :all_in)
      (:complete, :missing) => is_told(before, after, id, :missing_again)
      (:complete, :no_list) => is_told(before, after, id, :list_cleared)
      else => true
    }
  })
}

fn tells_the_truth(before: State, after: State, tx: Tx) -> Bool {
  after.notices.all_changes(before.notices, (key, old_notice, new_notice) => {
    notice = new_notice else return true
    old_notice is not none
      or (notice.at == tx.now and is_true(notice.event, before, after, key.0, tx.now))
  })
}

fn is_true(event: Event, before: State, after: State, client_id: Str, now: Moment) -> Bool {
  match event {
    :moved(_, _) | :booked(_) | :called_off(_) =>
      change_of_time(before, after, client_id, now) == event
    :served(slot_id, starts, accountant, replaces) => after.held_by(client_id, now) is some(held)
      and held.slot_id == slot_id
      and held.slot.starts_at == starts
      and accountant == after.accountant_at(slot_id)
      and replaces == before.held_by(client_id, now)?.slot.starts_at
    :taken_on(slot_id, starts, accountant) => after.held_by(client_id, now) is some(held)
      and held.slot_id == slot_id
      and held.slot.starts_at == starts
      and accountant == after.accountant_at(slot_id)
      and before.slots.get(slot_id) is some(had)
      and had.accountant_id != held.slot.accountant_id
    :accountant_left(slot_id, starts) => after.held_by(client_id, now) is some(held)
      and held.slot_id == slot_id
      and held.slot.starts_at == starts
      and not before.is_withheld(held.slot)
      and after.is_withheld(held.slot)
    :accountant_back(slot_id, starts, accountant) => after.held_by(client_id, now) is some(held)
      and held.slot_id == slot_id
      and held.slot.starts_at == starts
      and accountant == after.accountant_at(slot_id)
      and before.is_withheld(held.slot)
      and not after.is_withheld(held.slot)
    :papers_asked(_) => false
    :papers_missing(count) => count == after.missing_count(client_id)
      and after.saved_papers(client_id).size > before.saved_papers(client_id).size
    :all_in => after.standing_of(client_id) is :complete
    :missing_again => after.standing_of(client_id) is :missing
    :list_cleared => after.standing_of(client_id) is :no_list
    :due_soon(opens_at) | :grace_ends(opens_at) => after.standing_of(client_id) is :missing
      and after.held_by(client_id, now) is some(held)
      and after.opening_for(client_id, held.slot).from == opens_at
      and (opens_at == held.slot.due_at) == (event is :due_soon(_))
      and not after.is_withheld(held.slot)
      and now < opens_at < held.slot.starts_at - 12h
    :due_while_withheld(due, opens_at) => after.standing_of(client_id) is :missing
      and after.held_by(client_id, now) is some(held)
      and held.slot.due_at == due
      and after.opening_for(client_id, held.slot).from == opens_at
      and after.is_withheld(held.slot)
      and now < opens_at < held.slot.starts_at - 12h
    :opened(starts) => after.standing_of(client_id) is :missing
      and after.held_by(client_id, now) is some(held)
      and held.slot.starts_at == starts
      and not after.is_withheld(held.slot)
      and after.opening_for(client_id, held.slot).from <= now < starts - 12h
  }
}

fn keeps_notices(before: State, after: State) -> Bool {
  after.notices.all_old_rows(before.notices, _ => false)
}

fn marks_seen_properly(before: State, after: State, tx: Tx) -> Bool {
  after.last_seen.all_changes(before.last_seen, (id, old_mark, new_mark) => {
    notice_id = new_mark else return false
    id == tx.user_id and after.notices.has((id, notice_id)) and notice_id > (old_mark else "")
  })
}

// This can be broken by booking a client, or by changing their reminder.
fn sets_reminders(before: State, after: State, tx: Tx) -> Bool {
  after.bookings.all_changes(before.bookings, (id, _, _) => after.has_reminder_set(id, tx.now))
    and after.reminders.all_changes(
      before.reminders,
      (id, _, _) => after.has_reminder_set(id, tx.now),
    )
}

fn State.has_reminder_set(self, client_id: Str, now: Moment) -> Bool {
  opens_at = @opening_for(client_id, (@held_by(client_id, now) else return true).slot).from
  next = [opens_at - 48h, opens_at].first_where(at => now < at) else return true
  @reminders.get(client_id) == next
}

// This can be broken by giving a client a time, by leaving them with papers missing, by bringing
// their accountant back, or by taking on their time.
fn warns_at_once(before: State, after: State, tx: Tx) -> Bool {
  warns_of_time = after.bookings.all_changes(before.bookings, (id, _, _) => {
    id == tx.user_id or is_warned_if_at_risk(before, after, id, tx.now)
  })

  warns_of_list = after.checklists.all_changes(before.checklists, (id, _, _) => {
    before.standing_of(id) is :missing or is_warned_if_at_risk(before, after, id, tx.now)
  })

  warns_of_return = after.accountants.all_changes(before.accountants, (id, was_there, is_there) => {
    was_there is not none
      or is_there is none
      or after.accountant_times_to_come(id, tx.now)
        .all(it => warns_holder(before, after, it, tx.now))
  })

  warns_of_passing =
    all_altered(before, after, (id, _, _) => warns_holder(before, after, id, tx.now))
  warns_of_time and warns_of_list and warns_of_return and warns_of_passing
}

fn warns_holder(before: State, after: State, slot_id: Str, now: Moment) -> Bool {
  after.holder_of(slot_id) is not some(id) or is_warned_if_at_risk(before, after, id, now)
}

fn is_warned_if_at_risk(before: State, after: State, client_id: Str, now: Moment) -> Bool {
  slot = (after.held_by(client_id, now) else return true).slot
  opens_at = after.opening_for(client_id, slot).from
  after.standing_of(client_id) is not :missing
    or now < opens_at - 48h
    or slot.starts_at - 12h <= max(now, opens_at)
    or is_told(before, after, client_id, :due_soon(opens_at))
    or is_told(before, after, client_id, :grace_ends(opens_at))
    or is_told(before, after, client_id, :due_while_withheld(slot.due_at, opens_at))
    or is_told(before, after, client_id, :opened(slot.starts_at))
}
