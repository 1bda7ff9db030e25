// What each rule in rules.stet asks of a change.
part of state

fn is_at_least(rank: Int, least: Role) -> Bool { rank >= least.rank() }

// ## The practice

fn sets_names_properly(before: State, after: State, tx: Tx) -> Bool {
  is_at_least(tx.role, :receptionist)
    or after.names.all_changes(before.names, (id, _, _) => id == tx.user_id)
}

fn renames_only_the_caller(before: State, after: State, tx: Tx) -> Bool {
  after.names.all_changes(before.names, (id, old_name, new_name) => {
    (some(had), some(name)) = (old_name, new_name) else return true
    name == had or id == tx.user_id
  })
}

fn keeps_names_in_use(before: State, after: State) -> Bool {
  after.names.all_changes(before.names, (id, _, name) => {
    name is not none or not (after.checklists.has(id) or after.is_in_book(id))
  })
}

// Everyone gets a name as they join or are invited, so someone who had none is joining now.
fn lists_clients_properly(before: State, after: State, tx: Tx) -> Bool {
  is_at_least(tx.role, :receptionist)
    or after.clients.all_changes(before.clients, (id, _, email) => {
      id == tx.user_id and email is not none and not before.names.has(id)
    })
}

fn keeps_clients_with_files(before: State, after: State, tx: Tx) -> Bool {
  is_at_least(tx.role, :admin) or after.clients.all_changes(before.clients, (id, _, email) => {
    email is not none or not (before.checklists.has(id) or before.bookings.has(id))
  })
}

fn lists_accountants_properly(before: State, after: State, tx: Tx) -> Bool {
  after.accountants.all_changes(before.accountants, (id, _, row) => {
    (row is not none) == is_working_accountant(tx.members.get(id))
  })
}

fn sets_practice_properly(before: State, after: State, tx: Tx) -> Bool {
  is_at_least(tx.role, :admin) or after.practice == before.practice
}

fn keeps_the_zone(before: State, after: State, tx: Tx) -> Bool {
  if after.practice?.zone != before.practice?.zone {
    return after.slots.all_by(it => it.start).after(tx.now).count() == 0
  }

  after.practice is not none
    or after.slots.all_changes(before.slots, (_, had, slot) => had is not none or slot is none)
}

// ## Times

fn posts_properly(before: State, after: State, tx: Tx) -> Bool {
  after.slots.all_changes(before.slots, (_, old_slot, new_slot) => {
    (none, some(slot)) = (old_slot, new_slot) else return true
    slot.accountant_id == tx.user_id
      and is_at_least(tx.role, :accountant)
      and tx.now < slot.starts_at
  })
}

// Tests each time that's in the book both before and after, and has changed, with its id.
fn all_altered(before: State, after: State, rule: fn(Text, Slot, Slot) -> Bool) -> Bool {
  after.slots.all_changes(before.slots, (id, old_slot, new_slot) => {
    (some(had), some(slot)) = (old_slot, new_slot) else return true
    had == slot or rule(id, had, slot)
  })
}

fn changes_only_accountants(before: State, after: State) -> Bool {
  all_altered(before, after, (id, had, slot) => {
    slot == Slot { ..had, accountant_id: slot.accountant_id }
      and after.holder_of(id) == before.holder_of(id)
  })
}

fn passes_properly(before: State, after: State, tx: Tx) -> Bool {
  all_altered(before, after, (_, had, slot) => {
    before.is_withheld(had)
      and slot.accountant_id == tx.user_id
      and is_at_least(tx.role, :accountant)
  })
}

fn removes_properly(before: State, after: State, tx: Tx) -> Bool {
  after.slots.all_changes(before.slots, (id, _, slot) => {
    slot is not none or (is_at_least(tx.role, :receptionist) and after.holder_of(id) is none)
  })
}

fn keeps_times_in_order(before: State, after: State) -> Bool {
  after.slots.all_new_values(before.slots, it => it, slot => slot.is_in_order())
}

fn keeps_times_apart(before: State, after: State) -> Bool {
  after.slots.all_changes(before.slots, (id, _, new_slot) => {
    slot = new_slot else return true
    after.overlapped_by(slot).all(other_id => other_id == id)
  })
}

// ## Papers

fn files_lists_by_owner(before: State, after: State) -> Bool {
  after.checklists.all_changes(
    before.checklists,
    (id, _, list) => list is not some(saved) or saved.owner == id,
  )
}

fn ticks_properly(before: State, after: State, tx: Tx) -> Bool {
  after.checklists.all_changes(before.checklists, (_, _, _) => is_at_least(tx.role, :receptionist))
}

fn writes_lists_properly(before: State, after: State, tx: Tx) -> Bool {
  after.checklists.all_changes(before.checklists, (id, _, _) => {
    is_at_least(tx.role, :accountant)
      or after.saved_papers(id).map(it => it.name) == before.saved_papers(id).map(it => it.name)
  })
}

// ## Bookings

fn State.is_to_come(self, slot_id: Str, now: Moment) -> Bool {
  @slots.get(slot_id) is some(slot) and now < slot.starts_at
}

fn books_ahead(before: State, after: State, tx: Tx) -> Bool {
  after.bookings.all_new_values(
    before.bookings,
    it => it.slot_id,
    id => after.is_to_come(id, tx.now),
  )
}

fn books_with_an_accountant(before: State, after: State) -> Bool {
  after.bookings.all_new_values(
    before.bookings,
    it => it.slot_id,
    id => after.slots.get(id) is some(slot) and not after.is_withheld(slot),
  )
}

fn keeps_the_past(before: State, after: State, tx: Tx) -> Bool {
  keeps_times = after.slots.all_old_rows(before.slots, slot => tx.now < slot.starts_at)
  keeps_clients = after.bookings.all_changes(before.bookings, (id, old_booking, _) => {
    had = old_booking else return true
    before.is_to_come(had.slot_id, tx.now) or after.visits.get(had.slot_id) == id
  })

  keeps_times and keeps_clients
}

fn records_visits_properly(before: State, after: State, tx: Tx) -> Bool {
  after.visits.all_changes(before.visits, (slot_id, _, visitor) => {
    visitor is some(id)
      and before.bookings.get(id)?.slot_id == slot_id
      and not before.is_to_come(slot_id, tx.now)
  })
}

// A change for someone who already has a time is left to the rules on displacement.
fn books_for_others_properly(before: State, after: State, tx: Tx) -> Bool {
  after.bookings.all_changes(before.bookings, (id, _, _) => {
    id == tx.user_id
      or is_at_least(tx.role, :receptionist)
      or before.held_by(id, tx.now) is not none
  })
}

// This can be broken by booking someone, or by taking them off the list of clients.
fn books_only_clients(before: State, after: State, tx: Tx) -> Bool {
  books_clients = after.bookings.all_changes(before.bookings, (id, _, booking) => {
    booking is none or after.clients.has(id) or before.held_by(id, tx.now) is not none
  })

  keeps_holders = after.clients.all_changes(before.clients, (id, _, email) => {
    email is not none or after.held_by(id, tx.now) is none
  })

  books_clients and keeps_holders
}

// This can be broken by changing a client's booking, or their list.
fn gives_grace_properly(before: State, after: State, tx: Tx) -> Bool {
  after.bookings.all_changes(before.bookings, (id, _, _) => has_right_grace(before, after, id, tx))
    and after.checklists.all_changes(
      before.checklists,
      (id, _, _) => has_right_grace(before, after, id, tx),
    )
}

fn has_right_grace(before: State, after: State, client_id: Str, tx: Tx) -> Bool {
  held = after.held_by(client_id, tx.now) else return true
  grace_until = after.bookings.get(client_id)?.grace_until
  had = before.held_by(client_id, tx.now) else return grace_until is none
  if had.slot_id != held.slot_id {
    return if client_id == tx.user_id { grace_until is none } else { grace_until == tx.now + 24h }
  }

  if before.standing_of(client_id) is not :missing and after.standing_of(client_id) is :missing {
    return grace_until == tx.now + 24h
  }

  grace_until == before.bookings.get(client_id)?.grace_until
}

// ## Displacement

// Tests each client who is displaced, with the time that they lost. That's anyone whose time is
// changed by someone else, while their time is still to come, unless it's called off. Then the time
// has left the book, and they're given no other.
fn all_displaced(before: State, after: State, tx: Tx, rule: fn(Text, Held) -> Bool) -> Bool {
  after.bookings.all_changes(before.bookings, (id, _, booking) => {
    lost = before.held_by(id, tx.now) else return true
    if booking?.slot_id == lost.slot_id { return true }
    is_called_off = not after.slots.has(lost.slot_id) and not after.bookings.has(id)
    id == tx.user_id or is_called_off or rule(id, lost)
  })
}

fn spares_the_ready(before: State, after: State, tx: Tx) -> Bool {
  all_displaced(before, after, tx, (id, _) => {
    before.standing_of(id) is not :complete and after.standing_of(id) is not :complete
  })
}

fn displaces_only_the_late(before: State, after: State, tx: Tx) -> Bool {
  all_displaced(before, after, tx, (id, lost) => {
    before.standing_of(id) is :missing and lost.slot.due_at <= tx.now
  })
}

fn spares_those_in_grace(before: State, after: State, tx: Tx) -> Bool {
  all_displaced(before, after, tx, (id, _) => {
    before.bookings.get(id)?.grace_until is not some(until) or until <= tx.now
  })
}

fn spares_the_last_hours(before: State, after: State, tx: Tx) -> Bool {
  all_displaced(before, after, tx, (_, lost) => tx.now + 12h < lost.slot.starts_at)
}

fn gives_to_the_ready(before: State, after: State, tx: Tx) -> Bool {
  all_displaced(before, after, tx, (_, lost) => {
    before.standing_of(tx.user_id) is :complete
      and after.bookings.get(tx.user_id)?.slot_id == lost.slot_id
  })
}

fn gives_a_later_time(before: State, after: State, tx: Tx) -> Bool {
  all_displaced(before, after, tx, (id, lost) => {
    after.held_by(id, tx.now) is some(held) and held.slot.starts_at > lost.slot.starts_at
  })
}

fn gives_as_long_a_time(before: State, after: State, tx: Tx) -> Bool {
  all_displaced(before, after, tx, (id, lost) => {
    given = (after.held_by(id, tx.now) else return false).slot
    given.ends_at - given.starts_at >= lost.slot.ends_at - lost.slot.starts_at
  })
}

fn gives_the_next_free_time(before: State, after: State, tx: Tx) -> Bool {
  all_displaced(before, after, tx, (id, lost) => {
    held = after.held_by(id, tx.now) else return false
    after.is_full_between(lost.slot, held.slot.starts_at)
  })
}

spec fn State.has_none_free(self, lost: Slot, until: Moment) -> Bool {
  every id: Text {
    if @slots.row(id) is some(slot)
        and slot.could_replace(lost)
        and slot.starts_at < until
        and @has_accountant(slot) {
      @is_held(id)
    }
  }
}

fn State.is_full_between(self, lost: Slot, until: Moment) -> Bool {
  claim result == @has_none_free(lost, until)

  between = @slots.all_by(it => it.start).after(lost.starts_at).before(until).keys()
  prove every id: Text {
    between.has(id) == (@slots.row(id) is some(slot) and lost.starts_at < slot.starts_at < until)
  }

  between.all(id => {
    slot = @slots.get(id) else return true
    @holder_of(id) is not none or @is_withheld(slot) or slot.length() < lost.length()
  })
}

fn keeps_staff_from_moving(before: State, after: State, tx: Tx) -> Bool {
  all_displaced(before, after, tx, (_, _) => not is_at_least(tx.role, :receptionist))
}
