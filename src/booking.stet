// Who holds which time. The table of bookings is private to this module, so every way of changing
// it is here. A client's own changes take their id from `tx`, so nobody can act for another.
part of state

// A client's time to come, if they have one.
pub data Held { slot_id: Text, slot: Slot }

fn State.held_by(self, client_id: Str, now: Moment) -> Held? {
  // The rules and the code both call this and `holder_of`, so only their own claims would notice a
  // mistake in them.
  claim result == @client_time_to_come(client_id, now)

  slot_id = (try @bookings.get(client_id)).slot_id
  slot = try @slots.get(slot_id)
  if now < slot.starts_at { Held { slot_id, slot } } else { none }
}

fn State.holder_of(self, slot_id: Str) -> Text? {
  claim every id: Text { (result == id) == @holds(id, slot_id) }
  claim (result is not none) == @is_held(slot_id)

  @bookings.find(it => it.slot, slot_id).map(found => found.0)
}

// Whether any time in the book is theirs, or was.
fn State.is_in_book(self, client_id: Str) -> Bool {
  claim result
    == (@bookings.row(client_id) is not none or any id: Text { @visits.row(id) == client_id })

  @bookings.has(client_id) or @visits.all().values().any(id => id == client_id)
}

fn State.slot_to_come(self, slot_id: Str, now: Moment) -> Slot {
  slot = @slots.get(slot_id) else fail calls.not_found("That time is no longer in the book.")
  if slot.starts_at <= now { fail calls.invalid("That time has already started.") }
  slot
}

fn State.bookable_slot(self, slot_id: Str, now: Moment) -> Slot {
  slot = @slot_to_come(slot_id, now)
  if @is_withheld(slot) {
    fail calls.invalid("That time's accountant has left. Please choose another.")
  }

  slot
}

// `instead_of` is the time that the client's screen showed as theirs, so that a screen that's out
// of date can't give up one that they haven't seen.
fn State.check_chooser(self, tx: Tx, instead_of: Str?) {
  if tx.role >= Role.receptionist.rank() or not @clients.has(tx.user_id) {
    fail calls.forbidden("Only a client can have an appointment.")
  }

  if @held_by(tx.user_id, tx.now)?.slot_id != instead_of {
    fail calls.invalid(
      "Your appointment has changed since you last looked. Check it, and try again."
    )
  }
}

// What a client read about a time before they confirmed it.
pub data Promise { accountant_id: Text, is_firm: Bool }

fn State.check_promise(self, client_id: Str, slot_id: Str, promise: Promise) {
  claim succeeds
    == ((@slots.row(slot_id) is not some(slot) or slot.accountant_id == promise.accountant_id)
      and (not promise.is_firm or @is_ready(client_id)))

  if @slots.get(slot_id) is some(slot) and slot.accountant_id != promise.accountant_id {
    fail calls.invalid("That time has passed to another accountant. Please go back and look again.")
  }

  if promise.is_firm and @standing_of(client_id) is not :complete {
    fail calls.invalid(
      "Your list is no longer complete, so that time wouldn't be firm. Please go back and look again."
    )
  }
}

// Gives a client a time that nobody holds, in place of the one that they had. If it's theirs
// already, they haven't left it, and keep any grace.
fn State.place(edit self, client_id: Str, slot_id: Str, now: Moment) {
  if @bookings.get(client_id)?.slot_id == slot_id { return }
  @release(client_id, now)
  @bookings.put(client_id, Booking { slot_id })
  @schedule_reminder(client_id, now)
}

const grace_time = 24h

// For a client who has just been moved, or whose list has just gone from no papers missing to some.
pub fn State.start_grace(edit self, client_id: Str, now: Moment) {
  held = @held_by(client_id, now) else return
  @bookings.put(client_id, Booking { slot_id: held.slot_id, grace_until: now + grace_time })
  @schedule_reminder(client_id, now)
}

// A time to come is free again. One that has started stays in the book, as a visit.
fn State.release(edit self, client_id: Str, now: Moment) {
  booking = @bookings.get(client_id) else return
  if @held_by(client_id, now) is none { @visits.put(booking.slot_id, client_id) }

  // Without this booking, nothing would show that their request had run out.
  if @standbys.get(client_id) is some(standby)
      and @has_started_since(client_id, standby.asked_at, now) {
    @standbys.remove(client_id)
  }

  @bookings.remove(client_id)
}

pub fn State.pencil_in(edit self, tx: Tx, slot_id: Str, instead_of: Str?, promise: Promise) {
  @check_promise(tx.user_id, slot_id, promise)
  @check_chooser(tx, instead_of)
  _ = @bookable_slot(slot_id, tx.now)
  if @holder_of(slot_id) is some(holder_id) and holder_id != tx.user_id {
    fail calls.invalid("Someone has just booked that time. Please choose another.")
  }

  @place(tx.user_id, slot_id, tx.now)
  @end_request_if_left(tx.user_id, slot_id, instead_of)
  @mark_all_seen(tx.user_id)
}

pub fn State.give_up(edit self, tx: Tx, slot_id: Str) {
  _ = @slot_to_come(slot_id, tx.now)
  @check_chooser(tx, slot_id)
  @standbys.remove(tx.user_id)
  @release(tx.user_id, tx.now)
  @mark_all_seen(tx.user_id)
}

// ## At the desk

fn State.check_not_held(self, slot_id: Str) {
  if @holder_of(slot_id) is not none { fail calls.invalid("A client has just booked that time.") }
}

pub fn State.pencil_in_for(edit self, staff: Staff, edit tx: Tx, slot_id: Str, client_id: Str) {
  @check_is_client(staff, client_id)
  slot = @bookable_slot(slot_id, tx.now)
  @check_not_held(slot_id)
  if @held_by(client_id, tx.now) is not none {
    fail calls.invalid("They already have a time, and only they can change it.")
  }

  @place(client_id, slot_id, tx.now)
  @tell(edit tx, client_id, :booked(slot.starts_at))
  @remind(edit tx, client_id)
}

// The time leaves the book too, so that calling off can't be used to give it to someone else.
pub fn State.call_off(edit self, _staff: Staff, edit tx: Tx, slot_id: Str, client_id: Str) {
  slot = @slot_to_come(slot_id, tx.now)
  if @holder_of(slot_id) != client_id {
    fail calls.invalid("That time is no longer theirs, so nothing has been called off.")
  }

  @release(client_id, tx.now)
  @slots.remove(slot_id)
  @tell(edit tx, client_id, :called_off(slot.starts_at))
}

pub fn State.remove_free(edit self, _staff: Staff, tx: Tx, slot_ids: [Text]) {
  for slot_id in slot_ids {
    invariant every id: Text {
      @slots.row(id) == (old @slots).row(id)
        or (@slots.row(id) is none
          and (old self).is_to_come(id, tx.now)
          and (old self).holder_of(id) is none)
    }

    _ = @slot_to_come(slot_id, tx.now)
    @check_not_held(slot_id)
    @slots.remove(slot_id)
  }
}
