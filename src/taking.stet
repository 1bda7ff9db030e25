// How a client who is ready takes the time of one who isn't. The test and the move are one change,
// so a tick that's saved a moment earlier is always seen.
part of state

// The client who makes way, and the time that they get instead.
data Move { client_id: Text, to_slot_id: Text }

// Says who would move where if `taker_id` took this time from its holder, or fails with the reason
// that they can't. No reason names the holder.
fn State.plan_move(self, taker_id: Str, holder_id: Str, slot: Slot, now: Moment) -> Move {
  // The rules would all hold if nobody could ever take a time, so this says exactly when they can.
  claim succeeds
    == (@is_ready(taker_id)
      and @hold_on(holder_id, slot, now) is :open
      and @has_room_for(slot, taker_id))

  claim if succeeds {
    result.client_id == holder_id and @next_free(slot, taker_id) == result.to_slot_id
  }

  if @standing_of(taker_id) is not :complete {
    fail calls.forbidden("You can only take someone's time once all of your own papers are in.")
  }

  if @holding_for(holder_id, slot, now).hold is not :open {
    fail calls.invalid("That time isn't open to others now. Please choose another.")
  }

  to_slot_id = @next_free(slot, taker_id) else fail calls.invalid(
    "That time can't be taken, since there's no later one that's long enough for its client."
  )
  Move { client_id: holder_id, to_slot_id }
}

pub fn State.take_over(edit self, edit tx: Tx, slot_id: Str, instead_of: Str?, promise: Promise) {
  @check_promise(tx.user_id, slot_id, promise)
  @book_or_displace(edit tx, slot_id, instead_of)
  @end_request_if_left(tx.user_id, slot_id, instead_of)
  @mark_all_seen(tx.user_id)
}

// Gives the caller this time, by hand or by standby. If another client holds it, they're moved.
fn State.book_or_displace(edit self, edit tx: Tx, slot_id: Str, instead_of: Str?) {
  claim if succeeds { @bookings.row(tx.user_id)?.slot_id == slot_id }

  // The taker has no grace, unless the time was theirs already.
  claim if succeeds {
    @bookings.row(tx.user_id)?.grace_until
      == if (old self).holds(tx.user_id, slot_id) {
        (old @bookings).row(tx.user_id)?.grace_until
      } else {
        none
      }
  }

  // This leaves their request alone, unless their last time has started since they asked.
  claim if succeeds {
    @standbys.row(tx.user_id)
      == if (old @standbys).row(tx.user_id) is some(standby)
          and (old self).has_had_time_since(tx.user_id, standby.asked_at, tx.now) {
            none
          } else {
            (old @standbys).row(tx.user_id)
          }
  }

  // They aren't told anything.
  claim every id: Text {
    @notices.row((tx.user_id, id)) == (old @notices).row((tx.user_id, id))
  }

  // The holder gets the next free time, and nobody else is moved.
  claim if succeeds {
    every id: Text {
      if id != tx.user_id and (old self).holder_of(slot_id) == id {
        @slots.row(slot_id) is some(lost)
          and @bookings.row(id)?.slot_id == (old self).next_free(lost, tx.user_id)
      } else {
        id == tx.user_id or @bookings.row(id) == (old @bookings).row(id)
      }
    }
  }

  // No time that they were moved past would have done.
  claim if succeeds {
    every moved_id: Text {
      if (old @bookings).row(moved_id)?.slot_id == slot_id
          and @slots.row(slot_id) is some(lost)
          and @bookings.row(moved_id) is some(booking)
          and @slots.row(booking.slot_id) is some(given) {
        @has_none_free(lost, given.starts_at)
      }
    }
  }

  @check_chooser(tx, instead_of)
  slot = @bookable_slot(slot_id, tx.now)
  if @holder_of(slot_id) is some(holder_id) and holder_id != tx.user_id {
    move = @plan_move(tx.user_id, holder_id, slot, tx.now)
    prove every id: Text {
      if @slots.row(id) is some(other)
          and @slots.row(move.to_slot_id) is some(given)
          and other.could_replace(slot)
          and other.starts_at < given.starts_at
          and @has_accountant(other) {
        any client_id: Text {
          client_id != tx.user_id and @bookings.row(client_id)?.slot_id == id
        }
      }
    }

    @release(tx.user_id, tx.now)
    @place(move.client_id, move.to_slot_id, tx.now)
    @start_grace(move.client_id, tx.now)
    new_slot = @slots.get(move.to_slot_id) else panic("next_free has just found it")
    prove @has_none_free(slot, new_slot.starts_at)
    @tell(edit tx, move.client_id, :moved(from: slot.starts_at, to: new_slot.starts_at))
    @remind(edit tx, move.client_id)
  }

  @place(tx.user_id, slot_id, tx.now)
}
