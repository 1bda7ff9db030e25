// The times that a client is offered.
part of state

// A time that a client could have. If it's held, that's all that they learn of who holds it.
pub data Offer { slot_id: Text, slot: Slot, is_held: Bool }

// What this client should be offered of one time.
spec fn State.fair_offer(self, user_id: Str, slot_id: Str, slot: Slot, now: Moment) -> Offer? {
  if @is_free(slot_id, now) { return Offer { slot_id, slot, is_held: false } }
  if @may_take(user_id, slot_id, now) { Offer { slot_id, slot, is_held: true } } else { none }
}

// The free times, and those that this user could take, earliest first.
pub fn State.offers(self, user: User, now: Moment) -> List<Offer> { @offers_for(user.id, now) }

// Asking `plan_move` about each time would search the book over and over, so this picks out the
// best free ones once, and adds the user's own, which they'd be leaving. The claims of both are
// about `may_take`, so the two agree.
fn State.offers_for(self, user_id: Str, now: Moment) -> List<Offer> {
  claim result == all_times_to_come(@slots, now)
    .filter_map(((id, slot)) => @fair_offer(user_id, id, slot, now))
  claim every id: Text {
    if @is_free(id, now) or @may_take(user_id, id, now) {
      any offer in result { offer.slot_id == id }
    }
  }

  to_come = all_times_to_come(@slots, now)
  var spares = @best_free_times(to_come)
  if @held_by(user_id, now) is some(own) and @is_spare_after_taking(own.slot_id, user_id) {
    spares.push(own.slot)
  }

  prove every (_, slot) in to_come {
    (any spare in spares { spare.could_replace(slot) }) == @has_room_for(slot, user_id)
  }

  is_ready = @standing_of(user_id) is :complete
  var offers = List<Offer>()
  for done, (slot_id, slot) in to_come {
    invariant offers == to_come[..done].filter_map(((id, it)) => @fair_offer(user_id, id, it, now))
    invariant every i in 0..done {
      if @is_free(to_come[i].0, now) or @may_take(user_id, to_come[i].0, now) {
        any offer in offers { offer.slot_id == to_come[i].0 }
      }
    }

    can_move_holder = is_ready and spares.any(it => it.would_do_for(slot))
    if @offer_of(slot_id, slot, now, can_move_holder) is some(offer) { offers.push(offer) }
  }

  offers
}

// This takes only the table, so that a proof can see that nothing else decides the order of ties.
fn all_times_to_come(
  slots: store.Table<Text, Slot, store.InMemory, SlotIndexes>,
  now: Moment,
) -> List<(Text, Slot)> {
  claim every (id, slot) in result { slots.row(id) == slot and now < slot.starts_at }
  claim every id: Text {
    if slots.row(id) is some(slot) and now < slot.starts_at {
      any row in result { row.0 == id }
    }
  }

  claim every j in 0..result.size {
    every i in 0..j { result[i].1.starts_at <= result[j].1.starts_at }
  }

  slots.all_by(it => it.start).after(now).to_list()
}

// `can_move_holder` says that the client who asks is ready, and that the holder has a time to go
// to.
fn State.offer_of(self, slot_id: Str, slot: Slot, now: Moment, can_move_holder: Bool) -> Offer? {
  claim result
    == if not @has_accountant(slot) {
      none
    } else if not @is_held(slot_id) {
      some(Offer { slot_id, slot, is_held: false })
    } else if can_move_holder and @is_open(slot_id, now) {
      some(Offer { slot_id, slot, is_held: true })
    } else {
      none
    }

  proved require @slots.row(slot_id) == slot

  if @is_withheld(slot) { return none }
  holder_id = @holder_of(slot_id) else return Offer { slot_id, slot, is_held: false }
  may_take = can_move_holder and @holding_for(holder_id, slot, now).hold is :open
  if may_take { Offer { slot_id, slot, is_held: true } } else { none }
}
