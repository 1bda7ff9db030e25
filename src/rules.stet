// The rules that every change has to keep, whichever mutation, job or sign-up made it. Each is
// tested as a change is saved, and `proved require` also shows that no code can break it.
// state.tests breaks each one on purpose.
part of state

pub State is saved_state.Stored {
  keeps_members = true
  keeps_jobs = true
  staff_role = Role.receptionist.rank()  // The lowest rank for an export that takes `Staff`.

  fn rules(before: State, after: State, edit tx: Tx) {
    // A new table won't compile until it's listed here, as a reminder to give it rules.
    State {
      practice,
      names,
      clients: _,
      slots,
      checklists,
      bookings,
      visits: _,
      notices,
      reminders: _,
      last_seen: _,
    } = after

    is_staff = tx.role >= Role.receptionist.rank()

    is_own_name = names.all_changes(before.names, (id, _, _) => id == tx.user_id)
    tx.guard_rule("only staff can set someone else's name", is_own_name or is_staff)

    kept_practice = tx.keeps_rule(
      "only an admin can set up the practice",
      practice == before.practice or tx.role >= Role.admin.rank(),
    )
    proved require kept_practice

    kept_posting = tx.keeps_rule(
      "an accountant posts their own times, ahead, and they never change",
      is_posted_properly(before, after, tx),
    )
    proved require kept_posting

    is_removed_properly = slots.all_changes(before.slots, (id, _, slot) => {
      slot is not none or (is_staff and after.holder_of(id) is none)
    })

    kept_removal = tx.keeps_rule(
      "only staff can remove a time, and no client is left holding it",
      is_removed_properly,
    )
    proved require kept_removal

    kept_ticks = tx.keeps_rule(
      "only staff can tick a paper off",
      checklists.all_changes(before.checklists, (_, _, _) => is_staff),
    )
    proved require kept_ticks

    kept_lists = tx.keeps_rule(
      "only an accountant decides what's on a list",
      asks_for_the_same(before, after) or tx.role >= Role.accountant.rank(),
    )
    proved require kept_lists

    is_to_come = bookings.all_new_values(
      before.bookings,
      booking => booking.slot_id,
      id => after.is_to_come(id, tx.now),
    )
    kept_to_come = tx.keeps_rule("nobody books a time that has started", is_to_come)
    proved require kept_to_come

    kept_past = tx.keeps_rule(
      "a time that has started stays in the book, with its client",
      keeps_the_past(before, after, tx.now),
    )
    proved require kept_past

    spares_the_ready = all_displaced(before, after, tx, (id, _) => {
      before.standing_of(id) is not :complete and after.standing_of(id) is not :complete
    })

    kept_ready =
      tx.keeps_rule("a client whose list is complete is never displaced", spares_the_ready)
    proved require kept_ready

    is_late = all_displaced(before, after, tx, (id, lost) => {
      before.standing_of(id) is :missing and lost.slot.opens_at <= tx.now
    })

    kept_late =
      tx.keeps_rule("a client is only displaced once their missing papers are due", is_late)
    proved require kept_late

    goes_to_the_ready = all_displaced(before, after, tx, (_, lost) => {
      before.standing_of(tx.user_id) is :complete
        and bookings.get(tx.user_id)?.slot_id == lost.slot_id
    })

    kept_taker = tx.keeps_rule(
      "a time is only taken by a client whose list is complete, for themselves",
      goes_to_the_ready,
    )
    proved require kept_taker

    gets_later_time = all_displaced(before, after, tx, (id, lost) => {
      after.held_by(id, tx.now) is some(held) and held.slot.starts_at > lost.slot.starts_at
    })

    kept_later = tx.keeps_rule("a client who is displaced gets a later time", gets_later_time)
    proved require kept_later

    is_own_choice = bookings.all_changes(before.bookings, (id, _, _) => {
      id == tx.user_id or is_staff or before.held_by(id, tx.now) is not none
    })

    kept_choice = tx.keeps_rule("only staff can book a time for someone else", is_own_choice)
    proved require kept_choice

    is_told = bookings.all_changes(before.bookings, (id, _, _) => {
      id == tx.user_id or notices.count_under(id) > before.notices.count_under(id)
    })

    kept_told = tx.keeps_rule("a client is told when someone else changes their time", is_told)
    proved require kept_told
  }
}

fn is_posted_properly(before: State, after: State, tx: Tx) -> Bool {
  after.slots.all_changes(before.slots, (_, old_slot, new_slot) => {
    slot = new_slot else return true
    old_slot is none
      and slot.accountant_id == tx.user_id
      and tx.role >= Role.accountant.rank()
      and tx.now < slot.starts_at
  })
}

fn asks_for_the_same(before: State, after: State) -> Bool {
  after.checklists.all_changes(before.checklists, (id, _, _) => {
    after.saved_papers(id).map(paper => paper.name)
      == before.saved_papers(id).map(paper => paper.name)
  })
}

fn State.is_to_come(self, slot_id: Str, now: Moment) -> Bool {
  @slots.get(slot_id) is some(slot) and now < slot.starts_at
}

fn keeps_the_past(before: State, after: State, now: Moment) -> Bool {
  keeps_times = after.slots.all_old_rows(before.slots, slot => now < slot.starts_at)
  keeps_clients = after.bookings.all_changes(before.bookings, (id, old_booking, _) => {
    had = old_booking else return true
    before.is_to_come(had.slot_id, now) or after.visits.get(had.slot_id) == id
  })

  keeps_times and keeps_clients
}

// Tests each client who is displaced, with the time that they lost. That's anyone whose booking is
// changed by someone else, while their time is still to come and still in the book.
fn all_displaced(before: State, after: State, tx: Tx, rule: fn(Text, Held) -> Bool) -> Bool {
  after.bookings.all_changes(before.bookings, (id, _, _) => {
    lost = before.held_by(id, tx.now) else return true
    id == tx.user_id or not after.slots.has(lost.slot_id) or rule(id, lost)
  })
}
