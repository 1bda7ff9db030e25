// What a letter says when its turn comes to be mailed. An outage can hold it up for days, so it's
// brought up to date, or dropped if it's no longer true.
part of state

// `adds_accountant_left` has the mail go on to say that the time's accountant has left.
pub data Mailing { event: Event, adds_accountant_left: Bool }

// It's none if the letter should be dropped.
pub fn State.mailing_for(self, letter: Letter, now: Moment) -> Mailing? {
  // A mail that counts papers counts those that are missing as it's sent, and there are some.
  claim if result?.event is some(:papers_asked(count) | :papers_missing(count)) {
    0 < count == @list_of(letter.client_id).count(paper => paper.received_at is none)
  }

  client_id = letter.client_id
  held = @held_by(client_id, now)
  has_left = held is some(it) and @is_withheld(it.slot)
  is_true = match letter.event {
    :moved(_, starts) | :booked(starts) => held?.slot.starts_at == starts
    :called_off(starts) => held?.slot.starts_at != starts
    :served(slot_id, _, name, _) => @is_still_with(held, slot_id, letter.accountant_id, name)
    :accountant_left(slot_id, _) => has_left and held?.slot_id == slot_id

    // Either could arrive after word that they've left, and seem to take that back.
    :taken_on(slot_id, _, name) | :accountant_back(slot_id, _, name) =>
      not has_left and @is_still_with(held, slot_id, letter.accountant_id, name)
    :papers_asked(_) | :papers_missing(_) | :missing_again => @standing_of(client_id) is :missing
    :all_in => @standing_of(client_id) is :complete
    :list_cleared => @standing_of(client_id) is :no_list
    :due_soon(_) | :grace_ends(_) | :opened(_) | :due_while_withheld(_, _) =>
      @warning_for(client_id, now) == letter.event
  }

  if not is_true { return none }
  event: Event = match letter.event {
    :papers_asked(_) | :papers_missing(_) => :papers_missing(@missing_count(client_id))
    else => letter.event
  }

  // A new time still goes when its accountant has left, since it may be the only word that the old
  // time is gone.
  Mailing { event, adds_accountant_left: has_left and event.topic() is :new_time }
}

// Whether the client holds that time, and it's with whom the letter says. Either the id or the name
// will do. An accountant may have changed their name since, and an earlier build's letters have no
// id. If the time has passed to a namesake, the letter still reads true.
fn State.is_still_with(self, held: Held?, slot_id: Str, accountant_id: Str?, name: Str) -> Bool {
  held?.slot_id == slot_id
    and (held?.slot.accountant_id == accountant_id or @accountant_at(slot_id) == name)
}
