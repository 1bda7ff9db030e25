// How surely a client has their time. Taking a time, the warnings and every screen go by this.
part of state

// A hold, with what it rests on. The book shows all three for each time, from one read of a list.
pub data Holding { hold: Hold, opening: Opening, progress: Progress }

// `slot` is the time that this client holds.
fn State.holding_for(self, client_id: Str, slot: Slot, now: Moment) -> Holding {
  claim result.hold == @hold_on(client_id, slot, now)
  claim result.opening.from == @opens_at(client_id, slot)
    and result.opening.until == slot.starts_at - 12h

  (papers, opening) = (@saved_papers(client_id), @opening_for(client_id, slot))
  hold = checklist.hold(checklist.standing(papers), opening, @is_withheld(slot), now)
  Holding { hold, opening, progress: checklist.progress(papers) }
}

fn State.standing_of(self, client_id: Str) -> Standing {
  claim (result is :complete) == @is_ready(client_id)
  claim (result is :missing) == @is_missing_papers(client_id)

  checklist.standing(@saved_papers(client_id))
}

fn State.missing_count(self, client_id: Str) -> Int {
  claim result == @list_of(client_id).count(paper => paper.received_at is none)

  checklist.missing_count(@saved_papers(client_id))
}

fn State.opening_for(self, client_id: Str, slot: Slot) -> Opening {
  claim result.from == @opens_at(client_id, slot) and result.until == slot.starts_at - 12h

  grace_until = @bookings.get(client_id)?.grace_until else slot.due_at
  Opening { from: max(slot.due_at, grace_until), until: slot.closes_at() }
}
