// How an accountant takes on the times of a colleague who has left. It's the one way in which a
// posted time changes. They take their id from `tx`, so nobody can hand times to another.
part of state

// `overlapping` counts the times that stay behind, since each overlaps one of the taker's own.
pub data TakenOn { count: Int, overlapping: Int }

pub fn State.take_on(edit self, edit tx: Tx, leaver_id: Str) -> TakenOn {
  if @accountants.has(leaver_id) {
    fail calls.invalid("They're still here, or have come back, so their times stay theirs.")
  }

  to_come = @times_of(leaver_id, tx.now)
  if to_come.is_empty() { fail calls.invalid("They have no times to come.") }
  passed = @pass_times(to_come, tx.user_id)
  if passed.is_empty() {
    fail calls.invalid("Each of their times overlaps one of your own.")
  }

  @tell_holders(edit tx, passed)
  @remind_holders(edit tx, passed)
  TakenOn { count: passed.size, overlapping: to_come.size - passed.size }
}

// Returns the ones that passed. An accountant can't be in two places at once, so the rest don't.
fn State.pass_times(edit self, slot_ids: [Text], taker_id: Str) -> List<Text> {
  var passed = List<Text>()
  for slot_id in slot_ids {
    had = @slots.get(slot_id) else panic("its id has just been listed")
    slot = Slot { ..had, accountant_id: taker_id }
    if @overlapped_by(slot).is_empty() {
      @slots.put(slot_id, slot)
      passed.push(slot_id)
    }
  }

  passed
}

fn State.tell_holders(edit self, edit tx: Tx, slot_ids: [Text]) {
  for slot_id in slot_ids {
    client_id = @holder_of(slot_id) else continue
    slot = @slots.get(slot_id) else panic("it has just passed")
    @tell(edit tx, client_id, :taken_on(slot_id, slot.starts_at, @accountant_at(slot_id)))
  }
}
