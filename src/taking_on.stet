// How an accountant takes on the times of a colleague who has left. It's the one way in which a
// posted time changes. They take their id from `tx`, so nobody can hand times to another.
part of state

// `overlapping` counts the times that stay behind, since each overlaps one of the taker's own.
pub data TakenOn { count: Int, overlapping: Int }

pub fn State.take_on(edit self, edit tx: Tx, leaver_id: Str) -> TakenOn {
  if not @accountants.has(tx.user_id) { fail calls.forbidden(Duty.take_on_times.refusal) }
  if @accountants.has(leaver_id) {
    fail calls.invalid("They're still here, or have come back, so their times stay theirs.")
  }

  to_come = @accountant_times_to_come(leaver_id, tx.now)
  if to_come.is_empty() { fail calls.invalid("They have no times to come.") }
  passed = @pass_times(to_come, tx.user_id)
  if passed.is_empty() {
    fail calls.invalid("Each of their times overlaps one of your own.")
  }

  @tell_holders(edit tx, passed, :is_new)
  @remind_holders(edit tx, passed)
  TakenOn { count: passed.size, overlapping: to_come.size - passed.size }
}

// Returns the ones that passed. An accountant can't be in two places at once, so the rest don't.
fn State.pass_times(edit self, slot_ids: [Text], taker_id: Str) -> List<Text> {
  claim @has_passed(old self, result, taker_id)
  claim every id in result { slot_ids.has(id) }
  claim if (old self).are_apart(slot_ids) {
    every id in slot_ids { result.has(id) == (old self).fits_diary(id, taker_id) }
  }

  var passed = List<Text>()
  for done, slot_id in slot_ids {
    invariant @has_passed(old self, passed, taker_id)
    invariant every id in passed { slot_ids.has(id) }
    invariant if (old self).are_apart(slot_ids) {
      (every id in passed { (old self).fits_diary(id, taker_id) }) and every i in 0..done {
        if (old self).fits_diary(slot_ids[i], taker_id) { passed.has(slot_ids[i]) }
      }
    }

    had = @slots.get(slot_id) else panic("its id has just been listed")
    slot = Slot { ..had, accountant_id: taker_id }
    if not slot.is_in_order() { panic("a start checks that every saved time is in order") }
    if @overlapped_by(slot).is_empty() {
      @slots.put(slot_id, slot)
      passed.push(slot_id)
    }
  }

  passed
}

// ## What that loop does, for its proof

// They're all one accountant's in a sound book, so none that passes gets in another's way.
spec fn State.are_apart(self, slot_ids: [Text]) -> Bool {
  @has_sound_times() and every a in slot_ids {
    every b in slot_ids { @slots.row(a)?.accountant_id == @slots.row(b)?.accountant_id }
  }
}

// These times have passed, nothing else has changed, and none of them overlaps another.
spec fn State.has_passed(self, earlier: State, passed: [Text], taker_id: Str) -> Bool {
  identical(self, State { ..earlier, slots: @slots }) and every id: Text {
    if passed.has(id) {
      earlier.slots.row(id) is some(had)
        and @slots.row(id) == had.passed_to(taker_id)
        and had.is_in_order()
        and had.accountant_id != taker_id
        and every other_id: Text {
          if @slots.row(other_id) is some(other)
              and other.is_in_order()
              and had.passed_to(taker_id).overlaps(other) {
            other_id == id
          }
        }
    } else {
      @slots.row(id) == earlier.slots.row(id)
    }
  }
}
