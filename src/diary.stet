// What's true of all the times in the book, and finding an accountant's own among them.
part of state

const max_length = 1m * max_minutes

pub fn Slot.is_in_order(self) -> Bool {
  @due_at < @starts_at < @ends_at and @ends_at - max_length <= @starts_at
}

pub spec fn Slot.overlaps(self, other: Slot) -> Bool {
  @accountant_id == other.accountant_id
    and @starts_at < other.ends_at
    and other.starts_at < @ends_at
}

// A new book starts out like this, and `State.rules` shows that every change keeps it so.
pub spec fn State.has_sound_times(self) -> Bool {
  every id: Text {
    if @slots.row(id) is some(slot) {
      slot.is_in_order() and every other_id: Text {
        if @slots.row(other_id) is some(other) and slot.overlaps(other) { other_id == id }
      }
    }
  }
}

pub proof fn new_book_is_sound() { claim State {}.has_sound_times() }

// The ids of an accountant's times to come, earliest first.
fn State.accountant_times_to_come(self, accountant_id: Str, now: Moment) -> List<Text> {
  claim every id: Text {
    result.has(id) == @is_accountant_time_to_come(id, accountant_id, now)
  }

  to_come = @slots.all_by(it => it.start).after(now).keys()
  to_come.filter(id => @slots.get(id)?.accountant_id == accountant_id)
}

// The ids of the times that this one overlaps. If it's in the book, it's among them. No time is
// longer than `max_length`, so this needn't look further back than that.
pub fn State.overlapped_by(self, slot: Slot) -> List<Text> {
  claim every id: Text {
    result.has(id)
      == (@slots.row(id) is some(other) and other.is_in_order() and slot.overlaps(other))
  }

  owner_id = slot.accountant_id
  near = @slots
    .all_by(it => it.diary)
    .from((owner_id, slot.starts_at - max_length))
    .before((owner_id, slot.ends_at))
    .keys()
  near.filter(
    id => @slots.get(id) is some(other) and other.is_in_order() and slot.starts_at < other.ends_at
  )
}
