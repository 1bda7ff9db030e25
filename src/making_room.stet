// Finding a time for a client who would be displaced.
part of state

// A displaced client only gets a time that's later than the one they lose, and at least as long.
fn Slot.would_do_for(self, lost: Slot) -> Bool {
  claim result == @could_replace(lost)

  @starts_at > lost.starts_at and @length() >= lost.length()
}

fn State.is_spare_after_taking(self, slot_id: Str, taker_id: Str) -> Bool {
  claim result == @is_spare(slot_id, taker_id)

  slot = @slots.get(slot_id) else return false
  not @is_withheld(slot) and (@holder_of(slot_id) is not some(holder_id) or holder_id == taker_id)
}

fn State.next_free(self, lost: Slot, taker_id: Str) -> Text? {
  claim if result is some(id) { @is_room_for(id, lost, taker_id) }

  // No time that would do is passed over.
  claim every id: Text {
    if @slots.row(id) is some(other) and @is_room_for(id, lost, taker_id) {
      result is some(found)
        and @slots.row(found) is some(next)
        and next.starts_at <= other.starts_at
    }
  }

  later = @slots.all_by(it => it.start).after(lost.starts_at).keys()
  prove every id: Text {
    if @slots.row(id) is some(slot) and slot.starts_at > lost.starts_at { later.has(id) }
  }

  position = try later.find_where(id => {
    @is_spare_after_taking(id, taker_id)
      and @slots.get(id) is some(slot)
      and slot.would_do_for(lost)
  })

  prove every i in 0..later.size {
    if @is_room_for(later[i], lost, taker_id) {
      @slots.row(later[position]) is some(next)
        and @slots.row(later[i]) is some(other)
        and next.starts_at <= other.starts_at
    }
  }

  later[position]
}

// The last free time of each length, unless a longer one comes later still. If any free time would
// do for a displaced client, one of these few does.
fn State.best_free_times(self, to_come: [(Text, Slot)]) -> List<Slot> {
  claim every best in result {
    any (id, slot) in to_come { slot == best and @is_unclaimed(id, slot) }
  }

  claim every (id, slot) in to_come {
    if @is_unclaimed(id, slot) {
      any best in result { best.is_as_good_as(slot) }
    }
  }

  proved require every j in 0..to_come.size {
    every i in 0..j { to_come[i].1.starts_at <= to_come[j].1.starts_at }
  }

  var found = List<Slot>()
  for at, (slot_id, slot) in reverse to_come {
    invariant every best in found {
      any i in at..to_come.size { to_come[i].1 == best and @is_unclaimed(to_come[i].0, best) }
    }

    invariant every i in at..to_come.size {
      if @is_unclaimed(to_come[i].0, to_come[i].1) {
        any best in found { best.is_as_good_as(to_come[i].1) }
      }
    }

    is_longest = found.all(it => it.length() < slot.length())
    if is_longest and not @is_withheld(slot) and @holder_of(slot_id) is none { found.push(slot) }
  }

  found
}

spec fn State.is_unclaimed(self, slot_id: Str, slot: Slot) -> Bool {
  @has_accountant(slot) and not @is_held(slot_id)
}

spec fn Slot.is_as_good_as(self, other: Slot) -> Bool {
  @starts_at >= other.starts_at and @ends_at - @starts_at >= other.ends_at - other.starts_at
}
