// What a client may know, and lemmas for the proofs in privacy.stet. None of this is built.
part of state

// The two agree on all that this client may know. They may differ in anything else: who the other
// clients are, which of them holds which time, what's on their lists, who is standing by and for
// what, and where this client is in line.
pub spec fn State.looks_like(self, other: State, viewer_id: Str, now: Moment) -> Bool {
  @has_same_file(other, viewer_id)
    and @has_same_book(other, viewer_id, now)
    and @has_same_accountants(other)
}

// Anyone may know the names of those who are still there.
spec fn State.has_same_accountants(self, other: State) -> Bool {
  identical(@accountants, other.accountants) and every id: Text {
    if @accountants.row(id) is not none { @names.row(id) == other.names.row(id) }
  }
}

pub spec fn State.has_same_file(self, other: State, client_id: Str) -> Bool {
  @names.row(client_id) == other.names.row(client_id)
    and @is_client(client_id) == other.is_client(client_id)
    and @list_of(client_id) == other.list_of(client_id)
    and @bookings.row(client_id) == other.bookings.row(client_id)
    and @last_seen.row(client_id) == other.last_seen.row(client_id)
    and @has_same_request(other, client_id)
    and every id: Text {
      @notices.row((client_id, id)) == other.notices.row((client_id, id))
    }
}

pub spec fn State.has_same_request(self, other: State, client_id: Str) -> Bool {
  @standbys.row(client_id)?.request == other.standbys.row(client_id)?.request
    and @standbys.row(client_id)?.asked_at == other.standbys.row(client_id)?.asked_at
}

// Of each time, anyone may know whom it's with and whether they're still there, whether another
// client holds it, and whether it's open.
pub spec fn State.has_same_book(self, other: State, viewer_id: Str, now: Moment) -> Bool {
  @practice == other.practice and identical(@slots, other.slots) and every id: Text {
    if @slots.row(id) is some(slot) {
      @names.row(slot.accountant_id) == other.names.row(slot.accountant_id)
        and @has_accountant(slot) == other.has_accountant(slot)
        and @is_free_for(id, viewer_id) == other.is_free_for(id, viewer_id)
        and @is_open(id, now) == other.is_open(id, now)
    }
  }
}

pub proof fn same_file_is_told_the_same(a: State, b: State, user: User) {
  require a.has_same_file(b, user.id)
  claim if a.told(user, user.id) returns in_a {
    if b.told(user, user.id) returns in_b { identical(in_a, in_b) }
  }

  if a.told_to(user.id) returns in_a {
    if b.told_to(user.id) returns in_b { same_members_sorted(in_a, in_b, (x, y) => x.id < y.id) }
  }
}

pub proof fn same_book_offers_the_same(a: State, b: State, user: User, now: Moment) {
  require a.looks_like(b, user.id, now)
  claim if a.offers(user, now) returns in_a {
    if b.offers(user, now) returns in_b { identical(in_a, in_b) }
  }

  prove every id: Text { a.is_free(id, now) == b.is_free(id, now) }
  prove every lost: Slot {
    a.has_room_for(lost, user.id) == b.has_room_for(lost, user.id)
  }

  prove every id: Text { a.may_take(user.id, id, now) == b.may_take(user.id, id, now) }

  if all_times_to_come(a.slots, now) returns to_come {
    prove to_come.filter_map(((id, slot)) => a.fair_offer(user.id, id, slot, now))
      == to_come.filter_map(((id, slot)) => b.fair_offer(user.id, id, slot, now))
  }
}
