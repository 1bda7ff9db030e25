// Who may see and do what. Queries and mutations ask here, and don't test the user themselves.
part of state

// The work that takes more than a place at the front desk.
pub table Duty | least_role: Role | refusal: Str {
  post_times   | :accountant      | "Only an accountant can post times."
  write_lists  | :accountant      | "Only an accountant can change what's on a list."
  run_practice | :admin           | "Only an admin can do that."
}

pub fn duties_of(rank: Int) -> List<Duty> {
  Duty.all.filter(duty => rank >= duty.least_role.rank())
}

pub fn permit(staff: Staff, duty: Duty) {
  if staff.role < duty.least_role.rank() { fail calls.forbidden(duty.refusal) }
}

pub fn State.own_name(self, user: User) -> Name {
  @names.get(user.id) else panic("joining saves a name")
}

// Anyone may learn whom a time is with. This takes the time's id and not the accountant's, so that
// it can't be asked for a client's name.
pub fn State.accountant_at(self, slot_id: Str) -> Text {
  slot = @slots.get(slot_id) else return ""
  @names.get(slot.accountant_id) else ""
}

// Only staff can learn who the clients are, so these take a `Staff`.
pub fn State.name_of(self, _staff: Staff, id: Str) -> Text { @names.get(id) else "" }

pub fn State.client_ids(self, _staff: Staff) -> List<Text> { @clients.all().keys() }

pub fn State.email_of(self, _staff: Staff, client_id: Str) -> Text {
  @clients.get(client_id) else fail calls.not_found("There's no such client.")
}

pub fn State.check_is_client(self, staff: Staff, id: Str) { _ = @email_of(staff, id) }

pub fn State.has_file(self, _staff: Staff, id: Str) -> Bool {
  @checklists.has(id) or @bookings.has(id)
}

// A client's affairs are between them and the staff.
fn check_may_see(user: User, client_id: Str) {
  claim succeeds == (user.id == client_id or user.role >= Role.receptionist.rank())

  if user.id != client_id and user.role < Role.receptionist.rank() { fail calls.not_found() }
}

pub fn State.papers_of(self, user: User, client_id: Str) -> List<Paper> {
  claim if succeeds {
    user.id == client_id or user.role >= Role.receptionist.rank()
  }

  check_may_see(user, client_id)
  @saved_papers(client_id)
}

pub fn State.time_of(self, user: User, client_id: Str, now: Moment) -> Held? {
  claim if succeeds {
    user.id == client_id or user.role >= Role.receptionist.rank()
  }

  check_may_see(user, client_id)
  @held_by(client_id, now)
}

// When the user's latest appointment started, if it has.
pub fn State.last_visit(self, user: User, now: Moment) -> Moment? {
  slot = try @slots.get((try @bookings.get(user.id)).slot_id)
  if slot.starts_at <= now { slot.starts_at } else { none }
}

pub data Told { id: Text, at: Moment, event: Event, is_seen: Bool }

// The newest come first.
pub fn State.told(self, user: User, client_id: Str) -> List<Told> {
  claim if succeeds {
    user.id == client_id or user.role >= Role.receptionist.rank()
  }

  check_may_see(user, client_id)
  last_seen = @last_seen.get(client_id) else ""
  @notices.all().under(client_id).reversed().to_list().map((((_, id), notice)) => {
    Told { id, at: notice.at, event: notice.event, is_seen: id <= last_seen }
  })
}

// A time that a client could have. If it's held, that's all that they learn of who holds it.
pub data Offer { slot_id: Text, slot: Slot, is_held: Bool }

spec fn State.is_fair(self, offer: Offer, user_id: Str, now: Moment) -> Bool {
  @slots.row(offer.slot_id) == offer.slot
    and if offer.is_held {
      @may_take(user_id, offer.slot_id, now)
    } else {
      @is_free(offer.slot_id, now)
    }
}

// The free times, and those that this user could take, earliest first.
pub fn State.offers(self, user: User, now: Moment) -> List<Offer> { @offers_for(user.id, now) }

// Asking `plan_move` about each time would search the book over and over, so this finds the last
// free one once. The claims of both are about `may_take`, so the two agree.
fn State.offers_for(self, user_id: Str, now: Moment) -> List<Offer> {
  claim every offer in result { @is_fair(offer, user_id, now) }
  claim every id: Text {
    if @is_free(id, now) or @may_take(user_id, id, now) {
      any offer in result { offer.slot_id == id }
    }
  }

  to_come = @times_to_come(now)
  last_free = to_come.last_where(((id, _)) => @is_free_after_taking(id, user_id))
  room_until = last_free.map(((_, slot)) => slot.starts_at) else now
  prove every (_, slot) in to_come {
    (slot.starts_at < room_until) == @has_room_after(slot.starts_at, user_id)
  }

  is_ready = @standing_of(user_id) is :complete
  var offers = List<Offer>()
  for done, (slot_id, slot) in to_come {
    invariant every offer in offers { @is_fair(offer, user_id, now) }
    invariant every i in 0..done {
      if @is_free(to_come[i].0, now) or @may_take(user_id, to_come[i].0, now) {
        any offer in offers { offer.slot_id == to_come[i].0 }
      }
    }

    can_move_holder = is_ready and slot.starts_at < room_until
    if @offer_of(slot_id, slot, now, can_move_holder) is some(offer) { offers.push(offer) }
  }

  offers
}

fn State.times_to_come(self, now: Moment) -> List<(Text, Slot)> {
  claim every (id, slot) in result { @slots.row(id) == slot and now < slot.starts_at }
  claim every id: Text {
    if @slots.row(id) is some(slot) and now < slot.starts_at {
      any row in result { row.0 == id }
    }
  }

  claim every j in 0..result.size {
    every i in 0..j { result[i].1.starts_at <= result[j].1.starts_at }
  }

  @slots.all_by(it => it.start).after(now).to_list()
}

fn State.offer_of(self, slot_id: Str, slot: Slot, now: Moment, can_move_holder: Bool) -> Offer? {
  claim result
    == if not @is_held(slot_id) {
      some(Offer { slot_id, slot, is_held: false })
    } else if can_move_holder and @is_open(slot_id, now) {
      some(Offer { slot_id, slot, is_held: true })
    } else {
      none
    }

  proved require @slots.row(slot_id) == slot

  holder_id = @holder_of(slot_id) else return Offer { slot_id, slot, is_held: false }
  may_take = can_move_holder and slot.is_due(now) and @standing_of(holder_id) is :missing
  if may_take { Offer { slot_id, slot, is_held: true } } else { none }
}

// Only staff can learn whose a time is, or was.
pub fn State.client_at(self, _staff: Staff, slot_id: Str) -> Text? {
  @holder_of(slot_id) else @visits.get(slot_id)
}
