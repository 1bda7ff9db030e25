// Who may see and do what. Queries and mutations ask here, and don't test the user themselves.
part of state

// The work that takes more than a place at the front desk.
pub table Duty  | least_role: Role | refusal: Str {
  post_times    | :accountant      | "Only an accountant can post times."
  take_on_times | :accountant      | "Only an accountant can take on someone's times."
  write_lists   | :accountant      | "Only an accountant can change what's on a list."
  run_practice  | :admin           | "Only an admin can do that."
}

pub fn duties_of(rank: Int) -> List<Duty> {
  Duty.all.filter(duty => rank >= duty.least_role.rank())
}

pub fn permit(staff: Staff, duty: Duty) {
  if staff.role < duty.least_role.rank() { fail calls.forbidden(duty.refusal) }
}

pub fn State.own_name(self, user: User) -> Name {
  @names.get(user.id) else panic("joining saves a name")
}

// Anyone may learn whom a time is with. This takes the time's id and not the accountant's, so that
// it can't be asked for a client's name.
pub fn State.accountant_at(self, slot_id: Str) -> Text {
  slot = @slots.get(slot_id) else return ""
  @names.get(slot.accountant_id) else ""
}

pub data Accountant { key id: Text, name: Text }

// Anyone may learn whom they could ask for. Someone who has left may be a client by now.
pub fn State.accountant_name(self, id: Str) -> Text? {
  if not @accountants.has(id) { return none }
  @names.get(id) else ""
}

pub fn State.working_accountants(self) -> List<Accountant> {
  @accountants.all().keys().map(id => Accountant { id, name: @accountant_name(id) else "" })
}

// Only staff can learn who the clients are, so these take a `Staff`.
pub fn State.name_of(self, _staff: Staff, id: Str) -> Text { @names.get(id) else "" }

pub fn State.client_ids(self, _staff: Staff) -> List<Text> { @clients.all().keys() }

pub fn State.email_of(self, _staff: Staff, client_id: Str) -> Text {
  @clients.get(client_id) else fail calls.not_found("There's no such client.")
}

pub fn State.check_is_client(self, staff: Staff, id: Str) { _ = @email_of(staff, id) }

pub fn State.has_file(self, _staff: Staff, id: Str) -> Bool {
  @checklists.has(id) or @is_in_book(id)
}

// A client's affairs are between them and the staff.
fn check_may_see(user: User, client_id: Str) {
  claim succeeds == (user.id == client_id or user.role >= Role.receptionist.rank())

  if user.id != client_id and user.role < Role.receptionist.rank() { fail calls.not_found() }
}

pub fn State.papers_of(self, user: User, client_id: Str) -> List<Paper> {
  claim if succeeds {
    user.id == client_id or user.role >= Role.receptionist.rank()
  }

  check_may_see(user, client_id)
  @saved_papers(client_id)
}

pub fn State.client_time(self, user: User, client_id: Str, now: Moment) -> Held? {
  claim if succeeds {
    user.id == client_id or user.role >= Role.receptionist.rank()
  }

  check_may_see(user, client_id)
  @held_by(client_id, now)
}

pub fn State.holding_of(self, user: User, client_id: Str, slot: Slot, now: Moment) -> Holding {
  claim if succeeds {
    user.id == client_id or user.role >= Role.receptionist.rank()
  }

  check_may_see(user, client_id)
  @holding_for(client_id, slot, now)
}

// When the user's latest appointment started, if it has.
pub fn State.last_visit(self, user: User, now: Moment) -> Moment? {
  slot = try @slots.get((try @bookings.get(user.id)).slot_id)
  if slot.starts_at <= now { slot.starts_at } else { none }
}

pub data Told { id: Text, at: Moment, event: Event, is_seen: Bool }

// The newest come first.
pub fn State.told(self, user: User, client_id: Str) -> List<Told> {
  claim if succeeds {
    user.id == client_id or user.role >= Role.receptionist.rank()
  }

  check_may_see(user, client_id)
  @told_to(client_id).reversed()
}

fn State.told_to(self, client_id: Str) -> List<Told> {
  claim @lists_notices(result, client_id)

  last_seen = @last_seen.get(client_id) else ""
  @notices.keys_in(:under(client_id)).map(key => {
    notice = @notices.get(key) else panic("its key has just been listed")
    Told { id: key.1, at: notice.at, event: notice.event, is_seen: key.1 <= last_seen }
  })
}

// `list` has all of this client's notices in order, and nobody else's.
spec fn State.lists_notices(self, list: [Told], client_id: Str) -> Bool {
  list.strictly_sorted((a, b) => a.id < b.id)
    and every told in list {
      @notices.row((client_id, told.id)) == Notice { at: told.at, event: told.event }
        and told.is_seen == (told.id <= (@last_seen.row(client_id) else ""))
    }
    and every id: Text {
      if @notices.row((client_id, id)) is not none {
        any told in list { told.id == id }
      }
    }
}

// Only staff can learn whose a time is, or was.
pub fn State.client_at(self, _staff: Staff, slot_id: Str) -> Text? {
  @holder_of(slot_id) else @visits.get(slot_id)
}

pub fn State.own_request(self, user: User, now: Moment) -> Request? { @request_by(user.id, now) }

// Only staff can learn who is standing by. The front of the line comes first.
pub fn State.requests(self, _staff: Staff, now: Moment) -> List<(Text, Request)> {
  @line(now).map(((id, standby)) => (id, standby.request))
}
