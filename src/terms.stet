// The rules in NOTES.md, as terms for claims. None of this is built, and it calls none of the code
// that it's used to check, so a slip there can't change what a claim means.
part of state

pub spec fn State.list_of(self, client_id: Str) -> [Paper] {
  stored = @checklists.row(client_id) else return []
  stored.read(private_rows.read_as(stored.owner)) else []
}

pub spec fn State.is_missing_papers(self, client_id: Str) -> Bool {
  any paper in @list_of(client_id) { paper.received_at is none }
}

pub spec fn State.is_ready(self, client_id: Str) -> Bool {
  @list_of(client_id).size > 0 and not @is_missing_papers(client_id)
}

pub spec fn State.holds(self, client_id: Str, slot_id: Str) -> Bool {
  @bookings.row(client_id)?.slot_id == slot_id
}

pub spec fn State.is_held(self, slot_id: Str) -> Bool {
  any id: Text { @holds(id, slot_id) }
}

// The taker's own time counts as free, since they're leaving it.
pub spec fn State.is_free_for(self, slot_id: Str, taker_id: Str) -> Bool {
  every id: Text { id == taker_id or not @holds(id, slot_id) }
}

pub spec fn State.client_time_to_come(self, client_id: Str, now: Moment) -> Held? {
  slot_id = (try @bookings.row(client_id)).slot_id
  slot = try @slots.row(slot_id)
  if now < slot.starts_at { Held { slot_id, slot } } else { none }
}

// When their time opens to others, if their papers are missing and that isn't too late.
pub spec fn State.opens_at(self, client_id: Str, slot: Slot) -> Moment {
  grace_until = @bookings.row(client_id)?.grace_until else return slot.due_at
  if grace_until > slot.due_at { grace_until } else { slot.due_at }
}

// How surely a client has a time. It's only `:open` that lets another take it.
pub spec fn State.hold_on(self, client_id: Str, slot: Slot, now: Moment) -> Hold {
  if not @has_accountant(slot) { return :withheld }
  if @is_ready(client_id) { return :firm }
  if not @is_missing_papers(client_id) { return :awaiting_list }
  opens_at = @opens_at(client_id, slot)
  if now >= slot.starts_at - 12h or opens_at >= slot.starts_at - 12h { return :closed }
  if now < opens_at { :penciled } else { :open }
}

pub spec fn State.is_ahead(self, slot_id: Str, now: Moment) -> Bool {
  @slots.row(slot_id) is some(slot) and now < slot.starts_at
}

// The time's accountant is still there.
pub spec fn State.has_accountant(self, slot: Slot) -> Bool {
  @accountants.row(slot.accountant_id) is not none
}

pub spec fn State.is_bookable(self, slot_id: Str, now: Moment) -> Bool {
  @slots.row(slot_id) is some(slot) and now < slot.starts_at and @has_accountant(slot)
}

pub spec fn State.is_free(self, slot_id: Str, now: Moment) -> Bool {
  @is_bookable(slot_id, now) and not @is_held(slot_id)
}

pub spec fn State.is_open(self, slot_id: Str, now: Moment) -> Bool {
  @slots.row(slot_id) is some(slot)
    and any id: Text { @holds(id, slot_id) and @hold_on(id, slot, now) is :open }
}

pub spec fn State.is_spare(self, slot_id: Str, taker_id: Str) -> Bool {
  @slots.row(slot_id) is some(slot) and @has_accountant(slot) and @is_free_for(slot_id, taker_id)
}

pub spec fn Slot.could_replace(self, lost: Slot) -> Bool {
  @starts_at > lost.starts_at and @ends_at - @starts_at >= lost.ends_at - lost.starts_at
}

// The client who loses `lost` could be moved to this time.
pub spec fn State.is_room_for(self, slot_id: Str, lost: Slot, taker_id: Str) -> Bool {
  @slots.row(slot_id) is some(slot) and slot.could_replace(lost) and @is_spare(slot_id, taker_id)
}

pub spec fn State.has_room_for(self, lost: Slot, taker_id: Str) -> Bool {
  any id: Text { @is_room_for(id, lost, taker_id) }
}

// When a client may take another's time.
pub spec fn State.may_take(self, taker_id: Str, slot_id: Str, now: Moment) -> Bool {
  @slots.row(slot_id) is some(slot)
    and @is_bookable(slot_id, now)
    and @is_ready(taker_id)
    and @has_room_for(slot, taker_id)
    and @is_open(slot_id, now)
}

pub spec fn State.is_client(self, id: Str) -> Bool { @clients.row(id) is not none }

// The caller is a client, and `shown_id` is the time that they have now.
pub spec fn State.may_choose(self, tx: Tx, shown_id: Str?) -> Bool {
  @is_client(tx.user_id)
    and tx.role < Role.receptionist.rank()
    and @client_time_to_come(tx.user_id, tx.now)?.slot_id == shown_id
}

// The time is with the accountant who was promised, and would be as firm for this client.
pub spec fn State.lives_up_to(
  self,
  promise: Promise,
  client_id: Str,
  slot_id: Str,
  now: Moment,
) -> Bool {
  @slots.row(slot_id) is some(slot)
    and slot.accountant_id == promise.accountant_id
    and (not promise.is_firm or @hold_on(client_id, slot, now) is :firm)
}

// Only this client's booking differs from what it was.
pub spec fn State.rebooks_only(self, earlier: State, client_id: Str) -> Bool {
  every id: Text {
    id == client_id or @bookings.row(id) == earlier.bookings.row(id)
  }
}

spec fn State.has_no_shared_time(self) -> Bool {
  every a: Text {
    every b: Text {
      if @bookings.row(a) is some(booking) and @holds(b, booking.slot_id) { a == b }
    }
  }
}

// Since `earlier`, this client has been given a notice of that event.
pub spec fn State.has_told(self, earlier: State, client_id: Str, event: Event) -> Bool {
  any id: Text {
    @notices.row((client_id, id))?.event == event and earlier.notices.row((client_id, id)) is none
  }
}

// ## Taking on

pub spec fn State.is_accountant_time_to_come(
  self,
  slot_id: Str,
  accountant_id: Str,
  now: Moment,
) -> Bool {
  @slots.row(slot_id) is some(slot) and slot.accountant_id == accountant_id and now < slot.starts_at
}

pub spec fn Slot.passed_to(self, accountant_id: Str) -> Slot { Slot { ..self, accountant_id } }

// The time overlaps none of this accountant's own.
pub spec fn State.fits_diary(self, slot_id: Str, accountant_id: Str) -> Bool {
  @slots.row(slot_id) is some(slot) and every id: Text {
    if @slots.row(id) is some(own) { not slot.passed_to(accountant_id).overlaps(own) }
  }
}

// Which of a leaver's times pass to a colleague who takes them on.
pub spec fn State.may_pass(self, slot_id: Str, leaver_id: Str, taker_id: Str, now: Moment) -> Bool {
  @accountants.row(leaver_id) is none
    and @accountants.row(taker_id) is not none
    and @is_accountant_time_to_come(slot_id, leaver_id, now)
    and @fits_diary(slot_id, taker_id)
}

// So every booking, grace, list and request is as it was.
pub spec fn State.differs_only_in_times_and_notices(self, earlier: State) -> Bool {
  identical(self, State { ..earlier, slots: @slots, notices: @notices })
}

// ## Standing by

// This is the one term that shares code with what it checks. The office's clock is only tested.
pub spec fn State.on_clock(self, at: Moment) -> When { OfficeClock(@practice).when(at) }

pub spec fn State.has_had_time_since(self, client_id: Str, since: Moment, now: Moment) -> Bool {
  @bookings.row(client_id) is some(booking)
    and @slots.row(booking.slot_id) is some(slot)
    and since < slot.starts_at <= now
}

// Their request, unless its last date has passed, or their own time has started since they asked.
pub spec fn State.standing_request(self, client_id: Str, now: Moment) -> Request? {
  standby = try @standbys.row(client_id)
  has_passed = standby.request.last_day < @on_clock(now).date
  if has_passed or @has_had_time_since(client_id, standby.asked_at, now) {
    none
  } else {
    standby.request
  }
}

pub spec fn State.is_settled(self, client_id: Str, now: Moment) -> Bool {
  @is_ready(client_id)
    and every paper in @list_of(client_id) { paper.received_at is some(at) and at + 15m <= now }
}

pub spec fn is_within(request: Request, accountant_id: Str, starts: When) -> Bool {
  request.first_day <= starts.date <= request.last_day
    and request.earliest <= starts.time <= request.latest
    and (any day in request.weekdays { Int(day) + 1 == starts.date.weekday() })
    and (request.accountant_id is none or request.accountant_id == accountant_id)
}

pub spec fn Slot.improves_on(self, own: Slot) -> Bool {
  @starts_at < own.starts_at and @ends_at - @starts_at >= own.ends_at - own.starts_at
}

// Which times standby may give this client.
pub spec fn State.suits(self, client_id: Str, request: Request, slot_id: Str, now: Moment) -> Bool {
  @slots.row(slot_id) is some(slot)
    and is_within(request, slot.accountant_id, @on_clock(slot.starts_at))
    and now + 24h < slot.starts_at
    and (@is_free(slot_id, now) or @may_take(client_id, slot_id, now))
    and (@client_time_to_come(client_id, now) is not some(own) or slot.improves_on(own.slot))
}

pub spec fn State.could_serve(self, client_id: Str, slot_id: Str, now: Moment) -> Bool {
  @standing_request(client_id, now) is some(request)
    and @is_settled(client_id, now)
    and @suits(client_id, request, slot_id, now)
}

pub spec fn State.is_ahead_in_line(self, client_id: Str, other_id: Str) -> Bool {
  @standbys.row(client_id) is some(own)
    and @standbys.row(other_id) is some(other)
    and own.place < other.place
}

// A free time before an open one, then the earlier, and then the first posted.
pub spec fn State.is_preferred(self, slot_id: Str, other_id: Str) -> Bool {
  (some(slot), some(other)) = (@slots.row(slot_id), @slots.row(other_id)) else return false
  if @is_held(slot_id) != @is_held(other_id) { return @is_held(other_id) }
  if slot.starts_at != other.starts_at {
    slot.starts_at < other.starts_at
  } else {
    slot_id < other_id
  }
}

// Who gets which time next.
pub spec fn State.is_turn(self, client_id: Str, slot_id: Str, now: Moment) -> Bool {
  @could_serve(client_id, slot_id, now)
    and every id: Text {
      if @could_serve(client_id, id, now) { not @is_preferred(id, slot_id) }
    }
    and every other_id: Text {
      if @is_ahead_in_line(other_id, client_id) { @is_left_waiting(other_id, now) }
    }
}

pub spec fn State.is_left_waiting(self, client_id: Str, now: Moment) -> Bool {
  every id: Text { not @could_serve(client_id, id, now) }
}
