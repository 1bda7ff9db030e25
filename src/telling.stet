// What clients are told. The notices are private to this module, and are never changed.
part of state

import server/jobs { Queue }

// No case has room for anything about another client.
pub type Event =
  | moved(from: Moment, to: Moment)
  | booked(starts: Moment)
  | called_off(starts: Moment)
  // Only earlier builds gave this. It counts just those that were added.
  | papers_asked(count: Int)
  | all_in
  | missing_again
  | due_soon(due: Moment)
  | opened(starts: Moment)
  | list_cleared
  | grace_ends(opens: Moment)
  | served(slot_id: Text, starts: Moment, accountant: Text, replaces: Moment?)  // by standby
  | taken_on(slot_id: Text, starts: Moment, accountant: Text)
  | accountant_left(slot_id: Text, starts: Moment)
  | accountant_back(slot_id: Text, starts: Moment, accountant: Text)
  // It only opens if it has an accountant by then.
  | due_while_withheld(due: Moment, opens: Moment)
  | papers_missing(count: Int)  // Their list has grown, and this many are missing in all.

data Notice { at: Moment, event: Event }

// Call this in the change that the notice is about, so that both are saved or neither is.
pub fn State.tell(edit self, edit tx: Tx, client_id: Str, event: Event) {
  @notices.insert((client_id, tx.new_id()), Notice { at: tx.now, event })
  accountant_id = @held_by(client_id, tx.now)?.slot.accountant_id
  Letters {}.add(edit tx, client_id, Letter { client_id, event, accountant_id })
}

// What has become of a time's accountant.
type AccountantNews = has_left | is_back | is_new

fn State.event_about(self, slot_id: Str, news: AccountantNews) -> Event? {
  starts = (try @slots.get(slot_id)).starts_at
  match news {
    :has_left => :accountant_left(slot_id, starts)
    :is_back => :accountant_back(slot_id, starts, @accountant_at(slot_id))
    :is_new => :taken_on(slot_id, starts, @accountant_at(slot_id))
  }
}

fn State.tell_holders(edit self, edit tx: Tx, slot_ids: [Text], news: AccountantNews) {
  claim @adds_only_news(old self, slot_ids, news, tx.now)
  claim every slot_id in slot_ids { @has_told_holder(old self, slot_id, news) }

  for done, slot_id in slot_ids {
    invariant @adds_only_news(old self, slot_ids, news, tx.now)
    invariant every i in 0..done { @has_told_holder(old self, slot_ids[i], news) }

    client_id = @holder_of(slot_id) else continue
    @tell(edit tx, client_id, @event_about(slot_id, news) else panic("its id has just been listed"))
  }
}

fn State.missing_count(self, client_id: Str) -> Int {
  claim result == @list_of(client_id).count(paper => paper.received_at is none)

  checklist.missing_count(@saved_papers(client_id))
}

// What this letter should say if it's sent now, or none if it should be dropped.
pub fn State.event_to_mail(self, letter: Letter, now: Moment) -> Event? {
  // A mail that counts papers counts those that are missing as it's sent, and there are some.
  claim if result is some(:papers_asked(count) | :papers_missing(count)) {
    0 < count == @list_of(letter.client_id).count(paper => paper.received_at is none)
  }

  if not @is_still_true(letter, now) { return none }
  match letter.event {
    :papers_asked(_) | :papers_missing(_) => :papers_missing(@missing_count(letter.client_id))
    else => letter.event
  }
}

// Whether it gives a new time whose accountant has left since. It still goes, since it may be the
// only word that their old time is gone.
pub fn State.gives_withheld_time(self, letter: Letter, now: Moment) -> Bool {
  letter.event is :moved(_, _) | :booked(_) | :served(_, _, _, _)
    and @held_by(letter.client_id, now) is some(held)
    and @is_withheld(held.slot)
}

// Whether a client who got this letter only now would be told the truth, apart from its count.
fn State.is_still_true(self, letter: Letter, now: Moment) -> Bool {
  Letter { client_id, event, accountant_id } = letter
  held = @held_by(client_id, now)
  (slot, standing) = (held?.slot, @standing_of(client_id))
  is_withheld = slot is some(it) and @is_withheld(it)
  match event {
    :moved(_, starts) | :booked(starts) => slot?.starts_at == starts

    // Either could arrive after word that they've left, and seem to take that back.
    :taken_on(_, _, _) | :accountant_back(_, _, _) if is_withheld => false
    :served(slot_id, _, name, _)
      | :taken_on(slot_id, _, name)
      | :accountant_back(slot_id, _, name) => held?.slot_id == slot_id
        and (slot?.accountant_id == accountant_id or @accountant_at(slot_id) == name)
    :accountant_left(slot_id, _) => held?.slot_id == slot_id and is_withheld
    :called_off(starts) => slot?.starts_at != starts
    :papers_asked(_) | :papers_missing(_) | :missing_again => standing is :missing
    :all_in => standing is :complete
    :list_cleared => standing is :no_list
    :due_soon(_) | :grace_ends(_) | :opened(_) | :due_while_withheld(_, _) =>
      @warning_for(client_id, now) == event
  }
}

// The client has read this notice, and so those before it. Ids are in the order that they were
// made.
pub fn State.mark_seen(edit self, tx: Tx, notice_id: Str) {
  if not @notices.has((tx.user_id, notice_id)) { fail calls.not_found() }
  @move_mark(tx.user_id, notice_id)
}

fn State.move_mark(edit self, client_id: Str, notice_id: Str) {
  if notice_id > (@last_seen.get(client_id) else "") { @last_seen.put(client_id, notice_id) }
}

// A client who changes their own time has seen where they stood, so no earlier notice is news.
fn State.mark_all_seen(edit self, client_id: Str) {
  claim identical(self, State { ..old self, last_seen: @last_seen })
  claim @last_seen.differs_only_at(old @last_seen, client_id)

  // The mark ends up at their newest notice, unless it was past that already.
  claim every id: Text {
    if @notices.row((client_id, id)) is not none { id <= (@last_seen.row(client_id) else "") }
  }

  claim @last_seen.row(client_id) == (old @last_seen).row(client_id)
    or (@last_seen.row(client_id) is some(mark)
      and @notices.row((client_id, mark)) is not none
      and mark > ((old @last_seen).row(client_id) else ""))

  if @notices.keys_in(:under(client_id)).last() is some((_, notice_id)) {
    @move_mark(client_id, notice_id)
  }
}

// ## What `tell_holders` does, for its proof

spec fn State.adds_only_news(
  self,
  earlier: State,
  slot_ids: [Text],
  news: AccountantNews,
  now: Moment,
) -> Bool {
  identical(self, State { ..earlier, notices: @notices }) and every key: (Text, Text) {
    @notices.row(key) == earlier.notices.row(key)
      or (earlier.notices.row(key) is none
        and @notices.row(key) is some(notice)
        and notice.at == now
        and earlier.bookings.row(key.0) is some(booking)
        and slot_ids.has(booking.slot_id)
        and earlier.event_about(booking.slot_id, news) == notice.event)
  }
}

spec fn State.has_told_holder(self, earlier: State, slot_id: Str, news: AccountantNews) -> Bool {
  every id: Text {
    if earlier.holds(id, slot_id) {
      earlier.event_about(slot_id, news) is some(event) and @has_told(earlier, id, event)
    }
  }
}
