// What clients are told. Each notice is saved, and a letter is queued to mail it. The notices are
// private to this module, and are never changed.
part of state

import server/jobs { Queue }

// No case has room for anything about another client.
pub type Event =
  | moved(from: Moment, to: Moment)
  | booked(starts: Moment)
  | called_off(starts: Moment)
  // Only earlier builds gave this. It counts just those that were added.
  | papers_asked(count: Int)
  | all_in
  | missing_again
  | due_soon(due: Moment)
  | opened(starts: Moment)
  | list_cleared
  | grace_ends(opens: Moment)
  | served(slot_id: Text, starts: Moment, accountant: Text, replaces: Moment?)  // by standby
  | taken_on(slot_id: Text, starts: Moment, accountant: Text)
  | accountant_left(slot_id: Text, starts: Moment)
  | accountant_back(slot_id: Text, starts: Moment, accountant: Text)
  // It only opens if it has an accountant by then.
  | due_while_withheld(due: Moment, opens: Moment)
  | papers_missing(count: Int)  // Their list has grown, and this many are missing in all.

// What an event is about. A warning is about papers, since it changes nothing of the client's time.
pub type Topic = new_time | lost_time | accountant | papers

pub fn Event.topic(self) -> Topic {
  match self {
    :moved(_, _) | :booked(_) | :served(_, _, _, _) => :new_time
    :called_off(_) => :lost_time
    :taken_on(_, _, _) | :accountant_left(_, _) | :accountant_back(_, _, _) => :accountant
    :papers_asked(_) | :papers_missing(_) | :all_in | :missing_again | :list_cleared => :papers
    :due_soon(_) | :grace_ends(_) | :opened(_) | :due_while_withheld(_, _) => :papers
  }
}

data Notice { at: Moment, event: Event }

// Call this in the change that the notice is about, so that both are saved or neither is.
pub fn State.tell(edit self, edit tx: Tx, client_id: Str, event: Event) {
  @notices.insert((client_id, tx.new_id()), Notice { at: tx.now, event })
  accountant_id = @held_by(client_id, tx.now)?.slot.accountant_id
  Letters {}.add(edit tx, client_id, Letter { client_id, event, accountant_id })
}

// What has become of a time's accountant.
type AccountantNews = has_left | is_back | is_new

fn State.event_about(self, slot_id: Str, news: AccountantNews) -> Event? {
  starts = (try @slots.get(slot_id)).starts_at
  match news {
    :has_left => :accountant_left(slot_id, starts)
    :is_back => :accountant_back(slot_id, starts, @accountant_at(slot_id))
    :is_new => :taken_on(slot_id, starts, @accountant_at(slot_id))
  }
}

fn State.tell_holders(edit self, edit tx: Tx, slot_ids: [Text], news: AccountantNews) {
  claim @adds_only_news(old self, slot_ids, news, tx.now)
  claim every slot_id in slot_ids { @has_told_holder(old self, slot_id, news) }

  for done, slot_id in slot_ids {
    invariant @adds_only_news(old self, slot_ids, news, tx.now)
    invariant every i in 0..done { @has_told_holder(old self, slot_ids[i], news) }

    client_id = @holder_of(slot_id) else continue
    @tell(edit tx, client_id, @event_about(slot_id, news) else panic("its id has just been listed"))
  }
}

// ## What `tell_holders` does, for its proof

spec fn State.adds_only_news(
  self,
  earlier: State,
  slot_ids: [Text],
  news: AccountantNews,
  now: Moment,
) -> Bool {
  identical(self, State { ..earlier, notices: @notices }) and every key: (Text, Text) {
    @notices.row(key) == earlier.notices.row(key)
      or (earlier.notices.row(key) is none
        and @notices.row(key) is some(notice)
        and notice.at == now
        and earlier.bookings.row(key.0) is some(booking)
        and slot_ids.has(booking.slot_id)
        and earlier.event_about(booking.slot_id, news) == notice.event)
  }
}

spec fn State.has_told_holder(self, earlier: State, slot_id: Str, news: AccountantNews) -> Bool {
  every id: Text {
    if earlier.holds(id, slot_id) {
      earlier.event_about(slot_id, news) is some(event) and @has_told(earlier, id, event)
    }
  }
}
