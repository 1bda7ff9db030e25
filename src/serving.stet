// Working through the standby line.
part of state

import error
import tasks
import server/rules

// Standby gives no time that starts this soon.
const least_notice = 24h

// The client who is served next, and the time that they get.
data Turn { client_id: Text, slot_id: Text }

// A time that's free, or else open. `has_room` says that a free time would do for its client.
data Vacancy { slot_id: Text, slot: Slot, starts: When, is_held: Bool, has_room: Bool }

fn State.next_turn(self, now: Moment) -> Turn? {
  claim if result is some(turn) {
    @is_turn(turn.client_id, turn.slot_id, now)
  } else {
    every id: Text { @is_left_waiting(id, now) }
  }

  waiting = @line(now).filter(((id, _)) => @can_be_served(id, now))
  if waiting.is_empty() { return none }

  // The book is searched once, however long the line is.
  vacancies = @vacancies(now)
  for done, (client_id, standby) in waiting {
    invariant every i in 0..done { @is_left_waiting(waiting[i].0, now) }

    if @best_time(client_id, standby.request, vacancies, now) is some(slot_id) {
      return Turn { client_id, slot_id }
    }
  }

  none
}

fn State.can_be_served(self, client_id: Str, now: Moment) -> Bool {
  claim result == @is_settled(client_id, now)

  checklist.settled_at(@saved_papers(client_id)) is some(at) and at <= now
}

spec fn State.is_vacant(self, slot_id: Str, now: Moment) -> Bool {
  @is_bookable(slot_id, now + 24h) and (not @is_held(slot_id) or @is_open(slot_id, now))
}

spec fn State.has_free_room_for(self, lost: Slot) -> Bool {
  any id: Text {
    @slots.row(id) is some(slot) and slot.could_replace(lost) and @is_unclaimed(id, slot)
  }
}

spec fn State.describes(self, it: Vacancy, now: Moment) -> Bool {
  @slots.row(it.slot_id) == it.slot
    and @is_vacant(it.slot_id, now)
    and it.starts == @on_clock(it.slot.starts_at)
    and it.is_held == @is_held(it.slot_id)
    and it.has_room == @has_free_room_for(it.slot)
}

spec fn State.lists_vacancies(self, list: [Vacancy], now: Moment) -> Bool {
  (every it in list { @describes(it, now) }) and every id: Text {
    if @is_vacant(id, now) {
      any it in list { it.slot_id == id }
    }
  }
}

fn State.vacancies(self, now: Moment) -> List<Vacancy> {
  claim @lists_vacancies(result, now)

  clock = OfficeClock(@practice)
  later = all_times_to_come(@slots, now + least_notice)
  best_free = @best_free_times(later)
  prove every (_, slot) in later {
    (any free in best_free { free.could_replace(slot) }) == @has_free_room_for(slot)
  }

  var vacancies = List<Vacancy>()
  for done, (slot_id, slot) in later {
    invariant every it in vacancies { @describes(it, now) }
    invariant every i in 0..done {
      if @is_vacant(later[i].0, now) {
        any it in vacancies { it.slot_id == later[i].0 }
      }
    }

    if @is_withheld(slot) { continue }
    holder_id = @holder_of(slot_id)
    if holder_id is some(id) and @holding_for(id, slot, now).hold is not :open { continue }

    // With no room, it's still a vacancy, since its client might move to the taker's own time.
    (is_held, has_room) = (holder_id is not none, best_free.any(it => it.would_do_for(slot)))
    vacancies.push(Vacancy { slot_id, slot, starts: clock.when(slot.starts_at), is_held, has_room })
  }

  vacancies
}

// Ids are in the order that times were posted.
fn State.best_time(
  self,
  client_id: Str,
  request: Request,
  vacancies: [Vacancy],
  now: Moment,
) -> Text? {
  proved require @lists_vacancies(vacancies, now) and @is_ready(client_id)
  claim if result is some(found) { @suits(client_id, request, found, now) }
  claim every id: Text {
    if @suits(client_id, request, id, now) {
      result is some(found) and not @is_preferred(id, found)
    }
  }

  held = @held_by(client_id, now)
  own = held?.slot
  is_own_spare = held is some(it) and @is_spare_after_taking(it.slot_id, client_id)
  prove every it in vacancies {
    @has_room_for(it.slot, client_id)
      == (it.has_room or (is_own_spare and own is some(slot) and slot.could_replace(it.slot)))
  }

  prove every it in vacancies {
    it.suits(request, own, is_own_spare) == @suits(client_id, request, it.slot_id, now)
  }

  suitable = vacancies.filter(it => it.suits(request, own, is_own_spare))
  suitable.min_by(it => (it.is_held, it.slot.starts_at, it.slot_id[..]))?.slot_id
}

// `own` is the client's time. If that's spare, someone whom they displace could be moved to it.
fn Vacancy.suits(self, request: Request, own: Slot?, is_own_spare: Bool) -> Bool {
  if own is some(slot) and not @slot.is_better_than(slot) { return false }
  can_swap = is_own_spare and own is some(slot) and slot.would_do_for(@slot)
  (not @is_held or @has_room or can_swap) and request.fits(@slot.accountant_id, @starts)
}

// Standby only brings a client's time forward, and never shortens it.
fn Slot.is_better_than(self, own: Slot) -> Bool {
  @starts_at < own.starts_at and @length() >= own.length()
}

// The change is made for the client, so every rule on taking a time by hand applies to it.
fn State.serve(edit self, edit tx: Tx, slot_id: Str) {
  // A client whose turn it is isn't refused, which would hold up the line.
  claim if (old self).could_serve(tx.user_id, slot_id, tx.now)
      and (old self).is_client(tx.user_id)
      and tx.role < Role.receptionist.rank() {
    succeeds
  }

  (client_id, had) = (copy tx.user_id, @held_by(tx.user_id, tx.now))
  @book_or_displace(edit tx, slot_id, had?.slot_id)
  @standbys.remove(client_id)
  starts = @slot_to_come(slot_id, tx.now).starts_at
  @tell(edit tx, client_id, :served(slot_id, starts, @accountant_at(slot_id), had?.slot.starts_at))
}

// Returns false if nobody can be served.
fn serve_next(edit db: State, edit tx: Tx, operator: saved_state.Operator) -> Bool {
  // It's that client's turn for that time, their request ends, and they're told.
  claim if succeeds and result {
    db.client_time_to_come(tx.user_id, tx.now) is some(given)
      and (old db).is_turn(tx.user_id, given.slot_id, tx.now)
      and db.standbys.row(tx.user_id) is none
      and any id: Text {
        db.notices.row((tx.user_id, id))?.event is some(:served(_, _, _, _))
          and (old db).notices.row((tx.user_id, id)) is none
      }
  }

  // Nobody else is moved, unless that client could have taken their time by hand.
  claim every id: Text {
    if succeeds and id != tx.user_id and db.bookings.row(id) != (old db).bookings.row(id) {
      (old db).bookings.row(id) is some(lost)
        and (old db).may_take(tx.user_id, lost.slot_id, tx.now)
        and db.holds(tx.user_id, lost.slot_id)
    }
  }

  claim if succeeds and not result {
    identical(db, old db) and every id: Text { db.is_left_waiting(id, tx.now) }
  }

  turn = db.next_turn(tx.now) else return false
  tx.act_for(operator, turn.client_id)
  db.serve(edit tx, turn.slot_id) catch _ {
    fail error.other("standby was refused a time that suits")
  }

  true
}

// Both changes and the clock can make something possible, so this just looks every so often.
const look_interval = 10s

// Runs until the server stops. It keeps no other change waiting unless there's something to do.
pub fn keep_line_moving(operator: saved_state.Operator) {
  loop {
    if not database.state().run_out_ids(Clock.now()).is_empty() {
      database.change(rules.no_caller(), (db, tx) => db.drop_run_out(tx.now))
    }

    var is_moving = database.state().next_turn(Clock.now()) is not none
    while is_moving {
      is_moving =
        database.change(rules.no_caller(), (db, tx) => serve_next(edit db, edit tx, operator))
    }

    if tasks.sleep(look_interval) is :canceled { return }
  }
}
