// Working through the standby line.
part of state

import error
import tasks
import server/rules

// Standby gives no time that starts this soon.
const least_notice = 24h

// The client who is served next, and the time that they get.
data Turn { client_id: Text, slot_id: Text }

// A time that's free, or else open. `has_room` says that a free time would do for its client.
data Vacancy { slot_id: Text, slot: Slot, starts: When, is_held: Bool, has_room: Bool }

fn State.next_turn(self, now: Moment) -> Turn? {
  waiting = @line(now).filter(((id, _)) => @can_be_served(id, now))
  if waiting.is_empty() { return none }

  // The book is searched once, however long the line is.
  vacancies = @vacancies(now)
  for (client_id, standby) in waiting {
    if @best_time(client_id, standby.request, vacancies, now) is some(slot_id) {
      return Turn { client_id, slot_id }
    }
  }

  none
}

fn State.can_be_served(self, client_id: Str, now: Moment) -> Bool {
  checklist.settled_at(@saved_papers(client_id)) is some(at) and at <= now
}

fn State.vacancies(self, now: Moment) -> List<Vacancy> {
  clock = OfficeClock(@practice)
  later = times_to_come(@slots, now + least_notice).filter(((_, slot)) => not @is_withheld(slot))
  spares = @best_spares(later.filter(((id, _)) => @holder_of(id) is none), "")
  later.filter_map(((slot_id, slot)) => {
    holder = @holder_of(slot_id)
    if holder is some(id) and @hold_of(id, slot, now) is not :open { return none }
    has_room = spares.any(it => it.starts_at > slot.starts_at and it.length() >= slot.length())
    starts = clock.when(slot.starts_at)
    some(Vacancy { slot_id, slot, starts, is_held: holder is not none, has_room })
  })
}

// Ids are in the order that times were posted.
fn State.best_time(
  self,
  client_id: Str,
  request: Request,
  vacancies: [Vacancy],
  now: Moment,
) -> Text? {
  own = @held_by(client_id, now)?.slot
  is_own_spare = own is some(slot) and not @is_withheld(slot)
  suitable = vacancies.filter(it => it.suits(request, own, is_own_spare))
  suitable.min_by(it => (it.is_held, it.slot.starts_at, it.slot_id[..]))?.slot_id
}

// `own` is the client's time. If that's spare, someone whom they displace could be moved to it.
fn Vacancy.suits(self, request: Request, own: Slot?, is_own_spare: Bool) -> Bool {
  if own is some(slot) and (@slot.starts_at >= slot.starts_at or @slot.length() < slot.length()) {
    return false
  }

  can_swap = is_own_spare and own is some(slot) and slot.length() >= @slot.length()
  (not @is_held or @has_room or can_swap) and request.fits(@slot.accountant_id, @starts)
}

// The change is made for the client, so every rule on taking a time by hand applies to it.
fn State.serve(edit self, edit tx: Tx, slot_id: Str) {
  (client_id, had) = (copy tx.user_id, @held_by(tx.user_id, tx.now))
  @get_time(edit tx, slot_id, had?.slot_id)
  @standbys.remove(client_id)
  starts = @slot_to_come(slot_id, tx.now).starts_at
  @tell(edit tx, client_id, :served(slot_id, starts, @accountant_at(slot_id), had?.slot.starts_at))
}

// Returns false if nobody can be served.
fn serve_next(edit db: State, edit tx: Tx, operator: saved_state.Operator) -> Bool {
  turn = db.next_turn(tx.now) else return false
  tx.act_for(operator, turn.client_id)
  db.serve(edit tx, turn.slot_id) catch _ {
    fail error.other("standby was refused a time that suits")
  }

  true
}

// Both changes and the clock can make something possible, so this just looks every so often.
const look_interval = 10s

// Runs until the server stops. It keeps no other change waiting unless there's something to do.
pub fn keep_line_moving(operator: saved_state.Operator) {
  loop {
    if not database.state().run_out_ids(Clock.now()).is_empty() {
      database.change(rules.no_caller(), (db, tx) => db.drop_run_out(tx.now))
    }

    var is_moving = database.state().next_turn(Clock.now()) is not none
    while is_moving {
      is_moving =
        database.change(rules.no_caller(), (db, tx) => serve_next(edit db, edit tx, operator))
    }

    if tasks.sleep(look_interval) is :canceled { return }
  }
}
