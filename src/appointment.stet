// What a client sees and does.
import time
import server/backend { Now, Tx, User }
import ./checklist { Progress, Standing }
import ./listed_time { Appointment, ListedTime, appointment_of }
import ./office_clock { OfficeClock, When }
import ./papers { ListedPaper, listed }
import ./standby { ListedRequest }
import ./state { Promise, State }
import ./updates { Update, updates_of }

pub data Overview {
  today: time.Date,
  appointment: Appointment?,
  last_visit: When?,
  standby: ListedRequest?,
  standing: Standing,
  progress: Progress,
  papers: List<ListedPaper>,
  updates: List<Update>,
}

export query mine(user: User, db: State, now: Now) -> Overview {
  // A client is sent their own time, when it opens to others, and whether it has.
  claim succeeds and listed_time.is_appointment_of(db, user.id, now, result.appointment)

  // They're sent each paper on their list, and whether it's missing.
  claim succeeds
    and result.papers.map(it => (it.id, it.name, it.received_on is none))
      == db.list_of(user.id).map(it => (it.id, it.name, it.received_at is none))

  claim succeeds and (result.standing is :complete) == db.is_ready(user.id)
  claim succeeds and (result.standing is :missing) == db.is_missing_papers(user.id)
  claim succeeds and result.standby?.request == db.standing_request(user.id, now)

  clock = OfficeClock(db.practice)
  own_papers = db.papers_of(user, user.id)
  Overview {
    today: clock.when(now).date,
    appointment: appointment_of(db, clock, user, user.id, now),
    last_visit: db.last_visit(user, now).map(at => clock.when(at)),
    standby: db.own_request(user, now).map(request => ListedRequest(db, request)),
    standing: checklist.standing(own_papers),
    progress: checklist.progress(own_papers),
    papers: listed(own_papers, clock),
    updates: updates_of(db, clock, user, user.id),
  }
}

// `is_due` says that the time's papers are due already, `is_closed` that its last 12 hours have
// begun, and `is_held` that choosing it would move another client.
pub data Choice {
  time: ListedTime,
  accountant_id: Text,
  is_due: Bool,
  is_closed: Bool,
  is_held: Bool,
}

export query choices(user: User, db: State, now: Now) -> List<Choice> {
  // Each choice is a time that's free, or else one that they may take, and says when its
  // papers are due.
  claim succeeds and every choice in result {
    db.slots.row(choice.time.id) is some(slot)
      and choice.time.shows(choice.time.id, slot)
      and choice.accountant_id == slot.accountant_id
      and choice.is_due == (slot.due_at <= now)
      and choice.is_closed == (slot.starts_at - 12h <= now)
      and if choice.is_held {
        db.may_take(user.id, choice.time.id, now)
      } else {
        db.is_free(choice.time.id, now)
      }
  }

  // No such time is left out.
  claim succeeds and every id: Text {
    if db.is_free(id, now) or db.may_take(user.id, id, now) {
      any choice in result { choice.time.id == id }
    }
  }

  clock = OfficeClock(db.practice)
  db.offers(user, now).map(offer => Choice {
    time: ListedTime(db, clock, offer.slot_id, offer.slot),
    accountant_id: offer.slot.accountant_id,
    is_due: offer.slot.is_due(now),
    is_closed: offer.slot.closes_at() <= now,
    is_held: offer.is_held,
  })
}

export mutation pencil_in(
  _user: User,
  edit db: State,
  edit tx: Tx,
  time_id: Text,
  instead_of: Text?,
  promise: Promise,
) {
  claim succeeds
    == ((old db).may_choose(old tx, instead_of)
      and (old db).is_bookable(time_id, tx.now)
      and (old db).lives_up_to(promise, tx.user_id, time_id, tx.now)
      and (old db).is_free_for(time_id, tx.user_id))
  claim if succeeds {
    db.holds(tx.user_id, time_id) and db.rebooks_only(old db, tx.user_id)
  }

  claim if succeeds { db.lives_up_to(promise, tx.user_id, time_id, tx.now) }

  db.pencil_in(tx, time_id, instead_of, promise)
}

export mutation take_over(
  _user: User,
  edit db: State,
  edit tx: Tx,
  time_id: Text,
  instead_of: Text?,
  promise: Promise,
) {
  claim succeeds
    == ((old db).may_choose(old tx, instead_of)
      and (old db).is_bookable(time_id, tx.now)
      and (old db).lives_up_to(promise, tx.user_id, time_id, tx.now)
      and ((old db).is_free_for(time_id, tx.user_id)
        or (old db).may_take(tx.user_id, time_id, tx.now)))
  claim if succeeds { db.holds(tx.user_id, time_id) }
  claim if succeeds { db.lives_up_to(promise, tx.user_id, time_id, tx.now) }

  // Whoever loses the time had a screen that called it open, from one moment until another.
  claim every id: Text {
    every shown: Appointment {
      if succeeds
          and id != tx.user_id
          and (old db).holds(id, time_id)
          and listed_time.is_appointment_of(old db, id, tx.now, shown) {
        shown.status.hold is :open and shown.status.opens.at <= tx.now < shown.status.closes.at
      }
    }
  }

  db.take_over(edit tx, time_id, instead_of, promise)
}

export mutation give_up(_user: User, edit db: State, edit tx: Tx, time_id: Text) {
  claim succeeds == (old db).may_choose(old tx, time_id)
  claim if succeeds {
    db.client_time_to_come(tx.user_id, tx.now) is none and db.rebooks_only(old db, tx.user_id)
  }

  db.give_up(tx, time_id)
}
