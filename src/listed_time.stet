// A time in the book, as the screens show it. It says nothing of who holds it.
import server/backend { User }
import ./checklist { Hold }
import ./office_clock { OfficeClock, When }
import ./state { Slot, State }

pub data ListedTime { key id: Text, starts: When, due: When, minutes: Int, accountant: Text }

pub spec fn ListedTime.shows(self, id: Str, slot: Slot) -> Bool {
  @id == id and @starts.at == slot.starts_at and @due.at == slot.due_at
}

pub fn ListedTime.new(db: State, clock: OfficeClock, id: Str, slot: Slot) -> ListedTime {
  ListedTime {
    id,
    starts: clock.when(slot.starts_at),
    due: clock.when(slot.due_at),
    minutes: slot.minutes(),
    accountant: db.accountant_at(id),
  }
}

// `opens` allows for any grace. It and `closes` only matter while the hold is penciled or open.
pub data Appointment { time: ListedTime, hold: Hold, opens: When, closes: When }

pub spec fn is_appointment_of(db: State, client_id: Str, now: Moment, shown: Appointment?) -> Bool {
  held = db.client_time_to_come(client_id, now) else return shown is none
  shown is some(appointment)
    and appointment.time.shows(held.slot_id, held.slot)
    and appointment.hold == db.hold_on(client_id, held.slot, now)
    and appointment.opens.at == db.opens_at(client_id, held.slot)
    and appointment.closes.at == held.slot.starts_at - 12h
}

// A client's appointment to come, for themselves or for staff.
pub fn appointment_of(
  db: State,
  clock: OfficeClock,
  user: User,
  client_id: Str,
  now: Moment,
) -> Appointment? {
  claim if succeeds { is_appointment_of(db, client_id, now, result) }

  held = try db.client_time(user, client_id, now)
  standing = checklist.standing(db.papers_of(user, client_id))
  opening = db.opening_of(user, client_id, held.slot)
  Appointment {
    time: ListedTime(db, clock, held.slot_id, held.slot),
    hold: checklist.hold(standing, opening, db.is_withheld(held.slot), now),
    opens: clock.when(opening.from),
    closes: clock.when(opening.until),
  }
}
