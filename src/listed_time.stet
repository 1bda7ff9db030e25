// A time in the book, as the screens show it. It says nothing of who holds it.
import server/backend { User }
import ./checklist { Hold }
import ./office_clock { OfficeClock, When }
import ./state { Holding, Slot, State }

pub data ListedTime { key id: Text, starts: When, due: When, minutes: Int, accountant: Text }

pub spec fn ListedTime.shows(self, id: Str, slot: Slot) -> Bool {
  @id == id and @starts.at == slot.starts_at and @due.at == slot.due_at
}

pub fn ListedTime.new(db: State, clock: OfficeClock, id: Str, slot: Slot) -> ListedTime {
  ListedTime {
    id,
    starts: clock.when(slot.starts_at),
    due: clock.when(slot.due_at),
    minutes: slot.minutes(),
    accountant: db.accountant_at(id),
  }
}

// How surely a client has a time, as both they and the staff are shown it. `opens` allows for any
// grace. It and `closes` only matter while the hold is penciled or open.
pub data HoldStatus { hold: Hold, opens: When, closes: When }

pub spec fn HoldStatus.shows(self, db: State, client_id: Str, slot: Slot, now: Moment) -> Bool {
  @hold == db.hold_on(client_id, slot, now)
    and @opens.at == db.opens_at(client_id, slot)
    and @closes.at == slot.starts_at - 12h
}

pub fn HoldStatus.new(holding: Holding, clock: OfficeClock) -> HoldStatus {
  HoldStatus {
    hold: holding.hold,
    opens: clock.when(holding.opening.from),
    closes: clock.when(holding.opening.until),
  }
}

pub data Appointment { time: ListedTime, status: HoldStatus }

pub spec fn is_appointment_of(db: State, client_id: Str, now: Moment, shown: Appointment?) -> Bool {
  held = db.client_time_to_come(client_id, now) else return shown is none
  shown is some(appointment)
    and appointment.time.shows(held.slot_id, held.slot)
    and appointment.status.shows(db, client_id, held.slot, now)
}

// A client's appointment to come, for themselves or for staff.
pub fn appointment_of(
  db: State,
  clock: OfficeClock,
  user: User,
  client_id: Str,
  now: Moment,
) -> Appointment? {
  claim if succeeds { is_appointment_of(db, client_id, now, result) }

  held = try db.client_time(user, client_id, now)
  Appointment {
    time: ListedTime(db, clock, held.slot_id, held.slot),
    status: HoldStatus(db.holding_of(user, client_id, held.slot, now), clock),
  }
}
