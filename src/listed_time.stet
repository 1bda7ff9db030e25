// A time in the book, as the screens show it. It says nothing of who holds it.
import server/backend { User }
import ./account
import ./checklist { Hold }
import ./office_clock { OfficeClock, When }
import ./state { Slot, State }

pub data ListedTime { key id: Text, starts: When, opens: When, minutes: Int, accountant: Text }

pub fn ListedTime.new(db: State, clock: OfficeClock, id: Str, slot: Slot) -> ListedTime {
  ListedTime {
    id,
    starts: clock.when(slot.starts_at),
    opens: clock.when(slot.opens_at),
    minutes: slot.minutes(),
    accountant: account.name_of(db, slot.accountant_id),
  }
}

pub data Appointment { time: ListedTime, hold: Hold }

// A client's appointment to come, for themselves or for staff.
pub fn appointment_of(
  db: State,
  clock: OfficeClock,
  user: User,
  client_id: Str,
  now: Moment,
) -> Appointment? {
  held = try db.time_of(user, client_id, now)
  standing = checklist.standing(db.papers_of(user, client_id))
  Appointment {
    time: ListedTime(db, clock, held.slot_id, held.slot),
    hold: checklist.hold(standing, is_due: held.slot.opens_at <= now),
  }
}
