// The appointment book, as staff see it.
import calls
import time
import server/backend { Now, Staff, User }
import ../share/posting { LeadDays }
import ./checklist { Progress }
import ./listed_time { HoldStatus, ListedTime }
import ./office_clock { OfficeClock }
import ./state { Slot, State }

pub data Holder { id: Text, name: Text, status: HoldStatus, progress: Progress }

// `is_withheld` marks a time to come whose accountant has left.
pub data Entry {
  time: ListedTime,
  accountant_id: Text,
  has_started: Bool,
  is_withheld: Bool,
  holder: Holder?,
}

pub data Day { key date: time.Date, entries: List<Entry> }

// `days` runs from Monday to Sunday. `lead_days` is what the posting form suggests.
pub data Week { monday: time.Date, today: time.Date, days: List<Day>, lead_days: LeadDays }

const usual_lead_days = 5

// The week that has `day` in it, or else this one.
export query week(staff: Staff, db: State, now: Now, day: time.Date?) -> Week {
  clock = OfficeClock(db.practice)
  today = clock.when(now).date
  monday = (day else today).monday()
  next_monday = monday.plus_days(7) else fail calls.not_found("The book doesn't go that far.")

  in_week =
    db.slots.all_by(it => it.start).from(clock.start_of(monday)).before(clock.start_of(next_monday))
  entries = in_week.to_list().map(((id, slot)) => Entry {
    time: ListedTime(db, clock, id, slot),
    accountant_id: slot.accountant_id,
    has_started: slot.starts_at <= now,
    is_withheld: now < slot.starts_at and db.is_withheld(slot),
    holder: holder(db, clock, staff, now, id, slot),
  })

  days = monday.through(next_monday)[..7]
    .map(date => Day { date, entries: entries.filter(it => it.time.starts.date == date) })

  Week { monday, today, days, lead_days: last_lead_days(db, clock) else usual_lead_days }
}

fn holder(
  db: State,
  clock: OfficeClock,
  staff: Staff,
  now: Moment,
  slot_id: Str,
  slot: Slot,
) -> Holder? {
  // Staff see who holds the time, and the same hold and moments that they do.
  claim every id: Text {
    if succeeds and db.holds(id, slot_id) {
      result is some(shown) and shown.id == id and shown.status.shows(db, id, slot, now)
    }
  }

  id = try db.client_at(staff, slot_id)
  user = User.of_staff(staff)
  Holder {
    id,
    name: db.name_of(staff, id),
    status: HoldStatus(db.holding_of(user, id, slot, now), clock),
    progress: checklist.progress(db.papers_of(user, id)),
  }
}

// Ids are in the order that they were made, so the last is the time that was posted last.
fn last_lead_days(db: State, clock: OfficeClock) -> LeadDays? {
  newest = db.slots.all().reversed().limit(1).values()
  slot = try newest.first()
  LeadDays.of(time.days_between(clock.when(slot.due_at).date, clock.when(slot.starts_at).date))
}
