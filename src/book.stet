// The appointment book, as staff see it.
import calls
import time
import server/backend { Now, Staff, User }
import ../share/posting { LeadDays }
import ./checklist { Progress }
import ./listed_time { HoldStatus, ListedTime }
import ./office_clock { OfficeClock }
import ./state { Slot, State }

pub data Holder { id: Text, name: Text, status: HoldStatus, progress: Progress }

// If a time's accountant has left, it's `withheld` while nobody holds it, and otherwise its
// holder's status says so. Once it has started, all that matters is who had it.
pub type Occupancy = free | withheld | held(Holder) | started(Holder?)

pub data Entry { time: ListedTime, accountant_id: Text, occupancy: Occupancy }

pub data Day { key date: time.Date, entries: List<Entry> }

// `days` runs from Monday to Sunday. `lead_days` is what the posting form suggests.
pub data Week { monday: time.Date, today: time.Date, days: List<Day>, lead_days: LeadDays }

const usual_lead_days = 5

// The week that has `day` in it, or else this one.
export query week(staff: Staff, db: State, now: Now, day: time.Date?) -> Week {
  clock = OfficeClock(db.practice)
  today = clock.when(now).date
  monday = (day else today).monday()
  next_monday = monday.plus_days(7) else fail calls.not_found("The book doesn't go that far.")

  in_week =
    db.slots.all_by(it => it.start).from(clock.start_of(monday)).before(clock.start_of(next_monday))
  entries = in_week.to_list().map(((id, slot)) => Entry {
    time: ListedTime(db, clock, id, slot),
    accountant_id: slot.accountant_id,
    occupancy: occupancy(db, holder(db, clock, staff, now, id, slot), slot, now),
  })

  days = monday.through(next_monday)[..7]
    .map(date => Day { date, entries: entries.filter(it => it.time.starts.date == date) })

  Week { monday, today, days, lead_days: last_lead_days(db, clock) else usual_lead_days }
}

fn occupancy(db: State, take held_by: Holder?, slot: Slot, now: Moment) -> Occupancy {
  if slot.starts_at <= now { return :started(held_by) }
  match take held_by {
    some(client) => :held(client)
    none => if db.is_withheld(slot) { :withheld } else { :free }
  }
}

fn holder(
  db: State,
  clock: OfficeClock,
  staff: Staff,
  now: Moment,
  slot_id: Str,
  slot: Slot,
) -> Holder? {
  // Staff see who holds the time, and the same hold and moments that they do.
  claim every id: Text {
    if succeeds and db.holds(id, slot_id) {
      result is some(shown) and shown.id == id and shown.status.shows(db, id, slot, now)
    }
  }

  id = try db.client_at(staff, slot_id)
  holding = db.holding_of(User.of_staff(staff), id, slot, now)
  Holder {
    id,
    name: db.name_of(staff, id),
    status: HoldStatus(holding, clock),
    progress: holding.progress,
  }
}

// Ids are in the order that they were made, so the last is the time that was posted last.
fn last_lead_days(db: State, clock: OfficeClock) -> LeadDays? {
  newest = db.slots.all().reversed().limit(1).values()
  slot = try newest.first()
  LeadDays.of(time.days_between(clock.when(slot.due_at).date, clock.when(slot.starts_at).date))
}
