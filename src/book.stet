// The appointment book, as staff see it.
import calls
import time
import server/backend { Now, Staff }
import ../share/posting { LeadDays }
import ./listed_time { ListedTime }
import ./office_clock { OfficeClock }
import ./state { Slot, State }

pub data Entry { time: ListedTime, has_started: Bool }
pub data Day { key date: time.Date, entries: List<Entry> }

// `days` runs from Monday to Sunday. `lead_days` is what the posting form suggests.
pub data Week { monday: time.Date, today: time.Date, days: List<Day>, lead_days: LeadDays }

const usual_lead_days = 5

// The week that has `day` in it, or else this one.
export query week(_staff: Staff, db: State, now: Now, day: time.Date?) -> Week {
  clock = OfficeClock(db.practice)
  today = clock.when(now).date
  monday = (day else today).monday()
  next_monday = monday.plus_days(7) else fail calls.not_found("The book doesn't go that far.")

  in_week =
    db.slots.all_by(it => it.start).from(clock.start_of(monday)).before(clock.start_of(next_monday))
  entries = in_week.map(row => entry(db, clock, now, row.key(), row.value()))
  days = monday.through(next_monday)[..7]
    .map(date => Day { date, entries: entries.filter(it => it.time.starts.date == date) })

  Week { monday, today, days, lead_days: last_lead_days(db, clock) else usual_lead_days }
}

fn entry(db: State, clock: OfficeClock, now: Moment, id: Str, slot: Slot) -> Entry {
  Entry { time: ListedTime(db, clock, id, slot), has_started: slot.starts_at <= now }
}

// Ids are in the order that they were made, so the last is the time that was posted last.
fn last_lead_days(db: State, clock: OfficeClock) -> LeadDays? {
  newest = db.slots.all().reversed().limit(1).values()
  slot = try newest.first()
  LeadDays.of(time.days_between(clock.when(slot.opens_at).date, clock.when(slot.starts_at).date))
}
