// What an accountant fills in to post a run of times. The form counts them with the same code that
// the server posts them by.
import time

// Saved times rest on this too, so it can be raised but not lowered.
pub const max_minutes = 480

pub type Weekday = mon | tue | wed | thu | fri | sat | sun

// A date's `weekday()` and the locale's names count from Monday as 1, but cases count from 0.
pub fn Weekday.number(self) -> Int { Int(self) + 1 }

pub type Minutes = Int where 10 <= it <= max_minutes, "Choose from 10 to 480 minutes."
pub type LeadDays = Int where 1 <= it <= 60, "Choose from 1 to 60 days."

pub data Posting {
  first_day: time.Date,
  last_day: time.Date,
  weekdays: List<Weekday>,
  from: time.TimeOfDay,
  until: time.TimeOfDay,
  minutes: Minutes,
  lead_days: LeadDays,  // how long before each time its papers are due
}

pub const max_days = 366

// It's empty if the dates are the wrong way round, or more than `max_days` apart.
pub fn Posting.days(self) -> List<time.Date> {
  if not 0 <= time.days_between(@first_day, @last_day) <= max_days { return [] }
  @first_day.through(@last_day).filter(day => @weekdays.any(it => it.number() == day.weekday()))
}

// When each of a day's times starts. They follow one another, and the last ends by `until`.
pub fn Posting.starts(self) -> List<time.TimeOfDay> {
  length = @minutes * 60_000
  first = @from.ms_since_midnight()
  count = max(0, (@until.ms_since_midnight() - first) / length)
  List.filled_by(count, i => time.TimeOfDay.from_ms_since_midnight(first + i * length))
}
