// What a client who stands by asks for.
import calls
import time
import ../share/posting { Weekday }
import ./office_clock { When }

// The limits are inclusive, and on the office's clock. With no `accountant_id`, any will do.
pub data Request {
  first_day: time.Date,
  last_day: time.Date,
  weekdays: List<Weekday>,
  earliest: time.TimeOfDay,
  latest: time.TimeOfDay,
  accountant_id: Text?,
}

// Gives the request as it's saved, with each day of the week once and in order.
pub fn Request.checked(self, today: time.Date) -> Request {
  if @last_day < @first_day {
    fail calls.invalid("The last date can't be before the first.")
  }

  if @latest < @earliest {
    fail calls.invalid("The latest start can't be before the earliest.")
  }

  if @weekdays.is_empty() { fail calls.invalid("Tick at least one day of the week.") }
  if @last_day < today { fail calls.invalid("The last date has passed.") }
  if today.plus_months(12) is some(limit) and @last_day > limit {
    fail calls.invalid("The last date can't be over a year ahead.")
  }

  Request { ..self, weekdays: Weekday.all.filter(day => @weekdays.has(day)) }
}

pub fn Request.fits(self, accountant_id: Str, starts: When) -> Bool {
  @first_day <= starts.date <= @last_day
    and @earliest <= starts.time <= @latest
    and (@accountant_id is not some(id) or id == accountant_id)
    and @weekdays.any(day => day.number() == starts.date.weekday())
}
