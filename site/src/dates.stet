// How the screens write dates and times. The server has already put them on the office's clock.
import locale
import time
import ../../src/office_clock { When }

// As in "Tue Mar 9", for under a heading that has the year.
pub fn without_year(date: time.Date) -> Text {
  "{locale.date(date, :short_weekday)} {locale.date(date, :month_and_day)}"
}

// As in "Tue Mar 9, 2027".
pub fn short_day(date: time.Date) -> Text {
  "{locale.date(date, :short_weekday)} {locale.date(date)}"
}

// As in "Tuesday, Mar 9, 2027".
pub fn long_day(date: time.Date) -> Text { "{locale.date(date, :weekday)}, {locale.date(date)}" }

// As in "Tue Mar 9, 2027 at 9:00 AM".
pub fn day_and_time(when: When) -> Text { "{short_day(when.date)} at {locale.time(when.time)}" }

// As in "Tuesday, Mar 9, 2027 at 9:00 AM".
pub fn in_full(when: When) -> Text { "{long_day(when.date)} at {locale.time(when.time)}" }
