// How the screens write dates and times. The server has already put them on the office's clock.
import locale
import time
import ../../src/office_clock { When }

// As in "Tue Mar 9".
pub fn short_day(date: time.Date) -> Text {
  "{locale.date(date, :short_weekday)} {locale.date(date, :month_and_day)}"
}

// As in "Tuesday, Mar 9".
pub fn long_day(date: time.Date) -> Text {
  "{locale.date(date, :weekday)}, {locale.date(date, :month_and_day)}"
}

// As in "Tue Mar 9 at 9:00 AM".
pub fn day_and_time(when: When) -> Text { "{short_day(when.date)} at {locale.time(when.time)}" }

// As in "Tuesday, Mar 9 at 9:00 AM".
pub fn in_full(when: When) -> Text { "{long_day(when.date)} at {locale.time(when.time)}" }
