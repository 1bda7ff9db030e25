// How the screens write dates and times. The server has already put them on the office's clock.
import locale
import time

// As in "Tue Mar 9".
pub fn short_day(date: time.Date) -> Text {
  "{locale.date(date, :short_weekday)} {locale.date(date, :month_and_day)}"
}
