// How the screens describe a request to stand by.
import locale
import ../../share/posting { Weekday }
import ../../src/request { Request }
import ../../src/standby { ListedRequest }
import ./weekdays

pub const ending_warning = "This ends your request to stand by."

pub fn dates(request: Request) -> Text {
  first = locale.date(request.first_day)
  if request.first_day == request.last_day {
    first
  } else {
    "{first} to {locale.date(request.last_day)}"
  }
}

pub fn days(request: Request) -> Text {
  if request.weekdays.size == Weekday.all.size { return "Any day" }
  request.weekdays.map(day => weekdays.short_name(day)).join(", ")
}

pub fn starts(request: Request) -> Text {
  (earliest, latest) = (request.earliest, request.latest)
  if earliest.ms_since_midnight() == 0 and latest.hour == 23 and latest.minute == 59 {
    return "Any hour"
  }

  if earliest == latest { return locale.time(earliest) }
  "{locale.time(earliest)} to {locale.time(latest)}"
}

pub fn accountant(asked: ListedRequest) -> Text {
  if asked.request.accountant_id is none { return "Any accountant" }
  asked.accountant else "An accountant who is no longer available"
}
