// Appointments happen at the office, so every date and time is worked out on its clock.
import time
import tzdata
import zone
import ./state { Practice }

// A moment, with what the office's calendar and clock show then.
pub data When { at: Moment, date: time.Date, time: time.TimeOfDay }

pub type OfficeClock { zone: zone.Zone }

pub fn OfficeClock.new(practice: Practice?) -> OfficeClock {
  name = practice?.zone else "UTC"
  OfficeClock { zone: tzdata.load(name) else panic("a zone is checked before it's saved") }
}

pub fn OfficeClock.when(self, at: Moment) -> When {
  local = @zone.to_local(at)
  When { at, date: local.date, time: local.time }
}

// As in "Tue Mar 9, 2027 at 9:00 AM".
pub fn OfficeClock.words(self, at: Moment) -> Text {
  @zone.format("%a %b %-d, %Y at %-I:%M %p", at)
}

pub fn OfficeClock.start_of(self, day: time.Date) -> Moment { @zone.start_of_day(day) }

// When the clocks go back, an hour comes twice, and this gives the first. When they go forward, it
// gives the skipped hour's time an hour later.
pub fn OfficeClock.moment(self, date: time.Date, time_of_day: time.TimeOfDay) -> Moment {
  match @zone.to_moment(zone.LocalTime { date, time: time_of_day }) {
    :unique(at) | :ambiguous(at, _) | :skipped(_, at) => at
  }
}
