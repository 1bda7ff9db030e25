// A practice for scenes that go by the hour. They start at 10:00 on Monday, March 1, and its times
// are on Thursday, March 4, with papers due five days before. So those are due already.
import calls { ExportCall }
import time
import server/scenarios { TestClient, wait }
import ../share/posting { Posting }
import ./appointment { own_time, promise_of, ready, unready }
import ./book { Entry, Holder }
import ./people { invited }
import ./practice { open_practice }
import ./state { TakenOn }
import ./times { entries_on, hours_on }

pub const monday = 1
pub const tuesday = 2
pub const wednesday = 3
pub const thursday = 4

// Ann and Cy have complete lists, and Bo is missing his W-2.
pub data Office {
  admin: TestClient,
  maxine: TestClient,
  nadir: TestClient,
  nadir_id: Text,
  ann: TestClient,
  bo: TestClient,
  cy: TestClient,
}

// Maxine posts a time at each of these hours.
pub fn open_office(hours: [Int]) -> Office {
  admin = open_practice()
  ((maxine, _), (nadir, nadir_id)) = (invited("maxine", :accountant), invited("nadir", :accountant))
  for hour in hours { _ = maxine.send(Server.times.post(hour_at(hour))) }
  (ann, bo, cy) = (ready(admin, "ann"), unready(admin, "bo"), ready(admin, "cy"))
  wait_until(monday, 10)
  Office { admin, maxine, nadir, nadir_id, ann, bo, cy }
}

pub fn hour_at(hour: Int, day: Int = thursday) -> Posting {
  Posting { ..hours_on(day, hour, hour + 1), lead_days: 5 }
}

pub fn wait_until(day: Int, hour: Int, minute: Int = 0, second: Int = 0) {
  first = time.parse("2027-03-01T00:00:00Z") else never
  wait(first + 24h * (day - 1) + 1h * hour + 1m * minute + 1s * second - Clock.now())
}

pub fn Office.entry(self, hour: Int, day: Int = thursday) -> Entry {
  entries_on(@admin, day).first_where(it => it.time.starts.time.hour == hour)
    else panic("not posted")
}

// Whoever has that time, or had it.
pub fn holder_of(entry: Entry) -> Holder? {
  if entry.occupancy is :held(holder) | :started(some(holder)) { holder } else { none }
}

pub fn Office.holder(self, hour: Int, day: Int = thursday) -> Holder? {
  holder_of(@entry(hour, day: day))
}

// Whether the book says that its accountant has left.
pub fn is_marked_left(entry: Entry) -> Bool {
  entry.occupancy is :withheld or (entry.occupancy is :held(it) and it.status.hold is :withheld)
}

pub fn Office.penciling(
  self,
  client: TestClient,
  hour: Int,
  day: Int = thursday,
) -> ExportCall<()> {
  entry = @entry(hour, day: day)
  Server.appointment.pencil_in(entry.time.id, own_time(client)?.id, promise_of(entry))
}

pub fn Office.taking(self, client: TestClient, hour: Int, day: Int = thursday) -> ExportCall<()> {
  entry = @entry(hour, day: day)
  Server.appointment.take_over(entry.time.id, own_time(client)?.id, promise_of(entry))
}

pub fn Office.pencil(self, client: TestClient, hour: Int) { client.send(@penciling(client, hour)) }
pub fn Office.take_over(self, client: TestClient, hour: Int) { client.send(@taking(client, hour)) }

// Maxine posts a time on each of these days in March.
pub fn office_with(days: [Int]) -> Office {
  office = open_office([])
  for day in days {
    _ = office.maxine.send(Server.times.post(hour_at(9, day: day)))
  }

  office
}

pub fn Office.book(self, client: TestClient, day: Int) {
  client.send(@penciling(client, 9, day: day))
}

// Nadir has posted March 4, 11 and 18, and Maxine March 25.
pub fn nadirs_march() -> Office {
  office = office_with([25])
  for day in [4, 11, 18] {
    _ = office.nadir.send(Server.times.post(hour_at(9, day: day)))
  }

  office
}

pub fn Office.set_nadir_disabled(self, is_disabled: Bool) {
  @admin.send(Server.people.set_disabled(@nadir_id, is_disabled))
}

pub fn Office.taking_on(self) -> ExportCall<TakenOn> { Server.times.take_on(@nadir_id) }

// Whom the book shows each of Nadir's three times as being with.
pub fn Office.accountants(self) -> List<Text> {
  [4, 11, 18].map(day => @entry(9, day: day).time.accountant)
}
