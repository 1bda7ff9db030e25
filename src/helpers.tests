// All that the scenes share, apart from `play` in main.tests. No test is here. A scene starts just
// after 09:00 UTC on Monday, March 1, 2027.
import calls { Edit, ExportCall }
import test_tabs { BrowserTab }
import time
import server/scenarios {
  Checkpoint, Reply, TestClient, anonymous, as_user, becomes_true, checkpoint, last_as_reply, wait,
}
import ../share/joining { anyone_may_join }
import ../share/posting { Posting, Weekday }
import ./account
import ./appointment
import ./book { Entry, Holder }
import ./checklist { Hold, PaperName }
import ./clients { File }
import ./listed_time { ListedTime }
import ./papers
import ./people
import ./practice { Details }
import ./request { Request }
import ./reset
import ./roles { Role }
import ./standby
import ./state { Promise }
import ./times

// ## Accounts

// `Server.FILE.NAME(…)` makes the call that the page would. A client's `send` sends it and returns
// the result, or fails as it would on the page. `post_call` returns the whole reply.
pub fn joined(name: Str) -> TestClient {
  if not anyone_may_join { return invited(name).0 }
  since = checkpoint()
  _ = post_join(name, none)
  as_user(name).with_login(post_join(name, mailed_code(name, since)))
}

pub fn post_join(name: Str, code: Text?) -> Reply {
  anonymous().post_call(Server.account.join(name, "{name}@example.com", "a-password", code))
}

// Returns the code in the newest mail to them, which starts with that or with a link that ends in
// it.
pub fn mailed_code(name: Str, since: Checkpoint) -> Text {
  to_them: Text = "MAIL {name.lower_ascii()}@example.com"
  expect becomes_true(20s, () => not since.outgoing_calls(to_them).is_empty())
  line = copy last_as_reply(since.outgoing_calls(to_them)).body.lines()[0]
  Text(line.cut('#').1 else line)
}

// The settings in `play` add an admin, who is `signed_in("admin")`.
pub fn signed_in(name: Str) -> TestClient {
  signing_in = Server.account.sign_in("{name}@example.com", "a-password")
  as_user(name).with_login(anonymous().post_call(signing_in))
}

// Returns someone whom the admin has invited, and their account's id.
pub fn invited(name: Str, role: Role = :client) -> (TestClient, Text) {
  (admin, since) = (signed_in("admin"), checkpoint())
  admin.send(Server.people.invite(name, "{name}@example.com", role))
  anonymous().send(Server.reset.set_password(mailed_code(name, since), "a-password"))
  (signed_in(name), id_of(admin, name))
}

pub fn id_of(staff: TestClient, name: Str) -> Text {
  everyone = staff.send(Server.people.list())
  copy (everyone.first_where(it => it.email == "{name}@example.com") else panic("not listed")).id
}

pub fn join_by_form(tab: BrowserTab, name: Str) {
  if not anyone_may_join {
    _ = invited(name)
    return sign_in_by_form(tab, name, "a-password")
  }

  tab.click("Create an account")
  tab.type("Email", "{name}@example.com")
  tab.type("Name", name)
  tab.type("Password", "a-password")
  since = checkpoint()
  tab.click("Join")
  tab.type("Code", mailed_code(name, since))
  tab.click("Join")
}

pub fn sign_in_by_form(tab: BrowserTab, name: Str, password: Str) {
  tab.type("Email", "{name}@example.com")
  tab.type("Password", password)
  tab.click("Sign in")
}

// ## Dates and times

pub const monday = 1
pub const tuesday = 2
pub const wednesday = 3
pub const thursday = 4

pub fn march(day: Int) -> time.Date { time.Date.of(2027, 3, day) else panic("not a day in March") }

pub fn clock_time(hour: Int, minute: Int = 0) -> time.TimeOfDay {
  time.TimeOfDay.of(hour, minute, 0) else panic("not a time of day")
}

pub fn wait_until(day: Int, hour: Int, minute: Int = 0, second: Int = 0) {
  first = time.parse("2027-03-01T00:00:00Z") else never
  wait(first + 24h * (day - 1) + 1h * hour + 1m * minute + 1s * second - Clock.now())
}

// Hour-long times on one day in March, whose papers are due three days before.
pub fn hours_on(day: Int, from: Int, until: Int) -> Posting {
  Posting {
    first_day: march(day),
    last_day: march(day),
    weekdays: Weekday.all,
    from: clock_time(from),
    until: clock_time(until),
    minutes: 60,
    lead_days: 3,
  }
}

pub fn hour_at(hour: Int, day: Int = thursday) -> Posting {
  Posting { ..hours_on(day, hour, hour + 1), lead_days: 5 }
}

// ## Lists of papers

pub fn file_of(staff: TestClient, name: Str) -> File {
  found =
    staff.send(Server.clients.list()).first_where(it => it.name == name) else panic("not listed")
  staff.send(Server.clients.file(found.id))
}

pub fn ask_for_papers(accountant: TestClient, name: Str, papers: List<PaperName>) {
  accountant.send(Server.papers.ask_for(file_of(accountant, name).client.id, papers))
}

// The call that ticks one of a client's papers, or takes the tick back.
pub fn ticking(
  staff: TestClient,
  name: Str,
  paper_name: Str,
  is_received: Bool = true,
) -> calls.ExportCall<()> {
  file = file_of(staff, name)
  paper = file.papers.first_where(it => it.name == paper_name) else panic("not on their list")
  Server.papers.set_received(paper.id, file.client.id, is_received)
}

// Ticks every paper on a client's list, or takes every tick back.
pub fn tick_all(staff: TestClient, name: Str, is_received: Bool = true) {
  file = file_of(staff, name)
  for paper in file.papers {
    staff.send(Server.papers.set_received(paper.id, file.client.id, is_received))
  }
}

// A new client who has been asked for a W-2, and hasn't brought it.
pub fn unready(admin: TestClient, name: Str) -> TestClient {
  client = joined(name)
  ask_for_papers(admin, name, ["W-2"])
  client
}

pub fn ready(admin: TestClient, name: Str) -> TestClient {
  client = unready(admin, name)
  admin.send(ticking(admin, name, "W-2"))
  client
}

// ## What a client reads

pub fn own_time(client: TestClient) -> ListedTime? {
  client.send(Server.appointment.mine()).appointment.map(it => it.time)
}

pub fn hour_of(client: TestClient) -> Int? { own_time(client).map(it => Int(it.starts.time.hour)) }

pub fn day_of(client: TestClient) -> Int? { own_time(client).map(it => Int(it.starts.date.day)) }

pub fn hold_of(client: TestClient) -> Hold? {
  client.send(Server.appointment.mine()).appointment?.status.hold
}

pub fn hours_offered(client: TestClient) -> List<Int> {
  client.send(Server.appointment.choices()).map(it => Int(it.time.starts.time.hour))
}

// Oldest first.
pub fn headlines(client: TestClient) -> List<Text> {
  client.send(Server.appointment.mine()).updates.reversed().map(it => it.message.headline)
}

// Each mail starts with its update's headline. The oldest comes first.
pub fn mailed_headlines(since: Checkpoint, name: Str) -> List<Text> {
  since.outgoing_calls("MAIL {name}@example.com").map(mail => Text(mail.body.cut('.').0))
}

// ## Standing by

// On any day, at any hour and with any accountant.
pub fn in_march(first: Int = 2, last: Int = 31) -> Request {
  Request {
    first_day: march(first),
    last_day: march(last),
    weekdays: Weekday.all,
    earliest: clock_time(0),
    latest: clock_time(23, minute: 59),
    accountant_id: none,
  }
}

pub fn request_of(client: TestClient) -> Request? {
  client.send(Server.appointment.mine()).standby?.request
}

pub fn asking(client: TestClient, request: Request = in_march()) -> ExportCall<Request?> {
  Server.standby.ask(Edit.of(request_of(client), some(request)))
}

pub fn stand_by(client: TestClient, request: Request = in_march()) {
  _ = client.send(asking(client, request: request))
}

pub fn names_in_line(staff: TestClient) -> List<Text> {
  staff.send(Server.standby.line()).map(it => it.name)
}

// ## Reading the book, and booking

pub fn entries_on(staff: TestClient, day: Int) -> List<Entry> {
  staff.send(Server.book.week(march(day))).days
    .filter(it => it.date == march(day))
    .flat_map(it => it.entries)
}

// Whoever has that time, or had it.
pub fn holder_of(entry: Entry) -> Holder? {
  if entry.occupancy is :held(holder) | :started(some(holder)) { holder } else { none }
}

// Whether the book says that its accountant has left.
pub fn is_marked_left(entry: Entry) -> Bool {
  entry.occupancy is :withheld or (entry.occupancy is :held(it) and it.status.hold is :withheld)
}

// This doesn't ask for the time to be firm.
pub fn promise_of(entry: Entry) -> Promise {
  Promise { accountant_id: entry.accountant_id, is_firm: false }
}

pub fn give_up(client: TestClient) {
  client.send(Server.appointment.give_up((own_time(client) else panic("they have no time")).id))
}

// A practice that's been set up. Its methods find a time by its hour, on `day` unless they're given
// another day in March.
pub data Office { admin: TestClient, day: Int }

pub fn Office.entry(self, hour: Int, day: Int? = none) -> Entry {
  entries_on(@admin, day else @day).first_where(it => it.time.starts.time.hour == hour)
    else panic("not posted")
}

pub fn Office.time_id(self, hour: Int, day: Int? = none) -> Text {
  copy @entry(hour, day: day).time.id
}

pub fn Office.holder(self, hour: Int, day: Int? = none) -> Holder? {
  holder_of(@entry(hour, day: day))
}

// For any time that's with the accountant who has the day's first.
pub fn Office.promise(self) -> Promise { promise_of(entries_on(@admin, @day)[0]) }

pub fn Office.penciling(self, client: TestClient, hour: Int, day: Int? = none) -> ExportCall<()> {
  entry = @entry(hour, day: day)
  Server.appointment.pencil_in(entry.time.id, own_time(client)?.id, promise_of(entry))
}

pub fn Office.taking(self, client: TestClient, hour: Int, day: Int? = none) -> ExportCall<()> {
  entry = @entry(hour, day: day)
  Server.appointment.take_over(entry.time.id, own_time(client)?.id, promise_of(entry))
}

pub fn Office.pencil(self, client: TestClient, hour: Int) { client.send(@penciling(client, hour)) }

pub fn Office.take_over(self, client: TestClient, hour: Int) { client.send(@taking(client, hour)) }

// Pencils in 9:00 on that day.
pub fn Office.book(self, client: TestClient, day: Int) {
  client.send(@penciling(client, 9, day: day))
}

pub fn Office.set_disabled(self, id: Str, is_disabled: Bool) {
  @admin.send(Server.people.set_disabled(id, is_disabled))
}

// ## Practices to start from

pub const reed_and_lowe = Details {
  name: "Reed & Lowe",
  contact: "12 Mill Street, 555-0142",
  zone: "UTC",
}

// Sets the practice up, and returns its admin.
pub fn open_practice(zone: Str = "UTC") -> TestClient {
  admin = signed_in("admin")
  saved = admin.send(Server.practice.details())
  _ = admin.send(Server.practice.save(Edit.of(saved, some(Details { ..reed_and_lowe, zone }))))
  admin
}

// The admin has posted hourly times on March 10, whose papers are due on March 7. Nobody else has
// an account.
pub fn open_with_times(from: Int, until: Int) -> Office {
  admin = open_practice()
  _ = admin.send(Server.times.post(hours_on(10, from, until)))
  Office { admin, day: 10 }
}

// From the start of a scene to March 8, when the papers for every time on March 10 are due.
pub const until_due = 168h

// An office, and the people in it. Maxine and Nadir are accountants. Ann and Cy have had complete
// lists for about an hour, and Bo is missing his W-2.
pub data Cast {
  office: Office,
  admin: TestClient,
  maxine: TestClient,
  nadir: TestClient,
  nadir_id: Text,
  ann: TestClient,
  bo: TestClient,
  cy: TestClient,
}

// It's 10:00 on Monday, and Maxine has posted a time at each of these hours on Thursday, March 4.
// Their papers are due already.
pub fn open_office(hours: [Int]) -> Cast {
  admin = open_practice()
  ((maxine, _), (nadir, nadir_id)) = (invited("maxine", :accountant), invited("nadir", :accountant))
  for hour in hours { _ = maxine.send(Server.times.post(hour_at(hour))) }
  (ann, bo, cy) = (ready(admin, "ann"), unready(admin, "bo"), ready(admin, "cy"))
  wait_until(monday, 10)
  Cast { office: Office { admin, day: thursday }, admin, maxine, nadir, nadir_id, ann, bo, cy }
}

// Maxine has posted 9:00 on each of these days in March.
pub fn office_with(days: [Int]) -> Cast {
  cast = open_office([])
  for day in days {
    _ = cast.maxine.send(Server.times.post(hour_at(9, day: day)))
  }

  cast
}

// Nadir has posted March 4, 11 and 18, and Maxine March 25.
pub fn nadirs_march() -> Cast {
  cast = office_with([25])
  for day in [4, 11, 18] { _ = cast.nadir.send(Server.times.post(hour_at(9, day: day))) }
  cast
}

// Whom the book shows each of Nadir's three times as being with.
pub fn Office.accountants(self) -> List<Text> {
  [4, 11, 18].map(day => @entry(9, day: day).time.accountant)
}
