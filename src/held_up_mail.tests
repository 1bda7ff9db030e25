// What is mailed when the relay has been down, and things have changed meanwhile.
import calls { Edit, Seen }
import server/scenarios { TestClient, checkpoint, set_peer, wait }
import ./account
import ./appointment { Overview }
import ./desk
import ./helpers {
  Cast, Office, ask_for_papers, file_of, headlines, mailed_headlines, nadirs_march, office_with,
  open_office, open_with_times, own_time, ready, stand_by, tick_all, ticking, unready, until_due,
  wait_until, wednesday,
}
import ./main { play }
import ./office_clock { OfficeClock }
import ./papers
import ./people
import ./times

with scenarios

// ## A new time

test "after a mail outage, a client who was moved twice isn't sent to the time that they've lost" {
  play(() => {
    office = open_with_times(9, 12)
    (ann, bo, cy) =
      (ready(office.admin, "ann"), unready(office.admin, "bo"), ready(office.admin, "cy"))
    office.pencil(bo, 9)
    wait(until_due)
    set_peer("smtp", :down)
    office.take_over(ann, 9)
    wait(24h + 20m)
    since = checkpoint()
    office.take_over(cy, 10)
    set_peer("smtp", :ok)
    wait(30m)
    expect mailed_headlines(since, "bo").filter(it => it.contains("moved"))
      == ["Your appointment has moved to Wed Mar 10, 2027 at 11:00 AM"]
  })
}

test "nor is one told that their time is with someone from whom it has since passed" {
  (passes, expected) = each<(Int, Text)>(
    (0, "Your new time is Thu Mar 4, 2027 at 9:00 AM"),
    (1, "Your appointment on Thu Mar 4, 2027 at 9:00 AM is now with maxine"),
    (2, "Your appointment on Thu Mar 4, 2027 at 9:00 AM is now with Admin"),
  )
  play(() => {
    Cast { office, admin, maxine, nadir, nadir_id, ann, .. } = nadirs_march()
    maxine_id = office.entry(9, day: 25).accountant_id
    set_peer("smtp", :down)
    stand_by(ann)
    wait(1m)

    // A new name isn't a new accountant, and so is no reason to drop a mail.
    _ = nadir.send(Server.account.rename(Edit.of("nadir", "Nadir Khan")))
    for (taker, leaver_id) in [(maxine, nadir_id), (admin, maxine_id)][..passes] {
      admin.send(Server.people.set_disabled(leaver_id, true))
      _ = taker.send(Server.times.take_on(leaver_id))
    }

    since = checkpoint()
    set_peer("smtp", :ok)
    wait(30m)
    expect mailed_headlines(since, "ann") == [expected]
  })
}

test "a mail about a time from standby is dropped if they've left that time before it's sent" {
  does_she_leave = each(false, true)
  play(() => {
    Cast { office, ann, .. } = office_with([11, 18])
    set_peer("smtp", :down)
    stand_by(ann)
    wait(1m)
    if does_she_leave { office.book(ann, 18) }
    since = checkpoint()
    set_peer("smtp", :ok)
    wait(30m)
    expect mailed_headlines(since, "ann").any(it => it.contains("new time")) == not does_she_leave
  })
}

test "a held-up mail about a new time doesn't pass over its accountant having left since" {
  way = each("standby", "the desk", "a move")
  play(() => {
    Cast { office, admin, nadir_id, ann, bo, .. } = nadirs_march()
    set_peer("smtp", :down)
    match way {
      "standby" => stand_by(ann)
      "the desk" =>
        admin.send(Server.desk.pencil_in(office.time_id(9), file_of(admin, "ann").client.id))
      else => {
        office.book(bo, 4)
        office.take_over(ann, 9)
      }
    }

    wait(1m)
    office.set_disabled(nadir_id, true)
    since = checkpoint()
    set_peer("smtp", :ok)
    wait(30m)
    mails = since.outgoing_calls(if way == "a move" { "MAIL bo@" } else { "MAIL ann@" })
    expect mails.size == 2 and mails.all(it => it.body.contains("is no longer available"))
    added = ". However, its accountant is no longer available, so please choose another time.\n"
    expect mails.count(it => it.body.contains(added)) == 1
  })
}

test "a mail about a new time doesn't say that its accountant has left, if they're back by then" {
  play(() => {
    Cast { office, nadir_id, ann, .. } = nadirs_march()
    office.book(ann, 25)
    set_peer("smtp", :down)
    stand_by(ann)
    wait(1m)
    office.set_disabled(nadir_id, true)
    wait(5m)
    office.set_disabled(nadir_id, false)
    since = checkpoint()
    set_peer("smtp", :ok)
    wait(30m)
    expect mailed_headlines(since, "ann").sorted() == [
      "Your appointment on Thu Mar 4, 2027 at 9:00 AM stands",
      "Your new time is Thu Mar 4, 2027 at 9:00 AM",
    ]

    bodies = since.outgoing_calls("MAIL ann@").map(mail => mail.body).join(" ")
    expect bodies.contains("It's with nadir, and replaces Thu Mar 25, 2027 at 9:00 AM.")
    expect not bodies.contains("no longer available")
  })
}

// ## Papers and warnings

test "a client isn't mailed that all of their papers are in, once a tick has been taken back" {
  play(() => {
    office = open_with_times(9, 10)
    admin = office.admin
    office.pencil(unready(admin, "bo"), 9)
    wait(1m)
    set_peer("smtp", :down)
    admin.send(ticking(admin, "bo", "W-2"))
    wait(20m)
    since = checkpoint()
    admin.send(ticking(admin, "bo", "W-2", is_received: false))
    set_peer("smtp", :ok)
    wait(30m)
    expect mailed_headlines(since, "bo") == ["A paper is missing after all"]
  })
}

test "an update gives the papers that are missing in all, and its mail those missing as it's sent" {
  (is_ticked, expected) =
    each<(Bool, Text)>((false, "2 papers are missing"), (true, "All of your papers are in"))
  play(() => {
    (Cast { admin, bo, .. }, began) = (nadirs_march(), checkpoint())
    ask_for_papers(admin, "bo", ["1099-B"])
    wait(1m)
    expect headlines(bo).last() == "2 papers are missing"
    expect mailed_headlines(began, "bo") == ["2 papers are missing"]

    set_peer("smtp", :down)
    told = headlines(bo).size
    ask_for_papers(admin, "bo", ["1098", "1099-R", "Photo ID"])
    wait(1m)
    file = file_of(admin, "bo")
    for paper in file.papers[2..] { admin.send(Server.papers.remove(paper.id, file.client.id)) }
    for name in ["W-2", "1099-B"] {
      if is_ticked { admin.send(ticking(admin, "bo", name)) }
    }

    since = checkpoint()
    set_peer("smtp", :ok)
    wait(30m)
    expect mailed_headlines(since, "bo") == [expected]
    expect headlines(bo)[told] == "5 papers are missing"
  })
}

test "a warning that's held up until its time's last 12 hours isn't mailed" {
  play(() => {
    Cast { office, admin, bo, .. } = open_office([9, 10])
    wait_until(wednesday, 20, 50)
    set_peer("smtp", :down)
    admin.send(Server.desk.pencil_in(office.time_id(9), file_of(admin, "bo").client.id))
    expect headlines(bo).last() == "Your time on Thu Mar 4, 2027 at 9:00 AM is open to others"
    wait_until(wednesday, 21)
    since = checkpoint()
    set_peer("smtp", :ok)
    wait(1h)
    expect mailed_headlines(since, "bo") == ["We've booked you for Thu Mar 4, 2027 at 9:00 AM"]
  })
}

// ## Letters, one at a time

test "a letter that an earlier build saved goes by its accountant's name" {
  var db = without_max()
  event = Event.served("in two days", start_of("in two days"), "Max", none)
  letter = Letter { client_id: "di", event, accountant_id: none }
  expect db.mailing_for(letter, now)?.event == event
  pass(edit db, "in two days", "ada")
  expect db.mailing_for(letter, now) is none
}

test "one about a time that has passed to a namesake still goes" {
  var db = without_max()
  event = Event.served("in two days", start_of("in two days"), "Max", none)
  db.names.put("ada", "Max")
  pass(edit db, "in two days", "ada")
  expect db.mailing_for(Letter { client_id: "di", event, accountant_id: "max" }, now)
    == Mailing { event, adds_accountant_left: false }
}

test "an old letter that counted the papers just added counts those that are missing, or is dropped" {
  mailed = ["bo", "di"].map(client_id => {
    sample_state()
      .mailing_for(Letter { client_id, event: :papers_asked(3), accountant_id: none }, now)
  })

  expect mailed[0]?.event == :papers_missing(1) and mailed[1] is none
}

// ## Whatever happens while the relay is down

type Step =
  | tick
  | untick
  | ask_for_more
  | tick_one
  | remove_one
  | clear_list
  | lose_time
  | choose_time
  | give_up
  | desk_books
  | call_off
  | papers_fall_due
  | day_passes

// By March 8 the papers are due, and two days later most times are in their last 12 hours.
type FirstDay = Int where it == 6 or it == 8
type Steps = List<Step> where it.size <= 8

// Does this to Bo, unless the app refuses it just then. Ann is ready. A mail is only tried for
// three days, so the steps end within two of `first_day`.
fn take_step(step: Step, first_day: Int, office: Office, ann: TestClient, bo: TestClient) {
  admin = office.admin
  (file, today) = (file_of(admin, "bo"), Int(bo.send(Server.appointment.mine()).today.day))
  (bo_id, held_id) = (file.client.id, file.client.appointment?.time.id else "")
  free_id = bo.send(Server.appointment.choices()).first_where(it => not it.is_held)?.time.id else ""
  missing_id = file.papers.first_where(it => it.received_on is none)?.id else ""
  _ = match step {
    :tick | :untick => return tick_all(admin, "bo", is_received: step is :tick)
    :ask_for_more => admin.post_call(Server.papers.ask_for(bo_id, ["Form {file.updates.size}"]))
    :tick_one => admin.post_call(Server.papers.set_received(missing_id, bo_id, true))
    :remove_one => admin.post_call(Server.papers.remove(missing_id, bo_id))
    :clear_list => admin.post_call(Server.papers.clear(bo_id, Seen.of(file.papers)))
    :lose_time =>
      ann.post_call(Server.appointment.take_over(held_id, own_time(ann)?.id, office.promise()))
    :choose_time =>
      bo.post_call(Server.appointment.pencil_in(free_id, own_time(bo)?.id, office.promise()))
    :give_up => bo.post_call(Server.appointment.give_up(held_id))
    :desk_books => admin.post_call(Server.desk.pencil_in(free_id, bo_id))
    :call_off => admin.post_call(Server.desk.call_off(held_id, bo_id))
    :papers_fall_due => {
      if today < 8 { wait(24h * (8 - today)) }
      return
    }
    :day_passes => {
      if today < first_day + 2 { wait(24h + 1m) }
      return
    }
  }
}

fn count_on(screen: Overview) -> Text {
  count = screen.papers.count(it => it.received_on is none)
  if count == 1 { "1 paper is missing" } else { "{count} papers are missing" }
}

// A mail counts the missing papers afresh.
fn as_mailed(screen: Overview, headline: Str) -> Text {
  if headline.ends_with(" missing") { count_on(screen) } else { headline }
}

// Whether a client who read this would find the same on their screen.
fn agrees_with(screen: Overview, headline: Str) -> Bool {
  (clock, booked) = (OfficeClock(none), screen.appointment)
  names_start = booked is some(it) and headline.contains(clock.words(it.time.starts.at))
  names_opening = booked is some(it) and headline.contains(clock.words(it.status.opens.at))
  meanings: List<(Text, Bool)> = [
    ("has moved to", names_start),
    ("booked you for", names_start),
    ("is called off", not names_start),
    ("is open to others", names_start and booked?.status.hold == :open),
    ("papers are due", names_opening and booked?.status.hold == :penciled),
    ("opens to others", names_opening and booked?.status.hold == :penciled),
    ("missing after all", screen.standing is :missing),
    (" missing", screen.standing is :missing and headline == count_on(screen)),
    ("papers are in", screen.standing is :complete),
    ("has been cleared", screen.standing is :no_list),
  ]
  (meanings.first_where(it => headline.contains(it.0)) else panic("a new kind of update")).1
}

test "after an outage, a client is mailed just those updates that are still true" (
  first_day: FirstDay,
  steps: Steps,
) {
  set_time_limit(5m)
  play(() => {
    office = open_with_times(14, 22)
    (ann, bo) = (ready(office.admin, "ann"), unready(office.admin, "bo"))
    office.pencil(bo, 14)
    wait(24h * (first_day - 1))
    told_before = headlines(bo).size
    set_peer("smtp", :down, optional: true)
    var always_true = List<Text>()
    for step in steps {
      told_so_far = headlines(bo).size
      take_step(step, first_day, office, ann, bo)
      (news, screen_then) = (copy headlines(bo)[told_so_far..], bo.send(Server.appointment.mine()))
      if step is :ask_for_more { expect news.first() == count_on(screen_then) }
      always_true = (always_true + news).map(it => as_mailed(screen_then, it))
      always_true.retain(it => agrees_with(screen_then, it))
    }

    since = checkpoint()
    set_peer("smtp", :ok, optional: true)
    wait(1h)
    (screen, mailed) = (bo.send(Server.appointment.mine()), mailed_headlines(since, "bo"))
    true_now = headlines(bo)[told_before..]
      .map(it => as_mailed(screen, it))
      .filter(it => agrees_with(screen, it))

    // One that was untrue for a while is dropped if it happened to be tried then.
    expect is_among(always_true, mailed) and is_among(mailed, true_now)
  })
}

// This counts repeats.
fn is_among(few: [Text], many: [Text]) -> Bool {
  few.all(line => few.count(it => it == line) <= many.count(it => it == line))
}

test "while the relay is up, a client is mailed every update" (first_day: FirstDay, steps: Steps) {
  set_time_limit(5m)
  play(() => {
    office = open_with_times(14, 22)
    (ann, bo) = (ready(office.admin, "ann"), unready(office.admin, "bo"))
    office.pencil(bo, 14)
    wait(24h * (first_day - 1))
    (since, told_before) = (checkpoint(), headlines(bo).size)
    for step in steps {
      take_step(step, first_day, office, ann, bo)
      wait(5s)
    }

    expect mailed_headlines(since, "bo") == headlines(bo)[told_before..]
  })
}
