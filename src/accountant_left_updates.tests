// What a client is told when their accountant leaves, or comes back.
import tasks
import test_tabs { css }
import server/scenarios { TestClient, becomes_true, checkpoint, set_peer, wait }
import ./appointment
import ./checklist { Hold }
import ./helpers {
  Cast, headlines, hour_at, invited, mailed_headlines, march, nadirs_march, open_office, own_time,
  signed_in, ticking, wait_until,
}
import ./main { play }
import ./people
import ./times

with scenarios

fn has_left(day: Int) -> Text {
  "Your accountant for Thu Mar {day}, 2027 at 9:00 AM is no longer available"
}

fn stands(day: Int) -> Text { "Your appointment on Thu Mar {day}, 2027 at 9:00 AM stands" }

fn now_with(name: Str) -> Text {
  "Your appointment on Thu Mar 11, 2027 at 9:00 AM is now with {name}"
}

// Bo holds March 4, Ann March 11 and Cy March 25.
fn all_booked() -> Cast {
  cast = nadirs_march()
  for (client, day) in [(cast.bo, 4), (cast.ann, 11), (cast.cy, 25)] {
    cast.office.book(client, day)
  }

  cast
}

test "each of their clients is told and mailed once when they leave, and once when they're back" {
  play(() => {
    Cast { office, nadir_id, ann, bo, cy, .. } = all_booked()
    (names, clients) = (["ann", "bo", "cy"], [ann, bo, cy])
    (told, since) = (clients.map(it => headlines(it).size), checkpoint())
    var news: List<List<Text>> = [[has_left(11)], [has_left(4)], []]
    for is_disabled in [true, false] {
      office.set_disabled(nadir_id, is_disabled)
      wait(1h)
      for i, client in clients {
        expect headlines(client)[told[i]..] == news[i]
        expect mailed_headlines(since, names[i]) == news[i]
      }

      news[0].push(stands(11))
      news[1].extend([stands(4), "Your time on Thu Mar 4, 2027 at 9:00 AM is open to others"])
    }

    expect since.outgoing_calls("MAIL ann@")[0].body.contains("choose another")
  })
}

test "leaving twice over is one update, whose held-up mail gives way to the new accountant's" {
  play(() => {
    Cast { office, admin, maxine, nadir_id, ann, .. } = nadirs_march()
    office.book(ann, 11)
    told = headlines(ann).size
    set_peer("smtp", :down)
    admin.send(Server.people.set_role(nadir_id, :receptionist))
    office.set_disabled(nadir_id, true)
    expect headlines(ann)[told..] == [has_left(11)]

    wait(1m)
    _ = maxine.send(Server.times.take_on(nadir_id))
    since = checkpoint()
    set_peer("smtp", :ok)
    wait(30m)
    office.set_disabled(nadir_id, false)
    admin.send(Server.people.set_role(nadir_id, :accountant))
    wait(30m)
    passed = now_with("maxine")
    expect headlines(ann)[told..] == [has_left(11), passed]
    expect mailed_headlines(since, "ann") == [passed]
  })
}

test "a client whose time has started is told nothing" {
  play(() => {
    Cast { office, nadir_id, ann, .. } = nadirs_march()
    office.book(ann, 4)
    wait_until(4, 9, minute: 30)
    (told, since) = (headlines(ann), checkpoint())
    for is_disabled in [true, false] {
      office.set_disabled(nadir_id, is_disabled)
      wait(1m)
    }

    expect headlines(ann) == told and mailed_headlines(since, "ann") == []
  })
}

test "a client reads that their accountant has left, and isn't told that their time is open"
    with test_tabs {
  play(() => {
    Cast { office, nadir, nadir_id, bo, .. } = open_office([9, 11])
    _ = nadir.send(Server.times.post(hour_at(10)))
    office.pencil(bo, 10)
    (tab, told, since) = (bo.open_tab("/"), headlines(bo), checkpoint())
    office.set_disabled(nadir_id, true)
    expect becomes_true(5s, () => tab.is_visible("nadir is no longer available."))
    expect tab.has_text(css(".outlook"), "Please choose another time.")
    expect not tab.screen().lower_ascii().contains("open")
    wait(1m)
    var news: List<Text> = [
      "Your accountant for Thu Mar 4, 2027 at 10:00 AM is no longer available",
    ]
    expect headlines(bo)[told.size..] == news and mailed_headlines(since, "bo") == news
    expect tab.texts(css(".change strong")) == news

    office.set_disabled(nadir_id, false)
    expect becomes_true(5s, () => tab.is_visible("Open to others"))
    news.push("Your appointment on Thu Mar 4, 2027 at 10:00 AM stands")
    expect tab.texts(css(".change strong")) == news[1..]
    expect not tab.has_text(css(".appointment"), "available")
    wait(1m)
    news.push("Your time on Thu Mar 4, 2027 at 10:00 AM is open to others")
    expect headlines(bo)[told.size..] == news and mailed_headlines(since, "bo") == news
  })
}

test "nor is one whose papers are in told that they're all set" with test_tabs {
  play(() => {
    Cast { office, admin, nadir, nadir_id, ann, .. } = open_office([9, 11])
    _ = nadir.send(Server.times.post(hour_at(10)))
    office.pencil(ann, 10)
    admin.send(Server.people.set_role(nadir_id, :receptionist))
    tab = ann.open_tab("/")
    expect tab.is_visible("nadir is no longer available.")
      and tab.is_visible("You need a new time.")
    expect not tab.is_visible("Firm")
    expect tab.texts(css(".hold-badge")) == ["Accountant unavailable"]
  })
}

test "meanwhile a client is warned of when their papers are due, but not that their time has opened" {
  play(() => {
    Cast { office, nadir, nadir_id, bo, .. } = open_office([])
    _ = nadir.send(Server.times.post(hour_at(9, day: 11)))
    office.book(bo, 11)
    office.set_disabled(nadir_id, true)
    wait(1m)
    (told, since) = (headlines(bo).size, checkpoint())
    wait_until(7, 9)
    expect headlines(bo)[told..] == ["Your papers are due Sat Mar 6, 2027 at 9:00 AM"]
    expect mailed_headlines(since, "bo") == headlines(bo)[told..]
  })
}

test "meanwhile no mail promises that the time is firm, or says that it's going to open" {
  play(() => {
    Cast { office, admin, nadir_id, ann, bo, .. } = nadirs_march()
    office.book(ann, 4)
    office.book(bo, 11)
    office.set_disabled(nadir_id, true)
    since = checkpoint()
    admin.send(ticking(admin, "ann", "W-2", is_received: false))
    wait_until(5, 9)
    admin.send(ticking(admin, "bo", "W-2"))
    wait(1m)
    for mail in since.outgoing_calls("MAIL") {
      for untruth in ["opens to others", "who is ready may take your time", "is now firm"] {
        expect not mail.body.contains(untruth)
      }
    }
  })
}

test "a client who gets a grace meanwhile is still warned of when it ends" {
  play(() => {
    Cast { office, admin, nadir_id, ann, .. } = nadirs_march()
    office.book(ann, 4)
    office.set_disabled(nadir_id, true)
    admin.send(ticking(admin, "ann", "W-2", is_received: false))
    wait_until(3, 9)
    expect headlines(ann).last() == "Your day's grace ends Tue Mar 2, 2027 at 10:00 AM"
  })
}

test "the news stays at the top of their screen, and doesn't hide a move" with test_tabs {
  play(() => {
    Cast { office, nadir_id, ann, bo, .. } = nadirs_march()
    office.book(bo, 4)
    office.take_over(ann, 9)
    office.set_disabled(nadir_id, true)
    tab = bo.open_tab("/")
    expect tab.texts(css(".change strong"))
      == ["Your appointment has moved to Thu Mar 11, 2027 at 9:00 AM", has_left(11)]
    expect tab.has_text(css(".change"), "You still have that time, but please choose another.")
  })
}

test "when two admins disable an accountant at once, through crashes, a client is told once" {
  play(() => {
    Cast { admin, nadir_id, ann, .. } = all_booked()
    (ada, _) = invited("ada", :admin)
    (admins, since) = ([admin, ada], checkpoint())
    disabling = Server.people.set_disabled(nadir_id, true)
    _ = simulate(() => tasks.map_index(2, i => admins[i].post_call(disabling)))
    ada.send(disabling)
    wait(30m)
    expect headlines(ann).count(it => it == has_left(11)) == 1
    expect mailed_headlines(since, "ann").has(has_left(11))
  })
}

// ## When they come back

// Bo holds Nadir's March 11, which opens on March 6 at 9:00.
fn bo_with_nadir() -> Cast {
  cast = nadirs_march()
  cast.office.book(cast.bo, 11)
  cast
}

const bos_time_is_open = "Your time on Thu Mar 11, 2027 at 9:00 AM is open to others"
const bos_papers_are_due = "Your papers are due Sat Mar 6, 2027 at 9:00 AM"

test "a client whose time is open is warned at once, and gets no grace" {
  is_demoted = each(false, true)
  play(() => {
    Cast { office, admin, nadir_id, ann, bo, .. } = bo_with_nadir()
    wait_until(5, 10)
    admin.send(
      if is_demoted {
        Server.people.set_role(nadir_id, :receptionist)
      } else {
        Server.people.set_disabled(nadir_id, true)
      }
    )

    wait_until(7, 10)
    (told, since) = (headlines(bo).size, checkpoint())
    office.set_disabled(nadir_id, false)
    admin.send(Server.people.set_role(nadir_id, :accountant))
    expect headlines(bo)[told..] == [stands(11), bos_time_is_open]

    // He's there already, so this brings nobody back.
    admin.send(Server.people.set_role(nadir_id, :admin))
    wait(5s)
    expect headlines(bo)[told..] == [stands(11), bos_time_is_open]
    expect mailed_headlines(since, "bo") == [stands(11), bos_time_is_open]
    ann.send(office.taking(ann, 9, day: 11))
    expect own_time(bo)?.starts.date == march(18)
  })
}

test "so is one whose time is within two days of opening, but not if it can't open any more" {
  (left, back, hour, warnings) = each<(Int, Int, Int, List<Text>)>(
    (1, 2, 10, []),
    (1, 4, 8, []),
    (1, 5, 10, [bos_papers_are_due]),
    (5, 10, 20, [bos_time_is_open]),
    (5, 10, 22, []),
  )
  play(() => {
    Cast { admin, nadir_id, bo, .. } = bo_with_nadir()
    wait_until(left, 11)
    admin.send(Server.people.set_disabled(nadir_id, true))
    wait_until(back, hour)
    (told, since) = (headlines(bo).size, checkpoint())
    admin.send(Server.people.set_disabled(nadir_id, false))
    wait(1m)
    news = [stands(11)] + warnings
    expect headlines(bo)[told..] == news and mailed_headlines(since, "bo") == news
  })
}

test "one whose time is further off isn't warned until their usual reminder" {
  play(() => {
    Cast { admin, nadir_id, bo, .. } = bo_with_nadir()
    told = headlines(bo).size
    admin.send(Server.people.set_disabled(nadir_id, true))
    wait_until(2, 10)
    admin.send(Server.people.set_disabled(nadir_id, false))
    wait_until(4, 8, minute: 59)
    expect headlines(bo)[told..] == [has_left(11), stands(11)]
    wait_until(4, 9, second: 5)
    expect headlines(bo)[told + 2..] == [bos_papers_are_due]
  })
}

// ## Whatever happens to their accountant

type Accountant = nadir | maxine
type Step = set_disabled(Accountant, Bool) | set_demoted(Accountant, Bool) | take_on(by: Accountant)
type Steps = List<Step> where it.size <= 8

test "a client is told just when their accountant changes, and isn't mailed what's no longer so" (
  steps: Steps,
) {
  set_time_limit(5m)
  play(() => {
    Cast { office, admin, nadir_id, ann, .. } = nadirs_march()
    ids = [nadir_id, office.entry(9, day: 25).accountant_id]
    office.book(ann, 11)
    set_peer("smtp", :down, optional: true)
    var is_there = true, with_whom = "nadir", latest: Text? = none
    for step in [Step.set_disabled(:nadir, true)] + steps {
      told = headlines(ann).size
      _ = match step {
        :set_disabled(who, is_disabled) =>
          admin.post_call(Server.people.set_disabled(ids[Int(who)], is_disabled))
        :set_demoted(who, is_demoted) => admin.post_call(
          Server.people.set_role(
            ids[Int(who)],
            if is_demoted { :receptionist } else { :accountant },
          )
        )
        :take_on(who) => {
          if not is_working(admin, who.name) { continue }
          signed_in(who.name).post_call(Server.times.take_on(ids[1 - Int(who)]))
        }
      }

      booked = ann.send(Server.appointment.mine()).appointment else panic("she keeps her time")
      (was_there, was_with) = (is_there, with_whom)
      with_whom = booked.time.accountant
      is_there = is_working(admin, with_whom)
      news: List<Text> = if with_whom != was_with {
        [now_with(with_whom)]
      } else if is_there == was_there {
        []
      } else {
        [if is_there { stands(11) } else { has_left(11) }]
      }

      expect headlines(ann)[told..] == news
      expect booked.status.hold == if is_there { Hold.firm } else { Hold.withheld }
      latest = news.first() else latest
    }

    since = checkpoint()
    set_peer("smtp", :ok, optional: true)
    wait(30m)
    mailed = mailed_headlines(since, "ann")
    true_now: List<Text> = if is_there { [stands(11), now_with(with_whom)] } else { [has_left(11)] }
    expect mailed.all(it => true_now.has(it)) and mailed.any(it => it == latest)
  })
}

// This goes by the accounts, as People shows them.
fn is_working(admin: TestClient, name: Str) -> Bool {
  admin.send(Server.people.list())
    .any(it => it.name == name and not it.is_disabled and it.role is :accountant)
}
