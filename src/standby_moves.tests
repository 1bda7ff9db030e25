// Who standby gives which time, and when. Times are Maxine's, start at 9:00, last an hour and have
// papers due five days before, unless a test says otherwise.
import tasks
import server/scenarios { checkpoint, kill, set_disk_fault, start, wait }
import ../share/posting { Posting }
import ./appointment
import ./helpers {
  Cast, clock_time, day_of, give_up, headlines, hold_of, hour_at, in_march, joined,
  mailed_headlines, names_in_line, office_with, request_of, stand_by, ticking, wait_until,
}
import ./main { play }
import ./people
import ./request { Request }
import ./times

with scenarios

test "a time that's given up goes to a client who is standing by, and they're told" {
  play(() => {
    Cast { office, ann, .. } = office_with([4, 18])
    di = joined("di")
    office.book(di, 4)
    office.book(ann, 18)
    stand_by(ann)
    wait(5m)
    expect (day_of(di), day_of(ann)) == (4, 18)

    since = checkpoint()
    give_up(di)
    wait(1m)
    expect day_of(ann) == 4 and hold_of(ann) == :firm
    expect request_of(ann) is none and office.holder(9, day: 18) is none

    update = ann.send(Server.appointment.mine()).updates[0]
    news = "It's with maxine, and replaces Thu Mar 18, 2027 at 9:00 AM."
    expect update.needs_notice and update.message.detail.contains(news)
    expect update.message.headline == "Your new time is Thu Mar 4, 2027 at 9:00 AM"
    expect mailed_headlines(since, "ann") == [update.message.headline]
    expect since.outgoing_calls("MAIL ann@")[0].body.contains(news)
  })
}

// Bo holds March 11, whose papers are due on March 6 at 9:00.
fn waiting_for_bos_time() -> Cast {
  cast = office_with([11, 18])
  cast.office.book(cast.bo, 11)
  cast.office.book(cast.ann, 18)
  stand_by(cast.ann)
  cast
}

test "a time is taken as it opens, unless its client's last paper comes in first" {
  is_ticked = each(false, true)
  play(() => {
    Cast { admin, ann, bo, .. } = waiting_for_bos_time()
    wait_until(6, 8, minute: 59)
    expect (day_of(ann), day_of(bo)) == (18, 11)
    if is_ticked { admin.send(ticking(admin, "bo", "W-2")) }
    since = checkpoint()
    wait_until(6, 9, minute: 1)
    expect (day_of(ann), day_of(bo)) == if is_ticked { (18, 11) } else { (11, 18) }

    moved = "Your appointment has moved to Thu Mar 18, 2027 at 9:00 AM"
    expect headlines(bo).has(moved) == not is_ticked
    expect mailed_headlines(since, "bo").has(moved) == not is_ticked
  })
}

test "after an outage, it goes by how things stand on starting" {
  (day, hour, minute, days) = each((7, 9, 0, (11, 18)), (10, 8, 59, (11, 18)), (10, 9, 0, (18, 11)))
  play(() => {
    Cast { ann, bo, .. } = waiting_for_bos_time()
    wait_until(5, 9)
    kill()
    wait_until(day, hour, minute: minute)
    start([])
    wait(1m)
    expect day_of(ann) == days.0 and day_of(bo) == days.1
  })
}

test "the front of the line is served first, and the time that they leave goes to the next" {
  does_ann_change = each(false, true)
  play(() => {
    Cast { office, admin, ann, cy, .. } = office_with([4, 11, 18])
    di = joined("di")
    for (client, day) in [(di, 4), (ann, 11), (cy, 18)] { office.book(client, day) }
    for client in [ann, cy] { stand_by(client) }
    expect names_in_line(admin) == ["ann", "cy"]
    if does_ann_change { stand_by(ann, request: in_march(last: 30)) }
    give_up(di)
    wait(1m)
    if does_ann_change {
      expect (day_of(ann), day_of(cy)) == (11, 4) and names_in_line(admin) == ["ann"]
    } else {
      expect (day_of(ann), day_of(cy)) == (4, 11) and names_in_line(admin) == []
    }
  })
}

test "nobody is displaced while a free time suits" {
  is_thursdays_only = each(false, true)
  play(() => {
    Cast { office, ann, bo, .. } = office_with([4, 5, 18])
    office.book(bo, 4)
    office.book(ann, 18)
    asked_at = Clock.now()
    stand_by(
      ann,
      request: if is_thursdays_only {
        Request { ..in_march(), weekdays: [:thu] }
      } else {
        in_march()
      },
    )
    wait(1m)
    expect (day_of(ann), day_of(bo)) == if is_thursdays_only { (4, 5) } else { (5, 4) }
    if is_thursdays_only {
      expect hold_of(bo) == :penciled
      expect office.holder(9, day: 5) is some(holder)
        and 24h <= holder.status.opens.at - asked_at < 24h + 1m
    }
  })
}

test "a client is passed over, and keeps their place, until their last tick is 15 minutes old" {
  is_slip = each(false, true)
  play(() => {
    Cast { office, admin, maxine, bo, cy, .. } = office_with([18])
    office.book(bo, 18)
    for client in [bo, cy] { stand_by(client) }
    _ = maxine.send(Server.times.post(Posting { ..hour_at(9, day: 11), until: clock_time(12) }))
    wait(1m)
    expect office.holder(9, day: 11)?.name == "cy" and names_in_line(admin) == ["bo"]
    expect cy.send(Server.appointment.mine()).updates[0].message.detail
      .starts_with("It's with maxine.")

    wait_until(1, 12)
    admin.send(ticking(admin, "bo", "W-2"))
    wait_until(1, 12, minute: 10)
    if is_slip { admin.send(ticking(admin, "bo", "W-2", is_received: false)) }
    wait_until(1, 12, minute: 14, second: 59)
    expect day_of(bo) == 18
    wait_until(1, 12, minute: 16)
    if is_slip {
      expect day_of(bo) == 18 and names_in_line(admin) == ["bo"]
    } else {
      expect office.holder(10, day: 11)?.name == "bo"
    }
  })
}

fn two_hours_at(hour: Int, day: Int) -> Posting {
  Posting { ..hour_at(hour, day: day), until: clock_time(hour + 2), minutes: 120 }
}

test "a time has to fit the request, be over a day away, and be as long as the client's own" {
  play(() => {
    Cast { office, maxine, nadir, ann, .. } = office_with([3])
    for (hour, day) in [(9, 18), (9, 2), (12, 3), (9, 15)] {
      _ = maxine.send(Server.times.post(two_hours_at(hour, day)))
    }

    _ = nadir.send(Server.times.post(two_hours_at(9, 4)))
    office.book(ann, 18)
    stand_by(ann, request: Request {
      ..in_march(last: 12),
      earliest: clock_time(9),
      latest: clock_time(11),
      accountant_id: office.entry(9, day: 18).accountant_id,
    })

    wait(5m)
    expect day_of(ann) == 18
    _ = maxine.send(Server.times.post(two_hours_at(11, 12)))
    wait(1m)
    expect office.holder(11, day: 12)?.name == "ann"
  })
}

test "a client who changes to a later time isn't moved back" {
  play(() => {
    Cast { office, ann, .. } = office_with([11, 18])
    office.book(ann, 11)
    stand_by(ann)
    wait(5m)
    office.book(ann, 18)
    wait(5m)
    expect day_of(ann) == 18 and office.holder(9, day: 11) is none
  })
}

test "the times of an accountant who has left are given to nobody, until they come back" {
  play(() => {
    Cast { office, admin, nadir, nadir_id, ann, bo, .. } = office_with([18])
    for day in [4, 5] { _ = nadir.send(Server.times.post(hour_at(9, day: day))) }
    office.book(bo, 4)
    office.book(ann, 18)
    admin.send(Server.people.set_disabled(nadir_id, true))
    stand_by(ann)
    wait(5m)
    expect (day_of(ann), day_of(bo)) == (18, 4)
    admin.send(Server.people.set_disabled(nadir_id, false))
    wait(1m)
    expect (day_of(ann), day_of(bo)) == (5, 4) and hold_of(bo) == :open
  })
}

// ## Races and faults

test "a time goes to one client when someone books it by hand just as standby looks" {
  second = each(0..10)
  play(() => {
    Cast { office, admin, maxine, ann, bo, cy, .. } = office_with([18])
    office.book(ann, 18)
    stand_by(ann)
    _ = maxine.send(Server.times.post(hour_at(9, day: 11)))
    (call, rivals) = (office.penciling(bo, 9, day: 11), [bo, cy])
    wait(1s * second)
    replies = tasks.map_index(2, i => rivals[i].post_call(call))
    wait(1m)
    winners = replies.count(reply => reply.status() == 200)
    expect rivals.count(it => day_of(it) == 11) == winners
    expect (winners, day_of(ann), names_in_line(admin).size) is (1, some(18), 1) | (0, some(11), 0)
  })
}

test "a last tick that races standby either keeps the time, or comes after the move" {
  second = each(0..10)
  play(() => {
    Cast { admin, ann, bo, .. } = waiting_for_bos_time()
    tick = ticking(admin, "bo", "W-2")
    wait_until(6, 9, second: second)
    admin.send(tick)
    day_when_firm = day_of(bo)
    wait(1m)
    expect day_of(bo) == day_when_firm
      and (day_of(ann), day_of(bo)) is (some(18), some(11)) | (some(11), some(18))
  })
}

test "each client is served and told once, whenever the server crashes" {
  set_time_limit(5m)
  play(() => {
    Cast { office, admin, ann, cy, .. } = office_with([4, 11, 18])
    di = joined("di")
    for (client, day) in [(di, 4), (ann, 11), (cy, 18)] { office.book(client, day) }
    for client in [ann, cy] { stand_by(client) }
    give_up(di)
    simulate(() => wait(11s))
    wait(2m)
    expect (day_of(ann), day_of(cy)) == (4, 11) and names_in_line(admin) == []
    for client in [ann, cy] {
      expect headlines(client).count(it => it.contains("new time")) == 1
    }
  })
}

test "the line moves on once a full disk has room again" {
  play(() => {
    Cast { ann, .. } = waiting_for_bos_time()
    wait_until(6, 8, minute: 59)
    set_disk_fault(:full)
    wait(9m)
    expect day_of(ann) == 18
    set_disk_fault(:ok)
    wait(1m)
    expect day_of(ann) == 11
  })
}
