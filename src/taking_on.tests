// Taking on the times of a colleague who has left.
import tasks
import server/scenarios { TestClient, checkpoint, wait }
import ./appointment
import ./helpers {
  Cast, day_of, headlines, hold_of, in_march, invited, is_marked_left, mailed_headlines,
  nadirs_march, names_in_line, own_time, request_of, stand_by, ticking, wait_until,
}
import ./main { play }
import ./people
import ./request { Request }
import ./times

with scenarios

fn offered(client: TestClient) -> List<(Int, Text)> {
  client.send(Server.appointment.choices())
    .map(it => (Int(it.time.starts.date.day), it.time.accountant))
}

test "a colleague gets the free and the held times, and a client keeps theirs and is told" {
  play(() => {
    Cast { office, maxine, nadir_id, ann, cy, .. } = nadirs_march()
    office.book(ann, 11)
    office.set_disabled(nadir_id, true)
    (told, since) = (headlines(ann).size, checkpoint())
    expect maxine.send(Server.times.take_on(nadir_id)) == TakenOn { count: 3, overlapping: 0 }

    screen = ann.send(Server.appointment.mine())
    expect day_of(ann) == 11 and hold_of(ann) == :firm
    news = "Your appointment on Thu Mar 11, 2027 at 9:00 AM is now with maxine"
    expect headlines(ann)[told..] == [news] and screen.updates[0].needs_notice
    wait(5s)
    expect mailed_headlines(since, "ann") == [news] and mailed_headlines(since, "cy") == []
    expect offered(cy) == [(4, "maxine"), (18, "maxine"), (25, "maxine")]
    expect [4, 11, 18, 25].all(day => not is_marked_left(office.entry(9, day: day)))
  })
}

test "an admin can take them on, and a time still opens when it would have" {
  play(() => {
    Cast { office, admin, nadir_id, bo, .. } = nadirs_march()
    office.book(bo, 11)
    admin.send(Server.people.set_role(nadir_id, :receptionist))
    told = headlines(bo).size
    _ = admin.send(Server.times.take_on(nadir_id))

    news = "Your appointment on Thu Mar 11, 2027 at 9:00 AM is now with Admin"
    wait_until(4, 8, minute: 59)
    expect headlines(bo)[told..] == [news]
    wait_until(4, 9, second: 5)
    expect headlines(bo)[told..] == [news, "Your papers are due Sat Mar 6, 2027 at 9:00 AM"]
    wait_until(6, 8, minute: 59)
    expect hold_of(bo) == :penciled
    wait_until(6, 9)
    expect hold_of(bo) == :open
  })
}

test "a client whose time is open is warned, and it can be taken at once" {
  play(() => {
    Cast { office, maxine, nadir_id, ann, bo, .. } = nadirs_march()
    office.book(bo, 4)
    office.set_disabled(nadir_id, true)
    (told, since) = (headlines(bo).size, checkpoint())
    _ = maxine.send(Server.times.take_on(nadir_id))
    wait(5s)
    news: List<Text> = [
      "Your appointment on Thu Mar 4, 2027 at 9:00 AM is now with maxine",
      "Your time on Thu Mar 4, 2027 at 9:00 AM is open to others",
    ]
    expect headlines(bo)[told..] == news and mailed_headlines(since, "bo") == news

    office.take_over(ann, 9)
    expect (day_of(ann), day_of(bo)) == (4, 11) and own_time(bo)?.accountant == "maxine"
  })
}

test "a time that has started is left alone, and the rest don't go back" {
  minute = each(0, 30)
  play(() => {
    Cast { office, maxine, nadir_id, ann, .. } = nadirs_march()
    office.book(ann, 4)
    wait_until(4, 9, minute: minute)
    told = headlines(ann)
    office.set_disabled(nadir_id, true)
    expect maxine.send(Server.times.take_on(nadir_id)) == TakenOn { count: 2, overlapping: 0 }
    expect office.holder(9)?.name == "ann" and headlines(ann) == told
    office.set_disabled(nadir_id, false)
    expect office.accountants() == ["nadir", "maxine", "maxine"]
  })
}

test "it's refused while they're there, to anyone but an accountant, and once none are left" {
  play(() => {
    Cast { office, admin, maxine, nadir, nadir_id, ann, .. } = nadirs_march()
    (rita, _) = invited("rita", :receptionist)
    for accountant in [maxine, nadir] {
      expect accountant.send(Server.times.take_on(nadir_id)) fails e
        and e.message.contains("still here")
    }

    office.set_disabled(nadir_id, true)
    office.set_disabled(nadir_id, false)
    expect maxine.send(Server.times.take_on(nadir_id)) fails e
      and e.message.contains("have come back")
    office.set_disabled(nadir_id, true)
    for other in [rita, ann] {
      expect other.send(Server.times.take_on(nadir_id)) fails e and e.kind is :forbidden
    }

    expect office.accountants() == ["nadir", "nadir", "nadir"]
    expect maxine.send(Server.times.take_on(nadir_id)).count == 3
    expect admin.send(Server.times.take_on(nadir_id)) fails e
      and e.message == "They have no times to come."
    expect office.accountants() == ["maxine", "maxine", "maxine"]
  })
}

test "standby gives those times away, but not to a client who asked for whoever left" {
  play(() => {
    Cast { office, admin, maxine, nadir_id, ann, cy, .. } = nadirs_march()
    for is_received in [false, true] {
      admin.send(ticking(admin, "cy", "W-2", is_received: is_received))
    }

    stand_by(cy, request: Request { ..in_march(), accountant_id: nadir_id })
    wait(1m)
    office.set_disabled(nadir_id, true)
    office.book(ann, 25)
    stand_by(ann)
    wait_until(1, 11)
    asked = request_of(cy)
    expect day_of(ann) == 25 and names_in_line(admin) == ["cy", "ann"]

    _ = maxine.send(Server.times.take_on(nadir_id))
    wait(1m)
    expect day_of(ann) == 4 and own_time(ann)?.accountant == "maxine"
    expect day_of(cy) is none and names_in_line(admin) == ["cy"] and request_of(cy) == asked
  })
}

test "a client keeps their grace, and is warned of when it ends" {
  play(() => {
    Cast { office, admin, maxine, nadir_id, ann, .. } = nadirs_march()
    office.book(ann, 4)
    admin.send(ticking(admin, "ann", "W-2", is_received: false))
    wait_until(1, 15)
    office.set_disabled(nadir_id, true)
    _ = maxine.send(Server.times.take_on(nadir_id))
    expect headlines(ann).last() == "Your time opens to others Tue Mar 2, 2027 at 10:00 AM"
    wait_until(2, 9, minute: 59)
    expect hold_of(ann) == :penciled
    wait_until(2, 10, minute: 1)
    expect headlines(ann).last() == "Your time on Thu Mar 4, 2027 at 9:00 AM is open to others"
  })
}

// ## Races and faults

test "when two colleagues race each other and the leaver's return, one of them has all the times" {
  play(() => {
    simulate(only: [], () => {
      Cast { office, admin, maxine, nadir_id, ann, .. } = nadirs_march()
      office.book(ann, 11)
      office.set_disabled(nadir_id, true)
      replies = tasks.map_index(3, i => {
        if i < 2 {
          return [maxine, admin][i].post_call(Server.times.take_on(nadir_id))
        }

        admin.post_call(Server.people.set_disabled(nadir_id, false))
      })

      has_won = replies[..2].map(reply => reply.status() == 200)
      winner = if has_won[0] { "maxine" } else if has_won[1] { "Admin" } else { "nadir" }
      expect has_won.count(it => it) <= 1 and office.accountants().all(it => it == winner)
      expect headlines(ann).count(it => it.contains("is now with")) == has_won.count(it => it)
    })
  })
}

test "through crashes and lost replies, they pass once, and their client is told and mailed" {
  play(() => {
    Cast { office, maxine, nadir_id, ann, .. } = nadirs_march()
    office.book(ann, 11)
    office.set_disabled(nadir_id, true)
    (since, same_call) = (checkpoint(), maxine.with_header("idempotency-key", "take on"))
    _ = simulate(() => same_call.post_call(Server.times.take_on(nadir_id)))
    expect same_call.send(Server.times.take_on(nadir_id)).count == 3
    wait(30m)

    news = "Your appointment on Thu Mar 11, 2027 at 9:00 AM is now with maxine"
    expect office.accountants() == ["maxine", "maxine", "maxine"]
    expect headlines(ann).count(it => it == news) == 1
    expect mailed_headlines(since, "ann").has(news)
  })
}
