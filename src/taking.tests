import tasks
import time
import server/scenarios { kill, start, wait }
import ../share/posting { Minutes, Posting }
import ./appointment
import ./helpers {
  Cast, ask_for_papers, hold_of, hour_at, hour_of, hours_offered, hours_on, invited, joined,
  open_office, open_with_times, own_time, ready, ticking, unready, until_due,
}
import ./main { play }
import ./times

with scenarios

const not_open = "That time isn't open to others now. Please choose another."

test "a ready client takes a late client's time, who moves to the next free one" {
  play(() => {
    office = open_with_times(9, 14)
    (ann, bo, cy) =
      (ready(office.admin, "ann"), unready(office.admin, "bo"), ready(office.admin, "cy"))
    office.pencil(bo, 10)
    office.pencil(cy, 11)
    wait(until_due)
    expect hours_offered(ann) == [9, 10, 12, 13]
    office.take_over(ann, 10)
    expect (hour_of(ann), hour_of(cy), hour_of(bo)) == (10, 11, 12)
    expect hold_of(ann) == :firm
  })
}

test "a time isn't open until its papers are due" {
  play(() => {
    office = open_with_times(10, 12)
    (ann, bo) = (ready(office.admin, "ann"), unready(office.admin, "bo"))
    office.pencil(bo, 10)
    wait(144h + 50m)
    expect hours_offered(ann) == [11]
    expect office.take_over(ann, 10) fails e and e.message == not_open
    wait(10m)
    office.take_over(ann, 10)
  })
}

test "a client whose last tick has just landed keeps their time" {
  play(() => {
    office = open_with_times(9, 11)
    admin = office.admin
    (ann, bo) = (ready(admin, "ann"), unready(admin, "bo"))
    office.pencil(bo, 9)
    wait(until_due)
    expect hours_offered(ann) == [9, 10]
    attempt = office.taking(ann, 9)
    admin.send(ticking(admin, "bo", "W-2"))
    expect ann.send(attempt) fails e and e.message == not_open
    expect hour_of(bo) == 9 and hours_offered(ann) == [10]
  })
}

test "nobody is displaced if only an earlier time, or one at the same hour, is free" {
  play(() => {
    office = open_with_times(9, 11)
    (ann, bo) = (ready(office.admin, "ann"), unready(office.admin, "bo"))
    office.pencil(bo, 10)
    attempt = office.taking(ann, 10)
    _ = invited("max", :accountant).0.send(Server.times.post(hours_on(10, 10, 11)))
    wait(until_due)
    expect hours_offered(ann) == [9, 10]
    expect ann.send(attempt) fails e and e.message.contains("no later one")
    expect own_time(bo)?.accountant == "Admin"
  })
}

test "the taker's own time counts as free, if it's later" {
  play(() => {
    office = open_with_times(9, 12)
    (ann, bo, cy) =
      (ready(office.admin, "ann"), unready(office.admin, "bo"), unready(office.admin, "cy"))
    office.pencil(bo, 9)
    office.pencil(ann, 10)
    office.pencil(cy, 11)
    wait(until_due)
    expect hours_offered(ann) == [9]
    office.take_over(ann, 9)
    expect (hour_of(ann), hour_of(bo), hour_of(cy)) == (9, 10, 11)
  })
}

// One time at that hour on Thursday.
fn lasting(minutes: Minutes, hour: Int) -> Posting {
  until = time.TimeOfDay.from_ms_since_midnight((hour * 60 + minutes) * 60_000)
  Posting { ..hour_at(hour), until, minutes }
}

test "a client is only moved to a time that's at least as long as theirs" {
  play(() => {
    Cast { office, maxine, nadir, ann, bo, .. } = open_office([])
    _ = maxine.send(Server.times.post(lasting(120, 9)))
    _ = nadir.send(Server.times.post(lasting(15, 10)))
    office.pencil(bo, 9)
    expect hours_offered(ann) == [10]
    expect office.take_over(ann, 9) fails e and e.message.contains("long enough")
    office.pencil(ann, 10)
    expect hours_offered(ann) == []
    expect office.take_over(ann, 9) fails e and e.message.contains("long enough")

    _ = nadir.send(Server.times.post(lasting(120, 13)))
    expect hours_offered(ann) == [9, 13]
    office.take_over(ann, 9)
    expect (hour_of(ann), hour_of(bo)) == (9, 13)

    // He may still choose a shorter one himself.
    office.pencil(bo, 10)
  })
}

test "a client with papers missing, or with no list, can't take a time" {
  play(() => {
    office = open_with_times(9, 11)
    (bo, cy, di) = (unready(office.admin, "bo"), unready(office.admin, "cy"), joined("di"))
    office.pencil(bo, 9)
    wait(until_due)
    for other in [cy, di] {
      expect hours_offered(other) == [10]
      expect office.take_over(other, 9) fails e and e.kind is :forbidden
    }
  })
}

test "a client with no list can't be displaced, but one whose list has grown can, a day later" {
  play(() => {
    office = open_with_times(9, 12)
    (ann, bo, cy) = (ready(office.admin, "ann"), joined("bo"), ready(office.admin, "cy"))
    office.pencil(bo, 9)
    office.pencil(cy, 10)
    wait(until_due)
    expect office.take_over(ann, 9) fails e and e.message == not_open
    ask_for_papers(office.admin, "cy", ["1099-B"])
    expect office.take_over(ann, 10) fails e and e.message == not_open
    wait(24h)
    office.take_over(ann, 10)
    expect hour_of(cy) == 11
  })
}

test "penciling in never displaces, and taking a time that has become free just books it" {
  play(() => {
    office = open_with_times(9, 11)
    (ann, bo) = (ready(office.admin, "ann"), unready(office.admin, "bo"))
    office.pencil(bo, 9)
    wait(until_due)
    expect office.pencil(ann, 9) fails e and e.message.contains("just booked")
    bo.send(Server.appointment.give_up(office.time_id(9)))
    office.take_over(ann, 9)
    expect hour_of(ann) == 9 and hour_of(bo) is none
  })
}

test "a time that has started can't be taken" {
  play(() => {
    office = open_with_times(9, 12)
    (ann, bo) = (ready(office.admin, "ann"), unready(office.admin, "bo"))
    office.pencil(bo, 9)
    wait(216h)
    expect office.take_over(ann, 9) fails e and e.message == "That time has already started."
  })
}

test "when two ready clients go for two times and one is free, only one client is moved" {
  play(() => {
    office = open_with_times(9, 12)
    admin = office.admin
    (bo, cy) = (unready(admin, "bo"), unready(admin, "cy"))
    takers = [ready(admin, "ann"), ready(admin, "di")]
    office.pencil(bo, 9)
    office.pencil(cy, 10)
    wait(until_due)
    attempts = [office.taking(takers[0], 9), office.taking(takers[1], 10)]
    replies = simulate(only: [], () => tasks.map_index(2, i => takers[i].post_call(attempts[i])))
    expect replies.count(reply => reply.contains("no later one")) == 1
    expect (hour_of(bo), hour_of(cy)) is (some(11), some(10)) | (some(9), some(11))
  })
}

test "when the last tick races a taker, the client is only moved if the taker was first" {
  play(() => {
    office = open_with_times(9, 11)
    admin = office.admin
    (ann, bo) = (ready(admin, "ann"), unready(admin, "bo"))
    office.pencil(bo, 9)
    wait(until_due)
    (tick, attempt) = (ticking(admin, "bo", "W-2"), office.taking(ann, 9))
    replies = simulate(only: [], () => tasks.map_index(2, i => {
      if i == 0 { admin.post_call(tick) } else { ann.post_call(attempt) }
    }))

    was_taken = replies[1].status() == 200
    expect hold_of(bo) == :firm
    expect (hour_of(ann), hour_of(bo)) == if was_taken { (9, 10) } else { (none, 9) }
  })
}

test "a client is moved once and never lost, even if the server crashes or its disk fails" {
  play(() => {
    office = open_with_times(9, 12)
    (ann, bo) = (ready(office.admin, "ann"), unready(office.admin, "bo"))
    office.pencil(bo, 9)
    wait(until_due)
    (same_call, attempt) = (ann.with_header("idempotency-key", "take"), office.taking(ann, 9))
    _ = simulate(() => same_call.post_call(attempt))
    same_call.send(attempt)
    kill()
    start([])
    expect (hour_of(ann), hour_of(bo)) == (9, 10)
  })
}
