// Compares taking on a colleague's times with a plain model.
import time
import server/scenarios { TestClient }
import ../share/posting { Posting }
import ./appointment
import ./book { Entry }
import ./helpers {
  Cast, clock_time, entries_on, headlines, holder_of, hour_at, open_office, promise_of, thursday,
  wait_until,
}
import ./listed_time { ListedTime }
import ./main { play }
import ./state { TakenOn }
import ./times

with scenarios

// A time on Thursday, counted in half hours from 9:00.
type Start = Int where 0 <= it <= 7
type Length = Int where 1 <= it <= 3
data Plan { start: Start, length: Length }
type Plans = List<Plan> where it.size <= 4

fn half_hour(count: Int) -> time.TimeOfDay { clock_time(9 + count / 2, minute: count % 2 * 30) }

// One that overlaps their others is refused, and left out.
fn post_each(accountant: TestClient, plans: [Plan]) {
  for plan in plans {
    (from, until) = (half_hour(plan.start), half_hour(plan.start + plan.length))
    posting = Posting { ..hour_at(9), from, until, minutes: 30 * plan.length }
    _ = accountant.post_call(Server.times.post(posting))
  }
}

fn share_a_moment(a: Entry, b: Entry) -> Bool {
  a.time.starts.at < b.time.starts.at + 1m * b.time.minutes
    and b.time.starts.at < a.time.starts.at + 1m * a.time.minutes
}

test "just the times to come that fit pass, nothing else changes, and each client is told" (
  nadirs: Plans,
  maxines: Plans,
  now: Start?,
) {
  set_time_limit(5m)
  play(() => {
    Cast { office, admin, maxine, nadir, nadir_id, ann, bo, cy } = open_office([])
    post_each(nadir, nadirs)
    post_each(maxine, maxines)
    clients = [("ann", ann), ("bo", bo), ("cy", cy)]
    for i, entry in entries_on(admin, thursday) {
      if i < clients.size {
        clients[i].1.send(Server.appointment.pencil_in(entry.time.id, none, promise_of(entry)))
      }
    }

    if now is some(count) { wait_until(thursday, 9, minute: 30 * count) }
    holders = entries_on(admin, thursday).map(it => holder_of(it))
    office.set_disabled(nadir_id, true)
    before = entries_on(admin, thursday)
    to_come = before.filter(it => it.time.accountant == "nadir" and it.occupancy is not :started(_))
    passing = to_come.filter(
      it => not before.any(own => own.time.accountant == "maxine" and share_a_moment(it, own))
    )

    if passing.is_empty() {
      expect maxine.send(Server.times.take_on(nadir_id)) fails e and e.kind is :invalid
    } else {
      expect maxine.send(Server.times.take_on(nadir_id))
        == TakenOn { count: passing.size, overlapping: to_come.size - passing.size }
    }

    after = entries_on(admin, thursday)

    // A time that passes is held just as it was before he left.
    for i, entry in before {
      expect holder_of(after[i]) == if passing.has(entry) { holders[i] } else { holder_of(entry) }
    }

    expect after.map(it => it.time) == before.map(it => if passing.has(it) {
      ListedTime { ..it.time, accountant: "maxine" }
    } else {
      it.time
    })

    for (name, client) in clients {
      expect headlines(client).count(it => it.ends_with("is now with maxine"))
        == passing.count(it => holder_of(it)?.name == name)
    }
  })
}
