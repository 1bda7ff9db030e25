import calls { Edit, Seen }
import server/access_test { Customer }
import server/request_search
import server/scenarios { anonymous }
import server/two_worlds
import ../share/posting { Posting }
import ./appointment
import ./desk
import ./helpers {
  ask_for_papers, file_of, hours_on, in_march, invited, joined, march, open_practice, ready,
  signed_in, stand_by, ticking, unready,
}
import ./main { play }
import ./papers
import ./people
import ./practice { Details }
import ./roles { Role }
import ./standby
import ./state { Promise }
import ./times

// This fails if a client can see or change what's another's, or anyone can use what's beyond their
// role. It finds each export by itself.
test "each route keeps users apart" with scenarios {
  set_time_limit(5m)
  access_test.run(play_in_practice, set_up_users, [
    :shared("/_calls/account/join"),
    :shared("/_calls/reset/*"),
    :shared("/_calls/practice/details"),
    :shared("/_calls/standby/accountants"),

    // Every client chooses from the same times. privacy.tests checks that those give nobody away.
    :shared("/_calls/appointment/choices"),
    :shared_input("/_calls/appointment/pencil_in", "time_id"),
    :shared_input("/_calls/appointment/take_over", "time_id"),
  ])
}

// The proofs say nothing of a call that panics. This sends generated requests, moves the clock and
// restarts the server, and fails on any 500.
test "no request panics or breaks a rule" (seed: request_search.Seed) with scenarios {
  set_time_limit(10m)
  request_search.run(play_in_practice, seed, set_up_a_move, requests: 200)
}

// The search replays parts of this in other orders, so it passes through the states that are hard
// to reach by chance. The papers for these times are due already.
fn set_up_a_move(name: Str) -> Customer {
  admin = signed_in("admin")
  (taker, late) = (ready(admin, name), unready(admin, "late-{name}"))
  from = if name == access_test.names[0] { 9 } else { 12 }
  _ = admin.send(Server.times.post(hours_on(2, from, from + 3)))
  choice = late.send(Server.appointment.choices())[0]
  (time_id, promise) =
    (choice.time.id, Promise { accountant_id: choice.accountant_id, is_firm: true })
  taker.send(Server.appointment.pencil_in(time_id, none, promise))
  taker.send(Server.appointment.give_up(time_id))
  admin.send(Server.desk.pencil_in(time_id, file_of(admin, "late-{name}").client.id))
  taker.send(Server.appointment.take_over(time_id, none, promise))

  file = file_of(admin, name)
  admin.send(Server.papers.clear(file.client.id, Seen.of(file.papers)))
  ask_for_papers(admin, name, ["W-2"])
  admin.send(ticking(admin, name, "W-2"))
  stand_by(taker)
  stand_by(late)
  late.send(Server.standby.withdraw())
  admin.send(Server.people.invite("new-{name}", "new-{name}@example.com", :client))
  admin.send(Server.people.withdraw(file_of(admin, "new-{name}").client.id))

  (colleague, colleague_id) = invited("colleague-{name}", :accountant)
  _ = colleague.send(Server.times.post(hours_on(2, from + 2, from + 4)))
  _ = colleague.send(Server.times.post(hours_on(3, from, from + 1)))
  admin.send(Server.people.set_disabled(colleague_id, true))
  _ = admin.send(Server.times.take_on(colleague_id))
  Customer { people: [taker, late], staff: [admin] }
}

// The first test lets a `:shared` route send anything. This one plays a scene twice, changing only
// a secret, and fails if any route then sends an outsider something different.
test "only staff can tell what a member's email address is" with scenarios {
  set_time_limit(5m)
  two_worlds.run(play, worlds => {
    (admin, (bo, _)) = (signed_in("admin"), invited("bo"))
    _ = worlds.secretly_either(
      owner: admin,
      outsiders: [bo, anonymous()],
      () => admin.post_call(Server.people.invite("Ann", "ann@example.com", :client)),
      () => admin.post_call(Server.people.invite("Ann", "amy@example.com", :client)),
    )
  })
}

// Each list names what a role may use after `except`, so that a route that's added later is refused
// too.
const not_for_receptionists = """
  /_calls/* except /_calls/account/* /_calls/reset/* /_calls/session /_calls/sign_out
  /_calls/people/list /_calls/people/invite /_calls/people/withdraw /_calls/people/set_disabled
  /_calls/practice/details /_calls/practice/zones /_calls/book/* /_calls/clients/*
  /_calls/papers/set_received /_calls/appointment/mine /_calls/appointment/choices
  /_calls/desk/* /_calls/standby/accountants /_calls/standby/line
  """

const not_for_accountants = "/_calls/people/set_role /_calls/practice/save"

// The first save of the practice only works once, so it can't be in the set-up, where no role could
// try it.
fn play_in_practice(scene: fn()) {
  play(() => {
    _ = open_practice()
    scene()
  })
}

// A time at this hour on each of seven days.
fn daily_from(day: Int, hour: Int) -> Posting {
  Posting { ..hours_on(day, hour, hour + 1), last_day: march(day + 6) }
}

// This is called for each of two clients, on one server. If the test can't make an export work, it
// prints a line to add here, and a release waits for that.
fn set_up_users(name: Str) -> Customer {
  (client, signed_out, admin) = (joined(name), joined("old-{name}"), signed_in("admin"))
  expect signed_out.post("/_calls/sign_out", "").status() == 204
  (clerk, _) = invited("clerk-{name}", :receptionist)
  (accountant, _) = invited("accountant-{name}", :accountant)
  (leaver, leaver_id) = invited("left-{name}", :receptionist)
  (_, spare_id) = invited("spare-{name}")
  for role in [Role.admin, :accountant, :receptionist] {
    admin.send(Server.people.set_role(spare_id, role))
  }

  // Every client may see who posted a time, so that's the admin, whose name is neither client's.
  hour = if name == access_test.names[0] { 9 } else { 10 }
  _ = admin.send(Server.times.post(daily_from(2, hour)))
  (colleague, colleague_id) = invited("colleague-{name}", :accountant)
  _ = colleague.send(Server.times.post(daily_from(16, hour)))
  admin.send(Server.people.set_disabled(colleague_id, true))
  ask_for_papers(accountant, name, ["W-2 for {name}", "Photo ID for {name}"])
  choices = client.send(Server.appointment.choices())
  free = choices.map(it => it.time.id)
  promise = Promise { accountant_id: choices[0].accountant_id, is_firm: false }
  client.send(Server.appointment.pencil_in(free[0], none, promise))
  client.send(Server.appointment.pencil_in(free[1], free[0], promise))
  client.send(Server.appointment.take_over(free[0], free[1], promise))
  admin.send(Server.desk.remove_free([free[2], free[3]]))
  stand_by(client, request: in_march(last: 10 + hour))

  // Each of these works only once, so the lower roles try it just before it's sent. It comes last,
  // once they all have their access.
  saved = admin.send(Server.practice.details())
  _ = admin.send(Server.practice.save(Edit.of(saved, saved.map(it => Details {
    ..it,
    contact: "Open at {hour}",
  }))))

  _ = admin.send(Server.times.post(daily_from(9, hour)))
  _ = admin.send(Server.times.take_on(colleague_id))

  Customer {
    people: [client],
    staff: [copy admin, copy accountant, copy clerk],  // They may see every client's data.
    staff_only: [
      "/_calls/book/*", "/_calls/clients/*", "/_calls/desk/*", "/_calls/papers/*",
      "/_calls/people/*", "/_calls/practice/save", "/_calls/practice/zones", "/_calls/times/*",
      "/_calls/standby/line",
    ],
    refused: [
      (signed_out, "/_calls/account/me"),
      (clerk, not_for_receptionists),
      (accountant, not_for_accountants),
    ],
    leavers: [(leaver, admin.new_call(Server.people.set_disabled(leaver_id, true)))],
  }
}
