// Each test plays a scene twice, changing only a secret, and fails if any route then sends an
// outsider something different. They cover what the proofs in privacy.stet leave out: signing in,
// the routes for staff and accounts, and the ids in a reply.
import server/scenarios { anonymous, wait }
import server/two_worlds
import ./appointment
import ./helpers {
  ask_for_papers, asking, clock_time, file_of, hour_of, in_march, open_with_times, ready, stand_by,
  ticking, unready, until_due,
}
import ./main { play }
import ./papers
import ./request { Request }
import ./standby

with scenarios

test "a client who takes a time can't tell whose it was" {
  set_time_limit(5m)
  two_worlds.run(play, worlds => {
    office = open_with_times(9, 12)
    admin = office.admin
    (ann, bo, cy) = (ready(admin, "ann"), unready(admin, "bo"), unready(admin, "cy"))
    ask_for_papers(admin, "cy", ["1099-B", "Rent records"])
    penciling = Server.appointment.pencil_in(office.time_id(9), none, office.promise())
    _ = worlds.secretly_either(
      owner: admin,
      outsiders: [ann, anonymous()],
      () => bo.post_call(penciling),
      () => cy.post_call(penciling),
    )

    expect ann.send(penciling) fails _
    expect office.take_over(ann, 9) fails _
    wait(until_due)
    expect ann.send(Server.appointment.choices())[0].is_held
    office.take_over(ann, 9)
    office.pencil(ann, 11)
  })
}

test "a client who is moved can't tell who took their time" {
  set_time_limit(5m)
  two_worlds.run(play, worlds => {
    office = open_with_times(9, 12)
    admin = office.admin
    (ann, bo, di) = (ready(admin, "ann"), unready(admin, "bo"), ready(admin, "di"))
    office.pencil(bo, 9)
    wait(until_due)
    attempt = office.taking(ann, 9)
    _ = worlds.secretly_either(
      owner: admin,
      outsiders: [bo, anonymous()],
      () => ann.post_call(attempt),
      () => di.post_call(attempt),
    )

    expect hour_of(bo) == 10
    expect office.pencil(bo, 9) fails _
    admin.send(ticking(admin, "bo", "W-2"))
    expect office.take_over(bo, 9) fails _
  })
}

test "until a time's papers are due, nobody can tell whether its client has any missing" {
  set_time_limit(5m)
  two_worlds.run(play, worlds => {
    office = open_with_times(9, 10)
    admin = office.admin
    (ann, bo) = (ready(admin, "ann"), ready(admin, "bo"))
    office.pencil(bo, 9)
    asking = Server.papers.ask_for(file_of(admin, "bo").client.id, ["Divorce decree"])
    _ = worlds.secretly(owner: admin, outsiders: [ann, anonymous()], () => admin.post_call(asking))

    expect office.pencil(ann, 9) fails _
    expect office.take_over(ann, 9) fails _
  })
}

test "a client who stands by can't tell whether anyone else does, or for what" {
  set_time_limit(5m)
  two_worlds.run(play, worlds => {
    office = open_with_times(9, 10)
    (ann, bo) = (ready(office.admin, "ann"), unready(office.admin, "bo"))
    call = asking(bo)
    _ = worlds.secretly(owner: bo, outsiders: [ann, anonymous()], () => bo.post_call(call))

    office.pencil(ann, 9)
    office.take_over(ann, 9)
    ann.send(Server.appointment.give_up(office.time_id(9)))
    stand_by(ann, request: in_march(last: 9))
    ann.send(Server.standby.withdraw())
    stand_by(ann)
    wait(16m)
    expect hour_of(ann) == 9
  })
}

test "a client who is moved by standby can't tell who was standing by" {
  set_time_limit(5m)
  two_worlds.run(play, worlds => {
    office = open_with_times(9, 11)
    admin = office.admin
    (ann, bo, di) = (ready(admin, "ann"), unready(admin, "bo"), ready(admin, "di"))
    office.pencil(bo, 9)
    wait(until_due)
    call = asking(ann, request: Request { ..in_march(), latest: clock_time(9) })
    _ = worlds.secretly_either(
      owner: admin,
      outsiders: [bo, anonymous()],
      () => ann.post_call(call),
      () => di.post_call(call),
    )

    wait(1m)
    expect hour_of(bo) == 10
  })
}
