import tasks
import server/scenarios { anonymous, wait }
import ./desk
import ./helpers {
  ask_for_papers, file_of, hold_of, hour_of, hours_offered, joined, open_with_times, pencil,
  ticking, time_at, with_admin,
}
import ./main { play }
import ./people

with scenarios

test "a client holds one time, and changing it or giving it up frees it for others" {
  play(() => {
    (admin, ann, bo) = (open_with_times(9, 12), joined("ann"), joined("bo"))
    pencil(admin, ann, 10)
    expect hour_of(ann) == 10 and hours_offered(bo) == [9, 11]
    pencil(admin, ann, 9)
    expect hour_of(ann) == 9 and hours_offered(bo) == [10, 11]
    ann.send(Server.appointment.give_up(time_at(admin, 9)))
    expect hour_of(ann) is none and hours_offered(bo) == [9, 10, 11]
  })
}

test "a time is in pencil, opens to others when the papers are due, and is firm once they're in" {
  play(() => {
    (admin, ann) = (open_with_times(10, 11), joined("ann"))
    pencil(admin, ann, 10)
    expect hold_of(ann) == :awaiting_list
    ask_for_papers(admin, "ann", ["W-2"])
    wait(144h)
    expect hold_of(ann) == :penciled
    wait(1h)
    expect hold_of(ann) == :open
    admin.send(ticking(admin, "ann", "W-2"))
    expect hold_of(ann) == :firm
  })
}

test "of four clients who race for a time, one gets it and the rest are told" {
  play(() => {
    simulate(only: [], () => {
      admin = open_with_times(9, 10)
      call = Server.appointment.pencil_in(time_at(admin, 9), none, with_admin(admin))
      clients = ["ann", "bo", "cy", "di"].map(name => joined(name))
      replies = tasks.map_index(4, i => clients[i].post_call(call))
      expect replies.count(reply => reply.contains("Someone has just booked that time")) == 3
      expect clients.count(client => hour_of(client) == 9) == 1
    })
  })
}

test "a screen that's out of date can't give up a time that it hasn't shown" {
  play(() => {
    (admin, ann) = (open_with_times(9, 12), joined("ann"))
    pencil(admin, ann, 9)
    pencil(admin, ann, 10)
    for call in [
      Server.appointment.pencil_in(time_at(admin, 11), none, with_admin(admin)),
      Server.appointment.pencil_in(time_at(admin, 11), time_at(admin, 9), with_admin(admin)),
      Server.appointment.give_up(time_at(admin, 9)),
    ] {
      expect ann.send(call) fails e and e.message.contains("Your appointment has changed")
    }

    expect hour_of(ann) == 10
  })
}

test "a time that has started can't be booked or given up, and its client can book again" {
  play(() => {
    (admin, ann, bo) = (open_with_times(8, 11), joined("ann"), joined("bo"))
    pencil(admin, ann, 8)
    wait(216h)
    expect hours_offered(bo) == [10] and hour_of(ann) is none
    expect pencil(admin, bo, 9) fails e and e.message == "That time has already started."
    expect ann.send(Server.appointment.give_up(time_at(admin, 8))) fails e
      and e.message == "That time has already started."
    pencil(admin, ann, 10)
  })
}

test "only a client can pencil in a time, and nobody can give up another's" {
  play(() => {
    (admin, ann, bo) = (open_with_times(9, 11), joined("ann"), joined("bo"))
    pencil(admin, ann, 9)
    expect pencil(admin, admin, 10) fails e and e.kind is :forbidden
    expect anonymous().send(Server.appointment.choices()) fails e and e.kind is :signed_out
    for other in [bo, copy admin] {
      expect other.send(Server.appointment.give_up(time_at(admin, 9))) fails _
    }

    expect hour_of(ann) == 9
  })
}

test "a client who has an appointment can't be made staff" {
  play(() => {
    (admin, ann) = (open_with_times(9, 10), joined("ann"))
    pencil(admin, ann, 9)
    expect admin.send(
      Server.people.set_role(file_of(admin, "ann").client.id, :receptionist)
    ) fails e and e.message.contains("appointment")
  })
}

test "nor can one be made staff by being invited again, before they've accepted" {
  play(() => {
    admin = open_with_times(9, 10)
    admin.send(Server.people.invite("ann", "ann@example.com", :client))
    admin.send(Server.desk.pencil_in(time_at(admin, 9), file_of(admin, "ann").client.id))
    expect admin.send(Server.people.invite("ann", "ann@example.com", :receptionist)) fails e
      and e.message.contains("appointment")
    admin.send(Server.people.invite("ann", "ann@example.com", :client))
    expect file_of(admin, "ann").client.appointment is not none
  })
}
