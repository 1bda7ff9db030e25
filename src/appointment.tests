import tasks
import server/scenarios { anonymous, wait }
import ./desk
import ./helpers {
  ask_for_papers, file_of, hold_of, hour_of, hours_offered, joined, open_with_times, ticking,
}
import ./main { play }
import ./people

with scenarios

test "a client holds one time, and changing it or giving it up frees it for others" {
  play(() => {
    (office, ann, bo) = (open_with_times(9, 12), joined("ann"), joined("bo"))
    office.pencil(ann, 10)
    expect hour_of(ann) == 10 and hours_offered(bo) == [9, 11]
    office.pencil(ann, 9)
    expect hour_of(ann) == 9 and hours_offered(bo) == [10, 11]
    ann.send(Server.appointment.give_up(office.time_id(9)))
    expect hour_of(ann) is none and hours_offered(bo) == [9, 10, 11]
  })
}

test "a time is in pencil, opens to others when the papers are due, and is firm once they're in" {
  play(() => {
    (office, ann) = (open_with_times(10, 11), joined("ann"))
    office.pencil(ann, 10)
    expect hold_of(ann) == :awaiting_list
    ask_for_papers(office.admin, "ann", ["W-2"])
    wait(144h)
    expect hold_of(ann) == :penciled
    wait(1h)
    expect hold_of(ann) == :open
    office.admin.send(ticking(office.admin, "ann", "W-2"))
    expect hold_of(ann) == :firm
  })
}

test "of four clients who race for a time, one gets it and the rest are told" {
  play(() => {
    simulate(only: [], () => {
      office = open_with_times(9, 10)
      call = Server.appointment.pencil_in(office.time_id(9), none, office.promise())
      clients = ["ann", "bo", "cy", "di"].map(name => joined(name))
      replies = tasks.map_index(4, i => clients[i].post_call(call))
      expect replies.count(reply => reply.contains("Someone has just booked that time")) == 3
      expect clients.count(client => hour_of(client) == 9) == 1
    })
  })
}

test "a screen that's out of date can't give up a time that it hasn't shown" {
  play(() => {
    (office, ann) = (open_with_times(9, 12), joined("ann"))
    office.pencil(ann, 9)
    office.pencil(ann, 10)
    for call in [
      Server.appointment.pencil_in(office.time_id(11), none, office.promise()),
      Server.appointment.pencil_in(office.time_id(11), office.time_id(9), office.promise()),
      Server.appointment.give_up(office.time_id(9)),
    ] {
      expect ann.send(call) fails e and e.message.contains("Your appointment has changed")
    }

    expect hour_of(ann) == 10
  })
}

test "a time that has started can't be booked or given up, and its client can book again" {
  play(() => {
    (office, ann, bo) = (open_with_times(8, 11), joined("ann"), joined("bo"))
    office.pencil(ann, 8)
    wait(216h)
    expect hours_offered(bo) == [10] and hour_of(ann) is none
    expect office.pencil(bo, 9) fails e and e.message == "That time has already started."
    expect ann.send(Server.appointment.give_up(office.time_id(8))) fails e
      and e.message == "That time has already started."
    office.pencil(ann, 10)
  })
}

test "only a client can pencil in a time, and nobody can give up another's" {
  play(() => {
    (office, ann, bo) = (open_with_times(9, 11), joined("ann"), joined("bo"))
    office.pencil(ann, 9)
    expect office.pencil(office.admin, 10) fails e and e.kind is :forbidden
    expect anonymous().send(Server.appointment.choices()) fails e and e.kind is :signed_out
    for other in [bo, copy office.admin] {
      expect other.send(Server.appointment.give_up(office.time_id(9))) fails _
    }

    expect hour_of(ann) == 9
  })
}

test "a client who has an appointment can't be made staff" {
  play(() => {
    (office, ann) = (open_with_times(9, 10), joined("ann"))
    office.pencil(ann, 9)
    expect office.admin.send(
      Server.people.set_role(file_of(office.admin, "ann").client.id, :receptionist)
    ) fails e and e.message.contains("appointment")
  })
}

test "nor can one be made staff by being invited again, before they've accepted" {
  play(() => {
    office = open_with_times(9, 10)
    admin = office.admin
    admin.send(Server.people.invite("ann", "ann@example.com", :client))
    admin.send(Server.desk.pencil_in(office.time_id(9), file_of(admin, "ann").client.id))
    expect admin.send(Server.people.invite("ann", "ann@example.com", :receptionist)) fails e
      and e.message.contains("appointment")
    admin.send(Server.people.invite("ann", "ann@example.com", :client))
    expect file_of(admin, "ann").client.appointment is not none
  })
}
