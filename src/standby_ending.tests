// What ends a request to stand by, and what doesn't. No time here ever suits one.
import server/scenarios { kill, start, wait }
import ./appointment
import ./desk
import ./helpers {
  Cast, file_of, hour_of, in_march, names_in_line, open_office, open_practice, ready, request_of,
  stand_by, thursday, wait_until,
}
import ./main { play }
import ./people
import ./standby

with scenarios

const late_march = in_march(first: 20)

test "a request ends when its client changes their time, takes another's or gives theirs up" {
  how = each("changes", "takes", "gives up")
  play(() => {
    Cast { office, admin, ann, bo, .. } = open_office([9, 10, 11])
    office.pencil(bo, 9)
    office.pencil(ann, 10)
    stand_by(ann, request: late_march)
    ann.send(match how {
      "changes" => office.penciling(ann, 11)
      "takes" => office.taking(ann, 9)
      else => Server.appointment.give_up(office.time_id(10))
    })

    expect request_of(ann) is none and names_in_line(admin) == []
  })
}

test "it survives a first time, choosing that again, being displaced and being called off" {
  play(() => {
    Cast { office, admin, ann, bo, cy, .. } = open_office([9, 10, 11, 12])
    for client in [bo, ann, cy] { stand_by(client, request: late_march) }
    office.pencil(bo, 9)
    office.pencil(bo, 9)
    office.take_over(ann, 9)
    office.take_over(ann, 9)
    admin.send(Server.desk.pencil_in(office.time_id(12), file_of(admin, "cy").client.id))
    expect office.pencil(cy, 9) fails _
    expect (hour_of(ann), hour_of(bo), hour_of(cy)) == (9, 10, 12)
    admin.send(Server.desk.call_off(office.time_id(10), file_of(admin, "bo").client.id))
    wait_until(thursday, 8)
    expect names_in_line(admin) == ["bo", "ann", "cy"]
  })
}

test "it ends for good when its client is disabled or becomes staff" {
  play(() => {
    Cast { admin, ann, bo, cy, .. } = open_office([])
    for client in [ann, bo, cy] { stand_by(client) }
    ids = admin.send(Server.standby.line()).map(it => it.id)
    for is_disabled in [true, false] { admin.send(Server.people.set_disabled(ids[0], is_disabled)) }
    admin.send(Server.people.set_role(ids[1], :receptionist))
    for id in ids { admin.send(Server.people.set_role(id, :client)) }
    admin.send(Server.people.set_disabled(ids[2], false))
    expect names_in_line(admin) == ["cy"]
  })
}

test "it ends as its client's time starts, even if they're booked again at once" {
  is_by_desk = each(false, true)
  play(() => {
    Cast { office, admin, ann, .. } = open_office([9, 10])
    office.pencil(ann, 9)
    stand_by(ann, request: late_march)
    (next_id, ann_id) = (office.time_id(10), file_of(admin, "ann").client.id)
    wait_until(thursday, 8, minute: 59, second: 59)
    expect names_in_line(admin) == ["ann"]
    wait_until(thursday, 9)
    expect names_in_line(admin) == [] and request_of(ann) is none
    if is_by_desk {
      admin.send(Server.desk.pencil_in(next_id, ann_id))
    } else {
      office.pencil(ann, 10)
    }

    expect names_in_line(admin) == []
  })
}

test "a client whose last time has passed can stand by, and book again" {
  play(() => {
    Cast { office, ann, .. } = open_office([9, 10])
    office.pencil(ann, 9)
    wait_until(thursday, 9)
    stand_by(ann, request: late_march)
    wait(5m)
    office.pencil(ann, 10)
    expect request_of(ann) == late_march
  })
}

test "it ends after its last date, on the office's clock, even if the server is off" {
  (zone, day, hour) = each(("UTC", 2, 23), ("America/Chicago", 3, 5), ("Asia/Tokyo", 2, 14))
  is_off = each(false, true)
  play(() => {
    admin = open_practice(zone)
    cy = ready(admin, "cy")
    stand_by(cy, request: in_march(last: 2))
    wait_until(day, hour, minute: 59)
    expect names_in_line(admin) == ["cy"]
    if is_off { kill() }
    wait(2m)
    if is_off { start([]) }
    expect names_in_line(admin) == [] and request_of(cy) is none
  })
}
