// Making, changing and withdrawing a request to stand by.
import tasks
import time
import server/scenarios { kill, start }
import ../share/posting { Weekday }
import ./appointment
import ./helpers {
  Cast, asking, clock_time, file_of, in_march, march, names_in_line, open_office, request_of,
  stand_by,
}
import ./main { play }
import ./people

with scenarios

test "requests stand in line oldest first, and only a change sends one to the back" {
  play(() => {
    Cast { admin, ann, bo, cy, .. } = open_office([])
    for client in [cy, ann, bo] { stand_by(client) }
    expect names_in_line(admin) == ["cy", "ann", "bo"]
    stand_by(cy, request: Request {
      ..in_march(),
      weekdays: Weekday.all.reversed() + [Weekday.mon],
    })

    expect names_in_line(admin) == ["cy", "ann", "bo"] and request_of(cy) == in_march()
    stand_by(cy, request: in_march(last: 30))
    ann.send(Server.standby.withdraw())
    expect request_of(ann) is none and request_of(cy) == in_march(last: 30)
    expect ann.send(Server.standby.withdraw()) fails e and e.message.contains("already ended")

    kill()
    start([])
    stand_by(ann)
    expect names_in_line(admin) == ["bo", "cy", "ann"]
  })
}

fn date(text: Str) -> time.Date { time.Date.parse(text) else panic("not a date") }

test "a request is refused if it's out of order, has no days, has passed or is too far ahead" {
  play(() => {
    Cast { ann, .. } = open_office([])
    (any_time, february) = (in_march(), date("2027-02-28"))
    refused: List<(Request, Text)> = [
      (in_march(first: 12, last: 5), "before the first"),
      (
        Request { ..any_time, earliest: clock_time(9, minute: 1), latest: clock_time(9) },
        "before the earliest",
      ),
      (Request { ..any_time, weekdays: [] }, "at least one day"),
      (Request { ..any_time, first_day: february, last_day: february }, "has passed"),
      (Request { ..any_time, last_day: date("2028-03-02") }, "over a year ahead"),
      (Request { ..any_time, last_day: date("9999-12-31") }, "over a year ahead"),
    ]
    for (request, reason) in refused {
      expect stand_by(ann, request: request) fails e and e.message.contains(reason)
    }

    expect request_of(ann) is none
    for request in [
      Request { ..any_time, first_day: february, last_day: march(1) },
      Request { ..any_time, last_day: date("2028-03-01") },
      Request { ..any_time, earliest: clock_time(9), latest: clock_time(9) },
    ] {
      stand_by(ann, request: request)
      expect request_of(ann) == request
    }
  })
}

test "a request only names an accountant who is still there" {
  play(() => {
    Cast { admin, nadir_id, ann, cy, .. } = open_office([])
    with_nadir = Request { ..in_march(), accountant_id: nadir_id }
    stand_by(ann, request: with_nadir)
    expect ann.send(Server.appointment.mine()).standby?.accountant == "nadir"
    expect ann.send(Server.standby.accountants()).map(it => it.name).sorted()
      == ["Admin", "maxine", "nadir"]

    // He's a client now, so his name is no longer Ann's to see.
    admin.send(Server.people.set_role(nadir_id, :client))
    expect ann.send(Server.appointment.mine()).standby
      == ListedRequest { request: with_nadir, accountant: none }
    expect ann.send(Server.standby.accountants()).size == 2
    for id in [nadir_id, file_of(admin, "bo").client.id, "nobody"] {
      expect stand_by(cy, request: Request { ..in_march(), accountant_id: id }) fails e
        and e.message.contains("no longer available")
    }
  })
}

test "staff can't make a request, and a client can't see the line" {
  play(() => {
    Cast { admin, maxine, ann, .. } = open_office([])
    for staff in [admin, maxine] { expect stand_by(staff) fails e and e.kind is :forbidden }
    expect names_in_line(ann) fails e and e.kind is :forbidden
  })
}

test "a form that's out of date doesn't bring back a request that has ended" {
  play(() => {
    Cast { ann, .. } = open_office([])
    stand_by(ann)
    change = asking(ann, request: in_march(last: 30))
    ann.send(Server.standby.withdraw())
    expect ann.send(change) fails _
    expect request_of(ann) is none
  })
}

test "clients who ask at once each get one place in line" {
  play(() => {
    Cast { admin, ann, bo, cy, .. } = open_office([])
    (call, clients) = (asking(ann), [ann, bo, cy])
    _ = simulate(only: [], () => tasks.map_index(4, i => clients[i % 3].post_call(call)))
    expect names_in_line(admin).sorted() == ["ann", "bo", "cy"]
  })
}
