// Who can have the times of an accountant who has left, and how staff see those times.
import test_tabs { css }
import server/scenarios { TestClient, kill, set_disk_fault, start }
import ./appointment
import ./desk
import ./helpers {
  Cast, file_of, give_up, hour_at, hour_of, hours_offered, is_marked_left, nadirs_march,
  open_office, own_time, thursday, wait_until,
}
import ./main { play }
import ./people
import ./roles { Role }
import ./times

with scenarios

// Maxine has 9:00 and 11:00, and Nadir has 10:00.
fn shared_morning() -> Cast {
  cast = open_office([9, 11])
  _ = cast.nadir.send(Server.times.post(hour_at(10)))
  cast
}

test "a client isn't moved to see an accountant who has left, until they come back" {
  is_demoted = each(false, true)
  play(() => {
    Cast { office, admin, nadir_id, ann, bo, cy, .. } = shared_morning()
    (leaving, returning) = if is_demoted {
      (
        Server.people.set_role(nadir_id, :receptionist),
        Server.people.set_role(nadir_id, :accountant),
      )
    } else {
      (Server.people.set_disabled(nadir_id, true), Server.people.set_disabled(nadir_id, false))
    }

    office.pencil(bo, 9)
    admin.send(leaving)
    expect hours_offered(ann) == [9, 11] and is_marked_left(office.entry(10))
    booking = Server.desk.pencil_in(office.time_id(10), file_of(admin, "ann").client.id)
    expect admin.send(booking) fails e and e.message.contains("accountant has left")
    office.take_over(ann, 9)
    expect (hour_of(ann), hour_of(bo)) == (9, 11)
    admin.send(returning)
    expect hours_offered(cy).has(10)
  })
}

test "a client keeps such a time, and nobody can take it or be moved into it" {
  play(() => {
    Cast { office, nadir_id, ann, bo, cy, .. } = shared_morning()
    office.pencil(bo, 10)
    office.set_disabled(nadir_id, true)
    expect hour_of(bo) == 10 and hours_offered(ann) == [9, 11]
    expect office.take_over(ann, 10) fails e and e.message.contains("accountant has left")

    // Nor does it count as free when it's the taker's own.
    office.set_disabled(nadir_id, false)
    for (client, hour) in [(bo, 9), (ann, 10), (cy, 11)] { office.pencil(client, hour) }
    office.set_disabled(nadir_id, true)
    expect hours_offered(ann) == []
    expect office.take_over(ann, 9) fails e and e.message.contains("no later one")
  })
}

test "the server still starts, and offers the right times, when its disk is full" {
  play(() => {
    Cast { admin, nadir_id, ann, .. } = shared_morning()
    admin.send(Server.people.set_disabled(nadir_id, true))
    kill()
    set_disk_fault(:full)
    start([])
    expect hours_offered(ann) == [9, 11]
  })
}

// ## What staff see

test "the book marks those times, free or held, and the desk can clear them away" with test_tabs {
  play(() => {
    Cast { office, admin, nadir, nadir_id, bo, .. } = shared_morning()
    for hour in [12, 13] { _ = nadir.send(Server.times.post(hour_at(hour))) }
    office.pencil(bo, 10)
    office.set_disabled(nadir_id, true)
    tab = admin.open_tab("/book")
    expect tab.texts(css(".entry:has(.left) time")) == ["10:00 AM", "12:00 PM", "1:00 PM"]
    expect tab.texts(css(".tally dt")).reversed()[..2] == ["Withheld", "Free"]
    expect tab.texts(css(".tally dd")).reversed()[..2] == ["2", "2"]

    tab.click(css(".entry", showing: "12:00 PM"))
    expect tab.has_text(css("dialog"), "nadir has left") and not tab.is_visible("Pencil them in")
    tab.click("Remove nadir's 2 free times that day")
    tab.click(css(".entry", showing: "10:00 AM"))
    tab.click("Call off…")
    tab.click("Call it off")
    expect tab.texts(css(".entry time")) == ["9:00 AM", "11:00 AM"]
  })
}

test "it says so once on each, and counts them apart, until they start" with test_tabs {
  play(() => {
    Cast { office, admin, nadir, nadir_id, ann, .. } = nadirs_march()
    left = "Accountant has left"
    _ = nadir.send(Server.times.post(hour_at(10)))
    office.book(ann, 4)
    office.set_disabled(nadir_id, true)
    tab = admin.open_tab("/book")
    expect tab.texts(css(".tally dt"))[5..] == [left, "Free", "Withheld"]
    expect tab.texts(css(".tally dd"))[5..] == ["1", "0", "1"]
    expect tab.texts(css(".entry")).map(it => it.split_text(left).list().size - 1) == [1, 1]
    tab.close()

    wait_until(thursday, 10, minute: 1)
    later = admin.open_tab("/book")
    expect not later.screen().contains(left) and later.texts(css(".tally dt"))[5..] == ["Free"]
    expect later.texts(css(".entry strong, .entry .muted")) == ["ann", "Not booked"]
    later.click(css(".entry", showing: "ann"))
    expect later.is_visible("Open their file") and not later.is_visible("Call off…")
    expect not later.has_text(css("dialog"), "has left")
    later.click("Close")
    later.click(css(".entry", showing: "Not booked"))
    expect later.is_visible("Nobody booked this time.")
    expect not later.has_text(css("dialog"), "has left")
  })
}

test "it doesn't mark a time that has started" {
  play(() => {
    Cast { office, nadir_id, .. } = shared_morning()
    wait_until(thursday, 10)
    office.set_disabled(nadir_id, true)
    expect not is_marked_left(office.entry(10))
  })
}

test "the desk reads that an accountant has left, and not that a time is firm or open"
    with test_tabs {
  play(() => {
    Cast { office, admin, nadir_id, ann, bo, cy, .. } = nadirs_march()
    for (client, day) in [(bo, 4), (ann, 11), (cy, 25)] { office.book(client, day) }
    left = "Accountant has left"
    office.set_disabled(nadir_id, true)
    for name in ["ann", "bo"] {
      file = admin.open_tab("/clients/{file_of(admin, name).client.id}")
      expect file.texts(css(".appointment .hold-badge")) == [left]
      expect not file.screen().contains("Firm") and not file.screen().contains("to others")
    }

    tab = admin.open_tab("/clients?sort=name")
    expect tab.texts(css("td .hold-badge")) == [left, left, "Firm"]
    for day in ["04", "11"] {
      tab.visit("/book?day=2027-03-{day}")
      expect tab.texts(css(".entry .left, .entry .hold-badge")) == [left]
      expect tab.texts(css(".tally dt"))[5..] == [left, "Free"]
      expect tab.texts(css(".tally dd")) == ["0", "0", "0", "0", "0", "1", "0"]
      tab.click(css(".entry"))
      expect tab.texts(css("dialog .hold-badge")) == [left]
      expect not tab.has_text(css("dialog"), "to others")
    }

    office.set_disabled(nadir_id, false)
    tab.visit("/clients/{file_of(admin, "ann").client.id}")
    expect tab.texts(css(".appointment .hold-badge")) == ["Firm"]
  })
}

// ## Whatever happens to their account

type Hour = Int where 9 <= it <= 13
type Client = ann | bo | cy

type Step =
  | set_disabled(Bool)
  | set_role(Role)
  | restart
  | pencil_in(Client, Hour)
  | take_over(Client, Hour)
  | desk_books(Client, Hour)
  | give_up(Client)

type Steps = List<Step> where it.size <= 8

fn Cast.client(self, client: Client) -> TestClient { [@ann, @bo, @cy][Int(client)] }

// Does this, unless the app refuses it just then.
fn Cast.try_step(self, step: Step) {
  _ = match step {
    :set_disabled(is_disabled) =>
      @admin.post_call(Server.people.set_disabled(@nadir_id, is_disabled))
    :set_role(role) => @admin.post_call(Server.people.set_role(@nadir_id, role))
    :restart => {
      kill()
      return start([])
    }
    :pencil_in(who, hour) => @client(who).post_call(@office.penciling(@client(who), hour))
    :take_over(who, hour) => @client(who).post_call(@office.taking(@client(who), hour))
    :desk_books(who, hour) => @admin.post_call(
      Server.desk.pencil_in(@office.time_id(hour), file_of(@admin, who.name).client.id)
    )
    :give_up(who) =>
      @client(who).post_call(Server.appointment.give_up(own_time(@client(who))?.id else ""))
  }
}

// This goes by the accounts, as People shows them.
fn Cast.is_nadir_there(self) -> Bool {
  @admin.send(Server.people.list())
    .any(it => it.id == @nadir_id and not it.is_disabled and it.role is :accountant | :admin)
}

test "an accountant's times are offered and given just while they're there" (
  role: Role,
  steps: Steps,
) {
  set_time_limit(5m)
  play(() => {
    (cast, nadirs_hours) = (open_office([9, 11, 13]), [10, 12])
    Cast { office, nadir, bo, cy, .. } = cast
    for hour in nadirs_hours { _ = nadir.send(Server.times.post(hour_at(hour))) }
    office.pencil(bo, 9)
    for step in [Step.set_role(role)] + steps {
      holders_before = nadirs_hours.map(hour => office.holder(hour)?.id)
      cast.try_step(step)
      (is_there, offered) = (cast.is_nadir_there(), hours_offered(cy))
      for i, hour in nadirs_hours {
        holder = office.holder(hour)?.id
        expect is_marked_left(office.entry(hour)) == not is_there
        if is_there {
          expect holder is not none or offered.has(hour)
        } else {
          expect not offered.has(hour) and (holder is none or holder == holders_before[i])
        }

        if step is :set_disabled(_) | :set_role(_) { expect holder == holders_before[i] }
      }
    }
  })
}
