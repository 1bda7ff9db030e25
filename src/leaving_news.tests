// What a client and the desk are told when an accountant leaves, or comes back.
import test_tabs { css }
import server/scenarios { checkpoint, set_peer, wait }
import ./main { play }
import ./office { Office, nadirs_march, wait_until }
import ./papers { file_of, ticking }
import ./people
import ./update_mail { mailed_headlines }
import ./updates { headlines }

with scenarios

pub fn has_left(day: Int) -> Text {
  "Your accountant for Thu Mar {day}, 2027 at 9:00 AM is no longer available"
}

pub fn stands(day: Int) -> Text { "Your appointment on Thu Mar {day}, 2027 at 9:00 AM stands" }

// Bo holds March 4, Ann March 11 and Cy March 25.
fn all_booked() -> Office {
  office = nadirs_march()
  for (client, day) in [(office.bo, 4), (office.ann, 11), (office.cy, 25)] {
    office.book(client, day)
  }

  office
}

test "each of their clients is told and mailed once when they leave, and once when they're back" {
  play(() => {
    office = all_booked()
    (names, clients) = (["ann", "bo", "cy"], [office.ann, office.bo, office.cy])
    (told, since) = (clients.map(it => headlines(it).size), checkpoint())
    var news: List<List<Text>> = [[has_left(11)], [has_left(4)], []]
    for is_disabled in [true, false] {
      office.set_nadir_disabled(is_disabled)
      wait(1h)
      for i, client in clients {
        expect headlines(client)[told[i]..] == news[i]
        expect mailed_headlines(since, names[i]) == news[i]
      }

      news[0].push(stands(11))
      news[1].extend([stands(4), "Your time on Thu Mar 4, 2027 at 9:00 AM is open to others"])
    }

    expect since.outgoing_calls("MAIL ann@")[0].body.contains("choose another")
  })
}

test "meanwhile the desk reads that they've left, and not that a time is firm or open"
    with test_tabs {
  play(() => {
    office = all_booked()
    (admin, left) = (office.admin, "Accountant has left")
    office.set_nadir_disabled(true)
    for name in ["ann", "bo"] {
      file = admin.open_tab("/clients/{file_of(admin, name).client.id}")
      expect file.texts(css(".appointment .hold-badge")) == [left]
      expect not file.screen().contains("Firm") and not file.screen().contains("to others")
    }

    tab = admin.open_tab("/clients?sort=name")
    expect tab.texts(css("td .hold-badge")) == [left, left, "Firm"]
    for day in ["04", "11"] {
      tab.visit("/book?day=2027-03-{day}")
      expect tab.texts(css(".entry .left, .entry .hold-badge")) == [left]
      expect tab.texts(css(".tally dt"))[5..] == [left, "Free"]
      expect tab.texts(css(".tally dd")) == ["0", "0", "0", "0", "0", "1", "0"]
      tab.click(css(".entry"))
      expect tab.texts(css("dialog .hold-badge")) == [left]
      expect not tab.has_text(css("dialog"), "to others")
    }

    office.set_nadir_disabled(false)
    tab.visit("/clients/{file_of(admin, "ann").client.id}")
    expect tab.texts(css(".appointment .hold-badge")) == ["Firm"]
  })
}

test "leaving twice over is one update, whose held-up mail gives way to the new accountant's" {
  play(() => {
    office = nadirs_march()
    Office { admin, maxine, nadir_id, ann, .. } = office
    office.book(ann, 11)
    told = headlines(ann).size
    set_peer("smtp", :down)
    admin.send(Server.people.set_role(nadir_id, :receptionist))
    office.set_nadir_disabled(true)
    expect headlines(ann)[told..] == [has_left(11)]

    wait(1m)
    _ = maxine.send(office.taking_on())
    since = checkpoint()
    set_peer("smtp", :ok)
    wait(30m)
    office.set_nadir_disabled(false)
    admin.send(Server.people.set_role(nadir_id, :accountant))
    wait(30m)
    passed = "Your appointment on Thu Mar 11, 2027 at 9:00 AM is now with maxine"
    expect headlines(ann)[told..] == [has_left(11), passed]
    expect mailed_headlines(since, "ann") == [passed]
  })
}

test "a client whose time has started is told nothing" {
  play(() => {
    office = nadirs_march()
    office.book(office.ann, 4)
    wait_until(4, 9, minute: 30)
    (told, since) = (headlines(office.ann), checkpoint())
    for is_disabled in [true, false] {
      office.set_nadir_disabled(is_disabled)
      wait(1m)
    }

    expect headlines(office.ann) == told and mailed_headlines(since, "ann") == []
  })
}

test "meanwhile no mail promises that the time is firm, or says that it's going to open" {
  play(() => {
    office = nadirs_march()
    Office { admin, ann, bo, .. } = office
    office.book(ann, 4)
    office.book(bo, 11)
    office.set_nadir_disabled(true)
    since = checkpoint()
    admin.send(ticking(admin, "ann", "W-2", is_received: false))
    wait_until(5, 9)
    admin.send(ticking(admin, "bo", "W-2"))
    wait(1m)
    for mail in since.outgoing_calls("MAIL") {
      for untruth in ["opens to others", "who is ready may take your time", "is now firm"] {
        expect not mail.body.contains(untruth)
      }
    }
  })
}
