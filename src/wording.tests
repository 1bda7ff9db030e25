// The book spans years, and so do a client's updates and ticks, so a date needs its year.
import test_tabs { css }
import server/scenarios { checkpoint, wait }
import ./desk
import ./helpers { file_of, open_with_times, ready, unready, until_due }
import ./main { play }

// Every date in these scenes is in March 2027.
fn expect_whole_dates(text: Str) {
  after_months = text.split_text("Mar ").list()[1..]
  expect not after_months.is_empty()
  for rest in after_months {
    day_size = rest.bytes.skip(0, digits)
    expect rest[day_size..].starts_with(", 2027")
  }
}

const digits = ascii_set("0123456789")

test "every date on a screen or in a mail has its year" with scenarios, test_tabs {
  play(() => {
    (office, since) = (open_with_times(9, 14), checkpoint())
    admin = office.admin
    (ann, bo) = (ready(admin, "ann"), unready(admin, "bo"))
    (ann_id, bo_id) = (file_of(admin, "ann").client.id, file_of(admin, "bo").client.id)
    admin.send(Server.desk.pencil_in(office.time_id(13), bo_id))
    wait(1m)
    admin.send(Server.desk.call_off(office.time_id(13), bo_id))
    office.pencil(bo, 9)
    expect_whole_dates(bo.open_tab("/").screen())
    wait(until_due)
    office.take_over(ann, 9)

    for client in [ann, bo] {
      tab = client.open_tab("/")
      expect_whole_dates(tab.screen())
      tab.visit("/times")
      tab.click(css(".choice", showing: "11:00 AM"))
      expect_whole_dates(tab.screen())
    }

    for address in ["/clients", "/clients/{ann_id}", "/clients/{bo_id}"] {
      expect_whole_dates(admin.open_tab(address).screen())
    }

    // The days of the staff's week are under a heading that has the year.
    book = admin.open_tab("/book")
    book.click(css(".entry", showing: "bo"))
    expect_whole_dates(book.texts(css("dialog")).join(" "))
    expect_whole_dates(since.outgoing_calls("MAIL bo@").map(mail => mail.body).join(" "))
  })
}
