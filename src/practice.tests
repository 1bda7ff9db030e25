import test_tabs { css, open_tab }
import server/scenarios { anonymous }
import ./helpers { invited, joined, open_practice, reed_and_lowe, signed_in }
import ./main { play }

test "an admin sets up the practice, and visitors see its name" with scenarios, test_tabs {
  play(() => {
    tab = signed_in("admin").open_tab("/practice")
    tab.type("Name", "Reed & Lowe")
    tab.type("Time zone", "chicago")
    tab.click("America/Chicago")
    tab.click("Save")
    expect tab.texts(css(".brand")) == ["Reed & Lowe"]
    expect anonymous().send(Server.practice.details())?.zone == "America/Chicago"
    expect open_tab("/", browser: "visitor").is_visible("Reed & Lowe")
  })
}

test "only an admin can set up the practice, and only in a real time zone" with scenarios {
  play(() => {
    saving = Server.practice.save(Edit.of(none, some(reed_and_lowe)))
    for other in [joined("ann"), invited("max", :accountant).0] {
      expect other.send(saving) fails e and e.kind is :forbidden
    }

    expect open_practice("Mars/Olympus") fails e
      and e.message == "Choose a time zone from the list."
  })
}
