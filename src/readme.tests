// The example in README.md, step by step. If this has to change, so does that.
import test_tabs { BrowserTab, css, open_tab }
import server/scenarios { wait }
import ./helpers { join_by_form, sign_in_by_form }
import ./main { play }

with scenarios, test_tabs

fn switch_to(tab: BrowserTab, name: Str) {
  tab.click("Sign out")
  sign_in_by_form(tab, name, "a-password")
}

test "from an empty book, a ready client takes a late one's time, whose new time turns firm" {
  // It works on any day of the week.
  day = each(1..=7)
  play(() => {
    wait(24h * (day - 1))
    tab = open_tab("/")
    sign_in_by_form(tab, "admin", "a-password")
    tab.click("Set up the practice")
    tab.type("Name", "Reed & Lowe")
    tab.click("Save")

    for step in ["Book", "Post times"] { tab.click(step) }
    for field in ["First day", "Last day"] { tab.type(field, "2027-03-{(day + 3).zero_pad(2)}") }
    for weekend in ["Sat", "Sun"] { tab.click(weekend) }
    tab.type("Until", "11:00")
    tab.click("Post 2 times")

    for name in ["ann", "bo"] {
      tab.click("Sign out")
      join_by_form(tab, name)
    }

    switch_to(tab, "admin")
    for name in ["bo", "ann"] {
      for step in ["Clients", name] { tab.click(step) }
      tab.type("Ask for papers", "W-2")
      tab.press("enter")
      tab.click("Add to their list")
    }

    tab.click("W-2")

    switch_to(tab, "bo")
    tab.click(css("nav a", showing: "Choose a time"))
    tab.click(css(".choice", showing: "9:00 AM"))
    tab.click("Pencil in this time")
    expect tab.is_visible("Open to others")

    switch_to(tab, "ann")
    tab.click(css("nav a", showing: "Choose a time"))
    expect tab.texts(css(".held strong, .held .note")) == ["9:00 AM", "Open to you"]
    tab.click(css(".choice", showing: "9:00 AM"))
    tab.click("Take this time")
    expect tab.is_visible("Firm") and tab.has_text(css(".appointment h2"), "9:00 AM")

    switch_to(tab, "bo")
    expect tab.has_text(css(".change"), "Your appointment has moved")
    expect tab.is_visible("Penciled in") and tab.has_text(css(".appointment h2"), "10:00 AM")

    switch_to(tab, "admin")
    for step in ["Clients", "bo", "W-2"] { tab.click(step) }
    expect tab.is_visible("Firm") and tab.has_text(css(".appointment h2"), "10:00 AM")
  })
}
