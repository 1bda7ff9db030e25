import calls { Seen }
import test_tabs { css }
import server/scenarios { becomes_true, wait }
import ./helpers {
  Cast, ask_for_papers, file_of, headlines, invited, joined, nadirs_march, open_practice, ticking,
}
import ./main { play }
import ./papers

with scenarios, test_tabs

test "an accountant builds a list from a bundle and their own words, and removes a paper" {
  play(() => {
    (admin, _) = (open_practice(), joined("ann"))
    tab = admin.open_tab("/clients")
    tab.click("ann")
    tab.click("Add to their list")
    expect tab.is_visible("Name at least one paper.")

    tab.click("Investor")
    tab.type("Ask for papers", "Boat sale contract")
    tab.press("enter")
    tab.click("Add to their list")
    expect tab.texts(css(".papers label")) == ["1099-B", "1099-DIV", "Boat sale contract"]

    tab.click("Remove 1099-DIV")
    tab.click("Remove")
    expect tab.texts(css(".papers label")) == ["1099-B", "Boat sale contract"]
    expect tab.is_visible("0 of 2 in")
  })
}

test "two bundles add a paper that they share once, after a warning if the list was complete" {
  play(() => {
    Cast { office, maxine, ann, .. } = nadirs_march()
    office.book(ann, 11)
    tab = maxine.open_tab("/clients")
    for step in ["ann", "Homeowner", "Landlord"] { tab.click(step) }
    expect tab.has_text(css(".ask"), "Adding to it puts their time back in pencil.")
    tab.click("Add to their list")
    expect tab.texts(css(".papers label"))
      == ["W-2", "1098 mortgage interest", "Property tax bill", "Rent records", "Repair receipts"]
    expect headlines(ann).last() == "4 papers are missing"
    expect ann.open_tab("/").is_visible("Bring in 4 papers to make your time firm.")
  })
}

test "the list of clients sorts by how many papers are missing, and not by how many are in" {
  play(() => {
    admin = nadirs_march().admin
    ask_for_papers(admin, "ann", ["1098", "1099-B"])
    expect admin.open_tab("/clients?sort=missing").texts(css(".row-link")) == ["cy", "bo", "ann"]
  })
}

test "a receptionist's tick shows on a colleague's screen, and they aren't offered the list" {
  play(() => {
    (admin, (rita, _), _, _) =
      (open_practice(), invited("rita", :receptionist), joined("ann"), joined("bo"))
    ask_for_papers(admin, "ann", ["W-2", "Photo ID", "1099-B"])
    (office, desk) = (admin.open_tab("/clients"), rita.open_tab("/clients"))
    desk.click("ann")
    desk.click("Photo ID")
    expect desk.texts(css(".papers small")) == ["Received Mar 1, 2027"]
    expect not desk.is_visible("Add to their list") and not desk.is_visible("Remove W-2")
    expect becomes_true(5s, () => office.texts(css(".progress")) == ["1 of 3 in", "No list yet"])
  })
}

test "a tick that can't be saved goes back, and says so" {
  play(() => {
    (admin, _) = (open_practice(), joined("ann"))
    ask_for_papers(admin, "ann", ["W-2"])
    tab = admin.open_tab("/clients/{file_of(admin, "ann").client.id}")
    tab.set_network(:offline)
    tab.click("W-2")
    expect tab.is_checked("W-2") and tab.is_visible("0 of 1 in")
    wait(1m)
    expect not tab.is_checked("W-2") and tab.has_text(css("body"), "The server can't be reached")
  })
}

test "a receptionist invites a client, who is listed at once" {
  play(() => {
    tab = invited("rita", :receptionist).0.open_tab("/clients")
    tab.click("Invite a client")
    tab.type("Their name", "Ann Okafor")
    tab.type("Their email", "ann@example.com")
    tab.click("Invite")
    expect tab.texts(css(".row-link")) == ["Ann Okafor"]
  })
}

test "an accountant clears last year's list, but not one that has changed since they saw it" {
  play(() => {
    (admin, (rita, _), _) = (open_practice(), invited("rita", :receptionist), joined("ann"))
    ask_for_papers(admin, "ann", ["W-2"])
    file = file_of(admin, "ann")
    clearing = Server.papers.clear(file.client.id, Seen.of(file.papers))
    expect rita.send(clearing) fails e and e.kind is :forbidden
    admin.send(ticking(admin, "ann", "W-2"))
    expect admin.send(clearing) fails e and e.code == "changed_elsewhere"

    tab = admin.open_tab("/clients/{file.client.id}")
    tab.click("Start afresh, for a new year")
    tab.click("Clear the list")
    expect tab.is_visible("No list yet")
  })
}
