import tasks
import server/scenarios { TestClient }
import ./checklist { Standing }
import ./clients
import ./helpers { ask_for_papers, file_of, invited, joined, open_practice, ticking }
import ./main { play }
import ./people

with scenarios

fn standing_of(staff: TestClient, name: Str) -> Standing { file_of(staff, name).client.standing }

test "a list is complete once it has papers and all of them are in" {
  play(() => {
    (admin, (rita, _), _) = (open_practice(), invited("rita", :receptionist), joined("ann"))
    expect standing_of(rita, "ann") is :no_list
    ask_for_papers(admin, "ann", ["W-2", "Photo ID"])
    rita.send(ticking(rita, "ann", "W-2"))
    expect standing_of(rita, "ann") is :missing
    rita.send(ticking(rita, "ann", "Photo ID"))
    expect standing_of(rita, "ann") is :complete
    rita.send(ticking(rita, "ann", "W-2", is_received: false))
    expect standing_of(rita, "ann") is :missing
  })
}

test "asking again for a paper that's on the list keeps its tick" {
  play(() => {
    (admin, _) = (open_practice(), joined("ann"))
    ask_for_papers(admin, "ann", ["Photo ID"])
    admin.send(ticking(admin, "ann", "Photo ID"))
    ask_for_papers(admin, "ann", [" photo id", "W-2", "W-2"])
    expect file_of(admin, "ann").papers.map(it => (it.name, it.received_on is none))
      == [("Photo ID", false), ("W-2", true)]
  })
}

test "ticks that are made at the same time are all kept" {
  play(() => {
    simulate(only: [], () => {
      (admin, (rita, _), _) = (open_practice(), invited("rita", :receptionist), joined("ann"))
      ask_for_papers(admin, "ann", ["W-2", "Photo ID"])
      ticks = ["W-2", "Photo ID", "W-2"].map(paper => ticking(rita, "ann", paper))
      replies = tasks.map_index(3, i => (if i == 0 { admin } else { rita }).post_call(ticks[i]))
      expect replies.all(reply => reply.status() == 200)
      expect standing_of(rita, "ann") is :complete
    })
  })
}

test "a paper that has been removed can't be ticked from a screen that's behind" {
  play(() => {
    (admin, _) = (open_practice(), joined("ann"))
    ask_for_papers(admin, "ann", ["W-2", "Photo ID"])
    (file, late_tick) = (file_of(admin, "ann"), ticking(admin, "ann", "W-2"))
    admin.send(Server.papers.remove(file.papers[0].id, file.client.id))
    expect admin.send(late_tick) fails e and e.message == "That paper is no longer on their list."
    expect standing_of(admin, "ann") is :missing
  })
}

test "a client can't tick their own papers, and a receptionist can't change the list" {
  play(() => {
    (admin, (rita, rita_id), ann) = (open_practice(), invited("rita", :receptionist), joined("ann"))
    ask_for_papers(admin, "ann", ["W-2"])
    file = file_of(admin, "ann")
    expect ann.send(ticking(admin, "ann", "W-2")) fails e and e.kind is :forbidden
    for other in [ann, rita] {
      expect other.send(Server.papers.ask_for(file.client.id, ["1099"])) fails e
        and e.kind is :forbidden
      expect other.send(Server.papers.remove(file.papers[0].id, file.client.id)) fails e
        and e.kind is :forbidden
    }

    expect admin.send(Server.papers.ask_for(rita_id, ["W-2"])) fails e
      and e.message == "There's no such client."
  })
}

test "the list of clients follows invitations and roles" {
  play(() => {
    (admin, (_, ann_id), (_, rita_id)) =
      (open_practice(), invited("ann"), invited("rita", :receptionist))
    admin.send(Server.people.invite("bo", "bo@example.com", :client))
    admin.send(Server.people.invite("cy", "cy@example.com", :client))
    ask_for_papers(admin, "cy", ["W-2"])
    admin.send(Server.people.withdraw(file_of(admin, "bo").client.id))
    expect admin.send(Server.people.withdraw(file_of(admin, "cy").client.id)) fails e
      and e.message.contains("Disable")
    admin.send(Server.people.set_role(ann_id, :receptionist))
    admin.send(Server.people.set_role(rita_id, :client))
    expect admin.send(Server.clients.list()).map(it => it.email).sorted()
      == ["cy@example.com", "rita@example.com"]
  })
}
