// Inviting an address that has been invited already.
import tasks
import test_tabs { css }
import server/scenarios { anonymous, checkpoint, wait }
import ./clients
import ./desk
import ./helpers {
  Cast, ask_for_papers, file_of, invited, mailed_code, nadirs_march, signed_in, ticking,
}
import ./main { play }
import ./people
import ./reset
import ./roles { Role }

with scenarios

test "a second person can't be invited at an address, and the first keeps their file and link" {
  play(() => {
    Cast { office, admin, .. } = nadirs_march()
    ((rita, _), began) = (invited("rita", :receptionist), checkpoint())
    rita.send(Server.people.invite("Pat Lee", "lee@example.com", :client))
    code = mailed_code("lee", began)
    ask_for_papers(admin, "Pat Lee", ["W-2"])
    rita.send(ticking(rita, "Pat Lee", "W-2"))
    pat_id = file_of(rita, "Pat Lee").client.id
    rita.send(Server.desk.pencil_in(office.time_id(9, day: 18), pat_id))
    wait(1m)

    (clients, since) = (rita.send(Server.clients.list()), checkpoint())
    for staff in [rita, admin] {
      expect staff.send(Server.people.invite("Sam Lee", "LEE@example.com", :client)) fails e
        and e.message.contains("Pat Lee")
    }

    wait(1m)
    expect since.outgoing_calls("MAIL").is_empty() and rita.send(Server.clients.list()) == clients
    expect office.holder(9, day: 18)?.name == "Pat Lee"

    rita.send(Server.people.invite("Sam Lee", "sam@example.com", :client))
    expect file_of(rita, "Sam Lee").client.standing is :no_list
    anonymous().send(Server.reset.set_password(code, "a-password"))
  })
}

test "the same name gets a new link, and the file keeps its spelling" {
  play(() => {
    ((rita, _), began) = (invited("rita", :receptionist), checkpoint())
    rita.send(Server.people.invite("Pat Lee", "lee@example.com", :client))
    (first_code, since) = (mailed_code("lee", began), checkpoint())
    rita.send(Server.people.invite("pat lee", "LEE@example.com", :client))
    code = mailed_code("lee", since)
    expect code != first_code and rita.send(Server.clients.list()).map(it => it.name) == ["Pat Lee"]
    anonymous().send(Server.reset.set_password(code, "a-password"))
  })
}

test "a misspelled name is put right by withdrawing the invitation, which ends its link"
    with test_tabs {
  play(() => {
    (admin, began) = (nadirs_march().admin, checkpoint())
    admin.send(Server.people.invite("Pat Lea", "lee@example.com", :client))
    first_code = mailed_code("lee", began)
    inviting = Server.people.invite("Pat Lee", "lee@example.com", :client)
    expect admin.send(inviting) fails e and e.message.contains("Pat Lea has been invited")

    tab = admin.open_tab("/people")
    tab.click("Change lee@example.com")
    tab.click("Withdraw invitation")
    admin.send(inviting)
    expect admin.send(Server.clients.list()).map(it => it.name).sorted()
      == ["Pat Lee", "ann", "bo", "cy"]
    expect anonymous().send(Server.reset.set_password(first_code, "a-password")) fails _
  })
}

test "the form says whose address it is, even if they're staff or disabled" with test_tabs {
  (role, is_disabled) = (each(Role.client, :admin), each(false, true))
  play(() => {
    (admin, (rita, _)) = (signed_in("admin"), invited("rita", :receptionist))
    admin.send(Server.people.invite("Émile Lee", "lee@example.com", role))
    emile = admin.send(Server.people.list()).first_where(it => it.is_invited) else never
    if is_disabled { admin.send(Server.people.set_disabled(emile.id, true)) }
    tab = rita.open_tab("/clients")
    tab.click("Invite a client")
    tab.type("Their name", "Sam Lee")
    tab.type("Their email", "Lee@Example.com")
    tab.click("Invite")
    expect tab.has_text(css("dialog"), "Émile Lee has been invited at that address.")
    if not is_disabled {
      admin.send(Server.people.invite("éMILE LEE", "lee@example.com", role))
    }
  })
}

test "of two people who are invited at one address at once, one gets it" {
  play(() => {
    simulate(only: [], () => {
      (admin, names) = (signed_in("admin"), ["Pat Lee", "Sam Lee"])
      inviting = names.map(name => Server.people.invite(name, "lee@example.com", :client))
      replies = tasks.map_index(2, i => admin.post_call(inviting[i]))
      winner = if replies[0].status() == 200 { 0 } else { 1 }
      expect replies[1 - winner].contains("{names[winner]} has been invited")
      expect admin.send(Server.clients.list()).map(it => it.name) == [names[winner]]
    })
  })
}
