import test_tabs
import server/scenarios { anonymous, checkpoint }
import ./helpers { id_of, invited, mailed_code, signed_in }
import ./main { play }
import ./reset
import ./roles { Role }

test "an admin invites someone as staff, demotes them, and disables them"
    with scenarios, test_tabs {
  play(() => {
    (office, since) = (signed_in("admin").open_tab("/account"), checkpoint())
    office.click("People")
    office.click("Invite someone")
    office.type("Their name", "ann")
    office.type("Their email", "ann@example.com")
    office.type("Their role", "receptionist")
    office.click("Invite")
    anonymous().send(Server.reset.set_password(mailed_code("ann", since), "a-password"))

    ann = signed_in("ann")
    expect ann.send(Server.people.list()).size == 2
    office.click("Change ann@example.com")
    office.click("Make client")
    office.click("Change role")
    expect ann.send(Server.people.list()) fails e and e.kind is :forbidden
    office.click("Change ann@example.com")
    office.click("Disable")
    expect ann.send(Server.people.list()) fails e and e.kind is :signed_out
  })
}

test "staff can't give a role, or change their equals or an admin" with scenarios {
  play(() => {
    ((ann, _), _) = (invited("ann", :receptionist), invited("bo", :receptionist))
    inviting = Server.people.invite("cy", "cy@example.com", :receptionist)
    expect ann.send(inviting) fails e and e.kind is :forbidden
    for person in ann.send(Server.people.list()) {
      expect ann.send(Server.people.set_disabled(person.id, true)) fails e and e.kind is :forbidden
    }
  })
}

test "nor can they take a role away, by inviting someone again as a client" with scenarios {
  play(() => {
    (admin, (max, _)) = (signed_in("admin"), invited("max", :accountant))
    admin.send(Server.people.invite("rita", "rita@example.com", :receptionist))
    inviting = Server.people.invite("rita", "rita@example.com", :client)
    expect max.send(inviting) fails e and e.kind is :forbidden
    expect admin.send(Server.people.list()).last()?.role == :receptionist
  })
}

test "whatever they ask for, nobody but an admin changes anyone's role" with scenarios {
  (own_role, has_accepted) = (each(Role.receptionist, :accountant), each(false, true))
  play(() => {
    (admin, (asker, _)) = (signed_in("admin"), invited("asker", own_role))
    for role in Role.all {
      if has_accepted {
        _ = invited("the-{role.name}", role)
      } else {
        admin.send(Server.people.invite(role.name, "the-{role.name}@example.com", role))
      }
    }

    everyone = admin.send(Server.people.list())
    for person in everyone {
      for role in Role.all {
        for call in [
          Server.people.invite(person.name, person.email, role),
          Server.people.set_role(person.id, role),
        ] {
          _ = asker.post_call(call)
          expect admin.send(Server.people.list()).map(it => it.role) == everyone.map(it => it.role)
        }
      }
    }
  })
}

test "an admin can disable another, even the first, but not themselves" with scenarios {
  play(() => {
    ((ann, ann_id), first) = (invited("ann", :admin), signed_in("admin"))
    ann.send(Server.people.set_disabled(id_of(ann, "admin"), true))
    expect first.send(Server.people.list()) fails e and e.kind is :signed_out
    expect ann.send(Server.people.set_disabled(ann_id, true)) fails e and e.kind is :forbidden
  })
}
