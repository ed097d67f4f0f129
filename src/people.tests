import test_tabs { open_tab }
import server/scenarios { TestClient, anonymous, checkpoint }
import ./account { mailed_code, signed_in }
import ./main { play }
import ./people
import ./reset
import ./roles { Role }

// Returns someone whom the admin has invited, and their account's id.
pub fn invited(name: Str, role: Role = :deckhand) -> (TestClient, Text) {
  (admin, since) = (signed_in("admin"), checkpoint())
  admin.send(Server.people.invite(name, "{name}@example.com", role))
  anonymous().send(Server.reset.set_password(mailed_code(name, since), "a-password"))
  (signed_in(name), id_of(admin, name))
}

pub fn id_of(staff: TestClient, name: Str) -> Text {
  everyone = staff.send(Server.people.list())
  copy (everyone.first_where(it => it.email == "{name}@example.com") else panic("not listed")).id
}

test "the skipper invites a mate, demotes them, and disables them" with scenarios, test_tabs {
  play(() => {
    (office, since) = (signed_in("admin").open_tab("/account"), checkpoint())
    office.click("Crew")
    office.type("Their name", "ann")
    office.type("Their email", "ann@example.com")
    office.type("Their role", "mate")
    office.click("Invite")
    anonymous().send(Server.reset.set_password(mailed_code("ann", since), "a-password"))

    ann = signed_in("ann")
    expect ann.send(Server.people.list()).size == 2
    office.click("Make ann@example.com deckhand")
    expect ann.send(Server.people.list()) fails e and e.kind is :forbidden
    office.click("Disable ann@example.com")
    expect ann.send(Server.people.list()) fails e and e.kind is :signed_out
  })
}

test "a mate can't give a role, or change another mate or the skipper" with scenarios {
  play(() => {
    ((ann, _), _) = (invited("ann", :mate), invited("bo", :mate))
    inviting = Server.people.invite("cy", "cy@example.com", :mate)
    expect ann.send(inviting) fails e and e.kind is :forbidden
    for person in ann.send(Server.people.list()) {
      expect ann.send(Server.people.set_disabled(person.id, true)) fails e and e.kind is :forbidden
    }
  })
}

test "Crew only offers the changes that its reader may make" with scenarios, test_tabs {
  play(() => {
    ((ann, _), _, _) = (invited("ann", :mate), invited("bo", :skipper), invited("jon"))
    (bridge, office) = (ann.open_tab("/people"), signed_in("admin").open_tab("/people"))
    for name in ["admin", "ann", "bo", "jon"] {
      expect bridge.is_visible("Disable {name}@example.com") == (name == "jon")
      expect office.is_visible("Disable {name}@example.com") == (name != "admin")
    }

    promoting = "Make jon@example.com mate"
    expect office.is_visible(promoting) and not bridge.is_visible(promoting)
  })
}

test "a mate can disable a deckhand, but not set their role" with scenarios {
  play(() => {
    ((ann, _), (jon, jon_id)) = (invited("ann", :mate), invited("jon"))
    for role in Role.all {
      expect ann.send(Server.people.set_role(jon_id, role)) fails e and e.kind is :forbidden
    }

    ann.send(Server.people.set_disabled(jon_id, true))
    expect jon.send(Server.account.my_name()) fails e and e.kind is :signed_out
    expect anonymous().send(Server.account.sign_in("jon@example.com", "a-password")) fails _
  })
}

test "a skipper can disable another, even the first, but not themselves" with scenarios {
  play(() => {
    ((ann, ann_id), first) = (invited("ann", :skipper), signed_in("admin"))
    ann.send(Server.people.set_disabled(id_of(ann, "admin"), true))
    expect first.send(Server.people.list()) fails e and e.kind is :signed_out
    expect ann.send(Server.people.set_disabled(ann_id, true)) fails e and e.kind is :forbidden
  })
}
