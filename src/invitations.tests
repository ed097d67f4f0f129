// What becomes of an invitation when its sender is disabled or given another role.
import test_tabs { css }
import server/scenarios { TestClient, anonymous, checkpoint, kill, start, wait }
import ./account { mailed_code, signed_in }
import ./boat { contents, mate_with_hold, stow_all }
import ./main { play }
import ./people { invited }
import ./reset
import ./roles { Role }

with scenarios

// Returns the code in their link.
fn invite(sender: TestClient, name: Str, role: Role = :deckhand) -> Text {
  since = checkpoint()
  sender.send(Server.people.invite(name, "{name}@example.com", role))
  mailed_code(name, since)
}

// Returns whether the link worked.
fn accept(code: Str) -> Bool {
  anonymous().send(Server.reset.set_password(code, "a-password")) catch e {
    expect e.code == "bad-link"
    return false
  }

  true
}

test "disabling the mate ends the open invitations that they sent last, for good" with test_tabs {
  play(() => {
    (mate, skipper) = (mate_with_hold(1, 2, 4), signed_in("admin"))
    expect accept(invite(mate, "a"))
    (for_b, _) = (invite(mate, "b"), invite(mate, "c"))
    for_c = invite(skipper, "c")
    office = skipper.open_tab("/people")
    office.click("Disable sigrun@example.com")
    expect not accept(for_b)
    expect office.texts(css("main li > div")).map(row => Text(row.cut(' ').0))
      == ["Skipper", "sigrun", "a", "c"]

    // No second link is mailed within ten minutes of the first, whoever asks.
    wait(11m)
    since = checkpoint()
    anonymous().send(Server.reset.send_link("b@example.com"))
    wait(1m)
    expect since.outgoing_calls("MAIL").is_empty()

    expect accept(for_c)
    stow_all(signed_in("a"), "A1", [:cod])
    expect contents(signed_in("c")) == "A1: cod"

    office.click("Enable sigrun@example.com")
    expect not accept(for_b)
    expect accept(invite(signed_in("sigrun"), "b"))
  })
}

test "demoting a skipper ends their invitation to another skipper, even after a restart" {
  play(() => {
    (second, second_id) = invited("ann", :skipper)
    for_d = invite(second, "d", :skipper)
    kill()
    start([])
    signed_in("admin").send(Server.people.set_role(second_id, :mate))
    expect not accept(for_d)
  })
}

test "promoting a mate leaves their invitation open" {
  play(() => {
    (mate, mate_id) = invited("ann", :mate)
    for_d = invite(mate, "d")
    signed_in("admin").send(Server.people.set_role(mate_id, :skipper))
    expect accept(for_d)
  })
}
