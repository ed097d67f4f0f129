// What becomes of an invitation when it's deleted, or its sender is disabled or given another role.
import random
import tasks
import test_tabs { BrowserTab, css }
import server/scenarios { TestClient, anonymous, checkpoint, kill, start, wait }
import ./account { mailed_code, signed_in }
import ./boat { contents, mate_with_hold, stow_all }
import ./main { play }
import ./people { id_of, invited }
import ./reset
import ./roles { Role }

with scenarios

// Returns the code in their link.
fn invite(sender: TestClient, name: Str, role: Role = :deckhand) -> Text {
  since = checkpoint()
  sender.send(Server.people.invite(name, "{name}@example.com", role))
  mailed_code(name, since)
}

fn invite_by_form(tab: BrowserTab, name: Str) {
  tab.type("Their name", name)
  tab.type("Their email", "{name}@example.com")
  tab.click("Invite")
}

// Returns whether the link worked.
fn accept(code: Str) -> Bool {
  anonymous().send(Server.reset.set_password(code, "a-password")) catch e {
    expect e.code == "bad-link"
    return false
  }

  true
}

test "deleting an invitation ends its link for good, and frees its address" with test_tabs {
  play(() => {
    (tab, since) = (invited("ann", :mate).0.open_tab("/people"), checkpoint())
    invite_by_form(tab, "jon")
    old_code = mailed_code("jon", since)
    tab.click("Delete jon@example.com")
    expect not tab.has_text(css("main"), "jon@example.com") and not accept(old_code)

    since_deleting = checkpoint()
    invite_by_form(tab, "jon")
    new_code = mailed_code("jon", since_deleting)
    expect not accept(old_code) and accept(new_code) and not accept(old_code)
  })
}

test "disabling the mate ends the open invitations that they sent last, for good" with test_tabs {
  play(() => {
    (mate, skipper) = (mate_with_hold(1, 2, 4), signed_in("admin"))
    expect accept(invite(mate, "a"))
    (for_b, _) = (invite(mate, "b"), invite(mate, "c"))
    for_c = invite(skipper, "c")
    office = skipper.open_tab("/people")
    office.click("Disable sigrun@example.com")
    expect not accept(for_b)
    expect office.texts(css("main li > div")).map(row => Text(row.cut(' ').0))
      == ["Skipper", "sigrun", "a", "c"]

    // No second link is mailed within ten minutes of the first, whoever asks.
    wait(11m)
    since = checkpoint()
    anonymous().send(Server.reset.send_link("b@example.com"))
    wait(1m)
    expect since.outgoing_calls("MAIL").is_empty()

    expect accept(for_c)
    stow_all(signed_in("a"), "A1", [:cod])
    expect contents(signed_in("c")) == "A1: cod"

    office.click("Enable sigrun@example.com")
    expect not accept(for_b)
    expect accept(invite(signed_in("sigrun"), "b"))
  })
}

test "demoting a skipper ends their invitation to another skipper, even after a restart" {
  play(() => {
    (second, second_id) = invited("ann", :skipper)
    for_d = invite(second, "d", :skipper)
    kill()
    start([])
    signed_in("admin").send(Server.people.set_role(second_id, :mate))
    expect not accept(for_d)
  })
}

test "promoting a mate leaves their invitation open" {
  play(() => {
    (mate, mate_id) = invited("ann", :mate)
    for_d = invite(mate, "d")
    signed_in("admin").send(Server.people.set_role(mate_id, :skipper))
    expect accept(for_d)
  })
}

test "an invitation that has expired or been disabled itself is deleted all the same" {
  play(() => {
    ((mate, mate_id), skipper) = (invited("ann", :mate), signed_in("admin"))
    _ = invite(mate, "d")
    if each(true, false) {
      wait(192h)
    } else {
      skipper.send(Server.people.set_disabled(id_of(skipper, "d"), true))
    }

    skipper.send(Server.people.set_disabled(mate_id, true))
    expect skipper.send(Server.people.list()).map(person => person.name) == ["Skipper", "ann"]
  })
}

test "no invitation is left open, however disabling races with inviting and accepting" {
  play(() => {
    ((mate, mate_id), skipper) = (invited("ann", :mate), signed_in("admin"))
    for_b = invite(mate, "b")
    replies = simulate(only: [], () => tasks.map_index(3, i => match i {
      0 => skipper.post_call(Server.people.set_disabled(mate_id, true))
      1 => anonymous().post_call(Server.reset.set_password(for_b, "a-password"))
      else => mate.post_call(Server.people.invite("c", "c@example.com", :deckhand))
    }))

    expect replies[0].status() == 200 and replies.all(reply => reply.status() < 500)
    expect skipper.send(Server.people.list()).map(person => person.name)
      == if replies[1].status() == 200 { ["Skipper", "ann", "b"] } else { ["Skipper", "ann"] }
  })
}

data Officer { name: Text, id: Text, role: Role, is_disabled: Bool = false }
data Link { code: Text, guest: Text, sender: Text }

// The skipper promotes, demotes, disables and enables two officers, who invite the same few people.
test "a link works just if it's the newest, and its sender hasn't lost standing" (seed: u64) {
  set_time_limit(2m)
  play(() => {
    skipper = signed_in("admin")
    var officers =
      ["ann", "bo"].map(name => Officer { name, id: invited(name, :mate).1, role: :mate })
    var rng = random.new(seed), sent = List<Link>(), open = List<Link>(), joined = List<Text>()
    for _ in 0..30 {
      edit officer = officers[rng.below(2)]
      guest = "guest{rng.below(4)}"
      match rng.below(10) {
        0..=3 => {
          if officer.is_disabled or officer.role is :deckhand or joined.has(guest) { continue }
          link = Link { code: invite(signed_in(officer.name), guest), guest, sender: officer.id }
          open.retain(it => it.guest != guest)
          open.push(link)
          sent.push(link)
        }
        4..=6 => {
          role = [Role.deckhand, :mate, :mate, :skipper, :skipper][rng.below(5)]
          skipper.send(Server.people.set_role(officer.id, role))
          if Int(role) < Int(officer.role) { open.retain(it => it.sender != officer.id) }
          officer.role = role
        }
        7 => {
          officer.is_disabled = not officer.is_disabled
          skipper.send(Server.people.set_disabled(officer.id, officer.is_disabled))
          if officer.is_disabled { open.retain(it => it.sender != officer.id) }
        }
        else => {
          link = sent.get(rng.below(sent.size + 1)) else continue
          expect accept(link.code) == open.has(link)
          if open.has(link) { joined.push(link.guest) }
          open.retain(it => it != link)
        }
      }

      guests = skipper.send(Server.people.list()).filter(it => it.name.starts_with("guest"))
      expect guests.map(it => (it.name, it.is_invited)).sorted()
        == (open.map(it => (it.guest, true)) + joined.map(name => (name, false))).sorted()
    }

    for link in sent { expect accept(link.code) == open.has(link) }
  })
}
