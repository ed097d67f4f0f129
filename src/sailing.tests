// Leaving port makes the landings final.
import calls { Edit, Seen }
import tasks
import test_tabs { BrowserTab, css }
import server/scenarios { TestClient, becomes_true, kill, start, wait }
import ../share/sketch { lot }
import ../share/stacks { PlacedTub, Spot, Tub }
import ./boat {
  contents, deckhand, figures, just_lifted, mate_in_port, mate_with_hold, move_tub, place,
  set_in_port, stow_all,
}
import ./main { play }
import ./tally
import ./tubs
import ./undo
import ./trips
import ./logbook

with scenarios, test_tabs

const cod_ashore = PlacedTub { tub: Tub { number: 1, lot: lot(:cod) }, spot: :ashore }

// The boat is in port, and tub 1 has been landed from A1.
fn mate_with_cod_ashore() -> TestClient {
  mate = mate_in_port([[:cod], []], height: 4)
  move_tub(mate, 1, :ashore)
  mate
}

// Tub 2 is stowed on A2 on the way.
fn sail_to_next_port(mate: TestClient) {
  set_in_port(mate, false)
  stow_all(mate, "A2", [:ling])
  set_in_port(mate, true)
}

test "a tub that was left in one port can't be put back aboard in the next, and still counts" {
  play(() => {
    mate = mate_with_cod_ashore()
    old_undo = Server.undo.lift(mate.send(Server.undo.offered())[0].entry.id, [])
    sail_to_next_port(mate)
    expect not mate.open_tab("/landing").is_visible("Just lifted")
    expect mate.send(old_undo) fails e
      and e.message == "The boat has left port since that lift, so it can't be undone."

    why = "The boat has left port since tub 1 was landed, so that landing is final."
    for to in [Spot.stack(place("A1")), :deck] {
      expect mate.send(Server.tubs.move(Seen.of(cod_ashore), to, [])) fails e and e.message == why
      ticking = Server.tubs.tick_off(Seen.of(tubs.Instruction { placed: cod_ashore, to }))
      expect mate.send(ticking) fails e and e.message == why
    }

    expect mate.send(Server.tubs.take_back(Seen.of(cod_ashore))) fails e and e.message == why
    expect mate.send(Server.tubs.correct(1, Edit.of(lot(:cod), lot(:ling)))) fails e
      and e.message == why
    expect contents(mate) == "A2: ling"
    rows = mate.send(Server.tally.of_trip(none)).rows
    expect rows.map(row => "{row.species.name} {row.total} {row.landed}") == ["cod 1 1", "ling 1 0"]
  })
}

test "only this stay's landing can be undone, also after a restart" {
  play(() => {
    mate = mate_with_cod_ashore()
    sail_to_next_port(mate)
    move_tub(mate, 2, :ashore)
    if each(false, true) {
      kill()
      start([])
    }

    tab = mate.open_tab("/landing")
    expect just_lifted(tab) == ["Landed tub 2 (ling) from A2"]
    tab.click("Undo: Landed tub 2 (ling) from A2")
    expect contents(mate) == "A2: ling"
    tab.click("Back to sea on this trip")
    expect tab.is_visible("Trip 1 · at sea")
  })
}

test "a tub that was set aside before this stay isn't offered, but can be moved from the deck" {
  play(() => {
    mate = mate_with_hold(1, 2, 4)
    stow_all(mate, "A1", [:cod, :ling])
    tab = mate.open_tab("/landing")
    was_in_port = each(true, false)
    if was_in_port { tab.click("We're in port") }
    move_tub(mate, 2, :deck)
    if was_in_port { tab.click("Back to sea on this trip") }
    tab.click("We're in port")
    expect tab.is_visible("Trip 1 · in port") and not tab.is_visible("Just lifted")
    move_tub(mate, 2, :stack(place("A2")))
    expect contents(mate) == "A1: cod; A2: ling"
  })
}

const warning = "The landings that were made in this port can't be undone afterwards."

test "going back to sea asks first if a tub from this stay is ashore" {
  play(() => {
    tab = mate_with_cod_ashore().open_tab("/landing")
    tab.click("Back to sea on this trip")
    expect tab.is_visible(warning)
    tab.click("Cancel")
    expect tab.is_visible("Trip 1 · in port") and just_lifted(tab) == ["Landed tub 1 (cod) from A1"]

    tab.click("Back to sea on this trip")
    tab.click("Leave port")
    expect tab.is_visible("Trip 1 · at sea")
  })
}

test "a tub that's landed while the mate's press is on its way isn't made final unasked" {
  play(() => {
    (mate, jon) = (mate_in_port([[:cod], []], height: 4), deckhand("jon"))
    tab = mate.open_tab("/landing")

    // The page is told that nothing is ashore, and Jón lands the cod before it can leave.
    tab.set_network(:late_request(2s))
    tab.click("Back to sea on this trip")
    wait(1s)
    move_tub(jon, 1, :ashore)
    wait(5s)
    tab.set_network(:ok)
    expect tab.is_visible("A tub has just been landed, so the boat is still in port. Press again.")
    expect becomes_true(15s, () => figures(tab).starts_with("Landed 1"))
    expect tab.is_visible("Trip 1 · in port")

    tab.click("Back to sea on this trip")
    expect tab.is_visible(warning)
    tab.click("Leave port")
    expect tab.is_visible("Trip 1 · at sea")
  })
}

test "an undo races the boat's leaving, and only works if it's first" {
  play(() => {
    (mate, jon) = (mate_with_cod_ashore(), deckhand("jon"))
    undoing = Server.undo.lift(jon.send(Server.undo.offered())[0].entry.id, [])
    leaving = Server.trips.set_in_port(boat.voyage(mate), false, was_warned: true)
    replies = simulate(only: [], () => tasks.map_index(2, i => {
      if i == 0 { mate.post_call(leaving) } else { jon.post_call(undoing) }
    }))

    expect replies[0].status() == 200 and mate.send(Server.logbook.latest())[0].event is :went_out
    expect (replies[1].status(), contents(jon)) is (200, "A1: cod") | (400, "")
  })
}
