// Scenes of stopped presses, in which the lift list changes under someone who is ticking it off.
import calls { Edit }
import test_tabs { BrowserTab, css }
import server/scenarios { TestClient, becomes_true, wait }
import ../share/sketch { lot }
import ../share/species { Species }
import ../share/stacks { Spot, Tub }
import ./boat {
  aboard, contents, deckhand, figures, first_done, large_button, mate_in_port, move_tub, place,
  set_deck_limit, set_in_port, set_order,
}
import ./logbook
import ./main { play }
import ./tubs

with scenarios, test_tabs

const reason =
  "This lift has changed, so nothing was recorded. Check it, and press again if it's been made."

// Lets the screen catch up, presses, and returns whether that was stopped.
fn is_stopped(tab: BrowserTab, button: Str) -> Bool {
  wait(2s)
  tab.click(button)
  tab.is_visible(reason)
}

// The trip's lifts, with the oldest first, as in "2 ashore, 1 on deck".
fn lifted(crew: TestClient) -> Text {
  crew.send(Server.logbook.of_trip(none))
    .reversed()
    .filter_map(entry => {
      :moved(tub, _, to) = entry.event else return none
      "{tub.number} {to.phrase()}"
    })
    .join(", ")
}

fn mate_with_six_cod() -> TestClient { mate_in_port([[:cod, :cod, :cod], [:cod, :cod, :cod]]) }

fn two_screens() -> (BrowserTab, BrowserTab) {
  (deckhand("jon").open_tab("/landing"), deckhand("ari").open_tab("/landing"))
}

// ## When the lift changes

test "a tub that's been carried to the deck isn't landed, after a new order or a correction" {
  play(() => {
    mate = mate_in_port([[:cod, :ling]])
    tab = deckhand("jon").open_tab("/landing")
    expect tab.is_visible("It's on deck")
    if each(true, false) {
      set_order(mate, [:ling])
    } else {
      _ = mate.send(Server.tubs.correct(2, Edit.of(aboard(mate, 2).tub.lot, lot(:cod))))
    }

    button = each("It's ashore", "Done: tub 2 from A1")
    was_stopped = is_stopped(tab, button)
    expect lifted(mate) == "" and was_stopped
    expect not is_stopped(tab, button)
    expect lifted(mate) == "2 ashore" and contents(mate) == "A1: cod"
  })
}

test "a tub that's been carried to one stack isn't ticked off as on another" {
  play(() => {
    mate = mate_in_port([[:cod, :ling], [], [], [:haddock]])
    tab = deckhand("jon").open_tab("/landing")
    expect tab.is_visible("It's on A2")
    move_tub(mate, 3, :stack(place("A2")))

    button = each("It's on A3", "Done: tub 2 from A1 to A3")
    expect is_stopped(tab, button) and contents(mate) == "A1: cod ling; A2: haddock"
    expect not is_stopped(tab, button) and contents(mate) == "A1: cod; A2: haddock; A3: ling"
  })
}

// Someone else changes the order or a label while Jón is carrying out the lift that he read.
test "a tick records the lift that was read, or nothing" {
  set_time_limit(2m)
  play(() => {
    (under, top) = (each(Species.cod, :ling), each(Species.cod, :ling))
    mate = mate_in_port([[under, top]])
    jon = deckhand("jon").open_tab("/landing")
    destination = if jon.is_visible("It's on deck") { Spot.deck } else { Spot.ashore }

    (corrected, species) = (each(none, some(1), some(2)), each(Species.cod, :ling))
    if corrected is some(number) {
      was = aboard(mate, number).tub.lot
      _ = mate.send(Server.tubs.correct(number, Edit.of(was, lot(species))))
    } else {
      set_order(mate, [species])
    }

    wait(5s)
    jon.click(large_button())
    if mate.send(Server.logbook.latest())[0].event is :moved(tub, _, to) {
      expect (tub, to) == (Tub { number: 2, lot: lot(top) }, destination)
    } else {
      // It was stopped, so the lift has to have changed.
      expect aboard(mate, 2).tub.lot != lot(top)
        or not jon.is_visible("It's {destination.phrase()}")
    }
  })
}

test "a new order stops nobody if the next lift stays the same, though it digs for another species" {
  play(() => {
    mate = mate_in_port([[:haddock, :cod, :ling]])
    tab = deckhand("jon").open_tab("/landing")
    set_order(mate, [:haddock])
    expect becomes_true(15s, () => tab.is_visible("There's haddock under it."))
    expect not is_stopped(tab, each("It's on deck", first_done())) and lifted(mate) == "3 on deck"
  })
}

test "a press is stopped once, however long there was no next lift in between" {
  play(() => {
    is_by_limit = each(true, false)
    mate = if is_by_limit {
      mate_in_port([[:cod, :ling]])
    } else {
      mate_in_port([[:haddock, :cod, :tusk, :ling]], height: 4)
    }

    set_deck_limit(mate, 2)
    tab = deckhand("jon").open_tab("/landing")
    expect tab.is_visible("It's on deck")
    if is_by_limit { set_deck_limit(mate, 0) } else { set_order(mate, [:haddock]) }
    wait(if is_by_limit { 15m } else { 1m })
    expect tab.is_visible("No next lift")
    set_order(mate, [:ling])

    button = each("It's ashore", first_done())
    was_stopped = is_stopped(tab, button)
    expect lifted(mate) == "" and was_stopped
    expect not is_stopped(tab, button)
    expect lifted(mate) == if is_by_limit { "2 ashore" } else { "4 ashore" }
  })
}

test "a change is stopped for once, whichever button is pressed first" {
  play(() => {
    mate = mate_with_six_cod()
    tab = deckhand("jon").open_tab("/landing")
    move_tub(mate, 3, :ashore)

    // Landing from another stack in between doesn't use it up, however much later that is.
    wait(15m)
    expect not is_stopped(tab, "Done: tub 6 from A2")
    (first, second) = each(("It's ashore", first_done()), (first_done(), "It's ashore"))
    expect is_stopped(tab, first) and not is_stopped(tab, second)
    expect lifted(mate) == "3 ashore, 6 ashore, 2 ashore"
  })
}

test "a double click or a double tap doesn't get past the stop" {
  play(() => {
    mate = mate_with_six_cod()
    tab = deckhand("jon").open_tab("/landing")
    move_tub(mate, 3, :ashore)
    wait(2s)
    button = each("It's ashore", "Done: tub 2 from A1")
    if each(true, false) {
      tab.double_click(button)
    } else {
      for _ in 0..2 { tab.tap(button) }
    }

    expect lifted(mate) == "3 ashore" and tab.is_visible(reason)
    expect tab.is_focused(button) and not is_stopped(tab, button)
  })
}

test "a restack isn't recorded if the next lift changes while its warning is open" {
  play(() => {
    mate = mate_in_port([[:cod, :ling, :tusk], [:haddock]])
    set_deck_limit(mate, 0)
    (jon, ari) = two_screens()
    jon.click(each("It's on A2", "Done: tub 3 from A1 to A2"))
    if each(true, false) {
      for button in ["It's on A2", "Put it there anyway"] { ari.click(button) }
      expect is_stopped(jon, "Put it there anyway")
      expect contents(mate) == "A1: cod ling; A2: haddock tusk"
    } else {
      set_deck_limit(mate, 1)
      expect is_stopped(jon, "Put it there anyway") and not is_stopped(jon, "It's on deck")
      expect lifted(mate) == "3 on deck"
    }
  })
}

// ## One person, or two at once

test "one person lands six tubs in six presses, with the two buttons by turns" {
  play(() => {
    _ = mate_with_six_cod()
    (tab, parity) = (deckhand("jon").open_tab("/landing"), each(0, 1))
    for at in 0..6 {
      tab.click(if at % 2 == parity { first_done() } else { "It's ashore" })
    }

    expect tab.is_visible("Everything is ashore")
  })
}

test "two people who tick off the same lift only move one tub" {
  play(() => {
    mate = mate_in_port([[:cod, each(:cod, :ling), :cod]])
    (jon, ari) = (deckhand("jon").open_tab("/landing"), deckhand("ari").open_tab("/landing"))

    // Ari's press is either overtaken on its way, or comes just after the screen has moved on.
    if each(true, false) {
      ari.set_network(:late_request(2s))
      ari.click(large_button())
      jon.click(large_button())
    } else {
      jon.click(large_button())
      expect becomes_true(15s, () => figures(ari).starts_with("Landed 1"))
      ari.click(large_button())
    }

    wait(10s)
    expect contents(mate) is "A1: cod cod" | "A1: cod ling"
  })
}

test "two people who press Done for one lift land one tub, on any row" {
  play(() => {
    mate = mate_with_six_cod()
    (jon, ari) = two_screens()
    (top, stack) = each((3, "A1"), (6, "A2"))
    jon.click("Done: tub {top} from {stack}")
    button = if top == 3 { first_done() } else { "Done: tub 5 from A2" }
    was_stopped = is_stopped(ari, button)
    expect lifted(mate) == "{top} ashore" and was_stopped
    expect not is_stopped(ari, button)
    expect lifted(mate) == "{top} ashore, {top - 1} ashore"
  })
}

test "two people land from different stacks, and neither is stopped" {
  play(() => {
    mate = mate_with_six_cod()
    (jon, ari) = two_screens()
    for level in [3, 2] {
      expect not is_stopped(jon, "Done: tub {level} from A1")
      expect not is_stopped(ari, "Done: tub {level + 3} from A2")
    }

    expect lifted(mate) == "3 ashore, 6 ashore, 2 ashore, 5 ashore"
  })
}

test "a Done that has only moved up stops nobody" {
  play(() => {
    mate = mate_in_port([[:cod], [:cod], [:cod]])
    (jon, ari) = two_screens()
    expect not is_stopped(jon, "Done: tub 2 from A2")
    expect not is_stopped(ari, "Done: tub 3 from A3")
    expect not is_stopped(jon, "It's ashore") and contents(mate) == ""
  })
}

test "someone's other tab counts as someone else" {
  play(() => {
    (mate, jon) = (mate_in_port([[:cod, :cod, :cod]]), deckhand("jon"))
    (first, second) = (jon.open_tab("/landing"), jon.open_tab("/landing"))
    first.click("It's ashore")
    expect is_stopped(second, "It's ashore") and not is_stopped(second, "It's ashore")
    expect lifted(mate) == "3 ashore, 2 ashore"
  })
}

test "a move by hand stops the others, and not whoever made it" {
  play(() => {
    mate = mate_in_port([[:cod, :ling], [], []])
    (jon, ari) = two_screens()
    expect jon.is_visible("It's on A2") and ari.is_visible("It's on A2")
    for button in ["Stack A1", "Move tub 2"] { jon.click(button) }
    jon.type("Another stack", "A3")
    for button in ["Put ling on A3", "Close"] { jon.click(button) }
    expect is_stopped(ari, "It's ashore") and not is_stopped(jon, "It's ashore")
    expect lifted(mate) == "2 on A3, 1 ashore"
  })
}

// ## While a tick is on its way

test "someone else's change that comes with the answer to a tick isn't taken for one's own" {
  play(() => {
    mate = mate_with_six_cod()
    tab = deckhand("jon").open_tab("/landing")
    tab.set_network(:late_request(1500ms))
    (own, other, stopped, unstopped) =
      each(("3 from A1", 6, "5 from A2", "2 from A1"), ("6 from A2", 3, "2 from A1", "5 from A2"))
    tab.click("Done: tub {own}")
    move_tub(mate, other, :ashore)
    expect not is_stopped(tab, "Done: tub {unstopped}")
    expect is_stopped(tab, "Done: tub {stopped}")
  })
}

test "a press that's overtaken is refused with a reason, and the next works" {
  play(() => {
    mate = mate_with_six_cod()
    tab = deckhand("jon").open_tab("/landing")
    (top, stack) = each((3, "A1"), (6, "A2"))
    tab.set_network(:late_request(1500ms))
    tab.click("Done: tub {top} from {stack}")
    move_tub(mate, top, :ashore)
    wait(2s)
    expect tab.is_visible("Someone got to tub {top} first. It's now cod, ashore.")
    expect not is_stopped(tab, "Done: tub {top - 1} from {stack}")
    expect lifted(mate) == "{top} ashore, {top - 1} ashore"
  })
}

test "trying a lost tick again doesn't land the tub below, if someone else has made it meanwhile" {
  play(() => {
    mate = mate_with_six_cod()
    tab = deckhand("jon").open_tab("/landing")
    tab.set_network(each(:lost_request(1000), :offline))
    tab.click("It's ashore")
    move_tub(mate, 3, :ashore)
    wait(1m)
    tab.set_network(:ok)
    wait(20s)
    if tab.is_visible("Dismiss") { tab.click("Dismiss") }
    tab.click("It's ashore")
    expect lifted(mate) == "3 ashore"
  })
}

// ## Coming into port

test "whoever brings the boat in isn't stopped, and nor is anyone's first next lift" {
  play(() => {
    mate = mate_with_six_cod()
    set_in_port(mate, false)
    (bridge, jon) = (mate.open_tab("/landing"), deckhand("jon").open_tab("/landing"))
    bridge.click("We're in port")
    if each(true, false) {
      expect not is_stopped(bridge, "Done: tub 6 from A2") and not is_stopped(bridge, "It's ashore")
    } else {
      expect is_stopped(jon, "Done: tub 6 from A2") and not is_stopped(jon, "It's ashore")
    }
  })
}

test "a lift that changes while the boat is back at sea is stopped for" {
  play(() => {
    mate = mate_in_port([[:cod, :ling]])
    tab = deckhand("jon").open_tab("/landing")
    set_in_port(mate, false)
    wait(2s)
    set_order(mate, [:ling])
    set_in_port(mate, true)
    expect is_stopped(tab, "It's ashore") and not is_stopped(tab, "It's ashore")
  })
}
