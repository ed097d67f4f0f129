// Scenes in which the lift list changes under someone who is ticking it off.
import calls { Edit }
import test_tabs { BrowserTab, css }
import server/scenarios { TestClient, wait }
import ../share/sketch { lot }
import ./boat { aboard, contents, deckhand, mate_in_port, set_deck_limit, set_order }
import ./logbook
import ./main { play }
import ./tubs

with scenarios, test_tabs

const first_done = ".turn:first-child li:first-child button"

const reason =
  "This lift has changed, so nothing was recorded. Check it, and press again if it's been made."

// Lets the screen catch up, presses, and returns whether that was stopped.
fn is_stopped(tab: BrowserTab, button: Str) -> Bool {
  wait(2s)
  tab.click(button)
  tab.is_visible(reason)
}

// The trip's lifts, with the oldest first, as in "2 ashore, 1 on deck".
fn lifted(crew: TestClient) -> Text {
  crew.send(Server.logbook.of_trip(none))
    .reversed()
    .filter_map(entry => {
      :moved(tub, _, to) = entry.event else return none
      "{tub.number} {to.phrase()}"
    })
    .join(", ")
}

fn mate_with_six_cod() -> TestClient { mate_in_port([[:cod, :cod, :cod], [:cod, :cod, :cod]]) }

fn two_screens() -> (BrowserTab, BrowserTab) {
  (deckhand("jon").open_tab("/landing"), deckhand("ari").open_tab("/landing"))
}

test "Done doesn't land a tub that was carried to the deck, after a new order or a correction" {
  play(() => {
    mate = mate_in_port([[:cod, :ling]])
    tab = deckhand("jon").open_tab("/landing")
    if each(true, false) {
      set_order(mate, [:ling])
    } else {
      _ = mate.send(Server.tubs.correct(2, Edit.of(aboard(mate, 2).tub.lot, lot(:cod))))
    }

    was_stopped = is_stopped(tab, "Done: tub 2 from A1")
    expect lifted(mate) == "" and was_stopped
    expect not is_stopped(tab, "Done: tub 2 from A1")
    expect lifted(mate) == "2 ashore" and contents(mate) == "A1: cod"
  })
}

test "two people who press Done for one lift land one tub, on any row" {
  play(() => {
    mate = mate_with_six_cod()
    (jon, ari) = two_screens()
    (top, stack) = each((3, "A1"), (6, "A2"))
    jon.click("Done: tub {top} from {stack}")
    button = if top == 3 { css(first_done) } else { "Done: tub 5 from A2" }
    was_stopped = is_stopped(ari, button)
    expect lifted(mate) == "{top} ashore" and was_stopped
    expect not is_stopped(ari, button)
    expect lifted(mate) == "{top} ashore, {top - 1} ashore"
  })
}

test "two people land from different stacks, and neither is stopped" {
  play(() => {
    mate = mate_with_six_cod()
    (jon, ari) = two_screens()
    for level in [3, 2] {
      expect not is_stopped(jon, "Done: tub {level} from A1")
      expect not is_stopped(ari, "Done: tub {level + 3} from A2")
    }

    expect lifted(mate) == "3 ashore, 6 ashore, 2 ashore, 5 ashore"
  })
}

test "one person lands six tubs in six presses, with the two buttons by turns" {
  play(() => {
    _ = mate_with_six_cod()
    (tab, parity) = (deckhand("jon").open_tab("/landing"), each(0, 1))
    for at in 0..6 {
      tab.click(if at % 2 == parity { css(first_done) } else { "It's ashore" })
    }

    expect tab.is_visible("Everything is ashore")
  })
}

test "a press is stopped once, however long there was no next lift in between" {
  play(() => {
    is_by_limit = each(true, false)
    mate = if is_by_limit {
      mate_in_port([[:cod, :ling]])
    } else {
      mate_in_port([[:haddock, :cod, :tusk, :ling]], height: 4)
    }

    set_deck_limit(mate, 2)
    tab = deckhand("jon").open_tab("/landing")
    expect tab.is_visible("It's on deck")
    if is_by_limit { set_deck_limit(mate, 0) } else { set_order(mate, [:haddock]) }
    wait(if is_by_limit { 15m } else { 1m })
    expect tab.is_visible("No next lift")
    set_order(mate, [:ling])

    button = each("It's ashore", css(first_done))
    was_stopped = is_stopped(tab, button)
    expect lifted(mate) == "" and was_stopped
    expect not is_stopped(tab, button)
    expect lifted(mate) == if is_by_limit { "2 ashore" } else { "4 ashore" }
  })
}
