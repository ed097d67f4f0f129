// Scenes of the crew unloading through the page. Stopped presses are in ticking.tests.
import test_tabs { css }
import server/scenarios { TestClient, becomes_true, kill, start, wait }
import ./boat {
  advice, contents, deckhand, drawn, figures, listed, mate_in_port, mate_with_hold, set_in_port,
  set_order, stow_all,
}
import ./main { play }

with scenarios, test_tabs

// Tubs 1 to 3 are in A1, and 4 and 5 in A2. Only the ling is in the way.
fn mate_with_catch() -> TestClient {
  mate = mate_with_hold(1, 2, 3)
  stow_all(mate, "A1", [:cod, :ling, :cod])
  stow_all(mate, "A2", [:haddock, :cod])
  mate
}

test "at sea the list follows the mate's order, but nothing can be ticked off" {
  play(() => {
    mate = mate_with_catch()
    tab = deckhand("jon").open_tab("/landing")
    expect listed(tab) == [
      "Cod 3 tubs",
      "A1 Land cod Mar 1 · tub 3",
      "A2 Land cod Mar 1 · tub 5",
      "A1 Set aside ling Mar 1 · tub 2",
      "A1 Land cod Mar 1 · tub 1",
      "Haddock 1 tub",
      "A2 Land haddock Mar 1 · tub 4",
      "Ling 1 tub",
      "Deck Land ling Mar 1 · tub 2",
    ]
    expect figures(tab) == "Landed 0, To land 5, To set aside 1, To restack 0"
    expect tab.count(css(".turn button, .card button")) == 0

    set_order(mate, [:haddock])
    expect becomes_true(
      15s,
      () => figures(tab) == "Landed 0, To land 5, To set aside 1, To restack 1",
    )
    expect listed(tab)[..2] == ["Haddock 1 tub", "A2 Set aside cod Mar 1 · tub 5"]
  })
}

test "the boat is emptied lift by lift, through a restart, and sails again" {
  play(() => {
    tab = mate_with_catch().open_tab("/landing")
    tab.click("We're in port")
    for _ in 0..2 { tab.click("It's ashore") }
    expect advice(tab) == "A1 | Set aside ling from Mar 1 | There's cod under it."
    tab.click("It's on deck")
    tab.click("It's ashore")
    expect figures(tab) == "Landed 3, To land 2, To set aside 0, To restack 0"
    expect tab.texts(css(".highlighted .name")) == ["A2"]

    kill()
    start([])
    wait(20s)
    tab.click("It's ashore")
    expect advice(tab) == "Deck | Land ling from Mar 1 | It goes ashore."
    expect not tab.is_visible("Start trip 2")
    tab.click("It's ashore")
    tab.click("Start trip 2")
    tab.click("End the trip")
    expect tab.is_visible("Trip 2 · at sea")
      and figures(tab) == "Landed 0, To land 0, To set aside 0, To restack 0"
  })
}

test "any stack can be started on, but only from its top and for the species that's due" {
  play(() => {
    set_in_port(mate_with_catch(), true)
    tab = deckhand("jon").open_tab("/landing")
    expect tab.count(css(".turn button")) == 2
    tab.click("Done: tub 5 from A2")
    expect tab.count(css(".turn button")) == 1 and tab.is_visible("Done: tub 3 from A1")
  })
}

test "a tub that's in the way is marked, set aside, and later landed from the deck" {
  play(() => {
    _ = mate_in_port([[:ling, :tusk]])
    tab = deckhand("jon").open_tab("/landing")
    expect advice(tab) == "A1 | Set aside tusk from Mar 1 | There's ling under it."
    expect drawn(tab, "A1", ".in-the-way") == ["Tusk 1"]
    for lift in ["2 from A1", "1 from A1", "2 from the deck"] { tab.click("Done: tub {lift}") }
    expect tab.is_visible("Everything is ashore") and not tab.is_visible("Start trip 2")
  })
}

test "a double click only lands one tub" {
  play(() => {
    mate = mate_in_port([[:cod, :cod]])
    mate.open_tab("/landing").double_click("It's ashore")
    expect contents(mate) == "A1: cod"
  })
}

test "the mate thinks better of ending the trip, and goes back to sea on it" {
  play(() => {
    tab = mate_with_hold(1, 1, 3).open_tab("/landing")
    tab.click("We're in port")
    tab.click("Start trip 2")
    tab.click("Cancel")
    expect tab.is_visible("Trip 1 · in port")
    tab.click("Back to sea on this trip")
    expect tab.is_visible("Trip 1 · at sea")
  })
}
