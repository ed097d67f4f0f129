// Scenes in which the lift list restacks tubs.
import test_tabs { BrowserTab, css }
import server/scenarios { TestClient, becomes_true }
import ./boat {
  advice, contents, deckhand, drawn, figures, first_done, just_lifted, large_button, listed,
  mate_in_port, move_tub, place, set_deck_limit, set_in_port,
}
import ./main { play }

with scenarios, test_tabs

// Once tub 5 is ashore, the ling can go on A3.
fn mate_with_spare_stack() -> TestClient {
  mate_in_port([[:cod, :ling], [:haddock, :haddock], [:cod]])
}

test "a restack names and marks both stacks, is one press, and can be undone" {
  play(() => {
    mate = mate_with_spare_stack()
    tab = deckhand("jon").open_tab("/landing")
    expect figures(tab) == "Landed 0, To land 5, To set aside 0, To restack 1"
    expect listed(tab)[..4] == [
      "Cod 2 tubs",
      "A3 Land cod Mar 1 · tub 5",
      "A1 Restack ling on A3 Mar 1 · tub 2",
      "A1 Land cod Mar 1 · tub 1",
    ]

    tab.click("It's ashore")
    expect advice(tab) == "A1 | Restack ling from Mar 1 on A3 | There's cod under it."
    expect tab.texts(css(".highlighted .name")) == ["A1", "A3"]
    expect drawn(tab, "A3", ".incoming") == ["Ling 1"]
    tab.click(each("It's on A3", "Done: tub 2 from A1 to A3"))
    expect contents(mate) == "A1: cod; A2: haddock haddock; A3: ling"
    expect just_lifted(tab) == ["Moved tub 2 (ling) from A1 to A3"]

    tab.click("Undo: Moved tub 2 (ling) from A1 to A3")
    expect tab.is_visible("Bury 1 tub of cod?")
    tab.click("Put it there anyway")
    expect contents(mate) == "A1: cod ling; A2: haddock haddock"
    expect just_lifted(tab) == ["Landed tub 5 (cod) from A3"]
  })
}

test "a tub is only set aside or restacked as the next lift, though others are within reach" {
  play(() => {
    _ = mate_in_port([[:cod, :ling], [:cod, :tusk], [:cod], [:cod]])
    tab = deckhand("jon").open_tab("/landing")
    for landing in [("6 from A4", 2), ("5 from A3", 1)] {
      expect tab.count(css(".turn button")) == landing.1
      tab.click("Done: tub {landing.0}")
    }

    expect tab.count(css(".turn button")) == 1 and tab.is_visible("Done: tub 2 from A1 to A3")
  })
}

test "a restack from a screen that's out of date buries nothing" {
  play(() => {
    mate = mate_with_spare_stack()
    move_tub(mate, 5, :ashore)
    tab = deckhand("jon").open_tab("/landing")
    tab.set_network(:late_request(2s))
    tab.click(each("It's on A3", "Done: tub 2 from A1 to A3"))
    move_tub(mate, 4, :stack(place("A3")))

    refusal = "A3 now has haddock in it, which is landed sooner, so nothing was saved."
    expect becomes_true(10s, () => tab.has_text(css("body"), refusal))
    expect contents(mate) == "A1: cod ling; A2: haddock; A3: haddock"
    expect becomes_true(
      15s,
      () => advice(tab) == "A1 | Set aside ling from Mar 1 | There's cod under it.",
    )
  })
}

// ## With a limit on deck

fn mate_with_little_room(deck_limit: Int) -> TestClient {
  mate = mate_in_port([[:cod, :ling, :tusk], [:haddock]])
  set_deck_limit(mate, deck_limit)
  mate
}

fn rows(tab: BrowserTab) -> List<Text> { tab.texts(css(".turn p")) }

test "a restack that buries a tub says so, and asks first" {
  play(() => {
    mate = mate_with_little_room(deck_limit: 1)
    tab = deckhand("jon").open_tab("/landing")
    expect rows(tab)[..4] == [
      "A1 Set aside tusk Mar 1 · tub 3",
      "A1 Restack ling on A2 Mar 1 · tub 2 Buries 1 tub of haddock",
      "A1 Land cod Mar 1 · tub 1",
      "A2 Restack ling on A1 Mar 1 · tub 2",
    ]

    tab.click("It's on deck")
    expect advice(tab).ends_with("There's cod under it. | Buries 1 tub of haddock.")
    button = each("It's on A2", "Done: tub 2 from A1 to A2")
    tab.click(button)
    expect tab.is_visible("Bury 1 tub of haddock?")
    tab.click("Cancel")
    expect contents(mate) == "A1: cod ling; A2: haddock; deck: tusk"
    tab.click(button)
    tab.click("Put it there anyway")
    expect contents(mate) == "A1: cod; A2: haddock ling; deck: tusk"
  })
}

test "after each tick, by either button, the list is the rest of what it was" {
  play(() => {
    deck_limit = each(0, 1)
    _ = mate_with_little_room(deck_limit)
    tab = deckhand("jon").open_tab("/landing")
    expect figures(tab)
      .ends_with(if deck_limit == 0 { "0, To restack 5" } else { "1, To restack 2" })
    (all, parity) = (rows(tab), each(0, 1))
    for at, row in all {
      expect rows(tab) == all[at..]
      tab.click(if at % 2 == parity { large_button() } else { first_done() })
      if row.contains("Buries") { tab.click("Put it there anyway") }
    }

    expect tab.is_visible("Everything is ashore")
  })
}

test "a list that stops short says so from the start, and the trip can't end on it" {
  play(() => {
    mate = mate_in_port([[:cod, :ling, :ling], [:haddock, :haddock, :cod]])
    set_deck_limit(mate, 0)
    set_in_port(mate, false)
    tab = mate.open_tab("/landing")
    notice = "In this order the lift list would stop short, since the cod can't be reached. 5 tubs would stay aboard. More room or another order is needed."
    expect tab.is_visible(notice) and rows(tab) == ["A2 Land cod Mar 1 · tub 6"]
    tab.set_printing(true)
    expect tab.is_visible(notice) and not tab.is_visible("Still at sea")
    tab.set_printing(false)
    expect figures(tab) == "Landed 0, To land 6, To set aside 0, To restack 0"

    for button in ["We're in port", "It's ashore"] { tab.click(button) }
    expect tab.is_visible(notice) and figures(tab).starts_with("Landed 1, To land 5,")
    expect tab.is_visible("No next lift") and not tab.is_visible("Everything is ashore")
    expect not tab.is_visible("Start trip 2")

    set_deck_limit(mate, 1)
    expect becomes_true(15s, () => rows(tab).size == 8) and not tab.is_visible(notice)
  })
}
