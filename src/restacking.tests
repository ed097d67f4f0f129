// Scenes in which the lift list restacks tubs.
import test_tabs { BrowserTab, css }
import server/scenarios { TestClient, becomes_true, wait }
import ../share/species { Species }
import ./boat {
  advice, contents, deckhand, drawn, figures, listed, mate_with_hold, move_tub, place, set_in_port,
  stow_all,
}
import ./main { play }

with scenarios, test_tabs

// One row of stacks, 3 high. Tubs are numbered from 1, up each stack in turn.
fn mate_in_port(stacks: [List<Species>]) -> TestClient {
  mate = mate_with_hold(1, stacks.size, 3)
  for index, species in stacks { stow_all(mate, "A{index + 1}", species) }
  set_in_port(mate, true)
  mate
}

// Once tub 5 is ashore, the ling can go on A3.
fn mate_with_spare_stack() -> TestClient {
  mate_in_port([[:cod, :ling], [:haddock, :haddock], [:cod]])
}

fn just_lifted(tab: BrowserTab) -> List<Text> { tab.texts(css(".latest .event")) }

test "a restack names and marks both stacks, is one press, and can be undone" {
  play(() => {
    mate = mate_with_spare_stack()
    tab = deckhand("jon").open_tab("/landing")
    expect figures(tab) == "Landed 0, To land 5, To set aside 0, To restack 1"
    expect listed(tab)[..4] == [
      "Cod 2 tubs",
      "A3 Land cod Mar 1 · tub 5",
      "A1 Restack ling on A3 Mar 1 · tub 2",
      "A1 Land cod Mar 1 · tub 1",
    ]

    tab.click("It's ashore")
    expect advice(tab) == "A1 | Restack ling from Mar 1 on A3 | There's cod under it."
    expect tab.texts(css(".highlighted .name")) == ["A1", "A3"]
    expect drawn(tab, "A3", ".incoming") == ["Ling 1"]
    tab.click(each("It's on A3", "Done: tub 2 from A1 to A3"))
    expect contents(mate) == "A1: cod; A2: haddock haddock; A3: ling"
    expect just_lifted(tab) == ["Moved tub 2 (ling) from A1 to A3"]

    tab.click("Undo: Moved tub 2 (ling) from A1 to A3")
    expect tab.is_visible("Bury 1 tub of cod?")
    tab.click("Put it there anyway")
    expect contents(mate) == "A1: cod ling; A2: haddock haddock"
    expect just_lifted(tab) == ["Landed tub 5 (cod) from A3"]
  })
}

test "a tub is only set aside or restacked as the next lift, though others are within reach" {
  play(() => {
    _ = mate_in_port([[:cod, :ling], [:cod, :tusk], [:cod], [:cod]])
    tab = deckhand("jon").open_tab("/landing")
    for landing in [("6 from A4", 2), ("5 from A3", 1)] {
      expect tab.count(css(".turn button")) == landing.1
      tab.click("Done: tub {landing.0}")
    }

    expect tab.count(css(".turn button")) == 1 and tab.is_visible("Done: tub 2 from A1 to A3")
  })
}

test "a restack from a screen that's out of date buries nothing" {
  play(() => {
    mate = mate_with_spare_stack()
    move_tub(mate, 5, :ashore)
    tab = deckhand("jon").open_tab("/landing")
    tab.set_network(:late_request(2s))
    tab.click(each("It's on A3", "Done: tub 2 from A1 to A3"))
    move_tub(mate, 4, :stack(place("A3")))

    refusal = "A3 now has haddock in it, which is landed sooner, so nothing was saved."
    expect becomes_true(10s, () => tab.has_text(css("body"), refusal))
    expect contents(mate) == "A1: cod ling; A2: haddock; A3: haddock"
    expect becomes_true(
      15s,
      () => advice(tab) == "A1 | Set aside ling from Mar 1 | There's cod under it.",
    )
  })
}

test "a tub that's been carried to one stack isn't ticked off as on another" {
  play(() => {
    mate = mate_in_port([[:cod, :ling], [], [], [:haddock]])
    tab = deckhand("jon").open_tab("/landing")
    expect tab.is_visible("It's on A2")
    move_tub(mate, 3, :stack(place("A2")))
    wait(5s)

    // The first press is stopped, since the lift is no longer the one that Jón read.
    button = each("It's on A3", "Done: tub 2 from A1 to A3")
    tab.click(button)
    expect contents(mate) == "A1: cod ling; A2: haddock"
    tab.click(button)
    expect contents(mate) == "A1: cod; A2: haddock; A3: ling"
  })
}
