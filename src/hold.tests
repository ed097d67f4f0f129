import test_tabs { becomes_true, css, open_tab }
import server/scenarios { anonymous }
import ./account { sign_in_by_form }
import ./boat { deckhand, drawn, figures, mate_with_hold, place, set_order, stow_all }
import ./hold_plan
import ./main { play }

test "a visitor can't see the hold" with scenarios {
  play(() => {
    expect anonymous().send(Server.hold.chart()) fails e and e.kind is :signed_out
  })
}

test "a new boat has no stacks, and a sign-out clears every tab" with scenarios, test_tabs {
  play(() => {
    (_, tab) = (deckhand("jon"), open_tab("/"))
    sign_in_by_form(tab, "jon", "a-password")
    expect tab.is_visible("The hold hasn't been laid out yet")
    other = open_tab("/account")
    other.click("Sign out")
    expect tab.is_visible("Sign in") and not tab.is_visible("The hold hasn't been laid out yet")
  })
}

test "the chart draws each stack from the floor up, and marks what's in the way"
    with scenarios, test_tabs {
  play(() => {
    mate = mate_with_hold(2, 2, 4)
    mate.send(Server.hold_plan.set_height(place("A1"), 2))
    scenarios.wait(24h)
    stow_all(mate, "B1", [:cod, :ling, :haddock])
    stow_all(mate, "A2", [:tusk, :cod], day: 2)
    tab = deckhand("jon").open_tab("/")
    expect tab.texts(css(".topside p")) == ["Row A · port side", "Row B · starboard side"]
    expect tab.texts(css("[aria-label='Row B'] .name")) == ["B1", "B2"]
    expect drawn(tab, "B1") == ["Had 1", "Ling 1", "Cod 1"]
    expect drawn(tab, "A2") == ["Cod 2", "Tusk 2"]
    expect ["A1", "A2", "B1", "B2"].map(stack => drawn(tab, stack, ".free").size) == [2, 2, 1, 4]
    expect drawn(tab, "B1", ".in-the-way") == ["Had 1", "Ling 1"]
    expect figures(tab) == "In the hold 5, Room left 9, In the way 2, Port 2, Starboard 3"

    set_order(mate, [:haddock])
    expect becomes_true(15s, () => drawn(tab, "B1", ".in-the-way") == ["Ling 1"])
    expect figures(tab) == "In the hold 5, Room left 9, In the way 1, Port 2, Starboard 3"
  })
}
