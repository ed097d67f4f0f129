// Scenes of deckhands stowing tubs through the page.
import test_tabs { css }
import server/scenarios { becomes_true, wait }
import ../share/species { Species }
import ./boat { advice, contents, deckhand, drawn, mate_with_hold, set_order, stow_all }
import ./main { play }

with scenarios, test_tabs

test "a deckhand follows the suggestions, which follow the mate's order" {
  play(() => {
    mate = mate_with_hold(1, 3, 3)
    set_order(mate, [:ling])
    tab = deckhand("jon").open_tab("/")
    tab.click("Cod")
    expect advice(tab) == "A1 | Suggested | Starts a new stack."
    expect drawn(tab, "A1", ".incoming") == ["Cod 1"]
    tab.click("Stow cod on A1")
    expect tab.is_visible("Tub 1 is on A1.") and advice(tab) == ""

    tab.click("Cod")
    expect advice(tab) == "A1 | Suggested | On cod from the same day."
    tab.click("Ling")
    tab.type("Caught", "Yesterday, Feb 28")
    tab.click("Stow ling on A1")
    tab.click("Cod")
    tab.click("Stow cod on A2")
    expect drawn(tab, "A1") == ["Ling 28", "Cod 1"] and drawn(tab, "A2") == ["Cod 28"]
  })
}

test "a deckhand picks another stack, and is asked before burying anything" {
  play(() => {
    mate = mate_with_hold(1, 3, 4)
    stow_all(mate, "A1", [:tusk, :haddock, :cod])
    tab = deckhand("jon").open_tab("/")
    tab.click("Ling")
    expect tab.texts(css(".others option"))[1..] == ["A1 (buries 2 tubs)", "A2", "A3"]
    tab.type("Another stack", "A3")
    expect advice(tab) == "A3 | This will do | Starts a new stack."
    tab.click("Stack A1")
    expect tab.value("Another stack") == ""
    expect advice(tab)
      == "A1 | Not a good place | Buries 2 tubs of cod and haddock, to be landed sooner."
    tab.click("Stow ling on A1")
    expect tab.is_visible("This tub will have to be lifted off again in port.")
    tab.click("Cancel")
    expect contents(mate) == "A1: tusk haddock cod"
    tab.click("Stow ling on A1")
    tab.click("Put it there anyway")
    expect contents(mate) == "A1: tusk haddock cod ling"
  })
}

test "a deckhand is told when burying can't be avoided, and when the hold is full" {
  play(() => {
    mate = mate_with_hold(1, 1, 2)
    stow_all(mate, "A1", [:cod])
    tab = deckhand("jon").open_tab("/")
    tab.click("Ling")
    expect advice(tab) == "A1 | The best that's left | Buries 1 tub of cod, to be landed sooner."
    stow_all(mate, "A1", [:cod])
    expect becomes_true(15s, () => tab.is_visible("No stack has room for this tub."))
    expect tab.is_disabled("Stow ling on A1")
  })
}

test "the stack on the button stays put when someone else changes the suggestion" {
  play(() => {
    mate = mate_with_hold(1, 2, 3)
    tab = deckhand("jon").open_tab("/")
    tab.click("Ling")
    stow_all(mate, "A1", [:cod])
    expect becomes_true(15s, () => advice(tab).starts_with("A1 | Not a good place"))
    tab.click("Use A2, as suggested")
    tab.click("Stow ling on A2")
    expect contents(mate) == "A1: cod; A2: ling"
  })
}

test "a suggestion that goes stale on its way to the server buries nothing" {
  play(() => {
    mate = mate_with_hold(1, 2, 3)
    (jon, ari) = (deckhand("jon").open_tab("/"), deckhand("ari").open_tab("/"))
    jon.click("Ling")
    ari.click("Cod")
    jon.set_network(:late_request(2s))
    jon.click("Stow ling on A1")
    ari.click("Stow cod on A1")
    refusal = "A1 now has cod in it, which is landed sooner, so nothing was saved."
    expect becomes_true(10s, () => jon.has_text(css("body"), refusal))
    expect contents(mate) == "A1: cod"
  })
}

test "a tub whose stack fills while it's on its way is stowed on another, with no new species" {
  play(() => {
    mate = mate_with_hold(1, 2, 1)
    tab = deckhand("jon").open_tab("/")
    tab.click("Cod")
    tab.set_network(:late_request(1500ms))
    tab.click("Stow cod on A1")
    stow_all(mate, "A1", [:ling])
    expect becomes_true(10s, () => tab.has_text(css("body"), "A1 has no room left"))
    for button in ["Use A2, as suggested", "Stow cod on A2"] { tab.click(button) }
    expect tab.is_visible("Tub 2 is on A2.") and contents(mate) == "A1: ling; A2: cod"
  })
}

test "a tub is stowed once, whatever the network does" {
  play(() => {
    mate = mate_with_hold(1, 2, 3)
    tab = mate.open_tab("/")
    tab.click("Cod")
    tab.set_network(each(:lost_request(1), :lost_reply(1), :repeat(5s)))
    tab.click("Stow cod on A1")
    wait(45s)
    expect contents(mate) == "A1: cod" and advice(tab) == ""
  })
}

test "the panel offers each catch day that's allowed, and no stack that's full" {
  play(() => {
    mate = mate_with_hold(1, 2, 2)
    stow_all(mate, "A1", [:cod, :cod])
    stow_all(mate, "A2", [:cod])
    tab = mate.open_tab("/")
    days = tab.texts(css(".catch-day option"))
    expect days.size == 31
    tab.type("Caught", days[30])
    tab.click("Cod")
    expect tab.texts(css(".others option")) == ["Another stack…", "A2"]
    expect advice(tab) == "A2 | Suggested | On cod. Buries nothing that's landed sooner."
    tab.click("Stow cod on A2")
    expect drawn(tab, "A2") == ["Cod 30", "Cod 1"]
  })
}

test "a slow save doesn't clear what's been picked for the next tub" {
  play(() => {
    mate = mate_with_hold(1, 2, 3)
    tab = mate.open_tab("/")
    tab.click("Ling")
    tab.set_network(each(:late_request(2s), :late_reply(2s), :lost_reply(1)))
    tab.click("Stow ling on A1")
    wait(600ms)
    next = Species.all[each(0..Species.all.size)]
    tab.click(next.label)

    // The stack depends on whether the chart has the first tub yet.
    button = tab.texts(css(".big"))[0]
    expect button == "Stow {next.noun()} on A1" or button == "Stow {next.noun()} on A2"
    wait(10s)
    expect contents(mate) == "A1: ling" and tab.is_visible(button)
  })
}

test "a yes to burying haddock doesn't bury the cod that was stowed while it was asked" {
  play(() => {
    mate = mate_with_hold(1, 2, 4)
    stow_all(mate, "A1", [:haddock])
    tab = deckhand("jon").open_tab("/")
    for button in ["Ling", "Stack A1", "Stow ling on A1"] { tab.click(button) }
    stow_all(mate, "A1", [:cod, :cod])
    wait(5s)
    expect tab.is_visible("Bury 1 tub of haddock?")
    tab.click("Put it there anyway")
    expect contents(mate) == "A1: haddock cod cod"
    expect tab.has_text(css("body"), "A1 now has cod in it, which is landed sooner")

    tab.click("Stow ling on A1")
    expect tab.is_visible("Bury 3 tubs of cod and haddock?")
    tab.click("Put it there anyway")
    expect contents(mate) == "A1: haddock cod cod ling"
  })
}

test "a second tub of cod doesn't look stowed when the first one's slow reply comes" {
  play(() => {
    mate = mate_with_hold(1, 2, 3)
    tab = mate.open_tab("/")
    tab.click("Cod")
    tab.set_network(:late_reply(2s))

    // The button takes no second press while it waits.
    for button in ["Stow cod on A1", "Cod", "Stow cod on A1"] {
      tab.click(button)
      wait(600ms)
    }

    wait(10s)
    expect contents(mate) == "A1: cod" and tab.is_visible("Stow cod on A1")
    tab.click("Stow cod on A1")
    expect contents(mate) == "A1: cod cod" and advice(tab) == ""
  })
}
