import test_tabs { BrowserTab, css }
import server/scenarios
import ./boat {
  deckhand, drawn, mate_with_hold, move_tub, set_deck_limit, set_order, starting_with, stow_all,
}
import ./hold
import ./main { play }

fn first_three(tab: BrowserTab) -> Text { tab.texts(css(".turn .species-name"))[..3].join(" ") }

fn move_down(tab: BrowserTab, species: Str) {
  tab.press_in(css(".turns li:has(.species-{species.lower_ascii()}) button"), "space")
  tab.press("down")
  tab.press("space")
}

test "the mate rearranges the order, and a deckhand sees it once it's saved"
    with scenarios, test_tabs {
  play(() => {
    (bridge, deck) =
      (mate_with_hold(1, 2, 3).open_tab("/order"), deckhand("jon").open_tab("/order"))
    move_down(bridge, "Cod")
    expect first_three(bridge) == "Haddock Cod Ling" and first_three(deck) == "Cod Haddock Ling"
    bridge.click("Cancel")
    move_down(bridge, "Haddock")
    bridge.click("Save order")
    expect test_tabs.becomes_true(15s, () => first_three(deck) == "Cod Ling Haddock")
    expect deck.count(css("main button:enabled")) == 0 and not bridge.is_visible("Save order")
  })
}

test "the mate is told if the order changes while they rearrange it" with scenarios, test_tabs {
  play(() => {
    mate = mate_with_hold(1, 2, 3)
    tab = mate.open_tab("/order")
    move_down(tab, "Cod")
    set_order(mate, [:tusk])
    expect test_tabs.becomes_true(15s, () => tab.is_visible("Save mine instead"))
    expect tab.has_text(css(".alert"), "changed the order to Tusk, Cod, Haddock")

    // The first press is stopped, in case it was on its way before the warning came.
    tab.click("Save mine instead")
    expect mate.send(Server.hold.chart()).order == starting_with([:tusk])
    tab.click("Save mine instead")
    expect mate.send(Server.hold.chart()).order == starting_with([:haddock])
  })
}

test "the server refuses an order from a deckhand, a late one, and one that's incomplete"
    with scenarios {
  play(() => {
    (mate, usual) = (mate_with_hold(1, 2, 3), starting_with([]))
    ling_first = Server.order.set(Seen.of(usual), starting_with([:ling]))
    expect deckhand("jon").send(ling_first) fails e and e.kind is :forbidden
    ling_twice = ling_first.body.replace(`"ling","cod"`, `"ling","ling"`)
    expect mate.post(ling_first.path, ling_twice).contains("List each species once.")

    set_order(mate, [:tusk])
    expect mate.send(ling_first) fails e
      and e.message == "Someone else has just changed the landing order."
  })
}

test "the mate sees what an order would put in the way before saving it" with scenarios, test_tabs {
  play(() => {
    mate = mate_with_hold(1, 1, 4)
    stow_all(mate, "A1", [:haddock, :cod, :cod, :cod])
    move_tub(mate, 4, :deck)
    tab = mate.open_tab("/order")
    expect tab.texts(css(".count"))[..2] == ["3 tubs", "1 tub"]
    expect tab.is_visible("This order leaves 0 tubs in the way.")
    move_down(tab, "Cod")
    expect tab.is_visible("This order would leave 2 tubs in the way. The saved one leaves 0.")
    expect drawn(tab, "A1", ".in-the-way").size == 2
  })
}

test "the mate is told if an order would stop the list short, and can still save it"
    with scenarios, test_tabs {
  set_time_limit(2m)
  play(() => {
    mate = mate_with_hold(1, 2, 3)
    stow_all(mate, "A1", [:cod, :ling, :ling])
    stow_all(mate, "A2", [:haddock, :haddock, :cod])
    set_deck_limit(mate, 0)
    tab = mate.open_tab("/order")
    move_down(tab, "Cod")
    warning = "would stop short, since the haddock can't be reached. 6 tubs would stay aboard."
    expect first_three(tab) == "Haddock Cod Ling" and tab.has_text(css(".alert"), warning)

    for species in ["Cod", "Haddock"] { move_down(tab, species) }
    expect first_three(tab) == "Ling Haddock Cod" and tab.count(css(".alert")) == 0

    move_down(tab, "Ling")
    expect tab.has_text(css(".alert"), warning)
    tab.click("Save order")
    expect mate.send(Server.hold.chart()).order == starting_with([:haddock, :ling])
  })
}

test "a slow save doesn't lose what's been rearranged since" with scenarios, test_tabs {
  set_time_limit(2m)
  play(() => {
    mate = mate_with_hold(1, 2, 3)
    tab = mate.open_tab("/order")
    move_down(tab, "Cod")
    tab.set_network(:late_request(2s))
    tab.click("Save order")

    // Moving the haddock puts the order back as it was.
    (moved, wanted) = each(("Cod", "Haddock Ling Cod"), ("Haddock", "Cod Haddock Ling"))
    move_down(tab, moved)
    test_tabs.wait(10s)
    expect mate.send(Server.hold.chart()).order == starting_with([:haddock])
    expect first_three(tab) == wanted and tab.count(css(".alert")) == 0
    tab.click("Save order")
    expect mate.send(Server.hold.chart()).order[..3].map(it => it.label).join(" ") == wanted
  })
}
