// Scenes of the Order screen.
import random
import test_tabs { BrowserTab, css, role }
import server/scenarios { TestClient, wait }
import ../share/species { Species }
import ./boat {
  FewSeeds, deckhand, drawn, mate_in_port, mate_with_hold, move_tub, set_deck_limit, set_order,
  starting_with, stow_all,
}
import ./hold
import ./main { play }

with scenarios, test_tabs

fn shown_order(tab: BrowserTab) -> List<Text> { tab.texts(css(".turn .species-name")) }

fn saved_order(mate: TestClient) -> List<Text> {
  mate.send(Server.hold.chart()).order.map(species => Text(species.label))
}

// By the keyboard.
fn move_down(tab: BrowserTab, species: Str) {
  tab.press_in(css(".turns li:has(.species-{species.lower_ascii()}) button"), "space")
  for key in ["down", "space"] { tab.press(key) }
}

test "the mate rearranges the order, and a deckhand sees it once it's saved" {
  play(() => {
    (bridge, deck) =
      (mate_with_hold(1, 2, 3).open_tab("/order"), deckhand("jon").open_tab("/order"))
    move_down(bridge, "Cod")
    expect shown_order(bridge)[..3] == ["Haddock", "Cod", "Ling"]
      and shown_order(deck)[..3] == ["Cod", "Haddock", "Ling"]
    bridge.click("Cancel")
    move_down(bridge, "Haddock")
    bridge.click("Save order")
    expect test_tabs.becomes_true(15s, () => shown_order(deck)[..3] == ["Cod", "Ling", "Haddock"])
    expect deck.count(css("main button:enabled")) == 0 and not bridge.is_visible("Save order")
  })
}

test "the mate is told if the order changes while they rearrange it" {
  play(() => {
    mate = mate_with_hold(1, 2, 3)
    tab = mate.open_tab("/order")
    move_down(tab, "Cod")
    set_order(mate, [:tusk])
    expect test_tabs.becomes_true(15s, () => tab.is_visible("Save mine instead"))
    expect tab.has_text(css(".alert"), "changed the order to Tusk, Cod, Haddock")

    // The first press is stopped, in case it was on its way before the warning came.
    tab.click("Save mine instead")
    expect mate.send(Server.hold.chart()).order == starting_with([:tusk])
    tab.click("Save mine instead")
    expect mate.send(Server.hold.chart()).order == starting_with([:haddock])
  })
}

test "the server refuses an order from a deckhand, a late one, and one that's incomplete" {
  play(() => {
    (mate, usual) = (mate_with_hold(1, 2, 3), starting_with([]))
    ling_first = Server.order.set(Seen.of(usual), starting_with([:ling]))
    expect deckhand("jon").send(ling_first) fails e and e.kind is :forbidden
    ling_twice = ling_first.body.replace(`"ling","cod"`, `"ling","ling"`)
    expect mate.post(ling_first.path, ling_twice).contains("List each species once.")

    set_order(mate, [:tusk])
    expect mate.send(ling_first) fails e
      and e.message == "Someone else has just changed the landing order."
  })
}

test "the mate sees what an order would put in the way before saving it" {
  play(() => {
    mate = mate_with_hold(1, 1, 4)
    stow_all(mate, "A1", [:haddock, :cod, :cod, :cod])
    move_tub(mate, 4, :deck)
    tab = mate.open_tab("/order")
    expect tab.texts(css(".count"))[..2] == ["3 tubs", "1 tub"]
    expect tab.is_visible("This order leaves 0 tubs in the way.")
    move_down(tab, "Cod")
    expect tab.is_visible("This order would leave 2 tubs in the way. The saved one leaves 0.")
    expect drawn(tab, "A1", ".in-the-way").size == 2
  })
}

test "the mate is told if an order would stop the list short, and can still save it" {
  set_time_limit(2m)
  play(() => {
    mate = mate_with_hold(1, 2, 3)
    stow_all(mate, "A1", [:cod, :ling, :ling])
    stow_all(mate, "A2", [:haddock, :haddock, :cod])
    set_deck_limit(mate, 0)
    tab = mate.open_tab("/order")
    move_down(tab, "Cod")
    warning = "would stop short, since the haddock can't be reached. 6 tubs would stay aboard."
    expect shown_order(tab)[..3] == ["Haddock", "Cod", "Ling"]
      and tab.has_text(css(".alert"), warning)

    for species in ["Cod", "Haddock"] { move_down(tab, species) }
    expect shown_order(tab)[..3] == ["Ling", "Haddock", "Cod"] and tab.count(css(".alert")) == 0

    move_down(tab, "Ling")
    expect tab.has_text(css(".alert"), warning)
    tab.click("Save order")
    expect mate.send(Server.hold.chart()).order == starting_with([:haddock, :ling])
  })
}

test "a slow save doesn't lose what's been rearranged since" {
  set_time_limit(2m)
  play(() => {
    mate = mate_with_hold(1, 2, 3)
    tab = mate.open_tab("/order")
    move_down(tab, "Cod")
    tab.set_network(:late_request(2s))
    tab.click("Save order")

    // Moving the haddock puts the order back as it was.
    (moved, wanted) = each(("Cod", "Haddock Ling Cod"), ("Haddock", "Cod Haddock Ling"))
    move_down(tab, moved)
    wait(10s)
    expect mate.send(Server.hold.chart()).order == starting_with([:haddock])
    expect shown_order(tab)[..3].join(" ") == wanted and tab.count(css(".alert")) == 0
    tab.click("Save order")
    expect saved_order(mate)[..3].join(" ") == wanted
  })
}

// ## While the order isn't saved

const question = "Leave without saving the order?"

fn on_a_phone(mate: TestClient) -> BrowserTab {
  tab = mate.open_tab("/order")
  tab.resize(390, 667)
  tab
}

fn row(species: Str) -> Text { css(".turns li:has(.species-{species})") }

// It's all in the window, and clear of the links, which a phone has along the bottom.
fn is_in_sight(tab: BrowserTab, target: Str, window_height: Int = 667) -> Bool {
  box = tab.bounding_box(target)
  box.y >= 0.0
    and box.y + box.height <= F64(window_height)
    and not box.overlaps(tab.bounding_box(css("nav")))
}

test "on a phone, a dragged order says that it isn't saved, with its button in sight" {
  play(() => {
    tab = on_a_phone(mate_with_hold(1, 2, 3))
    tab.drag(row("ling"), row("cod"))
    expect shown_order(tab)[0] == "Ling"
    expect is_in_sight(tab, "Save order") and is_in_sight(tab, css("b", text: "Not saved yet"))
  })
}

test "going to another screen asks first, and staying keeps the dragged order" {
  play(() => {
    mate = mate_with_hold(1, 2, 3)
    tab = on_a_phone(mate)
    tab.drag(row("ling"), row("cod"))
    tab.click("Landing")
    expect tab.address() == "/order" and tab.is_visible(question)
    is_staying = each(true, false)
    if is_staying {
      tab.click("Stay")
      expect shown_order(tab)[0] == "Ling"
      for button in ["Save order", "Landing"] { tab.click(button) }
    } else {
      tab.click("Leave without saving")
    }

    expect tab.address() == "/landing"
    expect saved_order(mate)[0] == if is_staying { "Ling" } else { "Cod" }
  })
}

test "nothing is asked after Cancel, or after dragging the order back" {
  play(() => {
    tab = on_a_phone(mate_with_hold(1, 2, 3))
    tab.drag(row("ling"), row("cod"))
    wait(1s)
    if each(true, false) { tab.click("Cancel") } else { tab.drag(row("ling"), row("haddock")) }
    expect shown_order(tab)[..3] == ["Cod", "Haddock", "Ling"]
      and not tab.is_visible("Not saved yet")
    tab.click("Landing")
    expect tab.address() == "/landing"
  })
}

test "nothing is asked once someone else has saved the very order that was dragged" {
  play(() => {
    mate = mate_with_hold(1, 2, 3)
    tab = on_a_phone(mate)
    tab.drag(row("ling"), row("cod"))
    set_order(mate, [:tusk])
    expect test_tabs.becomes_true(15s, () => tab.is_visible("Save mine instead"))
    set_order(mate, [:ling])
    expect test_tabs.becomes_true(15s, () => not tab.is_visible("Not saved yet"))
    tab.click("Landing")
    expect tab.address() == "/landing" and not tab.is_visible(question)
  })
}

test "someone who is asked during a slow save goes on once it's saved" {
  play(() => {
    mate = mate_with_hold(1, 2, 3)
    tab = on_a_phone(mate)
    tab.drag(row("ling"), row("cod"))
    tab.set_network(:late_request(1500ms))
    for button in ["Save order", "Landing"] { tab.click(button) }
    expect tab.is_visible(question)
    wait(3s)
    expect tab.address() == "/landing" and saved_order(mate)[0] == "Ling"
  })
}

test "the warning that an order stops the list short is in sight with its button" {
  play(() => {
    mate = mate_in_port([[:ling, :cod]])
    set_deck_limit(mate, 0)
    tab = on_a_phone(mate)
    tab.drag(row("ling"), row("cod"))
    expect is_in_sight(tab, css(".alert")) and is_in_sight(tab, "Save order")
  })
}

test "the notice that a save failed doesn't cover the button" {
  play(() => {
    tab = on_a_phone(mate_with_hold(1, 2, 3))
    tab.drag(row("ling"), row("cod"))
    tab.set_network(:offline)
    tab.click("Save order")
    wait(45s)
    notices = tab.bounding_boxes(role(:alert))
    expect tab.has_text(role(:alert), "The server can't be reached")
      and is_in_sight(tab, "Save order")
    expect not notices.any(notice => notice.overlaps(tab.bounding_box("Save order")))
  })
}

// With only the first three species moving, the two orders often come to agree again.
test "the screen warns and asks just while its order isn't the saved one" (seed: FewSeeds) {
  set_time_limit(5m)
  play(() => {
    var rng = random.new(seed)
    mate = mate_with_hold(3, 4, 8)
    tab = mate.open_tab("/catch")
    tab.click("Order")
    (width, height) = [(390, 667), (320, 480), (667, 390), (1280, 800)][rng.below(4)]
    tab.resize(width, height)
    for _ in 0..8 {
      match rng.below(7) {
        0 => set_order(mate, [[Species.cod, :haddock, :ling][rng.below(3)]])
        1 => if tab.is_visible("Cancel") { tab.click("Cancel") }
        2 => if tab.is_visible("Save order") { tab.click("Save order") }
        else => move_down(tab, shown_order(tab)[rng.below(2)])
      }

      wait(2s)
      tab.scroll_by(css("h1"), 0.0, F64(rng.below(3) * 500))
      shown = shown_order(tab)
      is_unsaved = shown != saved_order(mate)
      expect tab.is_visible("Not saved yet") == is_unsaved
      if is_unsaved {
        for target in [css("b", text: "Not saved yet"), css("main .primary")] {
          expect is_in_sight(tab, target, height)
        }
      }

      // One way in four is Back, and the rest are links.
      if rng.below(2) == 0 { continue }
      if ["Hold", "Landing", "Your account"].get(rng.below(4)) is some(link) {
        tab.click(link)
      } else {
        tab.back()
      }

      expect (tab.address() == "/order", tab.is_visible(question)) == (is_unsaved, is_unsaved)
      tab.click(if is_unsaved { "Stay" } else { "Order" })
      expect shown_order(tab) == shown
    }
  })
}
