// Scenes in which the mate has rearranged the order, and hasn't saved it.
import random
import test_tabs { BrowserTab, css, role }
import server/scenarios { TestClient, wait }
import ../share/species { Species }
import ./boat { FewSeeds, mate_in_port, mate_with_hold, set_deck_limit, set_order }
import ./hold
import ./main { play }

with scenarios, test_tabs

const question = "Leave without saving the order?"

fn on_a_phone(mate: TestClient) -> BrowserTab {
  tab = mate.open_tab("/order")
  tab.resize(390, 667)
  tab
}

fn row(species: Str) -> Text { css(".turns li:has(.species-{species})") }

fn shown_order(tab: BrowserTab) -> List<Text> { tab.texts(css(".turn .species-name")) }

fn saved_order(mate: TestClient) -> List<Text> {
  mate.send(Server.hold.chart()).order.map(species => Text(species.label))
}

// It's all in the window, and clear of the links, which a phone has along the bottom.
fn is_in_sight(tab: BrowserTab, target: Str, window_height: Int = 667) -> Bool {
  box = tab.bounding_box(target)
  box.y >= 0.0
    and box.y + box.height <= F64(window_height)
    and not box.overlaps(tab.bounding_box(css("nav")))
}

test "on a phone, a dragged order says that it isn't saved, with its button in sight" {
  play(() => {
    tab = on_a_phone(mate_with_hold(1, 2, 3))
    tab.drag(row("ling"), row("cod"))
    expect shown_order(tab)[0] == "Ling"
    expect is_in_sight(tab, "Save order") and is_in_sight(tab, css("b", text: "Not saved yet"))
  })
}

test "going to another screen asks first, and staying keeps the dragged order" {
  play(() => {
    mate = mate_with_hold(1, 2, 3)
    tab = on_a_phone(mate)
    tab.drag(row("ling"), row("cod"))
    tab.click("Landing")
    expect tab.address() == "/order" and tab.is_visible(question)
    is_staying = each(true, false)
    if is_staying {
      tab.click("Stay")
      expect shown_order(tab)[0] == "Ling"
      for button in ["Save order", "Landing"] { tab.click(button) }
    } else {
      tab.click("Leave without saving")
    }

    expect tab.address() == "/landing"
    expect saved_order(mate)[0] == if is_staying { "Ling" } else { "Cod" }
  })
}

test "nothing is asked after Cancel, or after dragging the order back" {
  play(() => {
    tab = on_a_phone(mate_with_hold(1, 2, 3))
    tab.drag(row("ling"), row("cod"))
    wait(1s)
    if each(true, false) { tab.click("Cancel") } else { tab.drag(row("ling"), row("haddock")) }
    expect shown_order(tab)[..3] == ["Cod", "Haddock", "Ling"]
      and not tab.is_visible("Not saved yet")
    tab.click("Landing")
    expect tab.address() == "/landing"
  })
}

test "someone who is asked during a slow save goes on once it's saved" {
  play(() => {
    mate = mate_with_hold(1, 2, 3)
    tab = on_a_phone(mate)
    tab.drag(row("ling"), row("cod"))
    tab.set_network(:late_request(1500ms))
    for button in ["Save order", "Landing"] { tab.click(button) }
    expect tab.is_visible(question)
    wait(3s)
    expect tab.address() == "/landing" and saved_order(mate)[0] == "Ling"
  })
}

test "the warning that an order stops the list short is in sight with its button" {
  play(() => {
    mate = mate_in_port([[:ling, :cod]])
    set_deck_limit(mate, 0)
    tab = on_a_phone(mate)
    tab.drag(row("ling"), row("cod"))
    expect is_in_sight(tab, css(".alert")) and is_in_sight(tab, "Save order")
  })
}

test "the notice that a save failed doesn't cover the button" {
  play(() => {
    tab = on_a_phone(mate_with_hold(1, 2, 3))
    tab.drag(row("ling"), row("cod"))
    tab.set_network(:offline)
    tab.click("Save order")
    wait(45s)
    notices = tab.bounding_boxes(role(:alert))
    expect tab.has_text(role(:alert), "The server can't be reached")
      and is_in_sight(tab, "Save order")
    expect not notices.any(notice => notice.overlaps(tab.bounding_box("Save order")))
  })
}

// With only the first three species moving, the two orders often come to agree again.
test "the screen warns and asks just while its order isn't the saved one" (seed: FewSeeds) {
  set_time_limit(5m)
  play(() => {
    var rng = random.new(seed)
    mate = mate_with_hold(3, 4, 8)
    tab = mate.open_tab("/catch")
    tab.click("Order")
    (width, height) = [(390, 667), (320, 480), (667, 390), (1280, 800)][rng.below(4)]
    tab.resize(width, height)
    for _ in 0..8 {
      match rng.below(7) {
        0 => set_order(mate, [[Species.cod, :haddock, :ling][rng.below(3)]])
        1 => if tab.is_visible("Cancel") { tab.click("Cancel") }
        2 => if tab.is_visible("Save order") { tab.click("Save order") }
        else => {
          tab.press_in(css(".turns li:nth-child({1 + rng.below(2)}) button"), "space")
          for key in ["down", "space"] { tab.press(key) }
        }
      }

      wait(2s)
      tab.scroll_by(css("h1"), 0.0, F64(rng.below(3) * 500))
      shown = shown_order(tab)
      is_unsaved = shown != saved_order(mate)
      expect tab.is_visible("Not saved yet") == is_unsaved
      if is_unsaved {
        for target in [css("b", text: "Not saved yet"), css("main .primary")] {
          expect is_in_sight(tab, target, height)
        }
      }

      // One way in four is Back, and the rest are links.
      if rng.below(2) == 0 { continue }
      if ["Hold", "Landing", "Your account"].get(rng.below(4)) is some(link) {
        tab.click(link)
      } else {
        tab.back()
      }

      expect (tab.address() == "/order", tab.is_visible(question)) == (is_unsaved, is_unsaved)
      tab.click(if is_unsaved { "Stay" } else { "Order" })
      expect shown_order(tab) == shown
    }
  })
}
