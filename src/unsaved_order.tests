// Scenes in which the mate has rearranged the order, and hasn't saved it.
import test_tabs { BrowserTab, css }
import server/scenarios { TestClient, wait }
import ./boat { mate_with_hold }
import ./hold
import ./main { play }

with scenarios, test_tabs

const question = "Leave without saving the order?"

fn on_a_phone(mate: TestClient) -> BrowserTab {
  tab = mate.open_tab("/order")
  tab.resize(390, 667)
  tab
}

fn row(species: Str) -> Text { css(".turns li:has(.species-{species})") }

fn shown_order(tab: BrowserTab) -> List<Text> { tab.texts(css(".turn .species-name")) }

fn saved_order(mate: TestClient) -> List<Text> {
  mate.send(Server.hold.chart()).order.map(species => Text(species.label))
}

// It's all in the window, and clear of the links, which a phone has along the bottom.
fn is_in_sight(tab: BrowserTab, target: Str, window_height: Int = 667) -> Bool {
  box = tab.bounding_box(target)
  box.y >= 0.0
    and box.y + box.height <= F64(window_height)
    and not box.overlaps(tab.bounding_box(css("nav")))
}

test "on a phone, a dragged order says that it isn't saved, with its button in sight" {
  play(() => {
    tab = on_a_phone(mate_with_hold(1, 2, 3))
    tab.drag(row("ling"), row("cod"))
    expect shown_order(tab)[0] == "Ling"
    expect is_in_sight(tab, "Save order") and is_in_sight(tab, css("b", text: "Not saved yet"))
  })
}

test "going to another screen asks first, and staying keeps the dragged order" {
  play(() => {
    mate = mate_with_hold(1, 2, 3)
    tab = on_a_phone(mate)
    tab.drag(row("ling"), row("cod"))
    tab.click("Landing")
    expect tab.address() == "/order" and tab.is_visible(question)
    is_staying = each(true, false)
    if is_staying {
      tab.click("Stay")
      expect shown_order(tab)[0] == "Ling"
      for button in ["Save order", "Landing"] { tab.click(button) }
    } else {
      tab.click("Leave without saving")
    }

    expect tab.address() == "/landing"
    expect saved_order(mate)[0] == if is_staying { "Ling" } else { "Cod" }
  })
}

test "nothing is asked after Cancel, or after dragging the order back" {
  play(() => {
    tab = on_a_phone(mate_with_hold(1, 2, 3))
    tab.drag(row("ling"), row("cod"))
    wait(1s)
    if each(true, false) { tab.click("Cancel") } else { tab.drag(row("ling"), row("haddock")) }
    expect shown_order(tab)[..3] == ["Cod", "Haddock", "Ling"]
      and not tab.is_visible("Not saved yet")
    tab.click("Landing")
    expect tab.address() == "/landing"
  })
}
