// Scenes of keeping the boat level.
import test_tabs { BrowserTab, css }
import server/scenarios { becomes_true, wait }
import ../share/stacks { Dimensions }
import ./boat {
  advice, contents, deckhand, figures, listed, mate_with_hold, move_tub, place, resize_hold,
  set_in_port, stow_all,
}
import ./hold_plan
import ./main { play }

with scenarios, test_tabs

// The totals that follow the first three, and then any warning.
fn sides(tab: BrowserTab) -> Text {
  totals = figures(tab).split_text(", ").list()[3..].map(total => Text(total))
  (totals + tab.texts(css(".heavy .badge"))).join(", ")
}

fn comes_to_show(tab: BrowserTab, wanted: Str) -> Bool {
  becomes_true(15s, () => sides(tab) == wanted)
}

// The stack that's suggested for a new tub, which is also the one on the button.
fn suggested(tab: BrowserTab, species: Str) -> Text {
  tab.click(species)
  stack = tab.texts(css(".target"))[0]
  expect advice(tab).starts_with("{stack} | Suggested")
    and not tab.has_text(css("main"), "as suggested")
  stack
}

test "the totals count only the sides' stacks, and a side is heavy from 4 tubs more" {
  play(() => {
    mate = mate_with_hold(3, 2, 5)
    tab = mate.open_tab("/")
    expect sides(tab) == "Port 0, Starboard 0"
    stow_all(mate, "A2", [:cod])
    stow_all(mate, "B1", [:cod, :cod])
    stow_all(mate, "C1", [:cod, :cod, :cod])
    stow_all(mate, "C2", [:cod, :cod])
    expect comes_to_show(tab, "Port 1, Starboard 5, Heavy to starboard")
    move_tub(mate, 8, :deck)
    expect comes_to_show(tab, "Port 1, Starboard 4")
    set_in_port(mate, true)
    move_tub(mate, 1, :ashore)
    expect comes_to_show(tab, "Port 0, Starboard 4, Heavy to starboard")
  })
}

test "a hold has no sides until it has two rows, and a closed row is still a row" {
  play(() => {
    mate = mate_with_hold(1, 1, 5)
    stow_all(mate, "A1", [:cod, :cod, :cod, :cod])
    tab = mate.open_tab("/")
    expect sides(tab) == ""
    resize_hold(mate, Dimensions { rows: 2, bays: 1, height: 5 })
    mate.send(Server.hold_plan.set_height(place("B1"), 0))
    expect becomes_true(15s, () => tab.count(css(".column.closed")) == 1)
    expect sides(tab) == "Port 4, Starboard 0, Heavy to port"
  })
}

// Someone else's tub may bring the warning just as a finger comes down on a species.
test "the warning moves no button, and the totals fit a phone" {
  play(() => {
    mate = mate_with_hold(2, 2, 5)
    stow_all(mate, "B1", [:cod, :cod, :cod])
    tab = mate.open_tab("/")
    tab.resize(each(320, 390, 600, 1200), 800)
    before = tab.bounding_box("Cod")
    stow_all(mate, "B1", [:cod])
    expect becomes_true(15s, () => tab.is_visible("Heavy to starboard"))
    expect tab.bounding_box("Cod") == before and not tab.overflows_horizontally(css("main"))
  })
}

test "a crew that follows the suggestions keeps the boat level" {
  play(() => {
    tab = mate_with_hold(2, 2, 3).open_tab("/")
    var stacks = List<Text>(), heavy_after = List<Int>()
    for count in 1..=12 {
      stack = suggested(tab, "Cod")
      tab.click("Stow cod on {stack}")
      wait(1s)
      stacks.push(stack)
      if tab.is_visible("Heavy to port") { heavy_after.push(count) }
      expect not tab.is_visible("Heavy to starboard")
    }

    expect stacks.join(" ") == "A1 A1 A1 A2 B1 A2 B1 A2 B1 B2 B2 B2"
    expect heavy_after == [4, 6, 8] and sides(tab) == "Port 6, Starboard 6"
  })
}

test "the suggestion changes sides at 4 tubs apart, and not at 3" {
  play(() => {
    mate = mate_with_hold(2, 2, 5)
    stow_all(mate, "B1", [:cod, :cod, :cod])
    tab = mate.open_tab("/")
    expect sides(tab) == "Port 0, Starboard 3" and not tab.has_text(css("body"), "Heavy")
    expect suggested(tab, "Cod") == "B1"
    stow_all(mate, "B1", [:cod])
    expect comes_to_show(tab, "Port 0, Starboard 4, Heavy to starboard")
    expect suggested(tab, "Cod") == "A1"
  })
}

test "on the lighter side, the stack that's dug into soonest is suggested" {
  play(() => {
    mate = mate_with_hold(2, 3, 5)
    stow_all(mate, "A1", [:cod, :cod, :cod, :cod, :cod])
    stow_all(mate, "A2", [:cod])
    stow_all(mate, "B2", [:ling])
    stow_all(mate, "B3", [:haddock])
    tab = mate.open_tab("/")
    expect sides(tab) == "Port 6, Starboard 2, Heavy to port" and suggested(tab, "Cod") == "B3"
  })
}

test "the lighter side comes first, then the middle row, and then the heavier side" {
  play(() => {
    mate = mate_with_hold(3, 2, 5)
    stow_all(mate, "A1", [:cod, :cod, :cod, :cod])
    stow_all(mate, "B1", [:cod, :cod])
    tab = mate.open_tab("/")
    expect sides(tab) == "Port 4, Starboard 0, Heavy to port" and suggested(tab, "Cod") == "C1"

    for stack in ["C1", "C2"] { mate.send(Server.hold_plan.set_height(place(stack), 0)) }
    tab.reload()
    expect suggested(tab, "Cod") == "B1"

    mate.send(Server.hold_plan.set_height(place("B2"), 0))
    mate.send(Server.hold_plan.set_height(place("B1"), 2))
    tab.reload()
    expect sides(tab) == "Port 4, Starboard 0, Heavy to port" and suggested(tab, "Cod") == "A1"
  })
}

test "a row changes sides as the hold gains rows" {
  play(() => {
    mate = mate_with_hold(1, 1, 5)
    tab = mate.open_tab("/")
    expect figures(tab) == "In the hold 0, Room left 5, In the way 0"
    resize_hold(mate, Dimensions { rows: 2, bays: 1, height: 5 })
    stow_all(mate, "B1", [:cod, :cod, :cod, :cod])
    expect comes_to_show(tab, "Port 0, Starboard 4, Heavy to starboard")

    for (rows, totals, stack) in [
      (3, "Port 0, Starboard 0", "B1"),
      (4, "Port 4, Starboard 0, Heavy to port", "C1"),
      (5, "Port 4, Starboard 0, Heavy to port", "D1"),
    ] {
      resize_hold(mate, Dimensions { rows, bays: 1, height: 5 })
      expect becomes_true(15s, () => tab.count(css(".slice")) == rows)
      expect sides(tab) == totals and suggested(tab, "Cod") == stack
    }
  })
}

test "a move and the lift list take no notice of a heavy side" {
  play(() => {
    mate = mate_with_hold(2, 2, 4)
    stow_all(mate, "A1", [:cod, :ling])
    stow_all(mate, "A2", [:ling, :ling, :ling])
    tab = mate.open_tab("/")
    expect suggested(tab, "Ling") == "B1"
    expect listed(mate.open_tab("/landing"))[1] == "A1 Restack ling on A2 Mar 1 · tub 2"
    for button in ["Start again", "Stack A1", "Move tub 2"] { tab.click(button) }
    expect advice(tab) == "A2 | Suggested | On ling from the same day."

    for button in ["Leave it", "Set aside tub 2", "Close"] { tab.click(button) }
    expect sides(tab) == "Port 4, Starboard 0, Heavy to port"
    set_in_port(mate, true)
    move_tub(mate, 1, :ashore)
    expect comes_to_show(tab, "Port 3, Starboard 0") and suggested(tab, "Ling") == "A2"
  })
}

// A move's suggestion only looks at the other stacks, which in the scene above are 3 tubs apart.
test "a move is suggested on the heavy side, even if the other stacks alone make it heavy" {
  play(() => {
    mate = mate_with_hold(2, 2, 5)
    stow_all(mate, "A1", [:cod])
    stow_all(mate, "A2", [:cod, :cod, :cod, :cod])
    tab = mate.open_tab("/")
    for button in ["Stack A1", "Move tub 1"] { tab.click(button) }
    expect advice(tab) == "A2 | Suggested | On cod from the same day."
  })
}

test "the button keeps its stack when someone else makes that side heavy, and asks nothing" {
  play(() => {
    mate = mate_with_hold(2, 2, 5)
    stow_all(mate, "A1", [:cod, :cod, :cod])
    (jon, ari) = (deckhand("jon").open_tab("/"), deckhand("ari").open_tab("/"))
    expect suggested(jon, "Cod") == "A1"
    for button in ["Cod", "Stack A2", "Stow cod on A2"] { ari.click(button) }
    expect comes_to_show(jon, "Port 4, Starboard 0, Heavy to port")
    expect jon.is_visible("Use B1, as suggested")
    expect advice(jon) == "A1 | This will do | On cod from the same day."
    jon.click("Stow cod on A1")
    expect contents(mate) == "A1: cod cod cod cod; A2: cod"
    expect sides(jon) == "Port 5, Starboard 0, Heavy to port"
  })
}

test "nothing is buried to level the boat" {
  play(() => {
    mate = mate_with_hold(2, 1, 8)
    stow_all(mate, "A1", [:ling, :ling, :ling, :ling, :ling])
    stow_all(mate, "B1", [:cod])
    tab = mate.open_tab("/")
    expect sides(tab) == "Port 5, Starboard 1, Heavy to port"
    expect suggested(tab, "Ling") == "A1" and suggested(tab, "Cod") == "B1"
  })
}
