// Scenes of keeping the boat level.
import test_tabs { BrowserTab, css }
import server/scenarios { becomes_true }
import ./boat { figures, mate_with_hold, move_tub, place, resize_hold, set_in_port, stow_all }
import ./hold_plan { Dimensions }
import ./main { play }

with scenarios, test_tabs

// The totals that follow the first three, and then any warning.
fn sides(tab: BrowserTab) -> Text {
  totals = figures(tab).split_text(", ").list()[3..].map(total => Text(total))
  (totals + tab.texts(css(".heavy .badge"))).join(", ")
}

fn comes_to_show(tab: BrowserTab, wanted: Str) -> Bool {
  becomes_true(15s, () => sides(tab) == wanted)
}

test "the totals count only the sides' stacks, and a side is heavy from 4 tubs more" {
  play(() => {
    mate = mate_with_hold(3, 2, 5)
    tab = mate.open_tab("/")
    expect sides(tab) == "Port 0, Starboard 0"
    stow_all(mate, "A2", [:cod])
    stow_all(mate, "B1", [:cod, :cod])
    stow_all(mate, "C1", [:cod, :cod, :cod])
    stow_all(mate, "C2", [:cod, :cod])
    expect comes_to_show(tab, "Port 1, Starboard 5, Heavy to starboard")
    move_tub(mate, 8, :deck)
    expect comes_to_show(tab, "Port 1, Starboard 4")
    set_in_port(mate, true)
    move_tub(mate, 1, :ashore)
    expect comes_to_show(tab, "Port 0, Starboard 4, Heavy to starboard")
  })
}

test "a hold has no sides until it has two rows, and a closed row is still a row" {
  play(() => {
    mate = mate_with_hold(1, 1, 5)
    stow_all(mate, "A1", [:cod, :cod, :cod, :cod])
    tab = mate.open_tab("/")
    expect sides(tab) == ""
    resize_hold(mate, Dimensions { rows: 2, bays: 1, height: 5 })
    mate.send(Server.hold_plan.set_height(place("B1"), 0))
    expect becomes_true(15s, () => tab.count(css(".column.closed")) == 1)
    expect sides(tab) == "Port 4, Starboard 0, Heavy to port"
  })
}

// Someone else's tub may bring the warning just as a finger comes down on a species.
test "the warning moves no button, and the totals fit a phone" {
  play(() => {
    mate = mate_with_hold(2, 2, 5)
    stow_all(mate, "B1", [:cod, :cod, :cod])
    tab = mate.open_tab("/")
    tab.resize(each(320, 390, 600, 1200), 800)
    before = tab.bounding_box("Cod")
    stow_all(mate, "B1", [:cod])
    expect becomes_true(15s, () => tab.is_visible("Heavy to starboard"))
    expect tab.bounding_box("Cod") == before and not tab.overflows_horizontally(css("main"))
  })
}
