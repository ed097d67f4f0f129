import test_tabs
import server/scenarios { TestClient }
import ./boat { deckhand, mate_with_hold, place, resize_hold }
import ./hold
import ./main { play }
import ./people { invited }

fn heights(crew: TestClient) -> Text {
  crew.send(Server.hold.chart()).stacks.map(it => "{it.place.name()}:{it.height}").join(" ")
}

test "the mate lays out the hold, and closes a place" with scenarios, test_tabs {
  play(() => {
    (mate, _) = invited("sigrun", :mate)
    tab = mate.open_tab("/")
    tab.click("Lay out the hold")
    tab.type("Rows", "7")
    tab.type("Bays", "3")
    tab.type("Tubs high", "5")
    tab.click("Save layout")
    expect tab.is_visible("Choose from 1 to 6 rows.")
    tab.type("Rows", "2")
    tab.click("Save layout")
    expect tab.is_visible("Room for 30 tubs")
    tab.type("Height of B1", "Closed")
    expect tab.is_visible("Room for 25 tubs")
    expect heights(mate) == "A1:5 A2:5 A3:5 B1:0 B2:5 B3:5"
  })
}

test "a stack keeps a height of its own when the hold is resized" with scenarios {
  play(() => {
    mate = mate_with_hold(2, 2, 4)
    mate.send(Server.hold_plan.set_height(place("A1"), 2))
    resize_hold(mate, Dimensions { rows: 1, bays: 3, height: 5 })
    expect heights(mate) == "A1:2 A2:5 A3:5"

    // The hull is no higher there just because the usual height matched it for a while.
    for height in [2, 4] { resize_hold(mate, Dimensions { rows: 1, bays: 3, height }) }
    expect heights(mate) == "A1:2 A2:4 A3:4"

    mate.send(Server.hold_plan.set_height(place("A1"), 4))
    resize_hold(mate, Dimensions { rows: 1, bays: 2, height: 3 })
    expect heights(mate) == "A1:3 A2:3"
  })
}

test "a layout from a screen that's out of date isn't saved" with scenarios {
  play(() => {
    mate = mate_with_hold(1, 2, 4)
    seen = mate.send(Server.hold_plan.plan()).dimensions
    resize_hold(mate, Dimensions { ..seen, bays: 3 })
    late = Server.hold_plan.resize(Edit.of(seen, Dimensions { ..seen, height: 5 }))
    expect mate.send(late) fails e and e.code == "changed_elsewhere"
    expect mate.send(Server.hold_plan.set_height(place("B1"), 2)) fails e
      and e.message == "The hold no longer has a stack B1."
  })
}

test "a deckhand can't lay out the hold" with scenarios, test_tabs {
  play(() => {
    jon = deckhand("jon")
    tab = jon.open_tab("/")
    expect not tab.is_visible("Lay out the hold") and not tab.is_visible("Layout")
    tab.visit("/layout")
    expect tab.is_visible("Only the mate or the skipper can do that.")

    usual = Dimensions { rows: 3, bays: 8, height: 4 }
    expect jon.send(Server.hold_plan.resize(Edit.of(usual, usual))) fails e and e.kind is :forbidden
    _ = mate_with_hold(1, 1, 4)
    expect jon.send(Server.hold_plan.set_height(place("A1"), 8)) fails e and e.kind is :forbidden
  })
}

test "a closed place is still closed after the hold has shrunk past it and grown back"
    with scenarios {
  play(() => {
    mate = mate_with_hold(1, 2, 4)
    mate.send(Server.hold_plan.set_height(place("A2"), 0))
    for bays in [1, 2] { resize_hold(mate, Dimensions { rows: 1, bays, height: 4 }) }
    expect heights(mate) == "A1:4 A2:0"
  })
}
