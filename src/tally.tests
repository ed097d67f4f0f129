import calls { Edit, Seen }
import test_tabs { BrowserTab, css }
import server/scenarios { wait }
import ../share/sketch { lot }
import ./boat {
  aboard, deckhand, mate_with_hold, move_tub, place, set_in_port, set_order, stow_all, voyage,
}
import ./hold_plan
import ./main { play }
import ./trips
import ./tubs

with scenarios, test_tabs

fn cells(tab: BrowserTab) -> Text { tab.texts(css(".tally th, .tally td")).join("|") }

test "the catch is counted by species and day, whether it's stowed, on deck or landed" {
  play(() => {
    mate = mate_with_hold(1, 2, 4)
    wait(24h)
    stow_all(mate, "A1", [:ling, :cod, :cod], day: 2)
    stow_all(mate, "A2", [:cod, :tusk])
    mate.send(Server.tubs.take_back(Seen.of(aboard(mate, 5))))
    set_in_port(mate, true)
    move_tub(mate, 3, :ashore)
    move_tub(mate, 2, :deck)

    tab = deckhand("jon").open_tab("/catch")
    expect tab.is_visible("4 tubs, 1 landed")
    expect cells(tab) == "Species|Mar 1|Mar 2|Total|Landed|Cod|1|2|3|1|Ling|–|1|1|0"
    expect tab.texts(css(".log td"))[..3]
      == ["Set aside tub 2 (cod) from A1", "sigrun", "Mar 2, 2027, 09:00"]
    expect tab.is_visible("Took back tub 5 (tusk) from A2")
  })
}

test "each trip keeps its own catch and log" {
  play(() => {
    mate = mate_with_hold(1, 3, 4)
    mate.send(Server.hold_plan.set_height(place("A3"), 0))
    set_order(mate, [:tusk])
    stow_all(mate, "A1", [:ling])
    _ = mate.send(Server.tubs.correct(1, Edit.of(lot(:ling), lot(:tusk))))
    move_tub(mate, 1, :stack(place("A2")))
    for is_in_port in [true, false, true] { set_in_port(mate, is_in_port) }
    move_tub(mate, 1, :ashore)
    mate.send(Server.trips.start_next(voyage(mate)))
    tab = mate.open_tab("/catch")
    expect tab.is_visible("Catch of trip 2") and tab.is_visible("No tubs were recorded.")

    stow_all(mate, "A1", [:cod])
    tab.click("Previous trip")
    expect cells(tab) == "Species|Mar 1|Total|Landed|Tusk|1|1|1"
    expect tab.texts(css(".log td.wrap")) == [
      "Ended the trip",
      "Landed tub 1 (tusk) from A2",
      "Came into port",
      "Went back to sea",
      "Came into port",
      "Moved tub 1 (tusk) from A1 to A2",
      "Corrected tub 1 to tusk from Mar 1 (was ling from Mar 1)",
      "Stowed tub 1 (ling) on A1",
      "Set the landing order: tusk, cod, haddock, ling, wolffish, redfish, saithe, halibut, other",
      "Closed A3",
      "Laid out the hold as 1 × 3 stacks, 4 high",
    ]

    tab.click("Next trip")
    expect cells(tab) == "Species|Mar 1|Total|Landed|Cod|1|1|0"
    tab.visit("/catch?trip=3")
    expect tab.is_visible("There's no trip 3.")
  })
}
