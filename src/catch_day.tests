// How late a catch day can be corrected to.
import calls { Edit }
import test_tabs
import server/scenarios { TestClient, kill, start, wait }
import ../share/sketch { lot }
import ../share/stacks { Lot }
import ./boat { aboard, mate_with_hold, move_tub, place, stow_all }
import ./logbook
import ./main { play }
import ./tubs

with scenarios

const too_late = "Tub 1 was recorded on 3 March, so its catch day can't be later than that."

// Tub 1 is cod of 1 March on A1, and was recorded at 23:50 on 3 March. It's now 5 March.
fn mate_with_older_cod() -> TestClient {
  mate = mate_with_hold(1, 2, 4)
  wait(62h + 50m)
  stow_all(mate, "A1", [:cod])
  wait(33h)
  mate
}

fn correct_to(crew: TestClient, wanted: Lot) {
  _ = crew.send(Server.tubs.correct(1, Edit.of(aboard(crew, 1).tub.lot, wanted)))
}

test "a catch day can be corrected up to the day of recording, wherever the tub has been since" {
  play(() => {
    mate = mate_with_older_cod()
    expect correct_to(mate, lot(:cod, day: 4)) fails e and e.message == too_late
    correct_to(mate, lot(:cod, day: 3))
    move_tub(mate, 1, each(:stack(place("A2")), :deck))
    kill()
    start([])
    expect correct_to(mate, lot(:cod, day: each(4, 6))) fails e and e.message == too_late
    expect aboard(mate, 1).tub.lot == lot(:cod, day: 3)
  })
}

test "a correction with too late a day is refused whole, and isn't logged" with test_tabs {
  play(() => {
    mate = mate_with_older_cod()
    correct_to(mate, lot(:cod, day: 3))
    move_tub(mate, 1, :stack(place("A2")))
    log = mate.send(Server.logbook.of_trip(none))

    tab = mate.open_tab("/")
    for button in ["Stack A2", "Correct tub 1"] { tab.click(button) }
    tab.type("Species in the tub", "Haddock")
    tab.type("Catch day", "2027-03-05")
    tab.click("Save")
    expect tab.is_visible(too_late) and aboard(mate, 1).tub.lot == lot(:cod, day: 3)
    expect mate.send(Server.logbook.of_trip(none)) == log

    tab.type("Catch day", "2027-03-03")
    tab.click("Save")
    expect aboard(mate, 1).tub.lot == lot(:haddock, day: 3)
  })
}

test "a catch day that has grown over 30 days old doesn't stop a correction that leaves it alone" {
  play(() => {
    mate = mate_with_hold(1, 2, 4)
    oldest = lot(:cod).caught.plus_days(-30) else never
    _ = mate.send(Server.tubs.stow(place("A1"), Lot { species: :cod, caught: oldest }, []))
    wait(48h)
    correct_to(mate, Lot { species: :ling, caught: oldest })
    expect correct_to(mate, Lot { species: :ling, caught: oldest.plus_days(1) else never }) fails e
      and e.message == "That catch day is over 30 days ago. Check the date."
  })
}
