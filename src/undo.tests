import calls { Edit }
import test_tabs { css }
import server/scenarios { TestClient }
import ../share/sketch { lot }
import ../share/stacks { Dimensions }
import ./boat {
  contents, just_lifted, mate_in_port, move_tub, place, resize_hold, set_in_port, set_order,
  stow_all,
}
import ./hold_plan
import ./main { play }
import ./tubs

with scenarios

test "lifts are undone one by one, until the hold is as it was" with test_tabs {
  play(() => {
    mate = mate_in_port([[:cod, :ling], [:cod]])
    move_tub(mate, 2, :deck)
    for number in [1, 3, 2] { move_tub(mate, number, :ashore) }

    tab = mate.open_tab("/landing")
    landings = just_lifted(tab)
    expect landings == [
      "Landed tub 2 (ling) from the deck",
      "Landed tub 3 (cod) from A2",
      "Landed tub 1 (cod) from A1",
    ]

    for landing in landings { tab.click("Undo: {landing}") }
    tab.click("Undo: Set aside tub 2 (ling) from A1")
    tab.click("Put it there anyway")
    expect contents(mate) == "A1: cod ling; A2: cod" and not tab.is_visible("Just lifted")
  })
}

test "an older lift is undone without the newer one" with test_tabs {
  play(() => {
    mate = mate_in_port([[:cod], [:cod]])
    for number in [1, 2] { move_tub(mate, number, :ashore) }
    mate.open_tab("/landing").click("Undo: Landed tub 1 (cod) from A1")
    expect contents(mate) == "A1: cod"
  })
}

type Meanwhile = undone | next_lifted | stack_refilled | sailed

test "an undo is neither offered nor accepted once things have moved on" {
  play(() => {
    mate = mate_in_port([[:cod, :cod]])
    move_tub(mate, 2, :ashore)
    id = copy mate.send(Server.undo.offered())[0].entry.id
    match each(Meanwhile.undone, :next_lifted, :stack_refilled, :sailed) {
      :undone => mate.send(Server.undo.lift(id, []))
      :next_lifted => move_tub(mate, 1, :ashore)
      :stack_refilled => stow_all(mate, "A1", [:cod])
      :sailed => set_in_port(mate, false)
    }

    expect not mate.send(Server.undo.offered()).any(offer => offer.entry.id == id)
    expect mate.send(Server.undo.lift(id, [])) fails e and e.message.contains("can't be undone")
  })
}

test "an undo isn't offered while its stack has no room, or has gone" {
  play(() => {
    mate = mate_in_port([[], [:cod]])
    move_tub(mate, 1, :ashore)
    id = copy mate.send(Server.undo.offered())[0].entry.id
    if each(true, false) {
      mate.send(Server.hold_plan.set_height(place("A2"), 0))
    } else {
      resize_hold(mate, Dimensions { rows: 1, bays: 1, height: 3 })
    }

    expect mate.send(Server.undo.offered()).is_empty()
    expect mate.send(Server.undo.lift(id, [])) fails e and e.message.contains("can't be undone")
  })
}

test "a tub that's corrected on deck goes back as corrected, and the lift before can be undone" {
  play(() => {
    mate = mate_in_port([[:cod, :ling, :cod]])
    move_tub(mate, 3, :ashore)
    move_tub(mate, 2, :deck)
    _ = mate.send(Server.tubs.correct(2, Edit.of(lot(:ling), lot(:tusk))))
    for _ in 0..2 {
      offers = mate.send(Server.undo.offered())
      expect offers.size == 1
      mate.send(Server.undo.lift(offers[0].entry.id, offers[0].buried))
    }

    expect contents(mate) == "A1: cod tusk cod"
  })
}

test "an undo asks first if a new order means that it buries something" with test_tabs {
  play(() => {
    mate = mate_in_port([[:ling, :cod]])
    move_tub(mate, 2, :ashore)
    set_order(mate, [:ling])
    tab = mate.open_tab("/landing")
    tab.click("Undo: Landed tub 2 (cod) from A1")
    expect contents(mate) == "A1: ling" and tab.is_visible("Bury 1 tub of ling?")
    tab.click("Cancel")
    expect contents(mate) == "A1: ling"
    tab.click("Undo: Landed tub 2 (cod) from A1")
    tab.click("Put it there anyway")
    expect contents(mate) == "A1: ling cod"
  })
}

test "an undo's warning goes by what the tub has been corrected to" {
  play(() => {
    mate = mate_in_port([[:ling, :cod]])
    move_tub(mate, 2, :deck)
    _ = mate.send(Server.tubs.correct(2, Edit.of(lot(:cod), lot(:tusk))))
    offer = copy mate.send(Server.undo.offered())[0]
    expect offer.buried.map(tub => tub.number) == [1]
    expect mate.send(Server.undo.lift(offer.entry.id, [])) fails e
      and e.message == "A1 now has ling in it, which is landed sooner, so nothing was saved."
  })
}

// ## Restacks

// The boat is in port, and tub 1 has been moved by hand from A1 to A2.
fn mate_with_restack() -> TestClient {
  mate = mate_in_port([[:cod], [], []])
  move_tub(mate, 1, :stack(place("A2")))
  mate
}

fn on_offer(crew: TestClient) -> List<Text> {
  crew.send(Server.undo.offered()).map(offer => {
    :moved(tub, from, to) = offer.entry.event else panic("only a move can be undone")
    "{tub.number} {from.phrase()} went {to.phrase()}"
  })
}

fn undo_newest(crew: TestClient) {
  crew.send(Server.undo.lift(crew.send(Server.undo.offered())[0].entry.id, []))
}

test "a move from stack to stack can be undone, and its Undo can't" {
  play(() => {
    mate = mate_with_restack()
    expect on_offer(mate) == ["1 on A1 went on A2"]
    undo_newest(mate)
    expect contents(mate) == "A1: cod" and on_offer(mate).is_empty()
    undoing = copy mate.send(Server.logbook.latest())[0]
    expect mate.send(Server.undo.lift(undoing.id, [])) fails e
      and e.message.contains("can't be undone")
  })
}

test "moving a tub back to its stack by hand is a lift of its own" {
  play(() => {
    mate = mate_with_restack()
    move_tub(mate, 1, :stack(place("A1")))
    expect on_offer(mate) == ["1 on A2 went on A1"]
    undo_newest(mate)
    expect contents(mate) == "A2: cod" and on_offer(mate) == ["1 on A1 went on A2"]
  })
}

test "a restack can't be undone once either of its stacks has been touched" {
  play(() => {
    mate = mate_with_restack()
    stack = each("A1", "A2", "A3")
    stow_all(mate, stack, [:cod])
    expect on_offer(mate).is_empty() == (stack != "A3")
  })
}

test "an Undo isn't offered even when its restack is too far back to be seen" {
  set_time_limit(2m)
  play(() => {
    mate = mate_with_restack()
    for _ in 1..look_back { mate.send(Server.hold_plan.set_height(place("A3"), 3)) }
    undo_newest(mate)
    expect contents(mate) == "A1: cod" and on_offer(mate).is_empty()
    move_tub(mate, 1, :stack(place("A2")))
    expect on_offer(mate) == ["1 on A1 went on A2"]
  })
}
