import server/scenarios { TestClient }
import ../share/stacks { PlacedTub }
import ./boat {
  aboard, contents, deckhand, mate_in_port, mate_with_hold, move_tub, place, set_in_port, stow_all,
  voyage,
}
import ./main { play }
import ./tubs

with scenarios

fn start_next_trip(mate: TestClient) { mate.send(Server.trips.start_next(voyage(mate))) }

test "tubs are only landed in port, and not ahead of an earlier species" {
  play(() => {
    mate = mate_with_hold(1, 2, 3)
    stow_all(mate, "A1", [:cod])
    stow_all(mate, "A2", [:ling])
    expect move_tub(mate, 1, :ashore) fails e and e.message.starts_with("The boat is at sea")

    set_in_port(mate, true)
    cod_first = "There's still cod aboard, which is landed before ling."
    expect move_tub(mate, 2, :ashore) fails e and e.message == cod_first
    move_tub(mate, 1, :deck)
    expect move_tub(mate, 2, :ashore) fails e and e.message == cod_first
    move_tub(mate, 1, :ashore)
    move_tub(mate, 2, :ashore)
    expect contents(mate) == ""
  })
}

test "a landing can be undone, but not at sea or on a later trip" {
  play(() => {
    mate = mate_in_port([[:cod]])
    landed = PlacedTub { ..aboard(mate, 1), spot: :ashore }
    undoing = Server.tubs.move(Seen.of(landed), :stack(place("A1")), [])
    move_tub(mate, 1, :ashore)
    mate.send(undoing)
    expect contents(mate) == "A1: cod"

    move_tub(mate, 1, :ashore)
    expect mate.send(Server.tubs.take_back(Seen.of(landed))) fails e
      and e.message == "Tub 1 has been landed. Undo that first."
    set_in_port(mate, false)
    expect mate.send(undoing) fails e
      and e.message == "The boat has left port since tub 1 was landed, so that landing is final."
    set_in_port(mate, true)
    start_next_trip(mate)
    set_in_port(mate, true)
    expect mate.send(undoing) fails e and e.kind is :not_found
  })
}

test "a trip ends once, in port, with nothing aboard" {
  play(() => {
    mate = mate_with_hold(1, 1, 3)
    expect start_next_trip(mate) fails e and e.message == "A trip can only end in port."
    stow_all(mate, "A1", [:cod, :cod])
    set_in_port(mate, true)
    move_tub(mate, 2, :deck)
    expect start_next_trip(mate) fails e
      and e.message == "The trip can't end with 2 tubs still aboard."

    for number in [1, 2] { move_tub(mate, number, :ashore) }
    ending = Server.trips.start_next(voyage(mate))
    mate.send(ending)
    expect mate.send(ending) fails e and e.code == "changed_elsewhere"
    expect voyage(mate).value == Voyage { trip: 2, is_in_port: false }
  })
}

test "a deckhand can't bring the boat into port, or end the trip" {
  play(() => {
    (mate, jon) = (mate_with_hold(1, 1, 3), deckhand("jon"))
    expect set_in_port(jon, true) fails e and e.kind is :forbidden
    set_in_port(mate, true)
    expect start_next_trip(jon) fails e and e.kind is :forbidden
  })
}
