// The deck's limit.
import calls { Edit, Seen }
import tasks
import test_tabs { css }
import server/scenarios { TestClient, becomes_true, kill, start }
import ../share/stacks { DeckLimit, PlacedTub }
import ./boat {
  aboard, contents, deckhand, mate_with_hold, move_tub, set_deck_limit, set_in_port, stow_all,
  voyage,
}
import ./hold
import ./hold_plan
import ./main { play }
import ./trips
import ./tubs
import ./undo

with scenarios

const is_full = "The deck is full, so nothing was saved."

// Tub 1 is on A1 and tub 2 on A2, and the deck takes one.
fn mate_with_small_deck() -> TestClient {
  mate = mate_with_hold(1, 2, 3)
  for stack in ["A1", "A2"] { stow_all(mate, stack, [:cod]) }
  set_deck_limit(mate, 1)
  mate
}

fn limit_of(crew: TestClient) -> DeckLimit? { crew.send(Server.hold.chart()).deck_limit }

test "of two deckhands who set a tub aside at once, one is told that the deck is full" {
  play(() => {
    mate = mate_with_small_deck()
    set_in_port(mate, each(true, false))
    crew = [deckhand("jon"), deckhand("ari")]
    lifts = [1, 2].map(number => Server.tubs.move(Seen.of(aboard(mate, number)), :deck, []))
    replies = simulate(only: [], () => tasks.map_index(2, i => crew[i].post_call(lifts[i])))
    expect replies.count(reply => reply.status() == 200) == 1
    expect replies.any(reply => reply.contains(is_full))
    expect contents(mate) is "A1: cod; deck: cod" | "A2: cod; deck: cod"
  })
}

test "if the limit is lowered just as a tub is set aside, only one of those is saved" {
  play(() => {
    (mate, jon) = (mate_with_small_deck(), deckhand("jon"))
    lowering = Server.hold_plan.set_deck_limit(Edit<DeckLimit?>.of(1, 0))
    lifting = Server.tubs.move(Seen.of(aboard(jon, 1)), :deck, [])
    replies = simulate(only: [], () => {
      tasks.map_index(2, i => if i == 0 {
        mate.post_call(lowering)
      } else {
        jon.post_call(lifting)
      })
    })

    expect replies.map(reply => reply.status() == 200).count(is_saved => is_saved) == 1
    expect limit_of(jon) == jon.send(Server.hold.chart()).deck.size
  })
}

test "a limit is refused if it's too low, too high, late or from a deckhand" {
  play(() => {
    mate = mate_with_small_deck()
    move_tub(mate, 1, :deck)
    expect set_deck_limit(mate, 0) fails e
      and e.message == "The deck has 1 tub on it, so its limit can't be 0."
    expect set_deck_limit(deckhand("jon"), each(none, some(1), some(5))) fails e
      and e.kind is :forbidden

    highest = Server.hold_plan.set_deck_limit(Edit<DeckLimit?>.of(1, 99))
    for outside in ["100", "-1"] {
      expect mate.post(highest.path, highest.body.replace("99", outside)).contains("from 0 to 99")
    }

    expect limit_of(mate) == 1
    set_deck_limit(mate, none)
    expect mate.send(highest) fails e and e.code == "changed_elsewhere"
  })
}

test "a landing from the deck can't be undone while the deck is full" {
  play(() => {
    mate = mate_with_small_deck()
    set_in_port(mate, true)
    move_tub(mate, 1, :deck)
    landed = PlacedTub { tub: aboard(mate, 1).tub, spot: :ashore }
    move_tub(mate, 1, :ashore)
    id = copy mate.send(Server.undo.offered())[0].entry.id

    move_tub(mate, 2, :deck)
    expect not mate.send(Server.undo.offered()).any(offer => offer.entry.id == id)
    expect mate.send(Server.undo.lift(id, [])) fails e
      and e.message == "The deck is full, so that lift can't be undone now."
    expect mate.send(Server.tubs.move(Seen.of(landed), :deck, [])) fails e and e.message == is_full

    set_deck_limit(mate, 2)
    mate.send(Server.undo.lift(id, []))
    expect contents(mate) == "deck: cod cod"
  })
}

test "a new boat has no limit, and one that's set lasts through a restart and into the next trip" {
  play(() => {
    mate = mate_with_hold(1, 2, 3)
    expect limit_of(mate) is none
    set_deck_limit(mate, 1)
    kill()
    start([])
    expect limit_of(mate) == 1
    set_in_port(mate, true)
    mate.send(Server.trips.start_next(voyage(mate)))
    expect limit_of(mate) == 1
  })
}

// ## Through the page

test "the mate sets the limit under Layout, and the crew see how full the deck is" with test_tabs {
  play(() => {
    mate = mate_with_hold(1, 1, 3)
    stow_all(mate, "A1", [:cod, :cod, :cod])
    for number in [3, 2] { move_tub(mate, number, :deck) }
    (bridge, deck) = (mate.open_tab("/layout"), deckhand("jon").open_tab(each("/", "/landing")))
    expect bridge.value("Room on deck") == "" and deck.count(css(".fullness")) == 0

    for (typed, refusal) in [
      ("100", "Choose from 0 to 99 tubs, or leave it blank."),
      ("1", "The deck has 2 tubs on it, so its limit can't be 1."),
    ] {
      bridge.type("Room on deck", typed)
      bridge.click("Save deck limit")
      expect bridge.is_visible(refusal) and limit_of(mate) is none
    }

    bridge.type("Room on deck", "4")
    bridge.click("Save deck limit")
    expect becomes_true(15s, () => deck.texts(css(".fullness")) == ["2 of 4"])
    bridge.type("Room on deck", "")
    bridge.click("Save deck limit")
    expect becomes_true(15s, () => deck.count(css(".fullness")) == 0)

    bridge.visit("/")
    expect bridge.texts(css(".latest .event"))[..2]
      == ["Removed the deck's limit", "Limited the deck to 4 tubs"]
  })
}

test "a deckhand is told why a tub can't be set aside" with test_tabs {
  play(() => {
    _ = mate_with_small_deck()
    tab = deckhand("jon").open_tab("/")
    expect tab.texts(css(".fullness")) == ["0 of 1"]
    for button in ["Stack A1", "Set aside tub 1", "Close", "Stack A2", "Set aside tub 2"] {
      tab.click(button)
    }

    expect tab.has_text(css("body"), is_full) and tab.texts(css(".fullness")) == ["1 of 1"]
  })
}
