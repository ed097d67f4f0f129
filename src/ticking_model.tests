// Plays generated landings, in which Jón ticks off lifts while the mate changes things under him.
// A plain model goes by the words on his screen, and says which of his presses have to be stopped.
import calls { Edit, Seen }
import random
import test_tabs { BrowserTab, css, role }
import server/scenarios { TestClient, wait }
import ../share/sketch { lot }
import ../share/species { Species }
import ../share/stacks { PlacedTub, Spot }
import ./boat { FewSeeds, deckhand, large_button, mate_in_port, place, set_deck_limit, set_order }
import ./hold
import ./logbook
import ./main { play }
import ./tubs
import ./undo

with scenarios, test_tabs

const ready_row = ".turn li:has(button)"

type Landing {
  mate: TestClient,
  jon: BrowserTab,
  rows: List<Text> = [],  // Those that have a Done. The first is the next lift.

  // What the mate has brought or changed, and Jón hasn't been stopped for.
  is_next_new: Bool = false,
  new_rows: List<Text> = [],
}

fn Landing.look(edit self, was_jon: Bool) {
  wait(2s)
  rows = @jon.texts(css("{ready_row} p"))
  if rows.first() != @rows.first() { @is_next_new = not was_jon }
  @new_rows.retain(row => rows.has(row))
  if not was_jon { @new_rows.append(rows.filter(row => not @rows.has(row))) }
  @rows = rows
}

fn Landing.log_size(self) -> Int { @mate.send(Server.logbook.of_trip(none)).size }

fn Landing.click(self, button: Str) {
  @jon.click(button)
  if @jon.is_visible("Put it there anyway") { @jon.click("Put it there anyway") }
}

fn Landing.tick(edit self, edit rng: random.Rng) {
  if @rows.is_empty() { return }
  at = rng.below(@rows.size)
  (row, log_size) = (copy @rows[at], @log_size())
  must_stop = if at == 0 { @is_next_new } else { @new_rows.has(row) }
  is_large = at == 0 and rng.below(2) == 0
  number = (row.cut_text("· tub ").1 else panic("each row names its tub")).cut(' ').0
  @click(if is_large { large_button() } else { css("[aria-label^='Done: tub {number} ']") })
  expect (row, @log_size()) == (row, if must_stop { log_size } else { log_size + 1 })
  if must_stop {
    expect @jon.is_visible(role(:alert))
    if at == 0 { @is_next_new = false }
    @new_rows.retain(other => other != row)
  } else {
    expect @mate.send(Server.logbook.latest())[0].event is :moved(tub, from, to)
      and row.starts_with(wording(tub.lot.species, from, to))
      and number == "{tub.number}"
  }
}

fn wording(species: Species, from: Spot, to: Spot) -> Text {
  source = if from is :stack(stack) { stack.name() } else { "Deck" }
  match to {
    :stack(stack) => "{source} Restack {species.noun()} on {stack.name()} "
    :deck => "{source} Set aside {species.noun()} "
    :ashore => "{source} Land {species.noun()} "
  }
}

// Whatever else Jón does on that screen is his own change too.
fn Landing.do_by_hand(self, edit rng: random.Rng) {
  if rng.below(2) == 0 and @jon.is_visible("Just lifted") {
    @click(css(".latest li:first-child button"))
    return
  }

  stack = @mate.send(Server.hold.chart()).stacks[rng.below(3)]
  top = stack.tubs.last() else return
  @jon.click("Stack {stack.place.name()}")
  verb = ["Set aside", "Correct", "Take back"][rng.below(3)]
  @jon.click("{verb} tub {top.number}")
  if verb == "Take back" { @jon.click("Take it back") }
  if verb == "Correct" {
    @jon.type("Species in the tub", if top.lot.species is :cod { "Ling" } else { "Cod" })
    @jon.click("Save")
  }

  @jon.click("Close")
}

fn any_species(edit rng: random.Rng) -> Species {
  [Species.cod, :cod, :haddock, :ling][rng.below(4)]
}

fn interfere(mate: TestClient, edit rng: random.Rng) {
  chart = mate.send(Server.hold.chart())
  stack = chart.stacks[rng.below(3)]
  tub = stack.tubs.last() else return
  seen = Seen.of(PlacedTub { tub, spot: :stack(stack.place) })
  match rng.below(9) {
    0 | 1 => set_order(mate, [any_species(edit rng)])
    2 => set_deck_limit(mate, chart.deck.size + rng.below(2))
    3 => _ =
      mate.send(Server.tubs.correct(tub.number, Edit.of(tub.lot, lot(any_species(edit rng)))))
    4 => {
      offer = mate.send(Server.undo.offered()).first() else return
      mate.send(Server.undo.lift(offer.entry.id, offer.buried))
    }

    // These may be refused, and then change nothing.
    5 => _ = mate.post_call(Server.tubs.move(seen, :stack(place("A{1 + rng.below(3)}")), []))
    else => _ = mate.post_call(Server.tubs.move(seen, :ashore, []))
  }
}

test "a press records the lift that's shown, unless someone else has brought it" (seed: FewSeeds) {
  set_time_limit(5m)
  play(() => {
    var rng = random.new(seed)
    mate = mate_in_port(List.filled_by(3, _ => List.filled_by(3, _ => any_species(edit rng))))
    set_deck_limit(mate, rng.below(3))
    var landing = Landing { mate, jon: deckhand("jon").open_tab("/landing") }
    landing.look(was_jon: true)
    for _ in 0..20 {
      choice = rng.below(10)
      match choice {
        0..=3 => landing.tick(edit rng)
        4 => landing.do_by_hand(edit rng)
        else => interfere(landing.mate, edit rng)
      }

      landing.look(was_jon: choice <= 4)
    }
  })
}
