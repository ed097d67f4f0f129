// What the scenes share: a boat with a crew, and short ways to name things.
import calls { Edit, Seen }
import test_tabs { BrowserTab, css }
import server/scenarios { TestClient }
import ../share/landing_order { LandingOrder }
import ../share/sketch { lot }
import ../share/species { Species }
import ../share/stacks { Bay, DeckLimit, Dimensions, Height, Place, PlacedTub, Row, Spot, Tub }
import ./hold
import ./hold_plan
import ./order
import ./people { invited }
import ./trips { Voyage }
import ./tubs

pub fn deckhand(name: Str) -> TestClient { invited(name).0 }

// Returns a mate, who has laid out a hold of this size.
pub fn mate_with_hold(rows: Row, bays: Bay, height: Height) -> TestClient {
  (mate, _) = invited("sigrun", :mate)
  resize_hold(mate, Dimensions { rows, bays, height })
  mate
}

pub fn resize_hold(mate: TestClient, wanted: Dimensions) {
  seen = mate.send(Server.hold_plan.plan()).dimensions
  _ = mate.send(Server.hold_plan.resize(Edit.of(seen, wanted)))
}

pub fn set_deck_limit(mate: TestClient, limit: DeckLimit?) {
  seen = mate.send(Server.hold.chart()).deck_limit
  _ = mate.send(Server.hold_plan.set_deck_limit(Edit.of(seen, limit)))
}

// Reads a name such as "B3".
pub fn place(name: Str) -> Place {
  Place { row: Int(name[0] - 'A') + 1, bay: name[1..].to_int() else panic("not a stack's name") }
}

// The usual order, with these species moved to the front.
pub fn starting_with(first: List<Species>) -> LandingOrder {
  LandingOrder.of(first + Species.all.filter(species => not first.has(species))) else never
}

pub fn set_order(mate: TestClient, first: List<Species>) {
  seen = Seen.of(mate.send(Server.hold.chart()).order)
  mate.send(Server.order.set(seen, starting_with(first)))
}

// Stows a tub of each species, from the floor up, whatever that buries.
pub fn stow_all(crew: TestClient, stack: Str, species: [Species], day: Int = 1) {
  for one in species {
    _ = crew.send(Server.tubs.stow(place(stack), lot(one, day), tubs_in(crew, stack)))
  }
}

pub fn tubs_in(crew: TestClient, stack: Str) -> List<Tub> {
  crew.send(Server.hold.chart()).stacks.first_where(it => it.place == place(stack))?.tubs else []
}

// Where there are tubs, as in "A1: ling cod; B2: cod; deck: tusk".
pub fn contents(crew: TestClient) -> Text {
  chart = crew.send(Server.hold.chart())
  var groups = chart.stacks.map(stack => (stack.place.name(), stack.tubs))
  groups.push(("deck", chart.deck))
  groups
    .filter(((_, held)) => not held.is_empty())
    .map(((name, held)) => "{name}: {held.map(tub => tub.lot.species.name).join(" ")}")
    .join("; ")
}

// A tub as the chart shows it now.
pub fn aboard(crew: TestClient, number: Int) -> PlacedTub {
  chart = crew.send(Server.hold.chart())
  var everything = chart.deck.map(tub => PlacedTub { tub, spot: :deck })
  for stack in chart.stacks {
    everything.append(stack.tubs.map(tub => PlacedTub { tub, spot: :stack(stack.place) }))
  }

  everything.first_where(placed => placed.tub.number == number) else panic("it isn't aboard")
}

pub fn move_tub(crew: TestClient, number: Int, to: Spot) {
  crew.send(Server.tubs.move(Seen.of(aboard(crew, number)), to, []))
}

pub fn voyage(crew: TestClient) -> Seen<Voyage> { Seen.of(crew.send(Server.hold.chart()).voyage) }

pub fn set_in_port(mate: TestClient, is_in_port: Bool) {
  mate.send(Server.trips.set_in_port(voyage(mate), is_in_port, was_warned: true))
}

// One row of stacks. Tubs are numbered from 1, up each stack in turn.
pub fn mate_in_port(stacks: [List<Species>], height: Height = 3) -> TestClient {
  mate = mate_with_hold(1, stacks.size, height)
  for index, species in stacks { stow_all(mate, "A{index + 1}", species) }
  set_in_port(mate, true)
  mate
}

// For a generated test that drives a page, where each run takes seconds.
pub type FewSeeds = u64 where it < 32

// ## Reading and working the screens

// Landing's two buttons for the next lift.
pub fn large_button() -> Text { css(".card .primary") }
pub fn first_done() -> Text { css(".turn:first-child li:first-child button") }

// What's drawn in a stack, from the top down. `part` narrows that down, as ".in-the-way" does.
pub fn drawn(tab: BrowserTab, stack: Str, part: Str = ".tub") -> List<Text> {
  tab.texts(css("[aria-label='Stack {stack}'] {part}"))
}

pub fn figures(tab: BrowserTab) -> Text {
  (labels, counts) = (tab.texts(css(".totals dt")), tab.texts(css(".totals dd")))
  List.filled_by(labels.size, i => "{labels[i]} {counts[i]}").join(", ")
}

pub fn advice(tab: BrowserTab) -> Text { tab.texts(css(".advice b, .advice p")).join(" | ") }

pub fn listed(tab: BrowserTab) -> List<Text> { tab.texts(css(".turn h3, .turn p")) }

pub fn just_lifted(tab: BrowserTab) -> List<Text> { tab.texts(css(".latest .event")) }
