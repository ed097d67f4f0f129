// Plays generated shifts against the server and against a plain model. They have to agree on what's
// allowed, and after each step on the chart, the log, the tally and which lifts can be undone.
import calls { Edit, Seen }
import random
import server/scenarios { TestClient, wait }
import ../share/lifts { Boat, lift_list }
import ../share/sketch { lot, shuffled }
import ../share/species { Species }
import ../share/stacks {
  Bay, DeckLimit, Dimensions, Height, Lot, Place, PlacedTub, Spot, Tub, UsualHeight,
}
import ./boat { deckhand, mate_with_hold, starting_with }
import ./hold
import ./hold_plan
import ./logbook
import ./main { play }
import ./order
import ./plain_boat { PlainBoat }
import ./tally
import ./trips { Voyage }
import ./tubs { Instruction }
import ./undo { Offer }

type Step =
  | stow(place: Place, lot: Lot, may_bury: List<Tub>, is_today: Bool, pick: Text?)
  | move(seen: PlacedTub, to: Spot, may_bury: List<Tub>)
  | tick_off(seen: PlacedTub, to: Spot, may_bury: List<Tub>)
  | take_back(seen: PlacedTub)
  | correct(seen: Tub, lot: Lot)
  | undo(place_in_log: Int, may_bury: List<Tub>)
  | set_order(first: List<Species>)
  | set_height(place: Place, height: Height)
  | resize(bays: Bay, height: UsualHeight)
  | set_deck_limit(DeckLimit?)
  | set_in_port(is_in_port: Bool, was_warned: Bool)
  | start_next_trip

// Sigrún is the mate, and Jón is a deckhand.
type Person = sigrun | jon

type Shift { crew: List<TestClient>, model: PlainBoat, authors: List<Text> }

fn Shift.new() -> Shift {
  crew: List<TestClient> = [mate_with_hold(1, 3, 2), deckhand("jon")]
  var shift = Shift { crew, model: PlainBoat(), authors: ["sigrun"] }
  _ = shift.model.resize(3, 2)
  shift.pass_a_day()  // so that there are two catch days
  shift
}

fn Shift.pass_a_day(edit self) {
  wait(24h)
  @model.pass_a_day()
}

// Returns whether the step was allowed.
fn Shift.take_step(edit self, person: Person, step: Step) -> Bool {
  was_accepted = is_accepted(@crew[Int(person)], step, @model)
  is_allowed = apply(edit @model, step, is_mate: person is :sigrun)
  expect (person, step, was_accepted) == (person, step, is_allowed)

  // There's an author for each of the log's entries, and the step may have added one.
  @authors.push(person.name)
  @authors.truncate(@model.log.size)
  @compare()
  is_allowed
}

fn apply(edit model: PlainBoat, step: Step, is_mate: Bool) -> Bool {
  match step {
    :stow(place, lot, may_bury, is_today, pick) => model.stow(place, lot, may_bury, is_today, pick)
    :move(seen, to, may_bury) => model.move(seen, to, may_bury)
    :tick_off(seen, to, may_bury) => model.move(seen, to, may_bury)
    :take_back(seen) => model.take_back(seen)
    :correct(seen, lot) => model.correct(seen, lot)
    :undo(at, may_bury) => model.undo(at, may_bury)
    :set_order(first) => is_mate and model.set_order(starting_with(first))
    :set_height(place, height) => is_mate and model.set_height(place, height)
    :resize(bays, height) => is_mate and model.resize(bays, height)
    :set_deck_limit(limit) => is_mate and model.set_deck_limit(limit)
    :set_in_port(is_in_port, was_warned) => is_mate and model.set_in_port(is_in_port, was_warned)
    :start_next_trip => is_mate and model.start_next_trip()
  }
}

// A refusal has to be one that gives the crew a reason, and not a panic or a broken rule.
fn is_accepted(client: TestClient, step: Step, shown: PlainBoat) -> Bool {
  send(client, step, shown) catch e {
    expect e.kind is :invalid | :forbidden | :not_found or e.code == "changed_elsewhere"
    return false
  }

  true
}

fn send(client: TestClient, step: Step, shown: PlainBoat) {
  voyage = Seen.of(Voyage { trip: shown.trip, is_in_port: shown.is_in_port })
  match step {
    :stow(place, lot, may_bury, is_today, pick) =>
      _ = client.send(Server.tubs.stow(place, lot, may_bury, is_today, pick))
    :move(seen, to, may_bury) => client.send(Server.tubs.move(Seen.of(seen), to, may_bury))
    :tick_off(placed, to, may_bury) =>
      client.send(Server.tubs.tick_off(Seen.of(Instruction { placed, to, may_bury })))
    :take_back(seen) => client.send(Server.tubs.take_back(Seen.of(seen)))
    :correct(seen, lot) => _ = client.send(Server.tubs.correct(seen.number, Edit.of(seen.lot, lot)))
    :undo(at, may_bury) => {
      log = client.send(Server.logbook.of_trip(none)).reversed()
      client.send(Server.undo.lift(log.get(at)?.id else "not-on-this-trip", may_bury))
    }
    :set_order(first) =>
      client.send(Server.order.set(Seen.of(starting_with(shown.order)), starting_with(first)))
    :set_height(place, height) => client.send(Server.hold_plan.set_height(place, height))
    :resize(bays, height) => {
      was = Dimensions { rows: 1, bays: shown.bays, height: shown.usual_height }
      _ = client.send(Server.hold_plan.resize(Edit.of(was, Dimensions { rows: 1, bays, height })))
    }
    :set_deck_limit(limit) =>
      _ = client.send(Server.hold_plan.set_deck_limit(Edit.of(shown.deck_limit, limit)))
    :set_in_port(is_in_port, was_warned) =>
      client.send(Server.trips.set_in_port(voyage, is_in_port, was_warned))
    :start_next_trip => client.send(Server.trips.start_next(voyage))
  }
}

fn Shift.compare(self) {
  reader = @crew[Int(Person.jon)]
  chart = reader.send(Server.hold.chart())
  expect chart.stacks == @model.stacks()
  expect chart.deck == @model.at(:deck).sorted_by(tub => tub.number)
  expect chart.deck_limit == @model.deck_limit
  expect chart.landed_count == @model.at(:ashore).size
  expect chart.order == @model.order
  expect chart.voyage == Voyage { trip: @model.trip, is_in_port: @model.is_in_port }
  expect @crew[Int(Person.sigrun)].send(Server.trips.has_open_landings())
    == @model.has_open_landings()

  log = reader.send(Server.logbook.of_trip(none)).reversed()
  expect log.map(entry => entry.event) == @model.log
  expect log.map(entry => entry.author) == @authors

  var undoable = @model.undoable()
  undoable.truncate(3)
  expect reader.send(Server.undo.offered())
    == undoable.map(at => Offer { entry: log[at], buried: @model.buried_by_undoing(at) })

  counted = reader.send(Server.tally.of_trip(none))
  expect counted.rows.sum(row => row.by_day.sum()) == @model.tubs.size
  for row in counted.rows {
    caught = @model.tubs.filter(it => it.tub.lot.species == row.species)
    expect (row.total, row.landed) == (caught.size, caught.count(it => it.spot is :ashore))
    expect row.by_day == counted.days.map(day => caught.count(it => it.tub.lot.caught == day))
  }
}

// Ticks off this many lifts as the page lists them, none of which may be refused.
fn Shift.unload(edit self, limit: Int) {
  expect @take_step(:sigrun, :set_in_port(true, was_warned: false))
  chart = @crew[Int(Person.jon)].send(Server.hold.chart())
  boat = Boat {
    stacks: chart.stacks,
    deck: chart.deck,
    deck_limit: chart.deck_limit,
    order: chart.order,
  }

  var lifts = lift_list(boat).lifts
  lifts.truncate(limit)
  for lift in lifts {
    expect @take_step(
      :jon,
      :tick_off(PlacedTub { tub: lift.tub, spot: lift.from }, lift.to, lift.buried),
    )
  }
}

fn Shift.sail_to_next_port(edit self) {
  for is_in_port in [false, true] {
    expect @take_step(:sigrun, :set_in_port(is_in_port, was_warned: true))
  }
}

// ## Generating shifts

// With so few choices, steps often meet the same stack or species.
fn any_species(edit rng: random.Rng) -> Species { Species.all[rng.below(3)] }
fn any_place(edit rng: random.Rng) -> Place { Place { row: 1, bay: 1 + rng.below(3) } }

// It was caught today or yesterday.
fn any_lot(edit rng: random.Rng, model: PlainBoat) -> Lot {
  lot(any_species(edit rng), day: model.today - rng.below(2))
}

// The tubs that someone has been warned of: none, all, or all but one.
fn any_warning(edit rng: random.Rng, model: PlainBoat) -> List<Tub> {
  var warned = model.tubs.map(it => it.tub)
  if warned.is_empty() or rng.below(3) == 0 { return [] }
  if rng.below(2) == 0 { _ = warned.remove(rng.below(warned.size)) }
  warned
}

fn any_deck_work(edit rng: random.Rng, model: PlainBoat) -> Step {
  (place, new_lot, may_bury) =
    (any_place(edit rng), any_lot(edit rng, model), any_warning(edit rng, model))

  // An older page names no pick. Of the rest, a few have been used already.
  pick: Text? = if rng.below(4) == 0 { none } else { "pick {rng.below(40)}" }
  stowing = Step.stow(place, new_lot, may_bury, is_today: rng.below(2) == 0, pick)
  if model.tubs.is_empty() { return stowing }
  seen = model.tubs[rng.below(model.tubs.size)]
  match rng.below(15) {
    0..=3 => stowing
    4 | 5 => :move(seen, :stack(place), may_bury)
    6 => :move(seen, :deck, may_bury)
    7 => :move(seen, :ashore, may_bury)
    8 => :take_back(seen)
    9 | 10 => :correct(seen.tub, new_lot)
    11 => :undo(rng.below(model.log.size), may_bury)
    12 => :tick_off(seen, [Spot.stack(place), :deck, :ashore][rng.below(3)], may_bury)
    else => :undo(model.undoable().get(rng.below(2)) else model.log.size - 1, may_bury)
  }
}

fn any_decision(edit rng: random.Rng) -> Step {
  match rng.below(11) {
    0 | 1 => :set_order(shuffled([any_species(edit rng), any_species(edit rng)]))
    2 | 3 => :set_height(any_place(edit rng), rng.below(4))
    4 => :resize(1 + rng.below(3), 1 + rng.below(3))
    5 | 6 => :set_in_port(rng.below(2) == 0, was_warned: rng.below(2) == 0)
    7 | 8 => :set_deck_limit(rng.below(3))
    9 => :set_deck_limit(none)
    else => :start_next_trip
  }
}

// A generated list of steps would seldom be long enough to fill the hold, so this draws its own.
test "the server agrees with a plain model" (seed: u64) with scenarios {
  set_time_limit(5m)
  play(() => {
    var shift = Shift(), rng = random.new(seed), history = List<Step>()
    for _ in 0..80 {
      history.push(any_deck_work(edit rng, shift.model))
      person = Person.all[rng.below(2)]
      match rng.below(22) {
        0..=2 => _ = shift.take_step(:sigrun, any_decision(edit rng))
        3 => _ = shift.take_step(person, any_decision(edit rng))
        4 => shift.unload(limit: rng.below(6))
        5 => shift.sail_to_next_port()
        6 => shift.pass_a_day()

        // This comes from a screen that's out of date.
        7 | 8 => _ = shift.take_step(person, history[rng.below(history.size)])
        else => _ = shift.take_step(person, history[history.size - 1])
      }
    }

    // Whatever has happened, the lift list empties the boat if it has room, and the next trip
    // starts afresh.
    shift.unload(limit: Int.max_value())
    expect shift.take_step(:sigrun, :set_deck_limit(none))
    shift.unload(limit: Int.max_value())
    expect shift.take_step(:sigrun, :start_next_trip)
    for step in history[history.size - 5..] { _ = shift.take_step(:jon, step) }
  })
}
