// The lifts that are still to be made.
import calls { Seen }
import icons { Icon }
import ../../share/lifts { Boat, Lift, Stop }
import ../../share/stacks { PlacedTub }
import ../../src/hold { Chart }
import ../../src/tubs { Instruction }
import ./labels { day_text, lot_text, SpeciesName, tub_count }
import ./log_entries { spot_name }
import ./placement { confirm_burying, summary }

pub fn boat_of(chart: Chart) -> Boat {
  Boat { stacks: chart.stacks, deck: chart.deck, deck_limit: chart.deck_limit, order: chart.order }
}

// If someone else ticks a lift off or changes the order, another takes its place here.
// `deciding_on` then stops one press, so that a lift which nobody has made isn't recorded.
pub view NextLift(lift: Lift) {
  live decision = calls.deciding_on(instruction(lift))

  <h2>"Next lift"</h2>
  <div class="advice" class.risky={lift.to is not :ashore} role="status">
    <b class="target">{source(lift)}</b>
    <div>
      <b>"{verb(lift)} {lot_text(lift.tub.lot)}{onto(lift)}"</b>
      <p>
        if lift.to is :ashore { "It goes ashore." } else { "There's {lift.due.noun()} under it." }
      </p>
      if not lift.buried.is_empty() { <p>"Buries {summary(lift.buried)}."</p> }
    </div>
  </div>
  <button class="primary big" on.click={await tick_off(@decision.seen)}>
    "It's {lift.to.phrase()}"
  </button>
}

pub view LiftList(planned: [Lift], chart: Chart) {
  <section>
    <header>
      <h2>"Lift list"</h2>
      <button class="screen-only" on.click={Window.print()}>
        <Icon name={icons.printer}/>"Print"
      </button>
    </header>
    <div class="turns">
      for species in chart.order key species {
        in_turn = planned.filter(lift => lift.due == species)
        if in_turn.is_empty() { continue }
        is_under_way = chart.voyage.is_in_port and planned.first()?.due == species
        <div class="turn species-{species.name}">
          <h3>
            <SpeciesName species={species}/>
            <small>" {tub_count(in_turn.count(lift => lift.to is :ashore))}"</small>
          </h3>
          <ol>
            for at, lift in in_turn key row_key(in_turn, at) {
              // Stacks can be landed in any order, but each dig depends on the lifts before it.
              is_ready =
                is_under_way and (at == 0 or (lift.to is :ashore and is_within_reach(lift, chart)))
              <LiftRow lift={lift} is_ready={is_ready}/>
            }
          </ol>
        </div>
      }
    </div>
  </section>
}

// A tub is landed once, but may be dug off several times. The next dig always has the same row, so
// that its button notices when the lift changes.
fn row_key(lifts: [Lift], at: Size) -> Text {
  if lifts[at].to is :ashore { return "tub {lifts[at].tub.number}" }
  if at == 0 { "next dig" } else { "{lifts.size - at} from the end" }
}

pub view StopNotice(stop: Stop) {
  <p class="alert warning" role="status">
    "In this order the lift list would stop short, since the {stop.species.noun()} can't be reached. "
    "{tub_count(stop.left)} would stay aboard. More room or another order is needed."
  </p>
}

view LiftRow(lift: Lift, is_ready: Bool) {
  <li class.aside={lift.to is not :ashore}>
    <p>
      <b>{source(lift)}</b>
      " {verb(lift)} {lift.tub.lot.species.noun()}{onto(lift)} "
      <small>"{day_text(lift.tub.lot.caught)} · tub {lift.tub.number}"</small>
      if not lift.buried.is_empty() {
        <small class="buries">" Buries {summary(lift.buried)}"</small>
      }
    </p>
    if is_ready { <DoneButton lift={lift}/> }
  </li>
}

view DoneButton(lift: Lift) {
  live decision = calls.deciding_on(instruction(lift))

  <button
    class="screen-only"
    aria-label="Done: tub {lift.tub.number} from {spot_name(lift.from)}{onto(lift, word: "to")}"
    on.click={await tick_off(@decision.seen)}
  >
    "Done"
  </button>
}

// `seen` is from the press, so a lift that takes its place while the warning is open isn't
// recorded.
fn tick_off(seen: Seen<Instruction>) {
  if await confirm_burying(seen.value.may_bury) { await Server.tubs.tick_off(seen) }
}

fn instruction(lift: Lift) -> Instruction {
  Instruction {
    placed: PlacedTub { tub: lift.tub, spot: lift.from },
    to: lift.to,
    may_bury: lift.buried,
  }
}

fn is_within_reach(lift: Lift, chart: Chart) -> Bool {
  chart.deck.has(lift.tub) or chart.stacks.any(stack => stack.tubs.last() == lift.tub)
}

fn verb(lift: Lift) -> Str {
  match lift.to {
    :stack(_) => "Restack"
    :deck => "Set aside"
    :ashore => "Land"
  }
}

// Names a restack's second stack.
fn onto(lift: Lift, word: Str = "on") -> Text {
  if lift.to is :stack(place) { " {word} {place.name()}" } else { "" }
}

fn source(lift: Lift) -> Text {
  if lift.from is :stack(place) { place.name() } else { "Deck" }
}
