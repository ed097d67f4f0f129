// The lifts that are still to be made.
import icons { Icon }
import ../../share/lifts { Boat, Lift, Stop }
import ../../src/hold { Chart }
import ./labels { day_text, lot_text, SpeciesName, tub_count, count_and_species }
import ./log_entries { spot_name }
import ./ticking { TickButton, ticking }

pub fn boat_of(chart: Chart) -> Boat {
  Boat { stacks: chart.stacks, deck: chart.deck, deck_limit: chart.deck_limit, order: chart.order }
}

pub view NextLift(lift: Lift, ticks: ticking) {
  <h2>"Next lift"</h2>
  <div class="advice" class.risky={lift.to is not :ashore} role="status">
    <b class="target">{source(lift)}</b>
    <div>
      <b>"{verb(lift)} {lot_text(lift.tub.lot)}{onto(lift)}"</b>
      <p>
        if lift.to is :ashore { "It goes ashore." } else { "There's {lift.due.noun()} under it." }
      </p>
      if not lift.buried.is_empty() { <p>"Buries {count_and_species(lift.buried)}."</p> }
    </div>
  </div>
  <TickButton class="primary big" ticks={ticks} lift={lift}>"It's {lift.to.phrase()}"</TickButton>
}

pub view LiftList(planned: [Lift], chart: Chart, ticks: ticking) {
  <section>
    <header>
      <h2>"Lift list"</h2>
      <button class="screen-only" on.click={Window.print()}>
        <Icon name={icons.printer}/>"Print"
      </button>
    </header>
    <div class="turns">
      for species in chart.order key species {
        in_turn = planned.filter(lift => lift.due == species)
        if in_turn.is_empty() { continue }
        <div class="turn species-{species.name}">
          <h3>
            <SpeciesName species={species}/>
            <small>" {tub_count(in_turn.count(lift => lift.to is :ashore))}"</small>
          </h3>
          <ol>
            for at, lift in in_turn key row_key(in_turn, at) {
              <LiftRow lift={lift} ticks={ticks}/>
            }
          </ol>
        </div>
      }
    </div>
  </section>
}

// A tub is landed once, but may be dug off several times. The next dig always has the same row, so
// that a warning which its button has opened stays open.
fn row_key(lifts: [Lift], at: Size) -> Text {
  if lifts[at].to is :ashore { return "tub {lifts[at].tub.number}" }
  if at == 0 { "next dig" } else { "{lifts.size - at} from the end" }
}

pub view StopNotice(stop: Stop) {
  <p class="alert warning" role="status">
    "In this order the lift list would stop short, since the {stop.species.noun()} can't be reached. "
    "{tub_count(stop.left)} would stay aboard. More room or another order is needed."
  </p>
}

view LiftRow(lift: Lift, ticks: ticking) {
  <li class.aside={lift.to is not :ashore}>
    <p>
      <b>{source(lift)}</b>
      " {verb(lift)} {lift.tub.lot.species.noun()}{onto(lift)} "
      <small>"{day_text(lift.tub.lot.caught)} · tub {lift.tub.number}"</small>
      if not lift.buried.is_empty() {
        <small class="buries">" Buries {count_and_species(lift.buried)}"</small>
      }
    </p>
    if ticks.is_ready(lift) {
      <TickButton
        class="screen-only"
        aria-label="Done: tub {lift.tub.number} from {spot_name(lift.from)}{onto(lift, word: "to")}"
        ticks={ticks}
        lift={lift}
      >
        "Done"
      </TickButton>
    }
  </li>
}

fn verb(lift: Lift) -> Str {
  match lift.to {
    :stack(_) => "Restack"
    :deck => "Set aside"
    :ashore => "Land"
  }
}

// Names a restack's second stack.
fn onto(lift: Lift, word: Str = "on") -> Text {
  if lift.to is :stack(place) { " {word} {place.name()}" } else { "" }
}

fn source(lift: Lift) -> Text {
  if lift.from is :stack(place) { place.name() } else { "Deck" }
}
