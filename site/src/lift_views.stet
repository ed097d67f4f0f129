// The lifts that are still to be made.
import calls
import icons { Icon }
import ../../share/lifts { Lift }
import ../../share/species { Species }
import ../../share/stacks { PlacedTub }
import ../../src/hold { Chart }
import ../../src/tubs { Instruction }
import ./labels { day_text, lot_text, SpeciesName, tub_count }
import ./log_entries { spot_name }

// If someone else ticks a lift off or changes the order, another takes its place here.
// `deciding_on` then stops one press, so that a lift which nobody has made isn't recorded.
pub view NextLift(lift: Lift, order: [Species]) {
  live decision = calls.deciding_on(instruction(lift))

  <h2>"Next lift"</h2>
  <div class="advice" class.risky={lift.to is :deck} role="status">
    <b class="target">{source(lift)}</b>
    <div>
      <b>"{verb(lift)} {lot_text(lift.tub.lot)}"</b>
      <p>
        if lift.to is :deck {
          "There's {order[lift.turn].noun()} under it."
        } else {
          "It goes ashore."
        }
      </p>
    </div>
  </div>
  <button class="primary big" on.click={await Server.tubs.tick_off(@decision.seen)}>
    "It's {lift.to.phrase()}"
  </button>
}

pub view LiftList(planned: [Lift], chart: Chart) {
  <section>
    <header>
      <h2>"Lift list"</h2>
      <button class="screen-only" on.click={Window.print()}>
        <Icon name={icons.printer}/>"Print"
      </button>
    </header>
    <div class="turns">
      for turn, species in chart.order key species {
        in_turn = planned.filter(lift => lift.turn == turn)
        if in_turn.is_empty() { continue }
        is_under_way = chart.voyage.is_in_port and planned.first()?.turn == turn
        <div class="turn species-{species.name}">
          <h3>
            <SpeciesName species={species}/>
            <small>" {tub_count(in_turn.count(lift => lift.to is :ashore))}"</small>
          </h3>
          <ol>
            for lift in in_turn key lift.tub.number {
              <LiftRow lift={lift} is_ready={is_under_way and is_within_reach(lift, chart)}/>
            }
          </ol>
        </div>
      }
    </div>
  </section>
}

// The stacks can be taken in any order, so several lifts may be ready at once.
view LiftRow(lift: Lift, is_ready: Bool) {
  live decision = calls.deciding_on(instruction(lift))

  <li class.aside={lift.to is :deck}>
    <p>
      <b>{source(lift)}</b>
      " {verb(lift)} {lift.tub.lot.species.noun()} "
      <small>"{day_text(lift.tub.lot.caught)} · tub {lift.tub.number}"</small>
    </p>
    if is_ready {
      <button
        class="screen-only"
        aria-label="Done: tub {lift.tub.number} from {spot_name(lift.from)}"
        on.click={await Server.tubs.tick_off(@decision.seen)}
      >
        "Done"
      </button>
    }
  </li>
}

fn instruction(lift: Lift) -> Instruction {
  Instruction { placed: PlacedTub { tub: lift.tub, spot: lift.from }, to: lift.to }
}

fn is_within_reach(lift: Lift, chart: Chart) -> Bool {
  chart.deck.has(lift.tub) or chart.stacks.any(stack => stack.tubs.last() == lift.tub)
}

fn verb(lift: Lift) -> Str {
  if lift.to is :deck { "Set aside" } else { "Land" }
}

fn source(lift: Lift) -> Text {
  if lift.from is :stack(place) { place.name() } else { "Deck" }
}
