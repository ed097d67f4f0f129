// Ticking lifts off. If someone else changes the list, one press is stopped, so that a lift which
// nobody has made isn't recorded.
//
// The chart doesn't say who changed it, so the page goes by its own calls. A call stops being
// pending just as the chart with its change arrives. So a change is one's own if it's to a tub that
// was being saved just before, and any other is someone else's.
import calls { Seen }
import ../../share/lifts { Lift }
import ../../share/stacks { PlacedTub }
import ../../src/trips
import ../../src/tubs { Instruction }
import ../../src/undo
import ./lift_watch { LiftWatch, OwnWork, Situation }
import ./placement { confirm_burying }

// The screen has one of these, since its buttons come and go with their lifts.
pub helper ticking(situation: Situation) {
  var watch = LiftWatch(situation)
  live offered = Server.undo.offered()

  // The calls that are pending. A mutation that isn't listed here counts as someone else's, and so
  // stops a press.
  live saving = OwnWork {
    numbers: Server.tubs.tick_off.pending.map(call => call.args.seen.value.placed.tub.number)
      + Server.tubs.move.pending.map(call => call.args.seen.value.tub.number)
      + Server.tubs.take_back.pending.map(call => call.args.seen.value.tub.number)
      + Server.tubs.correct.pending.map(call => call.args.number)
      + (@offered else []).filter_map(offer => {
        :moved(tub, _, _) = offer.entry.event else return none
        Server.undo.lift.pending_for(offer.entry.id).map(_ => tub.number)
      }),
    is_voyage: not Server.trips.set_in_port.pending.is_empty(),
  }

  // What `saving` was when the watch last followed.
  var was_saving = OwnWork {}

  task follow {
    restart on situation, @saving

    @watch.follow(situation, own: @was_saving)
    @was_saving = @saving
  }

  pub fn is_ready(lift: Lift) -> Bool { situation.ready.has(lift) }

  pub fn tick_off(pressed: Lift) {
    was_next = @watch.is_next(pressed)
    await send(pressed) catch e {
      await follow_after_failure()
      if e.kind is :invalid | :not_found { @watch.note_refusal(pressed, was_next) }
      fail e
    }
  }

  // If a failed call's tub has moved, that may be someone else's doing. So this drops the call from
  // `was_saving`, and then waits for the draw, by which `follow` has seen the chart that came with
  // the failure.
  fn follow_after_failure() {
    @was_saving = @saving
    await next_draw()
  }

  // The lift may also change while the warning is open.
  fn send(pressed: Lift) {
    check_is_read(pressed)
    if not await confirm_burying(pressed.buried) { return }
    check_is_read(pressed)

    // allow(unchecked-edit): `deciding_on` would lose track of a lift whose button has gone.
    await Server.tubs.tick_off(Seen.of(instruction(pressed)))
  }

  fn check_is_read(pressed: Lift) {
    if not @watch.is_read(pressed) {
      fail calls.invalid(
        "This lift has changed, so nothing was recorded. Check it, and press again if it's been made."
      )
    }
  }
}

fn instruction(lift: Lift) -> Instruction {
  placed = PlacedTub { tub: lift.tub, spot: lift.from }
  Instruction { placed, to: lift.to, may_bury: lift.buried }
}

// A press that's stopped gets a new button, since the page then drops the rest of a double tap.
pub view TickButton(ticks: ticking, lift: Lift, children: view(), ...button) {
  var stops = 0

  <button
    key={@stops}
    autofocus={@stops > 0}
    on.click={await ticks.tick_off(lift) catch e {
      if e.kind is :invalid { @stops += 1 }
      fail e
    }}
    ...
  >
    children()
  </button>
}
