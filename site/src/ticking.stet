// Ticking lifts off. If someone else changes the list, one press is stopped, so that a lift which
// nobody has made isn't recorded.
import calls { Seen }
import ../../share/lifts { Lift }
import ../../src/trips
import ../../src/tubs { Instruction }
import ../../src/undo
import ./lift_watch { instruction, LiftWatch, OwnWork, Situation }
import ./placement { confirm_burying }

// The screen has one of these, since its buttons come and go with their lifts.
pub helper ticking(situation: Situation) {
  var watch = LiftWatch(situation)
  live ready = situation.ready()
  live offered = Server.undo.offered()

  // A mutation that isn't listed here counts as someone else's, and so stops a press.
  live saving = OwnWork {
    numbers: Server.tubs.tick_off.pending.map(call => call.args.seen.value.placed.tub.number)
      + Server.tubs.move.pending.map(call => call.args.seen.value.tub.number)
      + Server.tubs.take_back.pending.map(call => call.args.seen.value.tub.number)
      + Server.tubs.correct.pending.map(call => call.args.number)
      + (@offered else []).filter_map(offer => {
        :moved(tub, _, _) = offer.entry.event else return none
        Server.undo.lift.pending_for(offer.entry.id).map(_ => tub.number)
      }),
    is_voyage: not Server.trips.set_in_port.pending.is_empty(),
  }

  // A call stops being pending just as its change is shown.
  var was_saving = OwnWork {}

  task follow {
    restart on situation, @saving

    @watch.follow(situation, own: @was_saving)
    @was_saving = @saving
  }

  pub fn is_ready(lift: Lift) -> Bool { @ready.has(instruction(lift)) }

  pub fn tick_off(lift: Lift) {
    pressed = instruction(lift)
    was_next = @watch.is_next(pressed)
    await send(pressed) catch e {
      // What comes with a failure may not be their own doing. `follow` takes it in at the draw.
      @was_saving = @saving
      await next_draw()
      if e.kind is :invalid | :not_found { @watch.note_refusal(pressed, was_next) }
      fail e
    }
  }

  // The lift may also change while the warning is open.
  fn send(pressed: Instruction) {
    check_is_read(pressed)
    if not await confirm_burying(pressed.may_bury) { return }
    check_is_read(pressed)

    // allow(unchecked-edit): `deciding_on` would lose track of a lift whose button has gone.
    await Server.tubs.tick_off(Seen.of(pressed))
  }

  fn check_is_read(pressed: Instruction) {
    if not @watch.allows(pressed) {
      fail calls.invalid(
        "This lift has changed, so nothing was recorded. Check it, and press again if it's been made."
      )
    }
  }
}

// A press that's stopped gets a new button, since the page then drops the rest of a double tap.
pub view TickButton(ticks: ticking, lift: Lift, children: view(), ...button) {
  var stops = 0

  <button
    key={@stops}
    autofocus={@stops > 0}
    on.click={await ticks.tick_off(lift) catch e {
      if e.kind is :invalid { @stops += 1 }
      fail e
    }}
    ...
  >
    children()
  </button>
}
