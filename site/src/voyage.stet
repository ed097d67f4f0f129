// Where the boat is, and the mate's button for changing that.
import calls
import widgets/dialog
import ../../src/trips { Voyage }

pub view VoyageHeading(title: Str, voyage: Voyage) {
  <hgroup>
    <h1>{title}</h1>
    <p>"Trip {voyage.trip} · {if voyage.is_in_port { "in port" } else { "at sea" }}"</p>
  </hgroup>
}

pub view VoyageButton(voyage: Voyage, is_empty: Bool) {
  live decision = calls.deciding_on(voyage)

  if not voyage.is_in_port {
    <button class="primary big" on.click={await Server.trips.set_in_port(@decision.seen, true)}>
      "We're in port"
    </button>
  } else {
    if is_empty {
      <button
        class="primary big"
        on.click={
          if await confirm_ending(voyage.trip) { await Server.trips.start_next(@decision.seen) }
        }
      >
        "Start trip {voyage.trip + 1}"
      </button>
    }
    <button
      class="link"
      on.click={
        asks = await Server.trips.has_open_landings()
        if not asks or await confirm_leaving() {
          await Server.trips.set_in_port(@decision.seen, false, was_warned: asks)
        }
      }
    >
      "Back to sea on this trip"
    </button>
  }
}

fn confirm_leaving() -> Bool {
  await dialog.confirm(
    "Go back to sea?",
    detail: "The landings that were made in this port can't be undone afterwards.",
    accept: "Leave port",
  )
}

fn confirm_ending(trip: Int) -> Bool {
  await dialog.confirm(
    "End trip {trip}?",
    detail: "Its catch and its log are kept, but can't be changed any more.",
    accept: "End the trip",
  )
}
