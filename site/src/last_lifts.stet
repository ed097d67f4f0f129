// The lifts that were just ticked off, in case one was a slip.
import ../../src/undo { Offer }
import ./log_entries { EntryLine, event_text }
import ./placement { confirm_burying }

pub view LastLifts() {
  live offered = Server.undo.offered()

  if @offered is some(offers) and not offers.is_empty() {
    <div class="latest">
      <h2>"Just lifted"</h2>
      <ul class="list">
        for offer in offers key offer.entry.id {
          <li>
            <EntryLine entry={offer.entry}/>
            <button
              aria-label="Undo: {event_text(offer.entry.event)}"
              on.click={await undo_lift(offer)}
            >
              "Undo"
            </button>
          </li>
        }
      </ul>
    </div>
  }
}

fn undo_lift(offer: Offer) {
  if await confirm_burying(offer.buried) { await Server.undo.lift(offer.entry.id, offer.buried) }
}
