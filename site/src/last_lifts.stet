// The lifts that were just ticked off, in case one was a slip.
import ../../src/undo
import ./log_entries { EntryLine, event_text }

pub view LastLifts() {
  live offered = Server.undo.offered()

  if @offered is some(entries) and not entries.is_empty() {
    <div class="latest">
      <h2>"Just lifted"</h2>
      <ul class="list">
        for entry in entries {
          <li>
            <EntryLine entry={entry}/>
            <button
              aria-label="Undo: {event_text(entry.event)}"
              on.click={await Server.undo.lift(entry.id, false)}
            >
              "Undo"
            </button>
          </li>
        }
      </ul>
    </div>
  }
}
