// The log, in words.
import widgets/relative_time { RelativeTime }
import ../../share/events
import ../../share/stacks { Spot, Tub }
import ../../src/logbook { Entry }
import ./labels { lot_text, tub_count }

pub fn event_text(event: events.Event) -> Text {
  match event {
    :stowed(tub, place) => "Stowed {named(tub)} on {place.name()}"
    :moved(tub, from, :ashore) => "Landed {named(tub)} from {spot_name(from)}"
    :moved(tub, :stack(place), :deck) => "Set aside {named(tub)} from {place.name()}"
    :moved(tub, from, to) => "Moved {named(tub)} from {spot_name(from)} to {spot_name(to)}"
    :corrected(tub, was) =>
      "Corrected tub {tub.number} to {lot_text(tub.lot)} (was {lot_text(was)})"
    :taken_back(tub, from) => "Took back {named(tub)} from {spot_name(from)}"
    :reordered(order) => "Set the landing order: {order.map(species => species.name).join(", ")}"
    :resized(rows, bays, height) => "Laid out the hold as {rows} × {bays} stacks, {height} high"
    :height_set(place, 0) => "Closed {place.name()}"
    :height_set(place, height) => "Made {place.name()} {height} high"
    :deck_limit_set(some(limit)) => "Limited the deck to {tub_count(limit)}"
    :deck_limit_set(none) => "Removed the deck's limit"
    :came_in => "Came into port"
    :went_out => "Went back to sea"
    :trip_ended => "Ended the trip"
  }
}

fn named(tub: Tub) -> Text { "tub {tub.number} ({tub.lot.species.noun()})" }

pub fn spot_name(spot: Spot) -> Text {
  match spot {
    :stack(place) => place.name()
    :deck => "the deck"
    :ashore => "the quay"
  }
}

pub view EntryLine(entry: Entry) {
  <div>
    <span class="event">{event_text(entry.event)}</span>
    <small>"{entry.author} · " <RelativeTime at={entry.at} is_past={true}/></small>
  </div>
}

pub view LatestEntries() {
  live latest = Server.logbook.latest()

  if @latest is some(entries) {
    <div class="latest">
      <h2>"Latest"</h2>
      <ul class="list">
        for entry in entries { <li><EntryLine entry={entry}/></li> }
      </ul>
    </div>
  }
}
