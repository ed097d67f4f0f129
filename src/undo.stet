// Undoing a lift that was ticked off by mistake.
import calls
import server/backend { Tx, User }
import ../share/events { Event }
import ../share/stacks { PlacedTub, Spot, Tub }
import ../share/suggestion { buried_by }
import ./access
import ./handling
import ./logbook { Entry }
import ./state { State }
import ./whereabouts { buries_only, lies_at, moves_only }

// How many log entries to look back through, and how many lifts to offer from those.
const look_back = 200
const max_offered = 3

// A lift that can be undone, and the tubs that its tub would then bury.
pub data Offer { entry: Entry, buried: List<Tub> }

// The newest is first.
export query offered(user: User, db: State) -> List<Offer> {
  var lifts = undoable(db, user).reversed()
  lifts.truncate(max_offered)
  lifts.map(entry => Offer { entry, buried: buried_by_undoing(db, user, entry.event) })
}

fn buried_by_undoing(db: State, user: User, lift: Event) -> List<Tub> {
  :moved(lifted, :stack(place), _) = lift else return []

  // The tub may have been corrected since the lift was logged.
  buried_by(db.stack(place), access.tub(db, user, lifted.number).tub.lot.species, db.order)
}

// allow(mass-assignment): Tubs are only compared.
export mutation lift(user: User, edit db: State, edit tx: Tx, entry_id: Text, may_bury: List<Tub>) {
  // One tub moves, just as it's labeled now. That it's the right one is only tested.
  claim if succeeds {
    any lifted: PlacedTub {
      any origin: Spot {
        lies_at(old db, lifted.tub, lifted.spot)
          and moves_only(old db, db, lifted.tub, from: lifted.spot, to: origin)
      }
    }
  }

  // Nobody buries a tub that they haven't been warned of.
  claim if succeeds { buries_only(old db, db, may_bury) }

  some(:moved(tub, from, to)) = undoable(db, user).first_where(it => it.id == entry_id)?.event
    else fail calls.invalid(why_not(db, user, entry_id))

  placed = access.tub(db, user, tub.number)
  if (placed.tub.number, placed.spot) != (tub.number, to) { panic("the log has missed a move") }
  handling.carry(edit db, edit tx, placed, from, may_bury, is_undo: true)
}

fn why_not(db: State, user: User, entry_id: Text) -> Str {
  if db.departures().any(((_, departure_id)) => entry_id < departure_id) {
    return "The boat has left port since that lift, so it can't be undone."
  }

  if untouched_lifts(db, user).first_where(it => it.id == entry_id)?.event
      is some(:moved(_, :deck, _)) {
    return "The deck is full, so that lift can't be undone now."
  }

  "That lift can't be undone now, since too much has happened after it."
}

fn undoable(db: State, user: User) -> List<Entry> {
  untouched_lifts(db, user).filter(entry => has_room_to_go_back(db, entry.event))
}

// This stay's lifts whose tub and stacks haven't been touched since, with the oldest first.
fn untouched_lifts(db: State, user: User) -> List<Entry> {
  if not db.is_in_port { return [] }
  var recent = logbook.newest(db, user, db.trip, look_back)
  if recent.find_where(entry => entry.event is :came_in) is some(at) { recent.truncate(at) }
  entries = without_undone(recent.reversed())
  var lifts = List<Entry>()
  for at, entry in entries {
    is_untouched = not entries[at + 1..].any(later => later.event.overlaps(entry.event))
    if is_lift(entry) and is_untouched { lifts.push(entry) }
  }

  lifts
}

// Whether it landed a tub, set one aside or restacked one, and wasn't an Undo.
fn is_lift(entry: Entry) -> Bool {
  not entry.is_undo and entry.event is :moved(_, _, :ashore) | :moved(_, :stack(_), _)
}

// The mate may have lowered or removed the stack since, or the deck may have filled up.
fn has_room_to_go_back(db: State, lift: Event) -> Bool {
  :moved(_, :stack(place), _) = lift else return db.has_room_on_deck()
  db.stacks.get(place) is some(saved) and saved.at(place).has_room()
}

// Leaves out each lift that was undone, and its undoing, so that the one before can be undone too.
fn without_undone(entries: [Entry]) -> List<Entry> {
  var standing = List<Entry>()
  for entry in entries {
    previous = standing.find_last_where(it => it.event.overlaps(entry.event))
    if previous is some(at) and undoes(entry, standing[at]) {
      _ = standing.remove(at)
    } else {
      standing.push(entry)
    }
  }

  standing
}

// Moving a tub back by hand counts too, unless that's a lift itself. This goes by the tub's number,
// since it may have been corrected meanwhile.
fn undoes(later: Entry, earlier: Entry) -> Bool {
  (:moved(tub, from, to), :moved(back, back_from, back_to)) =
    (earlier.event, later.event) else return false
  is_lift(earlier)
    and not is_lift(later)
    and (back.number, back_from, back_to) == (tub.number, to, from)
}
