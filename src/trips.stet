// Coming into port, and leaving it.
import calls { Seen }
import server/backend { Tx, User }
import ./access
import ./state { State }

pub data Voyage { trip: Int, is_in_port: Bool }

pub fn current(db: State) -> Voyage { Voyage { trip: db.trip, is_in_port: db.is_in_port } }

// Whether leaving port would make a landing final. It may read all of the trip's, so it's only
// asked at a press, and isn't part of the chart.
export query has_open_landings(user: User, db: State) -> Bool {
  access.check_is_mate(user.role)
  db.has_open_landings()
}

// Going back to sea this way carries on with the same trip. `was_warned` says that the person has
// been told that it makes this stay's landings final.
export mutation set_in_port(
  edit db: State,
  edit tx: Tx,
  seen: Seen<Voyage>,
  is_in_port: Bool,
  was_warned: Bool = false,
) {
  // Nobody makes a landing final without being warned.
  spec would_be_final = old db.is_in_port and (old db).has_open_landings()
  claim if succeeds and would_be_final and not db.is_in_port { was_warned }

  access.check_is_mate(tx.role)
  seen.check_unchanged(current(db))
  if is_in_port == db.is_in_port { return }
  if not is_in_port and not was_warned and db.has_open_landings() {
    fail calls.invalid("A tub has just been landed, so the boat is still in port. Press again.")
  }

  db.is_in_port = is_in_port
  db.add_to_log(edit tx, if is_in_port { :came_in } else { :went_out })
}

export mutation start_next(edit db: State, edit tx: Tx, seen: Seen<Voyage>) {
  access.check_is_mate(tx.role)
  seen.check_unchanged(current(db))
  if not db.is_in_port { fail calls.invalid("A trip can only end in port.") }
  left = db.tubs_aboard().size
  if left > 0 {
    fail calls.invalid("The trip can't end with {left.with_noun("tub", "tubs")} still aboard.")
  }

  db.add_to_log(edit tx, :trip_ended)
  db.trip += 1
  db.is_in_port = false
}
