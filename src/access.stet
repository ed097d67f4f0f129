// Who may see and do what. Exports ask these functions, and don't test the user themselves.
//
// Nobody joins without an invitation, so every User is one of the crew, and may see all that's
// aboard. Each function that gives rows takes a User, which a visitor's call doesn't have.
import calls
import server/backend { User }
import server/private_rows { Private }
import ../share/stacks { PlacedTub, Stack, Tub }
import ./roles { Role }
import ./state { LogRow, State }

// The skipper may do whatever the mate may.
pub fn is_mate(rank: Int) -> Bool { rank >= Role.mate.rank() }

pub fn check_is_mate(rank: Int) {
  if not is_mate(rank) {
    fail calls.forbidden("Only the mate or the skipper can do that.")
  }
}

// Every stack, row by row from the port side, and from bow to stern in each.
pub fn all_stacks(db: State, _user: User) -> List<Stack> {
  db.stacks.all().map(row => row.value().at(row.key()))
}

pub fn on_deck(db: State, _user: User) -> List<Tub> { db.deck.all().values() }

pub fn landed(db: State, _user: User, trip: Int) -> List<Tub> {
  db.landed.all().under(trip).values()
}

// An earlier trip has none, since it couldn't have ended otherwise.
pub fn aboard(db: State, _user: User, trip: Int) -> List<Tub> {
  if trip == db.trip { db.tubs_aboard() } else { [] }
}

// The number of the trip that was asked for, or else of the one that's under way.
pub fn trip_number(db: State, _user: User, asked: Int?) -> Int {
  number = asked else db.trip
  if not 1 <= number <= db.trip { fail calls.not_found("There's no trip {number}.") }
  number
}

// Finds one of this trip's tubs.
pub fn tub(db: State, user: User, number: Int) -> PlacedTub {
  for stack in all_stacks(db, user) {
    if stack.tubs.first_where(it => it.number == number) is some(found) {
      return PlacedTub { tub: found, spot: :stack(stack.place) }
    }
  }

  if db.deck.get(number) is some(found) { return PlacedTub { tub: found, spot: :deck } }
  if db.landed.get((db.trip, number)) is some(found) {
    return PlacedTub { tub: found, spot: :ashore }
  }

  fail calls.not_found("Tub {number} is no longer aboard.")
}

// The only way to look inside the log. Any of the crew may, whoever wrote the row.
pub fn log_row(_user: User, stored: Private<LogRow>) -> LogRow {
  stored.read(private_rows.read_as(stored.owner)) else panic("a row can be read as its owner")
}
