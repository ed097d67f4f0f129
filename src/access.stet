// Who may see and do what. Exports ask these functions, and don't test the user themselves.
//
// Nobody joins without an invitation, so every User is one of the crew, and may see all that's
// aboard. Each function that gives rows takes a User, which a visitor's call doesn't have.
import calls
import server/backend { Staff, User }
import server/private_rows { Private }
import ../share/stacks { PlacedTub, Spot, Stack, Tub }
import ./roles { Role }
import ./state { LogRow, State }
import ./whereabouts { are_all_stacks, has_each_tub_once, lies_at }

// The skipper may do whatever the mate may.
pub fn is_mate(rank: Int) -> Bool { rank >= Role.mate.rank() }

pub fn check_is_mate(rank: Int) {
  if not is_mate(rank) {
    fail calls.forbidden("Only the mate or the skipper can do that.")
  }
}

pub fn is_skipper(rank: Int) -> Bool { rank >= Role.skipper.rank() }

pub fn check_is_skipper(rank: Int) {
  if not is_skipper(rank) { fail calls.forbidden("You aren't allowed to do that.") }
}

// Whether the page offers to change someone's account. The changes themselves are checked by
// server/members.
pub fn may_change_account(staff: Staff, id: Str, rank: Int) -> Bool {
  rank < staff.role or (rank == staff.role and is_skipper(staff.role) and id != staff.id)
}

// Every stack, row by row from the port side, and from bow to stern in each.
pub fn all_stacks(db: State, _user: User) -> List<Stack> {
  claim are_all_stacks(db, result)

  db.stacks.all().to_list().map(((place, saved)) => saved.at(place))
}

pub fn on_deck(db: State, _user: User) -> List<Tub> { db.deck.all().values() }

pub fn landed(db: State, _user: User, trip: Int) -> List<Tub> {
  db.landed.all().under(trip).values()
}

// An earlier trip has none, since it couldn't have ended otherwise.
pub fn aboard(db: State, _user: User, trip: Int) -> List<Tub> {
  if trip == db.trip { db.tubs_aboard() } else { [] }
}

// The number of the trip that was asked for, or else of the one that's under way.
pub fn trip_number(db: State, _user: User, asked: Int?) -> Int {
  number = asked else db.trip
  if not 1 <= number <= db.trip { fail calls.not_found("There's no trip {number}.") }
  number
}

// Finds one of this trip's tubs.
pub fn tub(db: State, user: User, number: Int) -> PlacedTub {
  claim if succeeds {
    result.tub.number == number and lies_at(db, result.tub, result.spot)
  }

  // It finds any tub that's there, and in the one place where it is.
  claim every wanted: PlacedTub {
    if wanted.tub.number == number and lies_at(db, wanted.tub, wanted.spot) {
      succeeds and if has_each_tub_once(db) { result == wanted }
    }
  }

  for stack in all_stacks(db, user) {
    if stack.tubs.first_where(it => it.number == number) is some(found) {
      return PlacedTub { tub: found, spot: :stack(stack.place) }
    }
  }

  if db.deck.get(number) is some(found) { return filed_under(number, found, :deck) }
  if db.landed.get((db.trip, number)) is some(found) { return filed_under(number, found, :ashore) }
  fail calls.not_found("Tub {number} is no longer aboard.")
}

// No mutation misfiles a tub, but the rules are proved for any saved rows at all.
fn filed_under(number: Int, found: Tub, spot: Spot) -> PlacedTub {
  if found.number != number { panic("a tub is saved under its own number") }
  PlacedTub { tub: found, spot }
}

// The only way to look inside the log. Any of the crew may, whoever wrote the row.
pub fn log_row(_user: User, stored: Private<LogRow>) -> LogRow {
  stored.read(private_rows.read_as(stored.owner)) else panic("a row can be read as its owner")
}
