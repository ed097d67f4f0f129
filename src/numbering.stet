// Testing that each saved tub has a number of its own. This reads them all, so it's for a start.
import ../share/stacks { Place, Tub }
import ./state { State }
import ./whereabouts { has_each_tub_once }

type Position = stacked(place: Place, level: Int) | on_deck | landed(trip: Int)

pub fn is_sound(db: State) -> Bool {
  claim if result { has_each_tub_once(db) }

  // This has one position for each number, so of two tubs that share one, only one is listed.
  positions = last_positions(db)
  in_stacks = db.stacks.all()
    .to_list()
    .all(((place, stack)) => is_stack_listed(db, positions, place, stack.tubs))

  on_deck = db.deck.all().to_list().all(((number, tub)) => {
    tub.number == number and is_listed(db, positions, tub, :on_deck)
  })

  ashore = db.landed.all().to_list().all(((key, tub)) => {
    tub.number == key.1 and is_listed(db, positions, tub, :landed(trip: key.0))
  })

  in_stacks and on_deck and ashore
}

fn is_stack_listed(db: State, positions: Map<Int, Position>, place: Place, tubs: [Tub]) -> Bool {
  claim result == every level, tub in tubs { is_listed(db, positions, tub, :stacked(place, level)) }

  for level, tub in tubs {
    if not is_listed(db, positions, tub, :stacked(place, level)) { return false }
  }

  true
}

fn is_listed(db: State, positions: Map<Int, Position>, tub: Tub, position: Position) -> Bool {
  tub.number <= db.recorded and positions.get(tub.number) == position
}

fn last_positions(db: State) -> Map<Int, Position> {
  var positions = Map<Int, Position>()
  for row in db.stacks.all() {
    for level, tub in row.value().tubs { positions[tub.number] = :stacked(row.key(), level) }
  }

  for number in db.deck.all().keys() { positions[number] = :on_deck }
  for key in db.landed.all().keys() { positions[key.1] = :landed(trip: key.0) }
  positions
}
