import ./sketch { lot, row_of, shuffled }

// One row of stacks, 3 high. Tubs are numbered from 1, up each stack in turn.
fn boat_with(contents: [List<Species>], deck_limit: DeckLimit? = none) -> Boat {
  var stacks = row_of(3, contents), count = 0
  for edit stack in stacks {
    for edit tub in stack.tubs {
      count += 1
      tub.number = count
    }
  }

  Boat { stacks, deck: [], deck_limit, order: shuffled([]) }
}

fn described(boat: Boat) -> Text {
  unloading = lift_list(boat)
  var steps = unloading.lifts.map(lift => match lift.to {
    :ashore => "land {lift.tub.number}"
    :deck => "set aside {lift.tub.number}"
    :stack(place) => "{lift.tub.number} to {place.name()}"
  })

  if unloading.stop is some(stop) { steps.push("stop at {stop.species.name} with {stop.left}") }
  steps.join(", ")
}

test "an empty boat needs no lifts" { expect described(boat_with([[]])) == "" }

test "a tub that's in the way is restacked where it buries nothing" {
  expect described(boat_with([[:cod, :ling], [:haddock, :haddock], [:cod]]))
    == "land 5, 2 to A3, land 1, land 4, land 3, land 2"
}

test "the smallest cover is dug first, and goes on deck if no stack will do" {
  expect described(boat_with([[:cod, :ling, :ling], [:cod, :tusk], [:haddock, :haddock, :haddock]]))
    == "set aside 5, land 4, 3 to A2, 2 to A2, land 1, land 8, land 7, land 6, land 2, land 3, land 5"
}

test "tubs are moved only when what's under them is wanted, and the deck is landed by number" {
  var boat = boat_with([[:haddock, :ling, :cod], [:cod, :haddock]])
  boat.deck.push(Tub { number: 6, lot: lot(:ling) })
  expect described(boat) == "land 3, 5 to A1, land 4, land 5, 2 to A2, land 1, land 6, land 2"

  boat = boat_with([[:cod, :ling]])
  boat.deck.push(Tub { number: 6, lot: lot(:ling) })
  expect described(boat) == "set aside 2, land 1, land 2, land 6"
}

test "once the deck is full, a tub is restacked anyway, and dug off again later" {
  stacks: List<List<Species>> = [[:cod, :ling, :tusk], [:haddock]]
  expect described(boat_with(stacks, deck_limit: 1))
    == "set aside 3, 2 to A2, land 1, 2 to A1, land 4, land 2, land 3"
  expect described(boat_with(stacks, deck_limit: 0))
    == "3 to A2, 2 to A2, land 1, 2 to A1, 3 to A1, land 4, 3 to A2, land 2, land 3"
}

test "the list stops where no stack can be dug, until there's more room" {
  stacks: List<List<Species>> = [[:cod, :ling, :ling], [:haddock, :haddock, :cod]]
  expect described(boat_with(stacks, deck_limit: 0)) == "land 6, stop at cod with 5"
  expect described(boat_with(stacks, deck_limit: 1))
    == "land 6, set aside 3, 2 to A2, land 1, 2 to A1, land 5, land 4, land 3, land 2"
}

test "a smaller cover waits if there's nowhere to put it" {
  var boat = boat_with([[:cod, :ling], [:cod, :ling, :ling]], deck_limit: 0)
  boat.stacks[0].height = 4
  expect described(boat)
    == "5 to A1, 4 to A1, land 3, 4 to A2, 5 to A2, 2 to A2, land 1, land 2, land 5, land 4"
}

// Does what a crane would, which can only reach a top tub.
fn carry_out(lift: Lift, edit boat: Boat) {
  match lift.from {
    :stack(place) => expect boat.stacks[place.bay - 1].tubs.pop() == lift.tub
    else => _ = boat.deck.remove(boat.deck.find(lift.tub) else panic("it isn't on deck"))
  }

  match lift.to {
    :stack(place) => {
      expect lift.from != lift.to and boat.stacks[place.bay - 1].has_room()
      boat.stacks[place.bay - 1].tubs.push(lift.tub)
    }
    :deck => boat.deck.push(lift.tub)
    :ashore => {}
  }
}

fn tubs_of(boat: Boat) -> List<Tub> { boat.stacks.flat_map(stack => stack.tubs) + boat.deck }

test "following the list empties any boat in order, with no needless lift" (
  contents: List<List<Species>>,
  waiting: List<Species>,
  moves: List<Species>,
) {
  deck = List.filled_by(waiting.size, i => Tub { number: 1000 + i, lot: lot(waiting[i]) })
  var boat = Boat { stacks: row_of(8, contents), deck, deck_limit: none, order: shuffled(moves) }
  lifts = lift_list(boat).lifts
  for lift in lifts {
    carry_out(lift, edit boat)
    earlier = boat.order[..(boat.order.find(lift.tub.lot.species) else never)]
    if lift.to is :ashore {
      expect not tubs_of(boat).any(tub => earlier.has(tub.lot.species))
    } else {
      :stack(place) = lift.from else panic("it went from the deck to a stack")
      expect boat.stacks[place.bay - 1].tubs.any(tub => earlier.has(tub.lot.species))
    }
  }

  expect tubs_of(boat).is_empty()
}
