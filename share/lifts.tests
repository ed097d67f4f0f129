import random
import ./sketch { in_rows, lot, row_of, shuffled }
import ./stacks { max_bays, max_height, max_rows, Place }

// One row of stacks, 3 high. Tubs are numbered from 1, up each stack in turn.
fn boat_with(contents: [List<Species>], deck_limit: DeckLimit? = none) -> Boat {
  var stacks = row_of(3, contents), count = 0
  for edit stack in stacks {
    for edit tub in stack.tubs {
      count += 1
      tub.number = count
    }
  }

  Boat { stacks, deck: [], deck_limit, order: shuffled([]) }
}

fn described(boat: Boat) -> Text {
  unloading = lift_list(boat)
  var steps = unloading.lifts.map(lift => match lift.to {
    :ashore => "land {lift.tub.number}"
    :deck => "set aside {lift.tub.number}"
    :stack(place) => "{lift.tub.number} to {place.name()}"
  })

  if unloading.stop is some(stop) { steps.push("stop at {stop.species.name} with {stop.left}") }
  steps.join(", ")
}

test "an empty boat needs no lifts" { expect described(boat_with([[]])) == "" }

test "a tub that's in the way is restacked where it buries nothing" {
  expect described(boat_with([[:cod, :ling], [:haddock, :haddock], [:cod]]))
    == "land 5, 2 to A3, land 1, land 4, land 3, land 2"
}

test "the smallest cover is dug first, and goes on deck if no stack will do" {
  expect described(boat_with([[:cod, :ling, :ling], [:cod, :tusk], [:haddock, :haddock, :haddock]]))
    == "set aside 5, land 4, 3 to A2, 2 to A2, land 1, land 8, land 7, land 6, land 2, land 3, land 5"
}

test "tubs are moved only when what's under them is wanted, and the deck is landed by number" {
  var boat = boat_with([[:haddock, :ling, :cod], [:cod, :haddock]])
  boat.deck.push(Tub { number: 6, lot: lot(:ling) })
  expect described(boat) == "land 3, 5 to A1, land 4, land 5, 2 to A2, land 1, land 6, land 2"

  boat = boat_with([[:cod, :ling]])
  boat.deck.push(Tub { number: 6, lot: lot(:ling) })
  expect described(boat) == "set aside 2, land 1, land 2, land 6"
}

test "once the deck is full, a tub is restacked anyway, and dug off again later" {
  stacks: List<List<Species>> = [[:cod, :ling, :tusk], [:haddock]]
  expect described(boat_with(stacks, deck_limit: 1))
    == "set aside 3, 2 to A2, land 1, 2 to A1, land 4, land 2, land 3"
  expect described(boat_with(stacks, deck_limit: 0))
    == "3 to A2, 2 to A2, land 1, 2 to A1, 3 to A1, land 4, 3 to A2, land 2, land 3"
}

test "the list stops where no stack can be dug, until there's more room" {
  stacks: List<List<Species>> = [[:cod, :ling, :ling], [:haddock, :haddock, :cod]]
  expect described(boat_with(stacks, deck_limit: 0)) == "land 6, stop at cod with 5"
  expect described(boat_with(stacks, deck_limit: 1))
    == "land 6, set aside 3, 2 to A2, land 1, 2 to A1, land 5, land 4, land 3, land 2"
}

test "a smaller cover waits if there's nowhere to put it" {
  var boat = boat_with([[:cod, :ling], [:cod, :ling, :ling]], deck_limit: 0)
  boat.stacks[0].height = 4
  expect described(boat)
    == "5 to A1, 4 to A1, land 3, 4 to A2, 5 to A2, 2 to A2, land 1, land 2, land 5, land 4"
}

// Does what a crane would, which can only reach a top tub.
fn carry_out(lift: Lift, edit boat: Boat) {
  match lift.from {
    :stack(place) => expect boat.stacks[place.bay - 1].tubs.pop() == lift.tub
    else => _ = boat.deck.remove(boat.deck.find(lift.tub) else panic("it isn't on deck"))
  }

  match lift.to {
    :stack(place) => {
      expect lift.from != lift.to and boat.stacks[place.bay - 1].has_room()
      boat.stacks[place.bay - 1].tubs.push(lift.tub)
    }
    :deck => boat.deck.push(lift.tub)
    :ashore => {}
  }
}

fn tubs_of(boat: Boat) -> List<Tub> { boat.stacks.flat_map(stack => stack.tubs) + boat.deck }

test "following the list empties any boat in order, with no needless lift" (
  contents: List<List<Species>>,
  waiting: List<Species>,
  moves: List<Species>,
) {
  deck = List.filled_by(waiting.size, i => Tub { number: 1000 + i, lot: lot(waiting[i]) })
  var boat = Boat { stacks: row_of(8, contents), deck, deck_limit: none, order: shuffled(moves) }
  lifts = lift_list(boat).lifts
  for lift in lifts {
    carry_out(lift, edit boat)
    earlier = boat.order[..(boat.order.find(lift.tub.lot.species) else never)]
    if lift.to is :ashore {
      expect not tubs_of(boat).any(tub => earlier.has(tub.lot.species))
    } else {
      :stack(place) = lift.from else panic("it went from the deck to a stack")
      expect boat.stacks[place.bay - 1].tubs.any(tub => earlier.has(tub.lot.species))
    }
  }

  expect tubs_of(boat).is_empty()
}

// ## Crowded boats

// One row of nearly full stacks of differing heights, with four species and a small deck.
fn crowded_boat(seed: u64, bays: Int, tallest: Int) -> Boat {
  var rng = random.new(seed), numbers = List.filled_by(bays * tallest + 2, i => i + 1)
  rng.shuffle(edit numbers)
  var tubs = numbers.map(number => Tub {
    number,
    lot: lot(Species.all[rng.below(4)], day: 1 + rng.below(2)),
  })

  var stacks = List<Stack>()
  for bay in 1..=bays {
    height = max(rng.below(tallest + 1), rng.below(tallest + 1))
    count = if rng.below(3) == 0 { rng.below(height + 1) } else { height }
    stacks.push(Stack { place: Place { row: 1, bay }, height, tubs: tubs[..count] })
    tubs.remove_range(0, count)
  }

  limit = rng.below(3)
  Boat {
    stacks,
    deck: tubs[..rng.below(limit + 1)],
    deck_limit: if rng.below(8) == 0 { none } else { limit },
    order: shuffled([Species.all[rng.below(4)], Species.all[rng.below(4)]]),
  }
}

fn due_on(boat: Boat) -> Species? {
  boat.order.first_where(species => tubs_of(boat).any(tub => tub.lot.species == species))
}

fn room_on_deck(boat: Boat) -> Int { (boat.deck_limit else 1000) - boat.deck.size }

// The tubs on deck by number, and then those on top of the stacks.
fn within_reach(boat: Boat) -> List<(Tub, Spot)> {
  boat.deck.sorted_by(tub => tub.number).map(tub => (tub, Spot.deck))
    + boat.stacks.filter_map(stack => stack.tubs.last().map(tub => (tub, Spot.stack(stack.place))))
}

// The next lift, in the words of NOTES.md.
fn plain_next_lift(boat: Boat) -> Lift? {
  due = try due_on(boat)
  if within_reach(boat).first_where(((tub, _)) => tub.lot.species == due) is some((tub, from)) {
    return Lift { tub, from, to: :ashore, due }
  }

  for cover in 1..8 {
    for stack in boat.stacks {
      others = boat.stacks.filter(other => other != stack)
      free = others.sum(other => other.height - other.tubs.size) + room_on_deck(boat)
      from_top = stack.tubs.reversed()
      if from_top.find_where(tub => tub.lot.species == due) != cover or free < cover { continue }

      aside = Lift { tub: from_top[0], from: :stack(stack.place), to: :deck, due }
      target = suggest(others, aside.tub.lot, boat.order) else return aside
      sooner = boat.order[..(boat.order.find(aside.tub.lot.species) else never)]
      buried = target.tubs.filter(tub => sooner.has(tub.lot.species))
      if not buried.is_empty() and room_on_deck(boat) > 0 { return aside }
      return Lift { ..aside, to: :stack(target.place), buried }
    }
  }

  none
}

test "each lift is the one that the rules choose, and leaves just the rest of the list" (
  seed: u64,
) {
  var boat = crowded_boat(seed, bays: 5, tallest: 6)
  whole = lift_list(boat)
  for at, lift in whole.lifts {
    expect plain_next_lift(boat) == lift

    // The others that are ready are the list's landings of this species from the deck or a top.
    tops = boat.deck + boat.stacks.filter_map(stack => stack.tubs.last())
    others = whole.lifts[at + 1..].filter(it => it.tub.lot.species == lift.due and tops.has(it.tub))
    ready = boat.ready_lifts()
    expect ready[0] == lift
    expect ready[1..].sorted_by(it => it.tub.number) == others.sorted_by(it => it.tub.number)

    // The page gives a "Done" to each row that equals a ready lift, so none may come up again.
    expect not whole.lifts[at + 1..].any(later => Lift { ..later, due: lift.due } == lift)
    carry_out(lift, edit boat)
    expect room_on_deck(boat) >= 0
    expect lift_list(boat) == Unloading { lifts: whole.lifts[at + 1..], stop: whole.stop }
  }

  expect plain_next_lift(boat) is none and boat.ready_lifts().is_empty()
  expect whole.stop == due_on(boat).map(species => Stop { species, left: tubs_of(boat).size })
}

test "the list is the same whichever side of the boat each stack is on" (seed: u64) {
  boat = crowded_boat(seed, bays: 6, tallest: 8)
  whole = lift_list(boat)
  for bays in 1..=3 {
    stacks = in_rows(bays, boat.stacks)
    lifts = whole.lifts.map(lift => Lift {
      ..lift,
      from: moved_to(stacks, lift.from),
      to: moved_to(stacks, lift.to),
    })

    expect lift_list(Boat { ..boat, stacks }) == Unloading { lifts, stop: whole.stop }
  }
}

// Where a spot in a hold of one row is, once its stacks have been put in several.
fn moved_to(stacks: [Stack], spot: Spot) -> Spot {
  if spot is :stack(place) { :stack(stacks[place.bay - 1].place) } else { spot }
}

// Tries every sequence of lifts, even those from the deck to a stack.
fn fewest_left_aboard(start: Boat) -> Int {
  var waiting: List<Boat> = [start], seen = Set<List<List<Int>>>(), fewest = tubs_of(start).size
  while waiting.pop() is some(boat) {
    layout = (
      boat.stacks.map(stack => stack.tubs) + [boat.deck.sorted_by(tub => tub.lot.species.name)]
    ).map(tubs => tubs.map(tub => Int(tub.lot.species)))
    if seen.has(layout) { continue }
    seen.add(layout)
    fewest = min(fewest, tubs_of(boat).size)
    due = due_on(boat) else break

    for (tub, from) in within_reach(boat) {
      var spots = boat.stacks.filter(stack => stack.has_room()).map(it => Spot.stack(it.place))
      if room_on_deck(boat) > 0 { spots.push(:deck) }
      if tub.lot.species == due { spots.push(:ashore) }
      for to in spots {
        if to == from { continue }
        var next = copy boat
        carry_out(Lift { tub, from, to, due }, edit next)
        waiting.push(next)
      }
    }
  }

  fewest
}

test "no sequence of lifts leaves fewer tubs aboard than the list does" (seed: u64) {
  boat = crowded_boat(seed, bays: 3, tallest: 4)
  expect (lift_list(boat).stop?.left else 0) == fewest_left_aboard(boat)
}

// Each stack has the first species at the bottom and the last on top, and seven have a cod up there
// too, which is just enough to start digging with no deck.
test "the largest hold, full and upside down, is landed in a list that a page can show" {
  stacks = List.filled_by(max_rows * max_bays, index => Stack {
    place: Place { row: index / max_bays + 1, bay: index % max_bays + 1 },
    height: max_height,
    tubs: List.filled_by(max_height, level => Tub {
      number: index * max_height + level + 1,
      lot: lot(if index < 7 and level == 7 { :cod } else { Species.all[level] }),
    }),
  })

  deck_limit: DeckLimit? = each(none, some(0), some(99))
  unloading = lift_list(Boat { stacks, deck: [], deck_limit, order: shuffled([]) })
  expect unloading.stop is none and unloading.lifts.count(lift => lift.to is :ashore) == 768
  expect unloading.lifts.size < 2 * 768
}
