// How the claims say what lifts do to a boat. None of this is built, and it shares no code with
// the list. Each takes the boat as it began, and the lifts that have been made since.
part of lifts

// The server's chart is always like this.
spec fn is_sound(boat: Boat) -> Bool {
  boat.stacks.all_distinct(stack => stack.place)
    and (every stack in boat.stacks { stack.tubs.size <= stack.height })
    and not (boat.deck_limit is some(limit) and boat.deck.size > limit)
}

spec fn stacked(stack: Stack, done: [Lift]) -> [Tub] {
  lift = done.last() else return stack.tubs
  was = stacked(stack, done[..done.size - 1])
  if lift.to == :stack(stack.place) { return was + [lift.tub] }
  if lift.from == :stack(stack.place) and was.size > 0 { was[..was.size - 1] } else { was }
}

spec fn on_deck(boat: Boat, done: [Lift]) -> [Tub] {
  lift = done.last() else return boat.deck
  was = on_deck(boat, done[..done.size - 1])
  if lift.to is :deck { return was + [lift.tub] }
  if lift.from is :deck and was.find(lift.tub) is some(at) { was.without(at) } else { was }
}

spec fn landed(done: [Lift]) -> [Tub] {
  lift = done.last() else return []
  was = landed(done[..done.size - 1])
  if lift.to is :ashore { was + [lift.tub] } else { was }
}

spec fn aboard(boat: Boat, done: [Lift]) -> [Tub] {
  boat.stacks.flat_map(stack => stacked(stack, done)) + on_deck(boat, done)
}

// No lifts that can be made land more tubs than this, even if some go from the deck to a stack.
spec fn is_the_most_possible(boat: Boat, count: Int) -> Bool {
  every lifts: List<Lift> {
    if can_make_all(boat, lifts) { landed(lifts).size <= count }
  }
}

// Whether each can be made when its turn comes.
spec fn can_make_all(boat: Boat, lifts: [Lift]) -> Bool {
  lift = lifts.last() else return true
  done = lifts[..lifts.size - 1]
  can_make_all(boat, done)
    and lift.from != lift.to
    and can_lift(boat, done, lift.tub, lift.from)
    and can_put(boat, done, lift.tub, lift.to)
}

spec fn can_lift(boat: Boat, done: [Lift], tub: Tub, from: Spot) -> Bool {
  match from {
    :stack(place) => any stack in boat.stacks {
      stack.place == place and stacked(stack, done).last() == tub
    }
    :deck => on_deck(boat, done).has(tub)
    :ashore => false
  }
}

spec fn can_put(boat: Boat, done: [Lift], tub: Tub, to: Spot) -> Bool {
  match to {
    :stack(place) => any stack in boat.stacks {
      stack.place == place and stacked(stack, done).size < stack.height
    }
    :deck => not (boat.deck_limit is some(limit) and on_deck(boat, done).size >= limit)
    :ashore => not has_earlier(on_deck(boat, done), tub, boat.order)
      and every stack in boat.stacks { not has_earlier(stacked(stack, done), tub, boat.order) }
  }
}

// Whether each lift that isn't a landing takes its tub off a stack that has an earlier species.
spec fn are_all_needed(boat: Boat, lifts: [Lift]) -> Bool {
  lift = lifts.last() else return true
  done = lifts[..lifts.size - 1]
  are_all_needed(boat, done) and (lift.to is :ashore or uncovers(boat, done, lift))
}

spec fn uncovers(boat: Boat, done: [Lift], lift: Lift) -> Bool {
  any stack in boat.stacks {
    lift.from == :stack(stack.place) and has_earlier(stacked(stack, done), lift.tub, boat.order)
  }
}

spec fn has_earlier(tubs: [Tub], than: Tub, order: [Species]) -> Bool {
  any tub in tubs { lands_before(order, tub.lot.species, than.lot.species) }
}
