// The list of lifts that empties the boat in port.
//
// Each species has a turn. A tub leaves its stack in the first turn that needs it or anything under
// it. If that's its own turn it goes ashore, and otherwise it waits on deck until then.
import ./landing_order { first_turn, is_in_the_way, lands_before, turn_of }
import ./species { Species }
import ./stacks { Spot, Stack, Tub }

part lift_lemmas

pub data Lift { tub: Tub, from: Spot, to: Spot, turn: Size }

pub fn lift_list(stacks: [Stack], deck: [Tub], order: [Species]) -> List<Lift> {
  // Each tub that's aboard is landed once, and no other is.
  claim is_permutation(sent_to(result, :ashore), stacks.flat_map(stack => stack.tubs) + deck)

  // A stack's lifts take just its tubs, from the top down, so each takes the one that's then on
  // top.
  claim every stack in stacks {
    if stacks.all_distinct(other => other.place) and stack.tubs.all_distinct(tub => tub.number) {
      taken_from(result, :stack(stack.place)) == stack.tubs.reversed()
    }
  }

  // A tub is only landed from the deck if it began there, or has been set aside by then.
  claim every at, lift in result {
    if lift.from is :deck {
      deck.has(lift.tub) or sent_to(result[..at], :deck).has(lift.tub)
    }
  }

  // Any other lift is from a stack, and goes to the deck just if its tub is on an earlier species.
  claim every lift in result {
    (lift.from is :deck and lift.to is :ashore)
      or any stack in stacks { digs_out(lift, stack, order) }
  }

  // No tub goes ashore ahead of an earlier species.
  claim every later in 0..result.size {
    every sooner in 0..later {
      if result[sooner].to is :ashore and result[later].to is :ashore {
        not lands_before(order, result[later].tub.lot.species, result[sooner].tub.lot.species)
      }
    }
  }

  // In each turn the deck is cleared first, since those tubs are out of the cold. The sort is
  // stable, so each stack is still taken from the top down.
  var lifts = all_lifts(stacks, deck, order)
  spec unsorted = lifts
  lifts.sort_by(lift => lift.turn)
  proof same_landings(lifts, unsorted)
  proof set_aside_first(lifts, unsorted, deck, order)
  prove every stack in stacks {
    if stacks.all_distinct(other => other.place) and stack.tubs.all_distinct(tub => tub.number) {
      taken_from(lifts, :stack(stack.place)) == stack.tubs.reversed()
    }
  } by {
    still_from_the_top(lifts, unsorted, stack)
  }

  prove every lift in lifts { is_in_turn(lift, order) }
  lifts
}

// Those from the deck, and then each stack's.
fn all_lifts(stacks: [Stack], deck: [Tub], order: [Species]) -> List<Lift> {
  claim is_permutation(sent_to(result, :ashore), stacks.flat_map(stack => stack.tubs) + deck)
  claim if stacks.all_distinct(stack => stack.place) {
    every stack in stacks { empties(result, stack) }
  }

  claim every lift in result {
    if lift.from is :deck { deck.has(lift.tub) or sent_to(result, :deck).has(lift.tub) }
  }

  claim every lift in result {
    (lift.from is :deck and lift.to is :ashore)
      or any stack in stacks { digs_out(lift, stack, order) }
  }

  claim every lift in result { is_in_turn(lift, order) }

  digging = emptying_all(stacks, order)
  set_aside = digging.filter(lift => lift.to == :deck).map(lift => lift.tub)
  clearing = (deck + set_aside).map(tub => from_deck(tub, order))
  prove clearing.map(lift => lift.tub) == deck + sent_to(digging, :deck)
  proof all_landed(clearing, digging, deck)
  proof sent_by_both(clearing, digging, :deck)
  prove every stack in stacks {
    if empties(digging, stack) { empties(clearing + digging, stack) }
  } by {
    others_dont_matter(digging, clearing, stack)
  }

  clearing + digging
}

fn emptying_all(stacks: [Stack], order: [Species]) -> List<Lift> {
  claim is_permutation(result.map(lift => lift.tub), stacks.flat_map(stack => stack.tubs))
  claim if stacks.all_distinct(stack => stack.place) {
    every stack in stacks { empties(result, stack) }
  }

  claim every lift in result {
    any stack in stacks { digs_out(lift, stack, order) }
  }

  claim every lift in result { is_in_turn(lift, order) }

  var lifts = List<Lift>()
  for at, stack in stacks {
    invariant is_permutation(lifts.map(lift => lift.tub), stacks[..at].flat_map(done => done.tubs))
    invariant every lift in lifts {
      any i in 0..at { digs_out(lift, stacks[i], order) }
    }

    invariant if stacks.all_distinct(other => other.place) {
      every i in 0..at { empties(lifts, stacks[i]) }
    }

    next = emptying(stack, order)
    proof one_more_stack(lifts, next, stacks, at)
    lifts.append(next)
  }

  lifts
}

spec fn sent_to(lifts: [Lift], spot: Spot) -> [Tub] {
  lifts.filter(lift => lift.to == spot).map(lift => lift.tub)
}

spec fn taken_from(lifts: [Lift], spot: Spot) -> [Tub] {
  lifts.filter(lift => lift.from == spot).map(lift => lift.tub)
}

spec fn digs_out(lift: Lift, stack: Stack, order: [Species]) -> Bool {
  lift.from == :stack(stack.place) and any level in 0..stack.tubs.size {
    lift.tub == stack.tubs[level]
      and lift.to == if covers_earlier(stack.tubs, level, order) { Spot.deck } else { Spot.ashore }
  }
}

spec fn covers_earlier(tubs: [Tub], level: Int, order: [Species]) -> Bool {
  require 0 <= level < tubs.size

  any below in 0..level {
    lands_before(order, tubs[below].lot.species, tubs[level].lot.species)
  }
}

spec fn is_in_turn(lift: Lift, order: [Species]) -> Bool {
  due = turn_of(order, lift.tub.lot.species)
  if lift.to is :ashore { lift.turn == due } else { lift.turn < due }
}

// Lifts each of a stack's tubs, from the top down.
fn emptying(stack: Stack, order: [Species]) -> List<Lift> {
  claim result.map(lift => lift.tub) == stack.tubs.reversed()
  claim is_by_turn(result)
  claim every lift in result { digs_out(lift, stack, order) }
  claim every lift in result { is_in_turn(lift, order) }

  List.filled_by(stack.tubs.size, depth => from_stack(stack, stack.tubs.size - 1 - depth, order))
}

fn from_stack(stack: Stack, level: Size, order: [Species]) -> Lift {
  require level < stack.tubs.size

  // A tub is set aside if it's on top of an earlier species, and otherwise goes straight ashore.
  claim if covers_earlier(stack.tubs, level, order) {
    result.to is :deck
  } else {
    result.to is :ashore
  }

  claim result.tub == stack.tubs[level]
  claim is_in_turn(result, order)

  Lift {
    tub: stack.tubs[level],
    from: :stack(stack.place),
    to: if is_in_the_way(stack.tubs, level, order) { :deck } else { :ashore },
    turn: first_turn(stack.tubs[..level + 1], order),
  }
}

fn from_deck(tub: Tub, order: [Species]) -> Lift {
  Lift { tub, from: :deck, to: :ashore, turn: turn_of(order, tub.lot.species) }
}
