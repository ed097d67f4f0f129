// What the proof of `lift_list` needs. None of this is built.
part of lifts

spec fn is_by_turn(lifts: [Lift]) -> Bool {
  every later in 0..lifts.size {
    every sooner in 0..later { lifts[sooner].turn <= lifts[later].turn }
  }
}

// The stack's lifts go from the top down, and are already in the order of their turns.
spec fn empties(lifts: [Lift], stack: Stack) -> Bool {
  opaque

  own = lifts.filter(lift => lift.from == :stack(stack.place))
  own.map(lift => lift.tub) == stack.tubs.reversed() and is_by_turn(own)
}

// ## Joining lists of lifts

proof fn others_dont_matter(lifts: [Lift], others: [Lift], stack: Stack) {
  require empties(lifts, stack), every lift in others { lift.from != :stack(stack.place) }
  claim empties(lifts + others, stack) and empties(others + lifts, stack)

  filter_none(others, lift => lift.from == :stack(stack.place))
  filter_join(lifts, others, lift => lift.from == :stack(stack.place))
  filter_join(others, lifts, lift => lift.from == :stack(stack.place))
}

proof fn one_more_stack(lifts: [Lift], next: [Lift], stacks: [Stack], at: Size) {
  require at < stacks.size
  require next.map(lift => lift.tub) == stacks[at].tubs.reversed(), is_by_turn(next)
  require every lift in next { lift.from == :stack(stacks[at].place) }
  require every lift in lifts {
    any i in 0..at { lift.from == :stack(stacks[i].place) }
  }

  require is_permutation(lifts.map(lift => lift.tub), stacks[..at].flat_map(stack => stack.tubs))
  require if stacks.all_distinct(stack => stack.place) {
    every i in 0..at { empties(lifts, stacks[i]) }
  }

  claim is_permutation(
    (lifts + next).map(lift => lift.tub),
    stacks[..at + 1].flat_map(stack => stack.tubs),
  )
  claim if stacks.all_distinct(stack => stack.place) {
    every i in 0..at + 1 { empties(lifts + next, stacks[i]) }
  }

  map_join(lifts, next, lift => lift.tub)
  prove is_permutation(next.map(lift => lift.tub), stacks[at].tubs)
  prove stacks[..at + 1].flat_map(stack => stack.tubs)
    == stacks[..at].flat_map(stack => stack.tubs) + stacks[at].tubs
  if stacks.all_distinct(stack => stack.place) {
    filter_all(next, lift => lift.from == :stack(stacks[at].place))
    others_dont_matter(next, lifts, stacks[at])
    prove every i in 0..at { empties(lifts + next, stacks[i]) } by {
      others_dont_matter(lifts, next, stacks[i])
    }
  }
}

proof fn sent_by_both(first: [Lift], second: [Lift], spot: Spot) {
  claim sent_to(first + second, spot) == sent_to(first, spot) + sent_to(second, spot)

  filter_join(first, second, lift => lift.to == spot)
  map_join(
    first.filter(lift => lift.to == spot),
    second.filter(lift => lift.to == spot),
    lift => lift.tub,
  )
}

// Each tub that's dug out goes ashore, either at once or when the deck is cleared.
proof fn all_landed(clearing: [Lift], digging: [Lift], deck: [Tub]) {
  require every lift in clearing { lift.to == :ashore }
  require every lift in digging { lift.to == :ashore or lift.to == :deck }
  require clearing.map(lift => lift.tub) == deck + sent_to(digging, :deck)
  claim is_permutation(sent_to(clearing + digging, :ashore), digging.map(lift => lift.tub) + deck)

  (landing, waiting) =
    (digging.filter(lift => lift.to == :ashore), digging.filter(lift => lift.to == :deck))
  permutation_partition(digging, lift => lift.to == :ashore, lift => lift.to == :deck)
  permutation_map(landing + waiting, digging, lift => lift.tub)
  map_join(landing, waiting, lift => lift.tub)
  filter_all(clearing, lift => lift.to == :ashore)
  sent_by_both(clearing, digging, :ashore)
}

// ## Sorting them

proof fn same_landings(sorted: [Lift], unsorted: [Lift]) {
  require is_permutation(sorted, unsorted)
  claim is_permutation(sent_to(sorted, :ashore), sent_to(unsorted, :ashore))

  permutation_filter(sorted, unsorted, lift => lift.to == :ashore)
  permutation_map(
    sorted.filter(lift => lift.to == :ashore),
    unsorted.filter(lift => lift.to == :ashore),
    lift => lift.tub,
  )
}

// A tub is set aside in an earlier turn than its own.
proof fn set_aside_first(sorted: [Lift], unsorted: [Lift], deck: [Tub], order: [Species]) {
  require is_permutation(sorted, unsorted), is_by_turn(sorted)
  require every lift in unsorted { is_in_turn(lift, order) }
  require every lift in unsorted {
    if lift.from is :deck {
      lift.to is :ashore and (deck.has(lift.tub) or sent_to(unsorted, :deck).has(lift.tub))
    }
  }

  claim every at, lift in sorted {
    if lift.from is :deck {
      deck.has(lift.tub) or sent_to(sorted[..at], :deck).has(lift.tub)
    }
  } by {
    permutation_has_same_items(sorted, unsorted)
    if not deck.has(lift.tub) {
      prove unsorted.has(lift)
      sent_by_some(unsorted, lift.tub)
      prove any other in sorted { other.to == :deck and other.tub == lift.tub }
      if sorted.find_where(other => other.to == :deck and other.tub == lift.tub) is some(i) {
        prove unsorted.has(sorted[i])
        prove i < at
        prove sorted[..at][i] == sorted[i]
      }

      sent_by_some(sorted[..at], lift.tub)
    }
  }
}

proof fn sent_by_some(lifts: [Lift], tub: Tub) {
  claim sent_to(lifts, :deck).has(tub) == any lift in lifts { lift.to == :deck and lift.tub == tub }

  filter_is(lifts, lift => lift.to == :deck)
}

// A stable sort doesn't reorder lifts that were in order already.
proof fn still_from_the_top(sorted: [Lift], unsorted: [Lift], stack: Stack) {
  require keeps_ties(sorted, unsorted, (a, b) => a.turn < b.turn), is_by_turn(sorted)
  require empties(unsorted, stack), stack.tubs.all_distinct(tub => tub.number)
  claim taken_from(sorted, :stack(stack.place)) == stack.tubs.reversed()

  spot = Spot.stack(stack.place)
  (now, was) =
    (sorted.filter(lift => lift.from == spot), unsorted.filter(lift => lift.from == spot))
  permutation_filter(sorted, unsorted, lift => lift.from == spot)
  prove is_by_turn(was) and was.map(lift => lift.tub) == stack.tubs.reversed()
  prove every j in 0..now.size {
    every i in 0..j { appears_before(was, now[i], now[j]) }
  } by {
    prove appears_before(now, now[i], now[j])
    pair_keeps_order(sorted, unsorted, spot, now[i], now[j])
  }

  prove was.size == stack.tubs.size
  prove every i in 0..was.size { was[i].tub == stack.tubs[was.size - 1 - i] }
  same_order(now, was)
}

proof fn pair_keeps_order(sorted: [Lift], unsorted: [Lift], spot: Spot, x: Lift, y: Lift) {
  require keeps_ties(sorted, unsorted, (a, b) => a.turn < b.turn), is_by_turn(sorted)
  require is_by_turn(unsorted.filter(lift => lift.from == spot))
  require x.from == spot,
    y.from == spot,
    appears_before(sorted.filter(lift => lift.from == spot), x, y)
  claim appears_before(unsorted.filter(lift => lift.from == spot), x, y)

  filter_keeps_order(sorted, spot, x, y)
  filter_keeps_order(unsorted, spot, x, y)
  if x.turn == y.turn {
    prove every j in 0..sorted.size {
      every i in 0..j {
        if sorted[i] == x and sorted[j] == y { appears_before(unsorted, x, y) }
      }
    } by {
      tied_items_kept_order(sorted, unsorted, i, j, (a, b) => a.turn < b.turn)
    }
  } else {
    permutation_has_same_items(sorted, unsorted)
    filter_is(unsorted, lift => lift.from == spot)
    prove x.turn < y.turn
    prove unsorted.has(x) and unsorted.has(y)
    prove unsorted.filter(lift => lift.from == spot).has(x)
    prove unsorted.filter(lift => lift.from == spot).has(y)
  }
}

proof fn filter_keeps_order(lifts: [Lift], spot: Spot, x: Lift, y: Lift) {
  require x.from == spot, y.from == spot
  claim appears_before(lifts.filter(lift => lift.from == spot), x, y) == appears_before(lifts, x, y)

  if lifts.last() is some(last) {
    rest = lifts[..lifts.size - 1]
    filter_keeps_order(rest, spot, x, y)
    prove identical(lifts, rest + [last])
    filter_join(rest, [last], lift => lift.from == spot)
    filter_is(rest, lift => lift.from == spot)
    before_the_last(rest, last, x, y)
    before_the_last(rest.filter(lift => lift.from == spot), last, x, y)
  }
}

proof fn before_the_last(rest: [Lift], last: Lift, x: Lift, y: Lift) {
  claim appears_before(rest + [last], x, y)
    == (appears_before(rest, x, y) or (last == y and rest.has(x)))

  prove (rest + [last])[rest.size] == last
  prove every i in 0..rest.size { (rest + [last])[i] == rest[i] }
}

proof fn same_order(now: [Lift], was: [Lift]) {
  require is_permutation(now, was), was.all_distinct(lift => lift.tub.number)
  require every j in 0..now.size {
    every i in 0..j { appears_before(was, now[i], now[j]) }
  }

  claim identical(now, was)

  prove every i in 0..was.size { position(was, was[i]) == i }
  prove every j in 0..now.size {
    every i in 0..j { position(was, now[i]) < position(was, now[j]) }
  }

  permutation_sorted(now, was, (a, b) => position(was, a) < position(was, b))
}

spec fn position(lifts: [Lift], lift: Lift) -> Int { lifts.find(lift) else lifts.size }
