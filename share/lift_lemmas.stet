// What the proof of `lift_list` needs. None of this is built.
part of lifts

// ## Following the code's boat

spec fn is_after(now: Boat, start: Boat, done: [Lift]) -> Bool {
  now.order == start.order
    and now.deck_limit == start.deck_limit
    and now.deck == on_deck(start, done)
    and now.stacks.size == start.stacks.size
    and every i in 0..start.stacks.size {
      now.stacks[i].place == start.stacks[i].place
        and now.stacks[i].height == start.stacks[i].height
        and now.stacks[i].tubs == stacked(start.stacks[i], done)
    }
}

spec fn has_none_of(boat: Boat, species: [Species]) -> Bool {
  (every tub in boat.deck { not species.has(tub.lot.species) }) and every stack in boat.stacks {
    every tub in stack.tubs { not species.has(tub.lot.species) }
  }
}

spec fn is_on_course(now: Boat, start: Boat, done: [Lift], turn: Int) -> Bool {
  0 <= turn <= start.order.size
    and is_after(now, start, done)
    and is_sound(now)
    and can_make_all(start, done)
    and are_all_needed(start, done)
    and has_none_of(now, start.order[..turn])
}

// It lands a tub of this species, or moves another that's on top of one to where there's room.
spec fn works_toward(boat: Boat, lift: Lift, due: Species) -> Bool {
  lift.from != lift.to
    and can_lift(boat, [], lift.tub, lift.from)
    and if lift.to is :ashore {
      lift.tub.lot.species == due
    } else {
      lift.tub.lot.species != due
        and can_put(boat, [], lift.tub, lift.to)
        and any stack in boat.stacks {
          lift.from == :stack(stack.place) and any tub in stack.tubs { tub.lot.species == due }
        }
    }
}

proof fn one_more_lift(start: Boat, done: [Lift], turn: Size, was: Boat, lift: Lift, now: Boat) {
  require turn < start.order.size, if lift.from != lift.to { is_after(now, was, [lift]) }
  require if is_sound(start) {
    is_on_course(was, start, done, turn) and works_toward(was, lift, start.order[turn])
  }

  claim if is_sound(start) { is_on_course(now, start, done + [lift], turn) }

  if is_sound(start) {
    prove identical((done + [lift])[..done.size], done)
    prove not start.order[..turn].has(lift.tub.lot.species)
    prove can_lift(start, done, lift.tub, lift.from)
    prove can_put(start, done, lift.tub, lift.to)
    prove lift.to is :ashore or uncovers(start, done, lift)
    prove can_make_all(start, done + [lift])
    prove are_all_needed(start, done + [lift])
    prove is_after(now, start, done + [lift])
    nothing_overflows(start, done + [lift])
    prove is_sound(now)
    prove has_none_of(now, start.order[..turn])
  }
}

// ## Digging

spec fn has_none_within_reach(boat: Boat, due: Species) -> Bool {
  (every tub in boat.deck { tub.lot.species != due })
    and every stack in boat.stacks { stack.tubs.last()?.lot.species != due }
}

// In the stacks and on deck together, if the deck has a limit.
spec fn free_in(boat: Boat) -> Int {
  boat.stacks.sum(stack => stack.height - stack.tubs.size)
    + (boat.deck_limit else 0)
    - boat.deck.size
}

// A tub can be uncovered just if the boat has as many free places as there are levels above it.
spec fn can_dig(boat: Boat, stack: Stack, due: Species) -> Bool {
  any level in 0..stack.tubs.size {
    stack.tubs[level].lot.species == due
      and (boat.deck_limit is none or stack.height - 1 - level <= free_in(boat))
  }
}

spec fn is_out_of_reach(boat: Boat, due: Species) -> Bool {
  has_none_within_reach(boat, due) and every stack in boat.stacks { not can_dig(boat, stack, due) }
}

proof fn only_room_is_on_deck(boat: Boat, at: Size) {
  require at < boat.stacks.size
  claim if every i, stack in boat.stacks { i == at or stack.tubs.size == stack.height } {
    boat.stacks.sum(stack => stack.height - stack.tubs.size)
      == boat.stacks[at].height - boat.stacks[at].tubs.size
  }

  if every i, stack in boat.stacks { i == at or stack.tubs.size == stack.height } {
    sum_differs_at(boat.stacks, at, stack => stack.height - stack.tubs.size, _ => 0)
  }
}

// ## What's true after any lifts that can be made

proof fn nothing_overflows(boat: Boat, done: [Lift]) {
  require is_sound(boat), can_make_all(boat, done)
  claim every stack in boat.stacks { stacked(stack, done).size <= stack.height }
  claim if boat.deck_limit is some(limit) { on_deck(boat, done).size <= limit }

  if done.size > 0 { nothing_overflows(boat, done[..done.size - 1]) }
}

spec fn count_aboard(boat: Boat, done: [Lift], counts: fn(Tub) -> Bool) -> Int {
  boat.stacks.sum(stack => stacked(stack, done).count(counts)) + on_deck(boat, done).count(counts)
}

proof fn no_tub_is_lost(boat: Boat, done: [Lift], counts: fn(Tub) -> Bool) {
  require is_sound(boat), can_make_all(boat, done)
  claim count_aboard(boat, done, counts) + landed(done).count(counts)
    == count_aboard(boat, [], counts)

  if done.last() is some(lift) {
    rest = done[..done.size - 1]
    no_tub_is_lost(boat, rest, counts)
    weight = Int(counts(lift.tub))
    prove every stack in boat.stacks {
      stacked(stack, done).count(counts)
        == stacked(stack, rest).count(counts)
          + share_of(stack, lift.to, weight)
          - share_of(stack, lift.from, weight)
    }

    shares_add_up(boat.stacks, lift.to, weight)
    shares_add_up(boat.stacks, lift.from, weight)
    sum_of_three(
      boat.stacks,
      stack => stacked(stack, done).count(counts),
      stack => stacked(stack, rest).count(counts),
      stack => share_of(stack, lift.to, weight),
      stack => share_of(stack, lift.from, weight),
    )
  }
}

spec fn share_of(stack: Stack, spot: Spot, weight: Int) -> Int {
  if spot == :stack(stack.place) { weight } else { 0 }
}

proof fn shares_add_up(stacks: [Stack], spot: Spot, weight: Int) {
  require stacks.all_distinct(stack => stack.place)
  claim stacks.sum(stack => share_of(stack, spot, weight))
    == if any stack in stacks { spot == :stack(stack.place) } { weight } else { 0 }

  if stacks.size > 0 { shares_add_up(stacks[..stacks.size - 1], spot, weight) }
}

proof fn sum_of_three(
  stacks: [Stack],
  whole: fn(Stack) -> Int,
  base: fn(Stack) -> Int,
  added: fn(Stack) -> Int,
  removed: fn(Stack) -> Int,
) {
  require every stack in stacks { whole(stack) == base(stack) + added(stack) - removed(stack) }
  claim stacks.sum(whole) == stacks.sum(base) + stacks.sum(added) - stacks.sum(removed)

  if stacks.size > 0 {
    sum_of_three(stacks[..stacks.size - 1], whole, base, added, removed)
  }
}

proof fn counted_in_stacks(stacks: [Stack], done: [Lift], counts: fn(Tub) -> Bool) {
  claim stacks.flat_map(stack => stacked(stack, done)).count(counts)
    == stacks.sum(stack => stacked(stack, done).count(counts))

  if stacks.size > 0 { counted_in_stacks(stacks[..stacks.size - 1], done, counts) }
}

proof fn all_are_landed(start: Boat, done: [Lift], now: Boat) {
  require if is_sound(start) { is_on_course(now, start, done, start.order.size) }
  claim if is_sound(start) { is_permutation(landed(done), aboard(start, [])) }

  if is_sound(start) {
    prove every species: Species { start.order.has(species) }
    prove now.deck.size == 0 and every stack in now.stacks { stack.tubs.size == 0 }
    prove every stack in start.stacks { stacked(stack, done).size == 0 }
    prove every tub: Tub {
      landed(done).count_of(tub) == aboard(start, []).count_of(tub)
    } by {
      no_tub_is_lost(start, done, other => other == tub)
      counted_in_stacks(start.stacks, [], other => other == tub)
      prove count_aboard(start, done, other => other == tub) == 0
    }
  }
}

// ## Why no other lifts do better
//
// Only a landing frees a place. So until more tubs have been landed than the list lands, those at
// the bottom of each stack can't be moved. If the list stops, those include every tub of the due
// species that it leaves, and no later species can be landed either.

proof fn only_landings_make_room(boat: Boat, done: [Lift]) {
  require is_sound(boat), can_make_all(boat, done), boat.deck_limit is not none
  claim boat.stacks.sum(stack => stack.height - stacked(stack, done).size)
      + (boat.deck_limit else 0)
      - on_deck(boat, done).size
    == free_in(boat) + landed(done).size
  claim every stack in boat.stacks {
    stack.height - stacked(stack, done).size <= free_in(boat) + landed(done).size
  }

  no_tub_is_lost(boat, done, _ => true)
  nothing_overflows(boat, done)
  sum_of_three(
    boat.stacks,
    stack => stack.height - stacked(stack, done).size,
    stack => stack.height - stack.tubs.size,
    stack => stacked(stack, []).count(_ => true),
    stack => stacked(stack, done).count(_ => true),
  )
  prove every stack in boat.stacks {
    stack.height - stacked(stack, done).size
      <= boat.stacks.sum(other => other.height - stacked(other, done).size)
  }
}

// The tubs that stay where they are while the boat has no more than this many free places.
spec fn bottom(stack: Stack, free: Int) -> [Tub] {
  stack.tubs[..max(0, min(stack.tubs.size, stack.height - free))]
}

spec fn begins_with(tubs: [Tub], first: [Tub]) -> Bool {
  first.size <= tubs.size and every level in 0..first.size { tubs[level] == first[level] }
}

proof fn bottoms_stay(boat: Boat, done: [Lift], free: Int) {
  require is_sound(boat), can_make_all(boat, done), boat.deck_limit is not none
  require free_in(boat) + landed(done).size <= free
  claim every stack in boat.stacks { begins_with(stacked(stack, done), bottom(stack, free)) }
  claim every stack in boat.stacks { bottom(stack, free).size == max(0, stack.height - free) }

  only_landings_make_room(boat, done)
  if done.size > 0 { bottoms_stay(boat, done[..done.size - 1], free) }
}

spec fn is_due_by(boat: Boat, due: Species, tub: Tub) -> Bool {
  not lands_before(boat.order, due, tub.lot.species)
}

// Landing `count` tubs frees too few places to reach some tub of this species, and no more than
// that can be landed without it.
spec fn is_walled_in(boat: Boat, due: Species, count: Int) -> Bool {
  free = free_in(boat) + count + 1
  boat.deck_limit is not none
    and count >= 0
    and (any stack in boat.stacks {
      any tub in bottom(stack, free) { tub.lot.species == due }
    })
    and count_aboard(boat, [], tub => is_due_by(boat, due, tub))
      <= count
        + boat.stacks.sum(stack => bottom(stack, free).count(tub => is_due_by(boat, due, tub)))
}

proof fn wall_holds(boat: Boat, done: [Lift], due: Species, count: Int) {
  require is_sound(boat), can_make_all(boat, done), is_walled_in(boat, due, count)
  claim landed(done).size <= count
  claim landed(done).count(tub => is_due_by(boat, due, tub)) == landed(done).size

  if done.last() is some(lift) {
    (rest, free) = (done[..done.size - 1], free_in(boat) + count + 1)
    wall_holds(boat, rest, due, count)
    bottoms_stay(boat, rest, free)
    prove any stack in boat.stacks {
      any tub in stacked(stack, rest) { tub.lot.species == due }
    }

    prove if lift.to is :ashore { is_due_by(boat, due, lift.tub) }
    prove landed(done).count(tub => is_due_by(boat, due, tub)) == landed(done).size

    bottoms_stay(boat, done, free)
    prove every stack in boat.stacks {
      bottom(stack, free).count(tub => is_due_by(boat, due, tub))
        <= stacked(stack, done).count(tub => is_due_by(boat, due, tub))
    } by {
      count_in_two(stacked(stack, done), bottom(stack, free), tub => is_due_by(boat, due, tub))
    }

    sum_le(
      boat.stacks,
      stack => bottom(stack, free).count(tub => is_due_by(boat, due, tub)),
      stack => stacked(stack, done).count(tub => is_due_by(boat, due, tub)),
    )
    no_tub_is_lost(boat, done, tub => is_due_by(boat, due, tub))
  }
}

proof fn count_in_two(tubs: [Tub], first: [Tub], counts: fn(Tub) -> Bool) {
  require begins_with(tubs, first)
  claim first.count(counts) <= tubs.count(counts)
  claim if every level in first.size..tubs.size { not counts(tubs[level]) } {
    first.count(counts) == tubs.count(counts)
  }

  prove identical(tubs, first + tubs[first.size..])

  count_join(first, tubs[first.size..], counts)
  count_range(tubs[first.size..], counts)
}

proof fn same_sums(start: Boat, done: [Lift], now: Boat, count: Size) {
  require is_after(now, start, done), count <= start.stacks.size
  claim now.stacks[..count].sum(stack => stack.height - stack.tubs.size)
    == start.stacks[..count].sum(stack => stack.height - stacked(stack, done).size)
  claim now.stacks[..count].sum(stack => stack.tubs.size)
    == start.stacks[..count].sum(stack => stacked(stack, done).count(_ => true))

  if count > 0 { same_sums(start, done, now, count - 1) }
}

proof fn stops_at_a_wall(start: Boat, done: [Lift], turn: Size, now: Boat) {
  require turn < start.order.size, is_sound(start), is_on_course(now, start, done, turn)
  require is_out_of_reach(now, start.order[turn])
  require any stack in now.stacks {
    any tub in stack.tubs { tub.lot.species == start.order[turn] }
  }

  claim is_walled_in(start, start.order[turn], landed(done).size)

  (due, free) = (start.order[turn], free_in(start) + landed(done).size + 1)
  prove start.deck_limit is not none
  only_landings_make_room(start, done)
  same_sums(start, done, now, start.stacks.size)
  prove free_in(now) == free - 1
  bottoms_stay(start, done, free)
  prove every tub: Tub {
    if is_due_by(start, due, tub) {
      tub.lot.species == due or start.order[..turn].has(tub.lot.species)
    }
  }

  prove every i, stack in start.stacks {
    every level in bottom(stack, free).size..now.stacks[i].tubs.size {
      not is_due_by(start, due, now.stacks[i].tubs[level])
        and now.stacks[i].tubs[level].lot.species != due
    }
  }

  prove any stack in start.stacks {
    any tub in bottom(stack, free) { tub.lot.species == due }
  }

  prove every stack in start.stacks {
    bottom(stack, free).count(tub => is_due_by(start, due, tub))
      == stacked(stack, done).count(tub => is_due_by(start, due, tub))
  } by {
    count_in_two(stacked(stack, done), bottom(stack, free), tub => is_due_by(start, due, tub))
  }

  sum_same(
    start.stacks,
    stack => bottom(stack, free).count(tub => is_due_by(start, due, tub)),
    stack => stacked(stack, done).count(tub => is_due_by(start, due, tub)),
  )
  prove on_deck(start, done).count(tub => is_due_by(start, due, tub)) == 0
  no_tub_is_lost(start, done, tub => is_due_by(start, due, tub))
}

proof fn nothing_does_better(start: Boat, done: [Lift], turn: Size, now: Boat) {
  require turn < start.order.size, is_out_of_reach(now, start.order[turn])
  require if is_sound(start) { is_on_course(now, start, done, turn) }
  require any stack in now.stacks {
    any tub in stack.tubs { tub.lot.species == start.order[turn] }
  }

  claim if is_sound(start) { is_the_most_possible(start, landed(done).size) }
  claim if is_sound(start) {
    now.stacks.sum(stack => stack.tubs.size) + now.deck.size + landed(done).size
      == aboard(start, []).size
  }

  if is_sound(start) {
    stops_at_a_wall(start, done, turn, now)
    prove every lifts: List<Lift> {
      if can_make_all(start, lifts) { landed(lifts).size <= landed(done).size }
    } by {
      wall_holds(start, lifts, start.order[turn], landed(done).size)
    }

    no_tub_is_lost(start, done, _ => true)
    counted_in_stacks(start.stacks, [], _ => true)
    same_sums(start, done, now, start.stacks.size)
  }
}
