// Where the next tub should go.
import ./balance { balance_of }
import ./landing_order { first_turn, lands_before, turn_of }
import ./species { Species }
import ./stacks { Lot, Stack, Tub }

// Whether a tub of this species would cover one that's landed sooner, if it went on this stack.
spec fn would_bury(stack: Stack, species: Species, order: [Species]) -> Bool {
  any tub in stack.tubs { lands_before(order, tub.lot.species, species) }
}

spec fn count_buried(stack: Stack, species: Species, order: [Species]) -> Int {
  stack.tubs.count(tub => lands_before(order, tub.lot.species, species))
}

// The tubs that it would cover.
pub fn buried_by(stack: Stack, species: Species, order: [Species]) -> List<Tub> {
  claim result.is_empty() != would_bury(stack, species, order)
  claim result.size == count_buried(stack, species, order)
  claim every tub: Tub {
    result.has(tub) == (stack.tubs.has(tub) and lands_before(order, tub.lot.species, species))
  }

  stack.tubs.filter(tub => turn_of(order, tub.lot.species) < turn_of(order, species))
}

// For a tub that's already aboard. It takes no notice of the boat's sides.
pub fn suggest(stacks: [Stack], lot: Lot, order: [Species]) -> Stack? {
  // There's a suggestion unless the hold is full, and it's a stack that has room.
  claim (result is none) == every stack in stacks { stack.tubs.size >= stack.height }
  claim if result is some(chosen) { stacks.has(chosen) and chosen.tubs.size < chosen.height }

  // It never buries an earlier species if some stack with room would avoid it.
  claim if result is some(chosen) and would_bury(chosen, lot.species, order) {
    every stack in stacks {
      stack.tubs.size >= stack.height or would_bury(stack, lot.species, order)
    }
  }

  stacks.filter(stack => stack.has_room()).min_by(stack => drawbacks(stack, lot, order))
}

// For a new tub, which is also used to keep the boat level. It takes all of the hold's stacks.
pub fn suggest_new(stacks: [Stack], lot: Lot, order: [Species]) -> Stack? {
  // There's a suggestion unless the hold is full, and it's a stack that has room.
  claim (result is none) == every stack in stacks { stack.tubs.size >= stack.height }
  claim if result is some(chosen) { stacks.has(chosen) and chosen.tubs.size < chosen.height }

  // However heavy a side is, it never buries an earlier species if some stack with room would
  // avoid it.
  claim if result is some(chosen) and would_bury(chosen, lot.species, order) {
    every stack in stacks {
      stack.tubs.size >= stack.height or would_bury(stack, lot.species, order)
    }
  }

  // No stack with room buries fewer tubs, or buries as few and is better for the boat's balance.
  spec sides = balance_of(stacks)
  claim if result is some(chosen) {
    every stack in stacks {
      more = count_buried(stack, lot.species, order) - count_buried(chosen, lot.species, order)
      stack.tubs.size >= stack.height
        or more > 0
        or (more == 0 and sides.reluctance(chosen.place.row) <= sides.reluctance(stack.place.row))
    }
  }

  // While the sides are fewer than 4 tubs apart, they make no difference.
  claim if -4 < sides.port - sides.starboard < 4 { result == suggest(stacks, lot, order) }

  balance = balance_of(stacks)
  stacks.filter(stack => stack.has_room()).min_by(stack => {
    (buried, turn, is_other_lot, shortness) = drawbacks(stack, lot, order)
    (buried, balance.reluctance(stack.place.row), turn, is_other_lot, shortness)
  })
}

// What counts against a stack, with the worst first. Smaller is better.
fn drawbacks(stack: Stack, lot: Lot, order: [Species]) -> (Int, Int, Bool, Int) {
  (
    buried_by(stack, lot.species, order).size,
    // The later a stack is dug into, the more species it can take, so it's worth saving.
    first_turn(stack.tubs, order),
    stack.tubs.last()?.lot != lot,
    -stack.tubs.size,
  )
}
