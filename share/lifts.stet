// The list of lifts that empties the boat in port.
//
// Each species has a turn. A tub leaves its stack in the first turn that needs it or anything under
// it. If that's its own turn it goes ashore, and otherwise it waits on deck until then.
import ./landing_order { first_turn, is_in_the_way, lands_before, turn_of }
import ./species { Species }
import ./stacks { Spot, Stack, Tub }

pub data Lift { tub: Tub, from: Spot, to: Spot, turn: Size }

pub fn lift_list(stacks: [Stack], deck: [Tub], order: [Species]) -> List<Lift> {
  // No tub goes ashore ahead of an earlier species.
  claim every later in 0..result.size {
    every sooner in 0..later {
      if result[sooner].to is :ashore and result[later].to is :ashore {
        not lands_before(order, result[later].tub.lot.species, result[sooner].tub.lot.species)
      }
    }
  }

  // In each turn the deck is cleared first, since those tubs are out of the cold. The sort is
  // stable, so each stack is still taken from the top down.
  digging = stacks.flat_map(stack => emptying(stack, order))
  set_aside = digging.filter(lift => lift.to is :deck).map(lift => lift.tub)
  var lifts = (deck + set_aside).map(tub => from_deck(tub, order)) + digging
  prove every lift in lifts { is_in_turn(lift, order) }
  lifts.sort_by(lift => lift.turn)
  prove every lift in lifts { is_in_turn(lift, order) }
  lifts
}

spec fn is_in_turn(lift: Lift, order: [Species]) -> Bool {
  if lift.to is :ashore { lift.turn == turn_of(order, lift.tub.lot.species) }
}

// Lifts each of a stack's tubs, from the top down.
fn emptying(stack: Stack, order: [Species]) -> List<Lift> {
  claim every lift in result { is_in_turn(lift, order) }

  List.filled_by(stack.tubs.size, depth => from_stack(stack, stack.tubs.size - 1 - depth, order))
}

fn from_stack(stack: Stack, level: Size, order: [Species]) -> Lift {
  require level < stack.tubs.size

  // A tub is set aside if it's on top of an earlier species, and otherwise goes straight ashore.
  spec covers_earlier = any below in 0..level {
    lands_before(order, stack.tubs[below].lot.species, stack.tubs[level].lot.species)
  }

  claim result.tub == stack.tubs[level]
  claim if covers_earlier { result.to is :deck } else { result.to is :ashore }
  claim is_in_turn(result, order)

  Lift {
    tub: stack.tubs[level],
    from: :stack(stack.place),
    to: if is_in_the_way(stack.tubs, level, order) { :deck } else { :ashore },
    turn: first_turn(stack.tubs[..level + 1], order),
  }
}

fn from_deck(tub: Tub, order: [Species]) -> Lift {
  Lift { tub, from: :deck, to: :ashore, turn: turn_of(order, tub.lot.species) }
}
