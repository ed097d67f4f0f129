// The order in which species are landed.
import ./species { Species }
import ./stacks { Stack, Tub }

// The first species is landed first.
pub type LandingOrder = List<Species>
  where it.size == Species.all.size and Species.all.all(species => it.has(species)),
    "List each species once."

// What the claims mean by an earlier species. It doesn't use `turn_of`, so that they check that
// too.
pub spec fn lands_before(order: [Species], earlier: Species, later: Species) -> Bool {
  any at in 0..order.size {
    order[at] == earlier and every i in 0..=at { order[i] != later }
  }
}

// Counts from 0, for the species that's landed first.
pub fn turn_of(order: [Species], species: Species) -> Size {
  claim result <= order.size and not order[..result].has(species)
  claim result == order.size or order[result] == species

  order.find(species) else order.size
}

// The first turn in which any of these tubs is landed. With no tubs, that's after every species.
pub fn first_turn(tubs: [Tub], order: [Species]) -> Size {
  tubs.map(tub => turn_of(order, tub.lot.species)).min() else order.size
}

// Whether the tub at this level has to be set aside to get at an earlier species.
pub fn is_in_the_way(tubs: [Tub], level: Size, order: [Species]) -> Bool {
  require level < tubs.size
  claim result == any below in 0..level {
    lands_before(order, tubs[below].lot.species, tubs[level].lot.species)
  }

  first_turn(tubs[..level], order) < turn_of(order, tubs[level].lot.species)
}

pub fn count_in_the_way(stacks: [Stack], order: [Species]) -> Int {
  var count = 0
  for stack in stacks {
    for level in 0..stack.tubs.size {
      if is_in_the_way(stack.tubs, level, order) { count += 1 }
    }
  }

  count
}

expect turn_of([:ling, :cod, :tusk], :cod) == 1
