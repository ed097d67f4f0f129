// Builds holds for tests from a few words.
import time
import ./landing_order { LandingOrder }
import ./species { Species }
import ./stacks { Lot, max_bays, max_height, Place, Stack, Tub }

pub fn lot(species: Species, day: Int = 1) -> Lot {
  Lot { species, caught: time.Date.of(2027, 3, day) else never }
}

// One row of stacks, each listed from the floor up. Tub 21 is the first in A2, 22 the second, and
// so on. Whatever doesn't fit is left out.
pub fn row_of(height: Int, contents: [List<Species>]) -> List<Stack> {
  var stacks = List<Stack>()
  for index, species in contents[..min(contents.size, max_bays)] {
    bay = index + 1
    count = min(species.size, height)
    tubs =
      List.filled_by(count, level => Tub { number: bay * 10 + level + 1, lot: lot(species[level]) })
    stacks.push(Stack { place: Place { row: 1, bay }, height, tubs })
  }

  stacks
}

// The same stacks, in the same order, with this many to a row.
pub fn in_rows(bays: Int, stacks: [Stack]) -> List<Stack> {
  List.filled_by(stacks.size, index => Stack {
    ..stacks[index],
    place: Place { row: index / bays + 1, bay: index % bays + 1 },
  })
}

// The usual order, with each of these species moved to the front in turn.
pub fn shuffled(moves: [Species]) -> LandingOrder {
  var order = Species.all.map(species => species)
  for moved in moves {
    order.retain(species => species != moved)
    order.insert(0, moved)
  }

  LandingOrder.of(order) else never
}
