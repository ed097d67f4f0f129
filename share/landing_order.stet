// The order in which species are landed.
import ./species { Species }

// The first species is landed first.
pub type LandingOrder = List<Species>
  where it.size == Species.all.size and Species.all.all(species => it.has(species)),
    "List each species once."

// Counts from 0, for the species that's landed first.
pub fn turn_of(order: [Species], species: Species) -> Size {
  claim result <= order.size and not order[..result].has(species)
  claim result == order.size or order[result] == species

  order.find(species) else order.size
}

expect turn_of([:ling, :cod, :tusk], :cod) == 1
