// What the log records.
import json { Json }
import ./species { Species }
import ./stacks { Lot, Place, Spot, Tub }

pub type Event =
  | stowed(tub: Tub, place: Place)
  | moved(tub: Tub, from: Spot, to: Spot)
  | corrected(tub: Tub, was: Lot)
  | taken_back(tub: Tub, from: Spot)
  | reordered(order: List<Species>)
  | resized(rows: Int, bays: Int, height: Int)
  | height_set(place: Place, height: Int)
  | came_in
  | went_out
  | trip_ended
  | deck_limit_set(limit: Int?)

pub Event is Json

// Whether both moved the same tub, or changed the top of the same stack.
pub fn Event.overlaps(self, other: Event) -> Bool {
  (number, spots) = @handled() else return false
  (other_number, other_spots) = other.handled() else return false
  number == other_number or spots.any(spot => spot is :stack(_) and other_spots.has(spot))
}

// The number of the tub that it moved, and the spots which that left or reached.
fn Event.handled(self) -> (Int, List<Spot>)? {
  match self {
    :stowed(tub, place) => (tub.number, [:stack(place)])
    :moved(tub, from, to) => (tub.number, [from, to])
    :taken_back(tub, from) => (tub.number, [from])
    else => none
  }
}
