// What the log records.
import json { Json }
import ./species { Species }
import ./stacks { Lot, Place, Spot, Tub }

pub type Event =
  | stowed(tub: Tub, place: Place)
  | moved(tub: Tub, from: Spot, to: Spot)
  | corrected(tub: Tub, was: Lot)
  | taken_back(tub: Tub, from: Spot)
  | reordered(order: List<Species>)
  | resized(rows: Int, bays: Int, height: Int)
  | height_set(place: Place, height: Int)
  | came_in
  | went_out
  | trip_ended

pub Event is Json
