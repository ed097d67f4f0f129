// How the claims say where a tub is. None of this is built, and it shares no code with the
// mutations, so that a slip in one can't hide a slip in the other.
import ../share/stacks { Place, Spot, Tub }
import ./state { State }

// From the floor up.
pub spec fn stacked_at(db: State, place: Place) -> [Tub] { db.stacks.row(place)?.tubs else [] }

// An earlier trip's tubs are out of reach, so only this one's count as ashore.
pub spec fn lies_at(db: State, tub: Tub, spot: Spot) -> Bool {
  match spot {
    :stack(place) => stacked_at(db, place).has(tub)
    :deck => db.deck.row(tub.number) == tub
    :ashore => db.landed.row((db.trip, tub.number)) == tub
  }
}

// No two tubs have the same number, each is filed under its own, and the next number is unused.
pub spec fn has_each_tub_once(db: State) -> Bool {
  in_stacks = every place: Place {
    every level, tub in stacked_at(db, place) {
      tub.number <= db.recorded
        and is_only_stacked_at(db, tub.number, place, level)
        and db.deck.row(tub.number) is none
        and is_only_landed_on(db, tub.number, trip: none)
    }
  }

  on_deck = every number: Int {
    if db.deck.row(number) is some(tub) {
      tub.number == number and number <= db.recorded and is_only_landed_on(db, number, trip: none)
    }
  }

  ashore = every trip: Int {
    every number: Int {
      if db.landed.row((trip, number)) is some(tub) {
        tub.number == number and number <= db.recorded and is_only_landed_on(db, number, trip)
      }
    }
  }

  in_stacks and on_deck and ashore
}

pub proof fn new_boat_has_each_tub_once() { claim has_each_tub_once(State {}) }

spec fn is_only_stacked_at(db: State, number: Int, place: Place, level: Int) -> Bool {
  every other_place: Place {
    every other_level, tub in stacked_at(db, other_place) {
      if tub.number == number { other_place == place and other_level == level }
    }
  }
}

spec fn is_only_landed_on(db: State, number: Int, trip: Int?) -> Bool {
  every other: Int { other == trip or db.landed.row((other, number)) is none }
}
