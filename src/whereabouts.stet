// How the claims say where a tub is. None of this is built, and it shares no code with the
// mutations, so that a slip in one can't hide a slip in the other.
import server/private_rows
import ../share/landing_order { lands_before }
import ../share/species { Species }
import ../share/stacks { Place, Spot, Stack, Tub }
import ./state { LogRow, State }

// From the floor up.
pub spec fn stacked_at(db: State, place: Place) -> [Tub] { db.stacks.row(place)?.tubs else [] }

// Each of the hold's stacks is listed once, just as it's saved.
pub spec fn are_all_stacks(db: State, stacks: [Stack]) -> Bool {
  are_true = every stack in stacks {
    db.stacks.row(stack.place) is some(saved)
      and stack.height == saved.height
      and stack.tubs == saved.tubs
  }

  are_complete = every place: Place {
    if db.stacks.row(place) is some(saved) {
      stacks.has(Stack { place, height: saved.height, tubs: saved.tubs })
    }
  }

  are_true and are_complete and stacks.all_distinct(stack => stack.place)
}

// An earlier trip's tubs are out of reach, so only this one's count as ashore.
pub spec fn lies_at(db: State, tub: Tub, spot: Spot) -> Bool {
  match spot {
    :stack(place) => stacked_at(db, place).has(tub)
    :deck => db.deck.row(tub.number) == tub
    :ashore => db.landed.row((db.trip, tub.number)) == tub
  }
}

// Whether it's where it's said to be, and within reach.
pub spec fn can_lift(db: State, tub: Tub, from: Spot) -> Bool {
  match from {
    :stack(place) => stacked_at(db, place).last() == tub
    :deck => lies_at(db, tub, from)
    :ashore => db.is_in_port and lies_at(db, tub, from) and not has_sailed_without(db, tub.number)
  }
}

// The log shows the boat going back to sea on this trip, after every landing of this tub.
pub spec fn has_sailed_without(db: State, number: Int) -> Bool {
  any departure: (Int, Text) {
    is_departure(db, departure) and every key: (Int, Text) {
      if is_landing_of(db, key, number) { key < departure }
    }
  }
}

pub spec fn is_departure(db: State, key: (Int, Text)) -> Bool {
  key.0 == db.trip and logged(db, key)?.event is some(:went_out)
}

pub spec fn is_landing_of(db: State, key: (Int, Text), number: Int) -> Bool {
  logged(db, key)?.event is some(:moved(tub, _, :ashore)) and tub.number == number
}

spec fn logged(db: State, key: (Int, Text)) -> LogRow? {
  stored = try db.log.row(key)
  stored.read(private_rows.read_as(stored.owner))
}

pub spec fn can_put(db: State, species: Species, to: Spot, may_bury: [Tub]) -> Bool {
  match to {
    :stack(place) => stacked_at(db, place).size < (db.stacks.row(place)?.height else 0)
      and has_no_other_earlier(db, place, species, may_bury)
    :deck => not (db.deck_limit is some(limit) and db.deck.size() >= limit)
    :ashore => db.is_in_port and is_due(db, species)
  }
}

// Nothing in this stack is landed before this species, apart from these tubs.
pub spec fn has_no_other_earlier(
  db: State,
  place: Place,
  species: Species,
  apart_from: [Tub],
) -> Bool {
  every tub in stacked_at(db, place) {
    apart_from.has(tub) or not lands_before(db.order, tub.lot.species, species)
  }
}

// No tub has been newly buried but these. This only looks at the hold, so it doesn't matter which
// tub was put down, or how it got there.
pub spec fn buries_only(before: State, after: State, allowed: [Tub]) -> Bool {
  every place: Place {
    if stacked_at(after, place).get(stacked_at(before, place).size) is some(arrived) {
      has_no_other_earlier(before, place, arrived.lot.species, allowed)
    }
  }
}

// Nothing that's landed sooner is still aboard.
pub spec fn is_due(db: State, species: Species) -> Bool {
  (every place: Place { has_no_other_earlier(db, place, species, []) }) and every number: Int {
    if db.deck.row(number) is some(tub) { not lands_before(db.order, tub.lot.species, species) }
  }
}

// This very tub has left one spot and reached the other, and no other tub has changed at all. One
// that's recorded comes from nowhere, and one that's taken back goes nowhere.
pub spec fn moves_only(before: State, after: State, tub: Tub, from: Spot?, to: Spot?) -> Bool {
  in_stacks = every place: Place {
    (was, now) = (stacked_at(before, place), stacked_at(after, place))
    if to == Spot.stack(place) {
      now == was + [tub]
    } else if from == Spot.stack(place) {
      now + [tub] == was
    } else {
      now == was
    }
  }

  on_deck = every number: Int {
    (was, now) = (before.deck.row(number), after.deck.row(number))
    now == if number == tub.number { row_after(was, :deck, tub, from, to) } else { was }
  }

  ashore = every key: (Int, Int) {
    (was, now) = (before.landed.row(key), after.landed.row(key))
    now
      == if key == (before.trip, tub.number) { row_after(was, :ashore, tub, from, to) } else { was }
  }

  in_stacks and on_deck and ashore
}

spec fn row_after(was: Tub?, spot: Spot, tub: Tub, from: Spot?, to: Spot?) -> Tub? {
  if to == spot { tub } else if from == spot { none } else { was }
}

// The tub with this number now holds this lot. Every tub is where it was, and no other has changed.
pub spec fn relabels_only(before: State, after: State, tub: Tub) -> Bool {
  in_stacks = every place: Place {
    stacked_at(after, place) == stacked_at(before, place).map(was => relabeled(was, tub))
  }

  on_deck = every number: Int {
    after.deck.row(number) == before.deck.row(number).map(was => relabeled(was, tub))
  }

  in_stacks and on_deck and identical(after.landed, before.landed)
}

spec fn relabeled(was: Tub, tub: Tub) -> Tub {
  if was.number == tub.number { tub } else { was }
}

pub spec fn has_same_tubs(before: State, after: State) -> Bool {
  identical(after.deck, before.deck)
    and identical(after.landed, before.landed)
    and every place: Place { stacked_at(after, place) == stacked_at(before, place) }
}

// No two tubs have the same number, each is filed under its own, and the next number is unused.
pub spec fn has_each_tub_once(db: State) -> Bool {
  in_stacks = every place: Place {
    every level, tub in stacked_at(db, place) {
      tub.number <= db.recorded
        and is_only_stacked_at(db, tub.number, place, level)
        and db.deck.row(tub.number) is none
        and is_only_landed_on(db, tub.number, trip: none)
    }
  }

  on_deck = every number: Int {
    if db.deck.row(number) is some(tub) {
      tub.number == number and number <= db.recorded and is_only_landed_on(db, number, trip: none)
    }
  }

  ashore = every trip: Int {
    every number: Int {
      if db.landed.row((trip, number)) is some(tub) {
        tub.number == number and number <= db.recorded and is_only_landed_on(db, number, trip)
      }
    }
  }

  in_stacks and on_deck and ashore
}

pub proof fn new_boat_has_each_tub_once() { claim has_each_tub_once(State {}) }

spec fn is_only_stacked_at(db: State, number: Int, place: Place, level: Int) -> Bool {
  every other_place: Place {
    every other_level, tub in stacked_at(db, other_place) {
      if tub.number == number { other_place == place and other_level == level }
    }
  }
}

spec fn is_only_landed_on(db: State, number: Int, trip: Int?) -> Bool {
  every other: Int { other == trip or db.landed.row((other, number)) is none }
}
