// Lifting a tub out and putting it down, with a reason for the crew if that can't be done. Changes
// are made one at a time, so what's tested here is still true when the tub is saved.
import calls
import server/backend { Tx }
import ../share/stacks { Lot, Place, PlacedTub, Spot, Tub }
import ../share/suggestion { buried_by }
import ./rules
import ./state { SavedStack, State }
import ./whereabouts {
  can_lift, can_put, has_each_tub_once, has_no_other_earlier, is_due, lies_at, moves_only,
  relabels_only,
}

pub fn carry(
  edit db: State,
  edit tx: Tx,
  placed: PlacedTub,
  to: Spot,
  may_bury: [Tub],
  is_undo: Bool = false,
) {
  claim if lies_at(old db, placed.tub, placed.spot) {
    succeeds
      == (to != placed.spot
        and can_lift(old db, placed.tub, placed.spot)
        and can_put(old db, placed.tub.lot.species, to, may_bury))
  }

  claim if succeeds {
    moves_only(old db, db, placed.tub, from: placed.spot, to: to)
  }

  claim if succeeds and lies_at(old db, placed.tub, placed.spot) {
    gains(old db, db, placed.tub, 0)
  }

  if to == placed.spot {
    fail calls.invalid("Tub {placed.tub.number} is already {to.phrase()}.")
  }

  lift_out(edit db, placed)
  put_down(edit db, placed.tub, to, may_bury)
  db.add_to_log(edit tx, :moved(placed.tub, placed.spot, to), is_undo)
}

pub fn lift_out(edit db: State, placed: PlacedTub) {
  claim if lies_at(old db, placed.tub, placed.spot) {
    succeeds == can_lift(old db, placed.tub, placed.spot)
  }

  claim if succeeds {
    moves_only(old db, db, placed.tub, from: placed.spot, to: none)
  }

  claim if succeeds and lies_at(old db, placed.tub, placed.spot) {
    gains(old db, db, placed.tub, -1)
  }

  number = placed.tub.number
  match placed.spot {
    :stack(place) => take_off_stack(edit db, place, placed.tub)
    :deck => db.deck.remove(number)
    :ashore => {
      if db.is_landing_final(number) { fail left_in_port(placed.tub) }
      check_in_port(db)
      db.landed.remove((db.trip, number))
    }
  }
}

pub fn put_down(edit db: State, tub: Tub, spot: Spot, may_bury: [Tub]) {
  claim succeeds == can_put(old db, tub.lot.species, spot, may_bury)
  claim if succeeds { moves_only(old db, db, tub, from: none, to: spot) }
  claim if succeeds { gains(old db, db, tub, 1) }

  match spot {
    :stack(place) => put_on_stack(edit db, place, tub, may_bury)
    :deck => put_on_deck(edit db, tub)
    :ashore => land(edit db, tub)
  }
}

// Saves a tub's new label, and leaves it where it is.
pub fn relabel(edit db: State, tub: Tub, spot: Spot) {
  spec is_there = any lot: Lot { lies_at(old db, Tub { number: tub.number, lot }, spot) }
  claim if succeeds and is_there and has_each_tub_once(old db) { relabels_only(old db, db, tub) }

  match spot {
    :stack(place) => {
      var stack = db.stack(place)
      level = stack.tubs.find_where(it => it.number == tub.number) else panic("it was just found")
      stack.tubs[level] = tub
      db.stacks.put(place, SavedStack { height: stack.height, tubs: stack.tubs })
    }
    :deck => db.deck.put(tub.number, tub)
    :ashore => fail already_landed(db, tub)
  }
}

pub fn already_landed(db: State, tub: Tub) -> calls.CallError {
  if db.is_landing_final(tub.number) { return left_in_port(tub) }
  calls.invalid("Tub {tub.number} has been landed. Undo that first.")
}

fn left_in_port(tub: Tub) -> calls.CallError {
  calls.invalid(
    "The boat has left port since tub {tub.number} was landed, so that landing is final."
  )
}

fn check_in_port(db: State) {
  if not db.is_in_port {
    fail calls.invalid("The boat is at sea, until the mate says it's in port.")
  }
}

fn land(edit db: State, tub: Tub) {
  claim succeeds == (old db.is_in_port and is_due(old db, tub.lot.species))

  check_in_port(db)
  species = tub.lot.species
  if db.species_ahead_of(species) is some(earlier) {
    fail calls.invalid(
      "There's still {earlier.noun()} aboard, which is landed before {species.noun()}."
    )
  }

  db.landed.insert((db.trip, tub.number), tub)
}

fn put_on_deck(edit db: State, tub: Tub) {
  if not db.has_room_on_deck() {
    fail calls.invalid("The deck is full, so nothing was saved.")
  }

  db.deck.insert(tub.number, tub)
}

fn take_off_stack(edit db: State, place: Place, tub: Tub) {
  var stack = db.stack(place)
  if stack.tubs.pop() != tub {
    fail calls.invalid(
      "Tub {tub.number} is under another. Only the top tub of {place.name()} can be lifted."
    )
  }

  db.stacks.put(place, SavedStack { height: stack.height, tubs: stack.tubs })
}

fn put_on_stack(edit db: State, place: Place, tub: Tub, may_bury: [Tub]) {
  // Any stack with room takes the tub, unless that would bury something without a warning.
  claim succeeds
    == ((old db).stacks.row(place) is some(was)
      and was.tubs.size < was.height
      and has_no_other_earlier(old db, place, tub.lot.species, may_bury))

  var stack = db.stack(place)
  if not stack.has_room() {
    fail calls.invalid("{place.name()} has no room left, so nothing was saved. Pick another stack.")
  }

  unwarned = buried_by(stack, tub.lot.species, db.order).filter(it => not may_bury.has(it))
  if unwarned.last() is some(buried) {
    fail calls.invalid(
      "{place.name()} now has {buried.lot.species.noun()} in it, which is landed sooner, so nothing was saved."
    )
  }

  stack.tubs.push(tub)
  db.stacks.put(place, SavedStack { height: stack.height, tubs: stack.tubs })
}

// The proofs of `State.rules` need to know how many copies of a tub each step adds.
spec fn gains(before: State, after: State, tub: Tub, copies: Int) -> Bool {
  rules.gained(before, after, tub.number, none) == copies
    and rules.gained(before, after, tub.number, tub.lot) == copies
}
