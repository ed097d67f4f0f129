// Recording tubs as they come aboard, moving them, and mending mistakes. Any of the crew may.
import calls { Edit, Seen }
import time
import zone
import server/backend { Tx, User }
import ../share/stacks { Lot, max_age_days, Place, PlacedTub, Spot, Tub }
import ./access
import ./handling
import ./state { RecordedPick, State, Stowing }
import ./whereabouts {
  buries_only, can_lift, can_put, has_each_tub_once, has_same_tubs, lies_at, moves_only,
  relabels_only, stacked_at,
}

// A pick is one press of a species, which begins a new tub. The page makes up a UUID for each.
pub type PickId = Text where it.size <= 36

// Returns the tub's number. `may_bury` has the tubs that the person has been warned of, if any, and
// `is_today` says that they left the catch day at "Today". Calls that have the same `pick` are
// tries for one tub.
//
// The page always sends `is_today` and `pick`. Their defaults are for pages from earlier releases
// that are still open, and that send neither.
// allow(mass-assignment): The deckhand chooses all of a Place and a Lot. Tubs are only compared.
export mutation stow(
  edit db: State,
  edit tx: Tx,
  place: Place,
  lot: Lot,
  may_bury: List<Tub>,
  is_today: Bool = false,
  pick: PickId? = none,
) -> Int {
  spec earlier_try = pick.map(id => (old db).picks.row(id)) else none
  claim if earlier_try is none {
    succeeds
      == (is_recent(lot.caught, time.date(old tx.now))
        and (not is_today or lot.caught == time.date(old tx.now))
        and can_put(old db, lot.species, :stack(place), may_bury))
  }

  claim if succeeds and earlier_try is none {
    result == old db.recorded + 1
      and moves_only(old db, db, Tub { number: result, lot }, from: none, to: Spot.stack(place))
  }

  // A tub that's stowed as "Today" is never saved with an earlier day.
  claim if succeeds and is_today and earlier_try is none {
    stacked_at(db, place).last() is some(top) and top.lot.caught >= time.date(old tx.now)
  }

  // No pick is recorded twice. Each try that succeeds is given the same number, on the same stack.
  claim if earlier_try is not none { has_same_tubs(old db, db) and db.recorded == old db.recorded }
  claim if succeeds and pick is some(id) {
    db.picks.row(id) is some(saved) and saved.number == result and saved.stowing.place == place
  }

  // Nobody buries a tub that they haven't been warned of.
  claim if succeeds { buries_only(old db, db, may_bury) }

  asked = Stowing(place, lot, is_today)
  if pick is some(id) and db.picks.get(id) is some(first) { return answer_again(first, asked) }

  today = time.date(tx.now)
  if is_today { check_is_still_today(lot.caught, today) }
  check_catch_day(lot.caught, today)

  number = record(edit db, edit tx, place, lot, may_bury)
  if pick is some(id) { db.picks.insert(id, RecordedPick { number, stowing: asked }) }
  number
}

// Another try for a tub that's recorded gets its number, unless it asks for something else.
fn answer_again(first: RecordedPick, asked: Stowing) -> Int {
  if asked != first.stowing {
    name = "tub {first.number} on {first.stowing.place.name()}"
    fail calls.invalid(
      "This tub was already recorded, as {name}, so nothing was changed. For a new tub, press its species."
    )
  }

  first.number
}

// Returns the new tub's number.
fn record(edit db: State, edit tx: Tx, place: Place, lot: Lot, may_bury: [Tub]) -> Int {
  db.recorded += 1
  tub = Tub { number: db.recorded, lot }
  handling.put_down(edit db, tub, :stack(place), may_bury)
  db.add_to_log(edit tx, :stowed(tub, place))
  tub.number
}

// allow(mass-assignment): Tubs are only compared, and `to` only says where it goes.
export mutation move(
  user: User,
  edit db: State,
  edit tx: Tx,
  seen: Seen<PlacedTub>,
  to: Spot,
  may_bury: List<Tub>,
) {
  claim moves_as_asked(old db, db, seen.value, to, may_bury, succeeds)

  handling.carry(edit db, edit tx, unchanged_tub(db, user, seen), to, may_bury)
}

// What someone read on the lift list. It's the list that chooses `to`, so that can change too.
// `may_bury` has the tubs that they were warned of, if it's a restack.
pub data Instruction { placed: PlacedTub, to: Spot, may_bury: List<Tub> = [] }

// A tick is a move. It has an export of its own since the person has seen its destination too.
// allow(mass-assignment): Tubs are only compared, and `to` only says where it goes.
export mutation tick_off(user: User, edit db: State, edit tx: Tx, seen: Seen<Instruction>) {
  spec asked = seen.value
  claim moves_as_asked(old db, db, asked.placed, asked.to, asked.may_bury, succeeds)

  move(user, edit db, edit tx, Seen.of(seen.value.placed), seen.value.to, seen.value.may_bury)
}

// A move is accepted just when it can be made. Then only that tub moves, and nobody buries a tub
// that they haven't been warned of.
spec fn moves_as_asked(
  before: State,
  after: State,
  placed: PlacedTub,
  to: Spot,
  may_bury: [Tub],
  is_accepted: Bool,
) -> Bool {
  (tub, from) = (placed.tub, placed.spot)
  is_valid =
    to != from and can_lift(before, tub, from) and can_put(before, tub.lot.species, to, may_bury)
  if is_accepted {
    is_valid and moves_only(before, after, tub, from, to) and buries_only(before, after, may_bury)
  } else {
    not (is_valid and has_each_tub_once(before))
  }
}

// For a tub that was recorded by mistake.
// allow(mass-assignment): The tub is only compared.
export mutation take_back(user: User, edit db: State, edit tx: Tx, seen: Seen<PlacedTub>) {
  spec tub = seen.value.tub
  spec from = seen.value.spot
  spec is_valid = from is not :ashore and can_lift(old db, tub, from)
  claim if is_valid and has_each_tub_once(old db) { succeeds }
  claim if succeeds { is_valid and moves_only(old db, db, tub, from, to: none) }

  placed = unchanged_tub(db, user, seen)
  if placed.spot is :ashore { fail handling.already_landed(db, placed.tub) }
  handling.lift_out(edit db, placed)
  db.taken_back += 1
  db.add_to_log(edit tx, :taken_back(placed.tub, placed.spot))
}

// allow(mass-assignment): The deckhand chooses all of a Lot.
export mutation correct(
  user: User,
  edit db: State,
  edit tx: Tx,
  number: Int,
  change: Edit<Lot>,
) -> Lot {
  claim if succeeds and has_each_tub_once(old db) {
    relabels_only(old db, db, Tub { number, lot: result })
  }

  placed = access.tub(db, user, number)
  was = placed.tub.lot
  lot = change.over(was)
  if lot == was { return lot }
  if lot.caught != was.caught {
    check_caught_before_recording(db, number, lot.caught)
    check_catch_day(lot.caught, today: time.date(tx.now))
  }

  corrected = Tub { number, lot }
  handling.relabel(edit db, corrected, placed.spot)
  db.add_to_log(edit tx, :corrected(corrected, was))
  lot
}

fn unchanged_tub(db: State, user: User, seen: Seen<PlacedTub>) -> PlacedTub {
  spec is_there = lies_at(db, seen.value.tub, seen.value.spot)
  claim if is_there and has_each_tub_once(db) { succeeds }
  claim if succeeds { is_there and result == seen.value }

  number = seen.value.tub.number
  placed = access.tub(db, user, number)
  news = "It's now {placed.tub.lot.species.noun()}, {placed.spot.phrase()}."
  seen.check_unchanged(placed, message: "Someone got to tub {number} first. {news}")
  placed
}

// The 30 is from NOTES.md, and not from the constant that the code uses.
spec fn is_recent(caught: time.Date, today: time.Date) -> Bool {
  today.day_number() - 30 <= caught.day_number() <= today.day_number()
}

// After an outage, or just after midnight, the day that the panel called "Today" may have ended.
fn check_is_still_today(on_panel: time.Date, today: time.Date) {
  if on_panel != today {
    fail calls.invalid(
      "The day has changed, so nothing was saved. Check the catch day, and press again."
    )
  }
}

fn check_catch_day(caught: time.Date, today: time.Date) {
  age = today.day_number() - caught.day_number()
  if age < 0 {
    fail calls.invalid("The catch day can't be later than today.")
  }

  if age > max_age_days {
    fail calls.invalid("That catch day is over {max_age_days} days ago. Check the date.")
  }
}

fn check_caught_before_recording(db: State, number: Int, caught: time.Date) {
  recorded = db.day_recorded(number) else panic("each tub is logged as it's recorded")
  if caught > recorded {
    day = zone.format("%-d %B", recorded.start_of_day())
    fail calls.invalid(
      "Tub {number} was recorded on {day}, so its catch day can't be later than that."
    )
  }
}
