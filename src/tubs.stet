// Recording tubs as they come aboard.
import calls
import time
import server/backend { Tx }
import ../share/stacks { Lot, max_age_days, Place, Tub }
import ./handling
import ./state { State }

// Returns the tub's number. `may_bury` says that the person has been warned and has gone ahead.
// allow(mass-assignment): The deckhand chooses all of a Place and a Lot.
export mutation stow(edit db: State, edit tx: Tx, place: Place, lot: Lot, may_bury: Bool) -> Int {
  check_catch_day(lot.caught, today: time.date(tx.now))
  db.recorded += 1
  tub = Tub { number: db.recorded, lot }
  handling.put_on_stack(edit db, place, tub, may_bury)
  tub.number
}

fn check_catch_day(caught: time.Date, today: time.Date) {
  age = today.day_number() - caught.day_number()
  if age < 0 {
    fail calls.invalid("The catch day can't be later than today.")
  }

  if age > max_age_days {
    fail calls.invalid("That catch day is over {max_age_days} days ago. Check the date.")
  }
}
