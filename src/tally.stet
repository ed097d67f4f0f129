// What was caught on a trip.
import time
import server/backend { User }
import ../share/species { Species }
import ../share/stacks { Tub }
import ./access
import ./state { State }

// `by_day` has a count for each of its Tally's `days`.
pub data SpeciesTally { species: Species, by_day: List<Int>, total: Int, landed: Int }

pub data Tally { trip: Int, last_trip: Int, days: List<time.Date>, rows: List<SpeciesTally> }

// With no trip, it's for the one that's under way.
export query of_trip(user: User, db: State, trip: Int?) -> Tally {
  number = access.trip_number(db, user, trip)
  landed = access.landed(db, user, number)
  caught = landed + access.aboard(db, user, number)
  days = catch_days(caught)
  rows = Species.all.map(species => SpeciesTally {
    species,
    by_day: days.map(
      day => caught.count(tub => tub.lot.species == species and tub.lot.caught == day)
    ),
    total: caught.count(tub => tub.lot.species == species),
    landed: landed.count(tub => tub.lot.species == species),
  })

  Tally { trip: number, last_trip: db.trip, days, rows: rows.filter(row => row.total > 0) }
}

fn catch_days(tubs: [Tub]) -> List<time.Date> {
  var days = List<time.Date>()
  for tub in tubs {
    if not days.has(tub.lot.caught) { days.push(tub.lot.caught) }
  }

  days.sorted()
}
