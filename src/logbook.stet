// Who did what, and when.
import server/backend { User }
import ../share/events { Event }
import ./access
import ./account
import ./state { State }

pub data Entry { key id: Text, at: Moment, author: Text, event: Event, is_undo: Bool }

const latest_count = 4

// Lets a deckhand see whether someone else has already recorded the tub in front of them.
export query latest(user: User, db: State) -> List<Entry> {
  newest(db, user, db.trip, latest_count)
}

// The newest entry is first. With no trip, it's for the one that's under way.
export query of_trip(user: User, db: State, trip: Int?) -> List<Entry> {
  newest(db, user, access.trip_number(db, user, trip), limit: db.log.size())
}

pub fn newest(db: State, user: User, trip: Int, limit: Size) -> List<Entry> {
  db.log.all().under(trip).reversed().limit(limit).map(row => {
    stored = row.value()
    logged = access.log_row(user, stored)
    Entry {
      id: row.key().1,
      at: logged.at,
      author: account.name_of(db, stored.owner),
      event: logged.event,
      is_undo: logged.is_undo,
    }
  })
}
