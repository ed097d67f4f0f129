// What the crew see of the hold.
import time
import server/backend { Now, User }
import ../share/landing_order { LandingOrder }
import ../share/stacks { DeckLimit, Stack, Tub }
import ./access
import ./state { State }
import ./trips { Voyage }
import ./whereabouts { are_all_stacks }

pub data Chart {
  stacks: List<Stack>,
  deck: List<Tub>,
  deck_limit: DeckLimit?,
  landed_count: Int,
  order: LandingOrder,
  today: time.Date,
  voyage: Voyage,
  is_mate: Bool,
}

export query chart(user: User, now: Now, db: State) -> Chart {
  // The suggestion and the lift list are worked out from this, so it has to be the saved hold.
  claim succeeds and result.order == db.order and result.deck_limit == db.deck_limit
  claim succeeds and are_all_stacks(db, result.stacks)
  claim succeeds and every tub: Tub {
    result.deck.has(tub) == any number: Int { db.deck.row(number) == tub }
  }

  // Iceland keeps UTC all year.
  Chart {
    stacks: access.all_stacks(db, user),
    deck: access.on_deck(db, user),
    deck_limit: db.deck_limit,
    landed_count: access.landed(db, user, db.trip).size,
    order: db.order,
    today: time.date(now),
    voyage: trips.current(db),
    is_mate: access.is_mate(user.role),
  }
}
