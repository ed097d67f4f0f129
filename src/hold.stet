// What the crew see of the hold.
import server/backend { User }
import ../share/landing_order { LandingOrder }
import ../share/stacks { Stack }
import ./access
import ./state { State }

pub data Chart { stacks: List<Stack>, order: LandingOrder, is_mate: Bool }

export query chart(user: User, db: State) -> Chart {
  Chart { stacks: access.all_stacks(db, user), order: db.order, is_mate: access.is_mate(user.role) }
}
