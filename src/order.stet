// Setting the landing order.
import calls { Seen }
import server/backend { Tx }
import ../share/landing_order { LandingOrder }
import ./access
import ./state { State }

// `seen` is the order that the mate was shown, so that they can't undo the skipper's unawares.
export mutation set(edit db: State, edit tx: Tx, seen: Seen<LandingOrder>, order: LandingOrder) {
  access.check_is_mate(tx.role)
  seen.check_unchanged(db.order, message: "Someone else has just changed the landing order.")
  db.order = order
  db.add_to_log(edit tx, :reordered(order))
}
