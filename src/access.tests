import calls { Edit, Seen }
import server/access_test { Customer }
import server/scenarios { TestClient, anonymous }
import server/two_worlds
import ../share/sketch { lot }
import ../share/species { Species }
import ../share/stacks { Dimensions, PlacedTub, Tub }
import ./account { signed_in }
import ./boat {
  deckhand, mate_with_hold, move_tub, place, resize_hold, set_in_port, set_order, starting_with,
  stow_all, tubs_in,
}
import ./main { play }
import ./order
import ./people { invited }
import ./trips { Voyage }
import ./tubs { Instruction }
import ./undo

// This fails if a user can see or change what's another's, or use what's only for the mate. It
// finds each export by itself. The whole crew share the hold, so its routes are listed here.
test "each route keeps users apart" with scenarios {
  set_time_limit(5m)
  access_test.run(play, set_up_users, [
    :shared("/_calls/account/join"),
    :shared("/_calls/reset/*"),
    :shared("/_calls/hold/*"),
    :shared("/_calls/logbook/*"),
    :shared("/_calls/tally/*"),
    :shared("/_calls/tubs/*"),
    :shared("/_calls/undo/*"),
  ])
}

// The test above lets a `:shared` route send anything. This one plays a scene twice, changing only
// a secret, and fails if any route then sends an outsider something different. Copy it for each
// thing that your app hides, such as a private title or a bid.
test "a deckhand can't tell what anyone's email address is" with scenarios {
  set_time_limit(5m)
  two_worlds.run(play, worlds => {
    (admin, (bo, _)) = (signed_in("admin"), invited("bo"))
    _ = worlds.secretly_either(
      owner: admin,
      outsiders: [bo, anonymous()],
      () => admin.post_call(Server.people.invite("Ann", "ann@example.com", :deckhand)),
      () => admin.post_call(Server.people.invite("Ann", "amy@example.com", :deckhand)),
    )

    // Bo undoes one of the skipper's lifts, and there's another left for anyone to try.
    resize_hold(admin, Dimensions { rows: 1, bays: 1, height: 3 })
    stow_all(admin, "A1", [:cod, :cod])
    set_in_port(admin, true)
    for number in [2, 1] { move_tub(admin, number, :ashore) }
    undoing = Server.undo.lift(bo.send(Server.undo.offered())[0].entry.id, [])
    expect anonymous().send(undoing) fails e and e.kind is :signed_out
    bo.send(undoing)

    for outsider in [bo, anonymous()] { send_hard_calls(outsider) }
  })
}

test "neither a visitor nor someone who has left can tell what's been caught" with scenarios {
  set_time_limit(5m)
  two_worlds.run(play, worlds => {
    (mate, (leaver, leaver_id)) = (mate_with_hold(1, 1, 3), invited("ari"))
    mate.send(Server.people.set_disabled(leaver_id, true))
    _ = worlds.secretly(
      owner: mate,
      outsiders: [leaver, anonymous()],
      () => mate.post_call(Server.tubs.stow(place("A1"), lot(:halibut), [])),
    )

    for outsider in [leaver, anonymous()] {
      expect stow_all(outsider, "A1", [:cod]) fails e and e.kind is :signed_out
      send_hard_calls(outsider)
    }
  })
}

// `two_worlds` can't make up the arguments for these by itself.
fn send_hard_calls(outsider: TestClient) {
  _ = outsider.post_call(Server.order.set(Seen.of(starting_with([])), starting_with([:ling])))
  _ = outsider.post_call(Server.trips.start_next(Seen.of(Voyage { trip: 1, is_in_port: true })))
  _ = outsider.post_call(Server.undo.lift("a-guess", []))
  for species in [Species.cod, :halibut] {
    placed = PlacedTub { tub: Tub { number: 1, lot: lot(species) }, spot: :stack(place("A1")) }
    _ = outsider.post_call(Server.tubs.tick_off(Seen.of(Instruction { placed, to: :deck })))
  }
}

// List what a lower role may use after `except`, so that a route that's added later is refused too.
const only_for_admins = """
  /_calls/people/* except /_calls/people/list /_calls/people/invite /_calls/people/withdraw
  /_calls/people/set_disabled
  """

const only_for_crew = """
  /_calls/* except /_calls/account/join /_calls/account/sign_in /_calls/reset/* /_calls/session
  /_calls/sign_out
  """

// This is called for each of two users, on one server. If the test can't make an export work, it
// prints a line to add here, and a release waits for that.
fn set_up_users(name: Str) -> Customer {
  (user, signed_out, admin) = (deckhand(name), deckhand("old-{name}"), signed_in("admin"))
  expect signed_out.post("/_calls/sign_out", "").status() == 204
  ((clerk, _), (leaver, leaver_id)) =
    (invited("clerk-{name}", :mate), invited("left-{name}", :skipper))
  (gone, gone_id) = invited("gone-{name}", :mate)
  admin.send(Server.people.set_disabled(gone_id, true))
  resize_hold(admin, Dimensions { rows: 2, bays: 2, height: 8 })

  // The test can't make up a valid order. The last of these changes nothing, so it can be repeated.
  for first in Species.all.reversed() { set_order(admin, [first]) }
  set_order(admin, [])

  // The test repeats the first user's calls until their stack is full, so the second needs another.
  stack = if name == access_test.names[0] { "A2" } else { "B2" }

  // No stack has room for every species, so each is stowed and then cleared away. The test also
  // needs a move whose `may_bury` has two tubs, and a correction that names each species.
  for species in Species.all {
    number = user.send(Server.tubs.stow(place(stack), lot(species), tubs_in(user, stack)))
    placed = boat.aboard(user, number)
    user.send(Server.tubs.move(Seen.of(placed), :deck, [placed.tub, placed.tub]))
    _ = user.send(Server.tubs.correct(number, Edit.of(lot(species), lot(species))))
    user.send(Server.tubs.take_back(Seen.of(boat.aboard(user, number))))
  }

  set_in_port(admin, true)
  move_tub(user, user.send(Server.tubs.stow(place(stack), lot(:cod), [])), :ashore)

  // The test repeats a call to leave port, which a landing in this stay would refuse. So the lift
  // that's left to undo is a tub that's set aside.
  for is_in_port in [false, true] { set_in_port(admin, is_in_port) }
  move_tub(user, user.send(Server.tubs.stow(place(stack), lot(:cod), [])), :deck)
  stow_all(user, stack, [:cod])
  Customer {
    people: [user],
    staff: [copy admin, copy clerk],  // They may see every user's data.
    staff_only: ["/_calls/people/*", "/_calls/hold_plan/*", "/_calls/order/*", "/_calls/trips/*"],
    refused: [
      (signed_out, "/_calls/account/my_name"),
      (clerk, only_for_admins),
      (gone, only_for_crew),
    ],
    leavers: [(leaver, admin.new_call(Server.people.set_disabled(leaver_id, true)))],
  }
}
