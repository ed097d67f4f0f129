// These tests break each rule on purpose. The mutations never do, so nothing else would notice if a
// rule were weakened or removed.
import time
import ../share/stacks { Spot }

const a1 = Place { row: 1, bay: 1 }
const a2 = Place { row: 1, bay: 2 }

fn tub(number: Int) -> Tub {
  Tub { number, lot: Lot { species: :cod, caught: time.date(Moment.epoch()) } }
}

fn set_stack(edit db: State, place: Place, numbers: [Int]) {
  db.stacks.put(place, SavedStack { height: 3, tubs: numbers.map(tub) })
}

fn signed_by(user_id: Str) -> Private<LogRow> {
  Private(user_id, LogRow { at: Moment.epoch(), event: :came_in })
}

// Makes and logs an edit as Jón, to a hold with tubs 1 to 3 in A1 and nothing in A2. Tub 3 was
// recorded the day after it was caught. Returns the name of the first rule that the edit breaks.
fn broken_rule(role: Role, is_in_port: Bool = false, make_edit: fn(edit State)) -> Text? {
  var before = State { recorded: 3, is_in_port }
  set_stack(edit before, a1, [1, 2, 3])
  set_stack(edit before, a2, [])
  before.log.insert((1, "old"), signed_by("jon"))
  stowing = LogRow { at: Moment.epoch() + 24h, event: :stowed(tub(3), a1) }
  before.log.insert((1, "stowing"), Private("jon", stowing))
  asked = Stowing { place: a1, species: :cod, earlier_day: none }
  before.picks.insert("old", RecordedPick { number: 3, stowing: asked })
  var after = copy before, tx = saved_state.fake_tx("jon", Moment.epoch(), role.rank())
  after.log.insert((1, "new"), signed_by("jon"))
  make_edit(edit after)
  saved_state.run_rules(before, after, edit tx)
  tx.broken_rule.map(rule => "{rule.text()}")
}

fn restack(edit db: State, in_a1: [Int], in_a2: [Int]) {
  set_stack(edit db, a1, in_a1)
  set_stack(edit db, a2, in_a2)
}

test "only the mate can set someone else's name" {
  expect broken_rule(:deckhand, db => db.names.put("jon", "Jón")) is none
  expect broken_rule(:mate, db => db.names.put("ari", "Ari")) is none
  expect broken_rule(:deckhand, db => db.names.put("ari", "Ari"))
    == "only the mate can set someone else's name"
}

type Sequel = nothing | promoted | demoted | disabled | removed | forgotten

test "an invitation ends when its sender is disabled or demoted" {
  var before = State {}, tx = saved_state.fake_tx("jon", Moment.epoch(), Role.skipper.rank())
  [sender, guest] = ["ann@example.com", "bo@example.com"].map(
    email => members.add_account(edit tx, email, members.no_password(), database).id
  ) else never
  anyhow = members.allowed_by_app()
  members.set_role(edit tx, sender, Role.mate.rank(), anyhow, database)
  before.invitations.put(guest, Sender { id: sender, rank: Role.mate.rank() })

  var after = copy before
  sequel = each(Sequel.nothing, :promoted, :demoted, :disabled, :removed, :forgotten)
  match sequel {
    :nothing => {}
    :promoted => members.set_role(edit tx, sender, Role.skipper.rank(), anyhow, database)
    :demoted => members.set_role(edit tx, sender, Role.deckhand.rank(), anyhow, database)
    :disabled => members.disable(edit tx, sender, anyhow, database)
    :removed => members.remove_account(edit tx, sender, anyhow, database)
    :forgotten => after.invitations.remove(guest)
  }

  saved_state.run_rules(before, after, edit tx)
  rule = "an invitation ends when its sender is disabled or demoted"
  expect tx.broken_rule.map(broken => "{broken.text()}")
    == if sequel is :nothing | :promoted { none } else { some(rule) }
}

test "only a stack's top tub can be removed" {
  rule = "only a stack's top tub can be removed"
  expect broken_rule(:deckhand, db => restack(edit db, [1, 2], [3])) is none
  expect broken_rule(:skipper, db => restack(edit db, [1, 3], [2])) == rule
  expect broken_rule(:skipper, db => restack(edit db, [2, 3], [1])) == rule
  expect broken_rule(:skipper, db => restack(edit db, [1], [2, 3])) == rule
  expect broken_rule(:skipper, db => restack(edit db, [2, 1, 3], [])) == rule
  expect broken_rule(:skipper, db => db.stacks.remove(a1)) == rule
}

test "only the mate lays out the hold" {
  rule = "only the mate makes the mate's decisions"
  taller = SavedStack { height: 8, tubs: [] }
  expect broken_rule(:mate, db => db.stacks.put(a2, taller)) is none
  expect broken_rule(:deckhand, db => db.stacks.put(a2, taller)) == rule
  expect broken_rule(:deckhand, db => db.stacks.remove(a2)) == rule
  expect broken_rule(:deckhand, db => db.own_heights.put(a2, 8)) == rule
  expect broken_rule(:deckhand, db => { db.dimensions.rows = 1 }) == rule
}

test "only the mate sets the landing order" {
  backward = LandingOrder.of(Species.all.reversed()) else never
  expect broken_rule(:mate, db => { db.order = backward }) is none
  expect broken_rule(:deckhand, db => { db.order = backward })
    == "only the mate makes the mate's decisions"
}

test "only the mate sets the deck's limit" {
  expect broken_rule(:mate, db => { db.deck_limit = 4 }) is none
  expect broken_rule(:deckhand, db => { db.deck_limit = 4 })
    == "only the mate makes the mate's decisions"
}

test "the deck never holds more than its limit" {
  limit = each(0, 1)
  broken = broken_rule(:skipper, db => {
    db.deck_limit = limit
    replace_top_tub(edit db, tub(3), :deck)
  })

  expect broken == if limit == 0 { some("the deck never holds more than its limit") } else { none }
}

test "no tub goes missing, unless it's counted as taken back" {
  rule = "no tub goes missing"
  expect broken_rule(:skipper, db => restack(edit db, [1, 2], [])) == rule
  expect broken_rule(:skipper, db => { db.taken_back = 1 }) == rule
  expect broken_rule(:deckhand, db => {
    restack(edit db, [1, 2], [])
    db.taken_back = 1
  }) is none
}

test "no tub is doubled or made up, even if the count comes out right" {
  rule = "no tub is doubled or made up"
  expect broken_rule(:skipper, db => restack(edit db, [1, 2, 3], [3])) == rule
  expect broken_rule(:skipper, db => db.deck.put(3, tub(3))) == rule

  // Tub 3 is lost, and another turns up in its stead.
  (other, spot) = (tub(each(1, 9)), each(Spot.stack(a2), :deck, :ashore))
  expect broken_rule(:skipper, is_in_port: true, db => replace_top_tub(edit db, other, spot))
    == rule
}

test "a new tub takes a number that has never been used" {
  rule = "no tub is doubled or made up"
  expect broken_rule(:deckhand, db => {
    set_stack(edit db, a2, [4])
    db.recorded = 4
  }) is none

  expect broken_rule(:skipper, db => {
    set_stack(edit db, a2, [3])
    db.recorded = 4
  }) == rule

  expect broken_rule(:skipper, db => {
    set_stack(edit db, a2, [5])
    db.recorded = 4
  }) == rule

  expect broken_rule(:skipper, db => {
    restack(edit db, [1, 2], [])
    db.recorded = 2
  }) == rule
}

test "a tub's species or catch day can be corrected where it lies, but not as it's moved" {
  var relabeled = tub(3)
  if each(true, false) {
    relabeled.lot.species = :ling
  } else {
    relabeled.lot.caught = time.date(Moment.epoch() + 24h)
  }

  corrected = SavedStack { height: 3, tubs: [tub(1), tub(2), relabeled] }
  expect broken_rule(:deckhand, db => db.stacks.put(a1, corrected)) is none

  spot = each(Spot.stack(a2), :deck, :ashore)
  expect broken_rule(:deckhand, is_in_port: true, db => replace_top_tub(edit db, tub(3), spot))
    is none
  expect broken_rule(:skipper, is_in_port: true, db => replace_top_tub(edit db, relabeled, spot))
    == if spot is :ashore and relabeled.lot.species is :ling {
      "no tub is landed ahead of an earlier species"
    } else {
      "a tub keeps its species and catch day when it's moved"
    }
}

fn caught_on(day: Int, number: Int) -> Tub {
  Tub { number, lot: Lot { species: :cod, caught: time.date(Moment.epoch() + 24h * day) } }
}

test "no tub is given a catch day after it was recorded" {
  rule = "no tub is given a catch day after it was recorded"
  expect broken_rule(:skipper, db => {
    db.stacks.put(a1, SavedStack { height: 3, tubs: [tub(1), tub(2), caught_on(2, number: 3)] })
  }) == rule

  expect broken_rule(:skipper, db => {
    db.stacks.put(a2, SavedStack { height: 3, tubs: [caught_on(1, number: 4)] })
    db.recorded = 4
  }) == rule
}

test "a catch day that an earlier release made too late can be kept, or mended in full" {
  var before = State { recorded: 1 }, tx = saved_state.fake_tx("jon", Moment.epoch() + 95h, 0)
  before.add_to_log(edit tx, :stowed(tub(1), a1))  // late on day 3
  before.deck.put(1, caught_on(5, number: 1))

  day = each(2..=6)
  var after = copy before, corrected = caught_on(day, number: 1)
  corrected.lot.species = :ling
  after.deck.put(1, corrected)
  after.add_to_log(edit tx, :corrected(corrected, tub(1).lot))
  saved_state.run_rules(before, after, edit tx)
  expect tx.broken_rule.map(rule => "{rule.text()}")
    == if day is 4 | 6 { some("no tub is given a catch day after it was recorded") } else { none }
}

// Takes tub 3 off A1, and puts this one down.
fn replace_top_tub(edit db: State, arriving: Tub, spot: Spot) {
  set_stack(edit db, a1, [1, 2])
  match spot {
    :stack(place) => db.stacks.put(place, SavedStack { height: 3, tubs: [arriving] })
    :deck => db.deck.put(arriving.number, arriving)
    :ashore => db.landed.put((1, arriving.number), arriving)
  }
}

fn land_top_tub(edit db: State, trip: Int, species: Species) {
  var top = tub(3)
  top.lot.species = species
  restack(edit db, [1, 2], [])
  db.landed.insert((trip, 3), top)
}

test "tubs are only landed in port, on this trip, and in order" {
  only_in_port = "tubs only go ashore or come back in port"
  expect broken_rule(:deckhand, is_in_port: true, db => land_top_tub(edit db, 1, :cod)) is none
  expect broken_rule(:skipper, db => land_top_tub(edit db, 1, :cod)) == only_in_port
  expect broken_rule(:skipper, is_in_port: true, db => land_top_tub(edit db, 0, :cod))
    == only_in_port
  expect broken_rule(:skipper, is_in_port: true, db => land_top_tub(edit db, 1, :ling))
    == "no tub is landed ahead of an earlier species"
}

// As `broken_rule`, for the mate in port, with tub 1 ashore. The log has `history`, and the edit
// adds `event` to it.
fn broken_in_port(history: [Event], event: Event, make_edit: fn(edit State)) -> Text? {
  var before = State { recorded: 1, trip: 2, is_in_port: true }
  var tx = saved_state.fake_tx("jon", Moment.epoch(), Role.mate.rank())
  before.landed.put((2, 1), tub(1))
  for earlier in history { before.add_to_log(edit tx, earlier) }
  var after = copy before
  after.add_to_log(edit tx, event)
  make_edit(edit after)
  saved_state.run_rules(before, after, edit tx)
  tx.broken_rule.map(rule => "{rule.text()}")
}

fn bring_back(edit db: State) {
  db.landed.remove((2, 1))
  db.deck.put(1, tub(1))
}

test "a tub that was left in port never comes back aboard" {
  rule = "a tub that was left in port never comes back aboard"
  (landed, undone) = (Event.moved(tub(1), :deck, :ashore), Event.moved(tub(1), :ashore, :deck))
  expect broken_in_port([:went_out, :came_in, landed], undone, bring_back) is none
  expect broken_in_port([landed, undone, :went_out, :came_in, landed], undone, bring_back) is none
  expect broken_in_port([landed, :went_out, :came_in], undone, bring_back) == rule
  expect broken_in_port([:went_out, landed, :went_out, :came_in], undone, bring_back) == rule
  expect broken_in_port([landed], :trip_ended, db => { db.trip = 1 }) == rule
}

test "the boat can't leave port in a way that keeps a landing open" {
  landed = Event.moved(tub(1), :deck, :ashore)
  expect broken_in_port([landed], :went_out, db => { db.is_in_port = false }) is none
  expect broken_in_port([landed], :came_in, db => { db.is_in_port = false })
    == "leaving port makes every landing final"
}

test "only the mate moves the boat, and a trip can't end with tubs aboard" {
  rule = "only the mate makes the mate's decisions"
  expect broken_rule(:deckhand, db => { db.is_in_port = true }) == rule
  expect broken_rule(:deckhand, db => { db.trip = 2 }) == rule
  expect broken_rule(:mate, db => { db.trip = 2 }) == "a trip can't end with tubs aboard"
}

test "a pick is recorded once, under a number of its own" {
  rule = "a pick is recorded once, under a number of its own"
  stowing = Stowing { place: a2, species: :cod, earlier_day: none }
  (id, number, is_allowed) = each(("new", 4, true), ("new", 3, false), ("old", 4, false))
  broken = broken_rule(:deckhand, db => {
    db.recorded = 4
    set_stack(edit db, a2, [4])
    db.picks.put(id, RecordedPick { number, stowing })
  })

  expect broken == if is_allowed { none } else { some(rule) }
  expect broken_rule(:skipper, db => db.picks.remove("old")) == rule
}

test "every change is logged in its maker's name, for good" {
  rule = "every change is logged in its maker's name"
  expect broken_rule(:skipper, db => db.log.put((1, "new"), signed_by("ari"))) == rule
  expect broken_rule(:skipper, db => db.log.remove((1, "old"))) == "the log is never rewritten"

  moves_a_tub = each(true, false)
  unlogged = broken_rule(:skipper, db => {
    if moves_a_tub { restack(edit db, [1, 2], [3]) } else { db.is_in_port = true }
    db.log.remove((1, "new"))
  })

  expect unlogged == rule
}

// Only a start tests all of the tubs, and it's told by there being no stacks before it.
test "a start refuses saved tubs that share a number" {
  landed_number = each(1, 2)
  var saved = State { recorded: 2 }, tx = saved_state.fake_tx("", Moment.epoch(), 0)
  saved.deck.put(2, tub(2))
  saved.landed.put((1, landed_number), tub(landed_number))
  saved_state.run_rules(saved, saved, edit tx)
  expect tx.broken_rule.map(rule => "{rule.text()}")
    == if landed_number == 2 { some("each tub has a number of its own") } else { none }
}
