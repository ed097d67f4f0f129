// What the server saves, and the rules that it follows. Rows are held in memory, and each change is
// synced to a log on disk before the reply is sent.
import calls
import time
import server/members
import server/private_rows { Private }
import server/saved_state
import server/store
import ../share/events { Event }
import ../share/landing_order { LandingOrder, lands_before, turn_of }
import ../share/species { Species }
import ../share/stacks { DeckLimit, Dimensions, Height, Lot, Place, Stack, Tub }
import ./numbering
import ./roles { Role }
import ./rules
import ./whereabouts {
  has_each_tub_once, has_sailed_without, is_departure, is_landing_of, stacked_at,
}

// A form shows the message that follows each `where`.
pub type UserName = Text
  where not it.is_blank() and it.char_count() <= 100, "Enter a name of up to 100 characters."

// No code can make one that's over its height, so none can be saved.
pub data SavedStack { height: Height, tubs: List<Tub> } where tubs.size <= height

pub fn SavedStack.at(self, place: Place) -> Stack { Stack { place, height: @height, tubs: @tubs } }

// Whoever sent an invitation last, and their rank when they did.
pub data Sender { id: Text, rank: Int }

// What a stow asked for, which is only kept to compare another try with.
pub data Stowing { place: Place, species: Species, earlier_day: time.Date? }

// It leaves out the date of "Today", so that a try after midnight still asks for the same thing.
pub fn Stowing.new(place: Place, lot: Lot, is_today: Bool) -> Stowing {
  Stowing { place, species: lot.species, earlier_day: if is_today { none } else { lot.caught } }
}

pub data RecordedPick { number: Int, stowing: Stowing }

// By its event alone, the Undo of a restack looks like any other restack.
pub data LogRow { at: Moment, event: Event, is_undo: Bool = false }

// So that one tub's history can be found without reading the log. Any code can search these.
pub data LogIndexes {
  departures: store.Index<Int>,               // by trip
  landings: store.Index<Int>,                 // by the tub's number
  recordings: store.Index<(Int, time.Date)>,  // by the tub's number and the day
}

pub LogIndexes is store.Indexes<(Int, Text), Private<LogRow>> {
  fn add_keys(edit self, key: (Int, Text), row: Private<LogRow>) {
    logged = row.read_for_index(@departures)
    match logged.event {
      :stowed(tub, _) => @recordings.add((tub.number, time.date(logged.at)))
      :went_out => @departures.add(key.0)
      :moved(tub, _, :ashore) => @landings.add(tub.number)
      else => {}
    }
  }
}

pub type State {
  // By user id. Show these to others, and not email addresses.
  pub names: store.Table<Text, UserName> = store.Table(),

  // By the id of whoever was invited, until they accept. Those from before senders were saved
  // aren't here.
  pub invitations: store.Table<Text, Sender> = store.Table(),

  // The mate decides these.
  pub dimensions: Dimensions = Dimensions { rows: 3, bays: 8, height: 4 },
  pub own_heights: store.Table<Place, Height> = store.Table(),  // which a resize leaves alone
  pub deck_limit: DeckLimit? = none,
  pub order: LandingOrder = Species.all.map(species => species),
  pub trip: Int = 1,
  pub is_in_port: Bool = false,

  // Each tub is in one of these, unless it has been taken back.
  pub stacks: store.Table<Place, SavedStack> = store.Table(),
  pub deck: store.Table<Int, Tub> = store.Table(),           // by number
  pub landed: store.Table<(Int, Int), Tub> = store.Table(),  // by trip and number

  // How many tubs have ever been recorded, which is also the last one's number.
  pub recorded: Int = 0,
  pub taken_back: Int = 0,  // How many of those were mistakes.

  // The tub that each press of a species became, by the id that the page gave that press.
  pub picks: store.Table<Text, RecordedPick> = store.Table(),

  // By trip and id. A row's owner is whoever made the change. These are private since they show
  // both what was caught and when each of the crew was working.
  pub log: store.Table<(Int, Text), Private<LogRow>, store.InMemory, LogIndexes> = store.Table(),
}

pub State is store.Tables

pub fn State.stack(self, place: Place) -> Stack {
  saved =
    @stacks.get(place) else fail calls.invalid("The hold no longer has a stack {place.name()}.")
  saved.at(place)
}

pub fn State.has_room_on_deck(self) -> Bool {
  limit = @deck_limit else return true
  @deck.size() < limit
}

pub fn State.add_to_log(
  edit self,
  edit tx: saved_state.Tx,
  take event: Event,
  is_undo: Bool = false,
) {
  @log.insert((@trip, tx.new_id()), Private(tx.user_id, LogRow { at: tx.now, event, is_undo }))
}

// By Iceland's clock, which is UTC.
pub fn State.day_recorded(self, number: Int) -> time.Date? {
  for row in @log.all_by(it => it.recordings).under(number) { return row.walk_key().1 }
  none
}

// The keys of the log's entries for each time that the boat has gone back to sea on this trip.
pub fn State.departures(self) -> List<(Int, Text)> {
  claim every key: (Int, Text) { result.has(key) == is_departure(self, key) }

  @log.all_with_key(it => it.departures, @trip).keys()
}

fn State.landings_of(self, number: Int) -> List<(Int, Text)> {
  claim every key: (Int, Text) { result.has(key) == is_landing_of(self, key, number) }

  @log.all_with_key(it => it.landings, number).keys()
}

// Whether the boat has left port since one of this trip's landed tubs last went ashore.
pub fn State.is_landing_final(self, number: Int) -> Bool {
  claim result == has_sailed_without(self, number)

  landings = @landings_of(number)
  @departures().any(departure => landings.all(landing => landing < departure))
}

// Whether any tub that was landed in this stay is ashore.
pub fn State.has_open_landings(self) -> Bool {
  claim result == any number: Int {
    @landed.row((@trip, number)) is not none and not has_sailed_without(self, number)
  }

  @landed.all().under(@trip).keys().any(key => not @is_landing_final(key.1))
}

pub fn State.tubs_aboard(self) -> List<Tub> {
  // The rules and the mutations both call this and the next, so only their claims would notice a
  // mistake in them.
  claim every place: Place {
    if @stacks.row(place) is some(stack) {
      every tub in stack.tubs { result.has(tub) }
    }
  }

  claim every number: Int {
    if @deck.row(number) is some(tub) { result.has(tub) }
  }

  claim every tub in result {
    (any place: Place { stacked_at(self, place).has(tub) })
      or any number: Int { @deck.row(number) == tub }
  }

  @stacks.all().values().flat_map(stack => stack.tubs) + @deck.all().values()
}

// A species that's still aboard, and has to be landed before this one.
pub fn State.species_ahead_of(self, species: Species) -> Species? {
  claim (result is none)
    == every tub in @tubs_aboard() { not lands_before(@order, tub.lot.species, species) }

  aboard = @tubs_aboard()
  @order[..turn_of(@order, species)].first_where(
    earlier => aboard.any(tub => tub.lot.species == earlier)
  )
}

pub const database = saved_state.Database<State>.new()

// Users sign in with an email address that they've shown is theirs. Their session is in a cookie.
pub const store_options: saved_state.Options = saved_state.Options {
  members: members.Options {
    token_transport: :cookie,
    names: :confirmed_emails,
    // So that a skipper who leaves can be removed by another.
    top_role: Role.skipper.rank(),
  },
}

pub State is saved_state.Stored {
  keeps_members = true
  keeps_jobs = true
  staff_role = Role.mate.rank()  // The lowest rank for an export that takes `Staff`.

  // This runs after every change, whichever mutation made it. If a rule is broken, nothing is
  // saved. Each `proved require` shows that no mutation can break that rule.
  fn rules(before: State, after: State, edit tx: saved_state.Tx) {
    is_mate = tx.role >= Role.mate.rank()

    only_own_name =
      after.names.all_changes(before.names, (member_id, _, _) => member_id == tx.user_id)
    tx.guard_rule("only the mate can set someone else's name", only_own_name or is_mate)

    tx.guard_rule(
      "an invitation ends when its sender is disabled or demoted",
      rules.senders_stand(before, after, tx.members),
    )

    kept_tops =
      tx.keeps_rule("only a stack's top tub can be removed", rules.only_tops_move(before, after))
    proved require kept_tops

    kept_command = tx.keeps_rule(
      "only the mate makes the mate's decisions",
      is_mate or rules.mates_decisions_stand(before, after),
    )
    proved require kept_command

    kept_port =
      tx.keeps_rule("tubs only go ashore or come back in port", rules.lands_in_port(before, after))
    proved require kept_port

    kept_final = tx.keeps_rule(
      "a tub that was left in port never comes back aboard",
      rules.final_landings_stand(before, after),
    )
    proved require kept_final

    // The rule above goes by the log, so this makes sure that the log shows the boat leaving.
    has_left = before.is_in_port and not after.is_in_port
    tx.guard_rule(
      "leaving port makes every landing final",
      not (has_left and after.has_open_landings()),
    )

    kept_order = tx.keeps_rule(
      "no tub is landed ahead of an earlier species",
      rules.lands_in_order(before, after),
    )
    proved require kept_order

    kept_numbers =
      tx.keeps_rule("no tub is doubled or made up", rules.no_tub_is_doubled(before, after))
    proved require kept_numbers

    kept_picks = tx.keeps_rule(
      "a pick is recorded once, under a number of its own",
      rules.picks_stand(before, after),
    )
    proved require kept_picks

    kept_labels = tx.keeps_rule(
      "a tub keeps its species and catch day when it's moved",
      rules.moves_keep_labels(before, after),
    )
    proved require kept_labels

    kept_days = tx.keeps_rule(
      "no tub is given a catch day after it was recorded",
      rules.catch_days_are_possible(before, after, today: time.date(tx.now)),
    )
    proved require kept_days

    kept_trip = tx.keeps_rule(
      "a trip can't end with tubs aboard",
      after.trip == before.trip or after.tubs_aboard().is_empty(),
    )
    proved require kept_trip

    kept_logging = tx.keeps_rule(
      "every change is logged in its maker's name",
      rules.is_logged(before, after, tx.user_id),
    )
    proved require kept_logging

    kept_log =
      tx.keeps_rule("the log is never rewritten", after.log.all_old_rows(before.log, _ => false))
    proved require kept_log
  }

  // These run after every change too. A release that starts on another's rows also runs them, as if
  // it had added all of those to an empty State.
  fn invariants(before: State, after: State, edit checks: saved_state.Checks) {
    kept_count = checks.keeps_rule("no tub goes missing", rules.tubs_add_up(before, after))
    proved require kept_count

    kept_limit = checks.keeps_rule(
      "the deck never holds more than its limit",
      rules.deck_stays_within_limit(before, after),
    )
    proved require kept_limit

    // The claims on the mutations rest on this. It's tested at a start, and proved of each change.
    has_own_numbers = before.stacks.size() > 0 or numbering.is_sound(after)
    checks.guard_rule("each tub has a number of its own", has_own_numbers)
    proved require if has_each_tub_once(before) and has_own_numbers and checks.have_passed() {
      has_each_tub_once(after)
    }
  }
}
