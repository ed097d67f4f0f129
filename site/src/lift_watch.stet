// Which lifts someone can be taken to have read: those that were there when they opened the screen,
// those that their own work has brought, and those that they've been stopped for.
import ../../share/lifts { Boat, Lift }
import ../../share/stacks { Stack, Tub }

// `ready` has the lifts that can be ticked off, and the first is the next lift.
pub type Situation { boat: Boat, is_in_port: Bool, pub readonly ready: List<Lift> }

pub fn Situation.new(boat: Boat, is_in_port: Bool) -> Situation {
  Situation { boat, is_in_port, ready: if is_in_port { boat.ready_lifts() } else { [] } }
}

// A new order may only change which species a tub is dug off for. It's then still the same lift.
fn Situation.is_next(self, lift: Lift) -> Bool {
  @ready.first() is some(next) and lift == Lift { ..next, due: lift.due }
}

// The tubs that some of this page's calls change, and whether one says where the boat is.
pub data OwnWork { numbers: List<Int> = [], is_voyage: Bool = false }

pub type LiftWatch {
  shown: Situation,
  has_been_in_port: Bool,
  is_next_read: Bool = true,  // This is for both of the next lift's buttons,
  read: List<Lift>,           // and this for every other "Done".
}

pub fn LiftWatch.new(shown: Situation) -> LiftWatch {
  LiftWatch { shown, has_been_in_port: shown.is_in_port, read: shown.ready }
}

pub fn LiftWatch.is_next(self, lift: Lift) -> Bool { @shown.is_next(lift) }

pub fn LiftWatch.is_read(self, lift: Lift) -> Bool {
  if @is_next(lift) { @is_next_read } else { @read.has(lift) }
}

// One answer can bring both this page's change and someone else's, so they're taken in turn.
pub fn LiftWatch.follow(edit self, now: Situation, own: OwnWork) {
  @note_change(situation_after_only(own, @shown, now), is_own: true)
  @note_change(now, is_own: false)
  @has_been_in_port = @has_been_in_port or now.is_in_port
}

fn LiftWatch.note_change(edit self, take after: Situation, is_own: Bool) {
  if after.ready.first() is some(next) and not @is_next(next) {
    // Until the boat first comes in, there has been no other next lift to mistake this one for.
    @is_next_read = is_own or not @has_been_in_port
  }

  @read = after.ready.filter(lift => if @shown.ready.has(lift) { @read.has(lift) } else { is_own })
  @shown = after
}

// They've been told why a press recorded nothing, so the lift that's now in its place is read.
pub fn LiftWatch.note_refusal(edit self, pressed: Lift, was_next: Bool) {
  if was_next { @is_next_read = true }
  @read += @shown.ready.filter(lift => {
    if was_next { @is_next(lift) } else { is_in_place_of(pressed, lift) }
  })
}

// A stack has one "Done" at a time, so once its top tub has gone, the one below takes that place.
// Each tub on deck has its own.
fn is_in_place_of(pressed: Lift, lift: Lift) -> Bool {
  if pressed.from is :stack(_) { lift.from == pressed.from } else { lift == pressed }
}

// How things would be now if nobody else had done anything.
fn situation_after_only(own: OwnWork, was: Situation, now: Situation) -> Situation {
  stacks = was.boat.stacks.map(stack => {
    tubs = now.boat.stacks.first_where(it => it.place == stack.place)?.tubs else []
    Stack { ..stack, tubs: with_changes_to(own.numbers, stack.tubs, tubs) }
  })

  deck = with_changes_to(own.numbers, was.boat.deck, now.boat.deck)
  is_in_port = if own.is_voyage { now.is_in_port } else { was.is_in_port }
  Situation(Boat { ..was.boat, stacks, deck }, is_in_port)
}

fn with_changes_to(numbers: [Int], was: [Tub], now: [Tub]) -> List<Tub> {
  stayed = was.filter_map(tub => {
    if numbers.has(tub.number) { now.first_where(it => it.number == tub.number) } else { tub }
  })

  stayed + now.filter(tub => numbers.has(tub.number) and not stayed.has(tub))
}
