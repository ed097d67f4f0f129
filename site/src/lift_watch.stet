// Which lifts someone can be taken to have read: those that were there when they opened the screen,
// those that their own work has brought, and those that they've been stopped for.
import ../../share/lifts { Boat, Lift }
import ../../share/stacks { PlacedTub, Stack, Tub }
import ../../src/tubs { Instruction }

pub data Situation { boat: Boat, is_in_port: Bool }

// The lifts that can be ticked off. The first is the next lift.
pub fn Situation.ready(self) -> List<Instruction> {
  if @is_in_port { @boat.ready_lifts().map(instruction) } else { [] }
}

// What this page is saving: the numbers of the tubs that it's changing, and whether it's saying
// where the boat is.
pub data OwnWork { numbers: List<Int> = [], is_voyage: Bool = false }

pub type LiftWatch {
  situation: Situation,
  has_been_in_port: Bool,
  ready: List<Instruction>,
  read: List<Instruction>,
  is_next_read: Bool = true,
}

pub fn LiftWatch.new(situation: Situation) -> LiftWatch {
  ready = situation.ready()
  LiftWatch { situation, has_been_in_port: situation.is_in_port, ready, read: ready }
}

pub fn LiftWatch.is_next(self, lift: Instruction) -> Bool { @ready.first() == lift }

pub fn LiftWatch.allows(self, lift: Instruction) -> Bool {
  if @is_next(lift) { @is_next_read } else { @read.has(lift) }
}

// One answer can bring both this page's change and someone else's, so they're taken in turn.
pub fn LiftWatch.follow(edit self, now: Situation, own: OwnWork) {
  @show(with_only(own, @situation, now).ready(), is_own: true)
  @show(now.ready(), is_own: false)
  @situation = now
  @has_been_in_port = @has_been_in_port or now.is_in_port
}

fn LiftWatch.show(edit self, ready: [Instruction], is_own: Bool) {
  // Until the boat first comes in, there has been no other next lift to mistake this one for.
  if ready.first() != @ready.first() { @is_next_read = is_own or not @has_been_in_port }
  @read = ready.filter(lift => if @ready.has(lift) { @read.has(lift) } else { is_own })
  @ready = ready
}

// They've been told why a press recorded nothing, so the lift that's now in its place is read.
pub fn LiftWatch.note_refusal(edit self, pressed: Instruction, was_next: Bool) {
  if was_next { @is_next_read = true }
  @read += @ready.filter(lift => {
    if was_next { @is_next(lift) } else { lift == pressed or is_same_stack(lift, pressed) }
  })
}

fn is_same_stack(one: Instruction, other: Instruction) -> Bool {
  one.placed.spot is :stack(_) and one.placed.spot == other.placed.spot
}

pub fn instruction(lift: Lift) -> Instruction {
  Instruction {
    placed: PlacedTub { tub: lift.tub, spot: lift.from },
    to: lift.to,
    may_bury: lift.buried,
  }
}

// How things would be now if nobody else had done anything.
fn with_only(own: OwnWork, was: Situation, now: Situation) -> Situation {
  stacks = was.boat.stacks.map(stack => {
    tubs = now.boat.stacks.first_where(it => it.place == stack.place)?.tubs else []
    Stack { ..stack, tubs: with_changes_to(own.numbers, stack.tubs, tubs) }
  })

  deck = with_changes_to(own.numbers, was.boat.deck, now.boat.deck)
  Situation {
    boat: Boat { ..was.boat, stacks, deck },
    is_in_port: if own.is_voyage { now.is_in_port } else { was.is_in_port },
  }
}

fn with_changes_to(numbers: [Int], was: [Tub], now: [Tub]) -> List<Tub> {
  stayed = was.filter_map(tub => {
    if numbers.has(tub.number) { now.first_where(it => it.number == tub.number) } else { tub }
  })

  stayed + now.filter(tub => numbers.has(tub.number) and not stayed.has(tub))
}
