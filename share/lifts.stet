// The list of lifts that empties the boat in port.
//
// Each lift is chosen from the boat as the lifts before it leave it, so after a tick the list is
// just the rest of what it was.
import ./landing_order { LandingOrder, lands_before }
import ./species { Species }
import ./stacks { DeckLimit, Spot, Stack, Tub }
import ./suggestion { buried_by, suggest }

part lift_terms
part lift_lemmas

// The stacks go by row and bay.
pub data Boat { stacks: List<Stack>, deck: List<Tub>, deck_limit: DeckLimit?, order: LandingOrder }

// `due` is the species that's being landed or dug for. Only a restack has any `buried` tubs.
pub data Lift { tub: Tub, from: Spot, to: Spot, due: Species, buried: List<Tub> = [] }

// The species that can't be reached, and how many tubs of any species would stay aboard.
pub data Stop { species: Species, left: Int }

// `stop` is none if the lifts empty the boat.
pub data Unloading { lifts: List<Lift>, stop: Stop? }

pub fn lift_list(start: Boat) -> Unloading {
  // Every lift can be made when its turn comes, so no tub is landed ahead of an earlier species.
  claim if is_sound(start) { can_make_all(start, result.lifts) }

  // Only a tub that's on top of an earlier species is set aside or restacked.
  claim if is_sound(start) { are_all_needed(start, result.lifts) }

  // Unless the list stops, each tub that's aboard is landed once, and no other is.
  claim if is_sound(start) and result.stop is none {
    is_permutation(landed(result.lifts), aboard(start, []))
  }

  // If it stops, it says truly how many tubs are left, and no other lifts would land more.
  claim if is_sound(start) and result.stop is some(stop) {
    stop.left > 0
      and stop.left + landed(result.lifts).size == aboard(start, []).size
      and is_the_most_possible(start, landed(result.lifts).size)
  }

  var boat = copy start, lifts = List<Lift>()
  for turn, due in start.order {
    invariant if is_sound(start) { is_on_course(boat, start, lifts, turn) }

    loop {
      invariant if is_sound(start) { is_on_course(boat, start, lifts, turn) }

      lift = boat.next_lift(due) else break
      spec was = boat
      boat.make(lift)
      proof one_more_lift(start, lifts, turn, was, lift, boat)
      lifts.push(lift)
    }

    if boat.stacks.any(stack => cover_of(stack, due) is not none) {
      proof nothing_does_better(start, lifts, turn, boat)
      return Unloading { lifts, stop: Stop { species: due, left: boat.tub_count() } }
    }
  }

  proof all_are_landed(start, lifts, boat)
  Unloading { lifts, stop: none }
}

pub fn Boat.tub_count(self) -> Int { @stacks.sum(stack => stack.tubs.size) + @deck.size }

// The lifts that can be made now: the list's first, and then each other tub that can be landed.
// Stacks can be landed in any order, but each dig depends on the lifts before it.
pub fn Boat.ready_lifts(self) -> List<Lift> {
  held = @stacks.flat_map(stack => stack.tubs) + @deck
  due = @order.first_where(species => held.any(tub => tub.lot.species == species)) else return []
  next = @next_lift(due) else return []
  landings = @deck.map(tub => Lift { tub, from: :deck, to: :ashore, due })
    + @stacks.filter_map(stack => {
      Lift { tub: try stack.tubs.last(), from: :stack(stack.place), to: :ashore, due }
    })

  [next] + landings.filter(lift => lift.tub.lot.species == due and lift != next)
}

fn Boat.next_lift(self, due: Species) -> Lift? {
  claim if is_sound(self) and result is some(lift) { works_toward(self, lift, due) }
  claim if result is none { is_out_of_reach(self, due) }

  @next_landing(due) else @next_dig(due)
}

// The deck is cleared first, since those tubs are out of the cold.
fn Boat.next_landing(self, due: Species) -> Lift? {
  claim if result is some(lift) { works_toward(self, lift, due) }
  claim if result is none { has_none_within_reach(self, due) }

  if @deck.filter(tub => tub.lot.species == due).min_by(tub => tub.number) is some(tub) {
    return Lift { tub, from: :deck, to: :ashore, due }
  }

  for stack in @stacks {
    if stack.tubs.last() is some(tub) and tub.lot.species == due {
      return Lift { tub, from: :stack(stack.place), to: :ashore, due }
    }
  }

  none
}

fn Boat.next_dig(self, due: Species) -> Lift? {
  proved require has_none_within_reach(self, due)
  claim if is_sound(self) and result is some(lift) { works_toward(self, lift, due) }
  claim if result is none { is_out_of_reach(self, due) }

  at = try @stack_to_dig(due)
  source = @stacks[at]
  (tub, from) = (source.tubs[source.tubs.size - 1], Spot.stack(source.place))
  others = @stacks.filter(stack => stack.place != source.place)
  if suggest(others, tub.lot, @order) is some(target) {
    buried = buried_by(target, tub.lot.species, @order)
    if buried.is_empty() or @deck_limit == @deck.size {
      return Lift { tub, from, to: :stack(target.place), due, buried }
    }
  }

  proof only_room_is_on_deck(self, at)
  Lift { tub, from, to: :deck, due }
}

// Of the stacks whose cover fits somewhere else, the index of the first with the smallest.
fn Boat.stack_to_dig(self, due: Species) -> Size? {
  claim if result is some(at) { at < @stacks.size and can_dig(self, @stacks[at], due) }
  claim if result is none {
    every stack in @stacks { not can_dig(self, stack, due) }
  }

  free = @free_places()
  var best: Size? = none, smallest = Int.max_value()
  for at, stack in @stacks {
    invariant if best is some(i) {
      i < at and can_dig(self, @stacks[i], due)
    } else {
      smallest == Int.max_value() and every i in 0..at { not can_dig(self, @stacks[i], due) }
    }

    cover = cover_of(stack, due) else continue
    if free is some(places) and places - (stack.height - stack.tubs.size) < cover { continue }
    if cover < smallest { (best, smallest) = (at, cover) }
  }

  best
}

// In the stacks and on deck together. It's none if the deck has no limit.
fn Boat.free_places(self) -> Int? {
  limit = try @deck_limit
  @stacks.sum(stack => stack.height - stack.tubs.size) + limit - @deck.size
}

// How many tubs are above its highest tub of this species.
fn cover_of(stack: Stack, due: Species) -> Int? {
  level = try stack.tubs.find_last_where(tub => tub.lot.species == due)
  stack.tubs.size - 1 - level
}

fn Boat.make(edit self, lift: Lift) {
  claim if lift.from != lift.to { is_after(self, old self, [lift]) }

  if lift.from is :deck {
    _ = @deck.remove(@deck.find(lift.tub) else panic("it's on deck"))
  }

  if lift.to is :deck { @deck.push(lift.tub) }
  for edit stack in @stacks {
    if lift.from == :stack(stack.place) { _ = stack.tubs.pop() }
    if lift.to == :stack(stack.place) { stack.tubs.push(lift.tub) }
  }
}
