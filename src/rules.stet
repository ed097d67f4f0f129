// What each rule in `State.rules` tests. Each compares the State before a change with the State
// after it.
import time
import server/members { Members }
import ../share/stacks { Lot, Tub }
import ./state { SavedStack, State }

// `crew` is as the change leaves it. Disabling someone edits no row of State, so this reads all of
// the open invitations, which are few.
pub fn senders_stand(before: State, after: State, crew: Members) -> Bool {
  none_is_forgotten = after.invitations.all_changes(before.invitations, (id, _, sender) => {
    sender is not none or crew.get(id)?.invited != true
  })

  none_is_forgotten and after.invitations.all().values().all(sender => {
    crew.get(sender.id) is some(member) and not member.disabled and member.role >= sender.rank
  })
}

pub fn only_tops_move(before: State, after: State) -> Bool {
  after.stacks.all_changes(before.stacks, (_, old_stack, new_stack) => {
    differs_only_on_top(tubs_in(old_stack), tubs_in(new_stack))
  })
}

fn tubs_in(stack: SavedStack?) -> List<Tub> { stack?.tubs else [] }

// This goes by the tubs' numbers, since what's written on a buried tub can still be corrected.
fn differs_only_on_top(was: [Tub], now: [Tub]) -> Bool {
  claim result
    == (-1 <= was.size - now.size <= 1
      and every level in 0..min(was.size, now.size) { was[level].number == now[level].number })

  if (was.size - now.size).abs() > 1 { return false }
  for level in 0..min(was.size, now.size) {
    if was[level].number != now[level].number { return false }
  }

  true
}

pub fn mates_decisions_stand(before: State, after: State) -> Bool {
  after.dimensions == before.dimensions
    and after.own_heights.all_changes(before.own_heights, (_, _, _) => false)
    and after.deck_limit == before.deck_limit
    and after.order == before.order
    and after.trip == before.trip
    and after.is_in_port == before.is_in_port
    and after.stacks.all_changes(before.stacks, (_, was, now) => was?.height == now?.height)
}

// A proof starts from any rows at all, so this asks that no change is the first to break the limit.
// A start compares the saved rows with an empty boat, so they can't have broken it already.
pub fn deck_stays_within_limit(before: State, after: State) -> Bool {
  is_overloaded(before) or not is_overloaded(after)
}

fn is_overloaded(db: State) -> Bool { db.deck_limit is some(limit) and db.deck.size() > limit }

pub fn lands_in_port(before: State, after: State) -> Bool {
  after.landed.all_changes(before.landed, (key, _, _) => before.is_in_port and key.0 == before.trip)
}

// `lands_in_port` keeps an earlier trip's tubs out of reach, so long as that trip never comes back.
pub fn final_landings_stand(before: State, after: State) -> Bool {
  after.trip >= before.trip and after.landed.all_changes(before.landed, (key, was, _) => {
    was is none or not before.is_landing_final(key.1)
  })
}

pub fn lands_in_order(before: State, after: State) -> Bool {
  after.landed.all_new_values(
    before.landed,
    tub => tub.lot.species,
    species => after.species_ahead_of(species) is none,
  )
}

pub fn is_logged(before: State, after: State, user_id: Str) -> Bool {
  is_unchanged = mates_decisions_stand(before, after)
    and after.stacks.all_changes(before.stacks, (_, _, _) => false)
    and after.deck.all_changes(before.deck, (_, _, _) => false)
    and after.landed.all_changes(before.landed, (_, _, _) => false)

  is_signed = after.log.all_new_values(before.log, row => row.owner, owner => owner == user_id)
  is_signed and (is_unchanged or after.log.size() > before.log.size())
}

pub fn tubs_add_up(before: State, after: State) -> Bool {
  stacked = after.stacks.total_change(before.stacks, stack => stack.tubs.size)
  on_deck = after.deck.total_change(before.deck, _ => 1)
  landed = after.landed.total_change(before.landed, _ => 1)
  taken_back = i128(after.taken_back) - i128(before.taken_back)
  stacked + on_deck + landed + taken_back == i128(after.recorded) - i128(before.recorded)
}

// A tub that arrives somewhere has left somewhere else, or has a number that was never used. Since
// the tubs also add up, none can be lost without being counted as taken back.
pub fn no_tub_is_doubled(before: State, after: State) -> Bool {
  after.recorded >= before.recorded and all_arrivals(before, after, tub => {
    is_new = before.recorded < tub.number <= after.recorded
    gained(before, after, tub.number, none) == if is_new { 1 } else { 0 }
  })
}

// A pick is only saved along with a new tub, and is never changed or forgotten.
pub fn picks_stand(before: State, after: State) -> Bool {
  after.picks.all_changes(before.picks, (_, was, now) => {
    was is none and now is some(pick) and before.recorded < pick.number <= after.recorded
  })
}

pub fn moves_keep_labels(before: State, after: State) -> Bool {
  all_arrivals(before, after, tub => {
    tub.number > before.recorded or gained(before, after, tub.number, tub.lot) == 0
  })
}

// A tub gets its catch day as it's recorded, or where it lies aboard, since moves keep labels.
pub fn catch_days_are_possible(before: State, after: State, today: time.Date) -> Bool {
  in_stacks = after.stacks.all_changes(before.stacks, (_, old_stack, new_stack) => {
    may_all_become(before, tubs_in(old_stack), tubs_in(new_stack))
  })

  on_deck = after.deck.all_changes(before.deck, (_, old_tub, new_tub) => {
    (some(was), some(now)) = (old_tub, new_tub) else return true
    may_become(before, was, now)
  })

  in_stacks and on_deck and all_arrivals(before, after, tub => {
    is_new = before.recorded < tub.number <= after.recorded
    not is_new or tub.lot.caught <= today
  })
}

fn may_all_become(before: State, was: [Tub], now: [Tub]) -> Bool {
  claim result
    == every level in 0..min(was.size, now.size) { may_become(before, was[level], now[level]) }

  for level in 0..min(was.size, now.size) {
    if not may_become(before, was[level], now[level]) { return false }
  }

  true
}

// An earlier release may have saved a day that's too late, and that can be left alone.
fn may_become(before: State, was: Tub, now: Tub) -> Bool {
  now.lot.caught == was.lot.caught
    or (before.day_recorded(now.number) is some(day) and now.lot.caught <= day)
}

// Tests each tub that's somewhere it wasn't. One that's corrected aboard hasn't arrived, but any
// edit ashore counts.
fn all_arrivals(before: State, after: State, rule: fn(Tub) -> Bool) -> Bool {
  in_stacks = after.stacks.all_changes(before.stacks, (_, old_stack, new_stack) => {
    // Only tops move, so no other level can have a new tub.
    tub = tubs_in(new_stack).get(tubs_in(old_stack).size) else return true
    rule(tub)
  })

  on_deck = after.deck.all_changes(before.deck, (_, was, now) => {
    tub = now else return true
    was?.number == tub.number or rule(tub)
  })

  in_stacks and on_deck and after.landed.all_new_values(before.landed, tub => tub, tub => rule(tub))
}

// How many more tubs have this number than did. With a lot, it only counts those that hold that.
pub fn gained(before: State, after: State, number: Int, lot: Lot?) -> i128 {
  after.stacks.total_change(before.stacks, stack => stack.tubs.count(tub => fits(tub, number, lot)))
    + after.deck.total_change(before.deck, tub => Int(fits(tub, number, lot)))
    + after.landed.total_change(before.landed, tub => Int(fits(tub, number, lot)))
}

fn fits(tub: Tub, number: Int, lot: Lot?) -> Bool {
  tub.number == number and (lot is none or lot == tub.lot)
}
