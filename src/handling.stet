// Picking a tub up and putting it down, with a reason for the crew if that can't be done. Changes
// are made one at a time, so what's tested here is still true when the tub is saved.
import calls
import ../share/stacks { Place, Tub }
import ../share/suggestion { buried_by, would_bury }
import ./state { SavedStack, State }

pub fn put_on_stack(edit db: State, place: Place, tub: Tub, may_bury: Bool) {
  // Any stack with room takes the tub, unless that would bury something without a warning.
  claim succeeds
    == ((old db).stacks.row(place) is some(was)
      and was.tubs.size < was.height
      and (may_bury or not would_bury(was.at(place), tub.lot.species, old db.order)))

  var stack = db.stack(place)
  if not stack.has_room() {
    fail calls.invalid("{place.name()} has no room left, so nothing was saved. Pick another stack.")
  }

  if not may_bury and buried_by(stack, tub.lot.species, db.order).last() is some(buried) {
    fail calls.invalid(
      "{place.name()} now has {buried.lot.species.noun()} in it, which is landed sooner, so nothing was saved."
    )
  }

  stack.tubs.push(tub)
  db.stacks.put(place, SavedStack { height: stack.height, tubs: stack.tubs })
}
