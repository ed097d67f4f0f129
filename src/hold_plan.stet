// Laying out the hold: where stacks stand, how high each may be, and how many tubs the deck takes.
import calls { Edit }
import server/backend { Tx, User }
import ../share/stacks { DeckLimit, Dimensions, Height, max_bays, max_rows, Place, Stack, Tub }
import ./access
import ./state { SavedStack, State }
import ./whereabouts { has_same_tubs }

pub data HoldPlan { dimensions: Dimensions, stacks: List<Stack>, deck_limit: DeckLimit? }

export query plan(user: User, db: State) -> HoldPlan {
  access.check_is_mate(user.role)
  HoldPlan {
    dimensions: db.dimensions,
    stacks: access.all_stacks(db, user),
    deck_limit: db.deck_limit,
  }
}

// allow(mass-assignment): The mate chooses all of the Dimensions.
export mutation resize(edit db: State, edit tx: Tx, change: Edit<Dimensions>) -> Dimensions {
  claim has_same_tubs(old db, db)

  // No height that the mate has given is forgotten, and each stack has its own or else the usual.
  claim identical(db.own_heights, old db.own_heights)
  claim if succeeds {
    every place: Place { is_laid_out(db, place, result) }
  }

  access.check_is_mate(tx.role)
  wanted = change.over(db.dimensions)
  for index in 0..max_rows * max_bays {
    invariant has_same_tubs(old db, db)
    invariant identical(db.own_heights, old db.own_heights)
    invariant every place: Place {
      if (place.row - 1) * max_bays + place.bay <= index { is_laid_out(db, place, wanted) }
    }

    fit(edit db, Place { row: index / max_bays + 1, bay: index % max_bays + 1 }, wanted)
  }

  db.dimensions = wanted
  db.add_to_log(edit tx, :resized(wanted.rows, wanted.bays, wanted.height))
  wanted
}

// allow(mass-assignment): A Place only says which stack is meant.
export mutation set_height(edit db: State, edit tx: Tx, place: Place, height: Height) {
  claim has_same_tubs(old db, db)
  claim if succeeds { db.stacks.row(place)?.height == height }

  access.check_is_mate(tx.role)
  change_height(edit db, place, db.stack(place).tubs, height)
  if height == db.dimensions.height {
    db.own_heights.remove(place)
  } else {
    db.own_heights.put(place, height)
  }

  db.add_to_log(edit tx, :height_set(place, height))
}

export mutation set_deck_limit(
  edit db: State,
  edit tx: Tx,
  change: Edit<DeckLimit?>,
) -> DeckLimit? {
  claim has_same_tubs(old db, db)
  claim if succeeds { db.deck_limit == result }

  access.check_is_mate(tx.role)
  wanted = change.over(db.deck_limit)
  if wanted is some(limit) and db.deck.size() > limit {
    count = db.deck.size().with_noun("tub", "tubs")
    fail calls.invalid("The deck has {count} on it, so its limit can't be {limit}.")
  }

  db.deck_limit = wanted
  db.add_to_log(edit tx, :deck_limit_set(wanted))
  wanted
}

spec fn is_laid_out(db: State, place: Place, dimensions: Dimensions) -> Bool {
  if db.stacks.row(place) is some(stack) {
    place.row <= dimensions.rows
      and place.bay <= dimensions.bays
      and stack.height == (db.own_heights.row(place) else dimensions.height)
  } else {
    place.row > dimensions.rows or place.bay > dimensions.bays
  }
}

// Adds, removes or adjusts the stack in one place, to suit the hold's new dimensions.
fn fit(edit db: State, place: Place, wanted: Dimensions) {
  tubs = db.stacks.get(place)?.tubs else []
  if place.row <= wanted.rows and place.bay <= wanted.bays {
    return change_height(edit db, place, tubs, db.own_heights.get(place) else wanted.height)
  }

  if not tubs.is_empty() {
    fail calls.invalid("{place.name()} has tubs in it. Move them before you shrink the hold.")
  }

  db.stacks.remove(place)
}

fn change_height(edit db: State, place: Place, take tubs: List<Tub>, height: Height) {
  if tubs.size > height {
    count = tubs.size.with_noun("tub", "tubs")
    fail calls.invalid("{place.name()} has {count} in it, so it can't be lowered to {height}.")
  }

  db.stacks.put(place, SavedStack { height, tubs })
}
