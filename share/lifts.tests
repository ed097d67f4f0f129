import ./sketch { lot, row_of, shuffled }

fn described(lifts: [Lift]) -> List<Text> {
  lifts.map(lift => "{lift.tub.number} {lift.from.phrase()} goes {lift.to.phrase()}")
}

test "an empty boat needs no lifts" {
  expect lift_list(row_of(3, [[]]), [], Species.all).is_empty()
}

test "tubs are set aside only when what's under them is wanted" {
  stacks = row_of(3, [[:haddock, :ling, :cod], [:cod, :haddock]])
  expect described(lift_list(stacks, [Tub { number: 5, lot: lot(:ling) }], Species.all)) == [
    "13 on A1 goes ashore",
    "22 on A2 goes on deck",
    "21 on A2 goes ashore",
    "22 on deck goes ashore",
    "12 on A1 goes on deck",
    "11 on A1 goes ashore",
    "5 on deck goes ashore",
    "12 on deck goes ashore",
  ]
}

// Does what a crane would, which can only reach a top tub.
fn carry_out(lift: Lift, edit stacks: List<Stack>, edit deck: List<Tub>) {
  match lift.from {
    :stack(place) => expect stacks[place.bay - 1].tubs.pop() == lift.tub
    else => _ = deck.remove(deck.find(lift.tub) else panic("it isn't on deck"))
  }

  if lift.to is :deck { deck.push(lift.tub) }
}

test "following the list empties any boat in order, with no needless lift" (
  contents: List<List<Species>>,
  waiting: List<Species>,
  moves: List<Species>,
) {
  order = shuffled(moves)
  var stacks = row_of(8, contents)
  var deck = List.filled_by(waiting.size, i => Tub { number: 1000 + i, lot: lot(waiting[i]) })
  for lift in lift_list(stacks, deck, order) {
    carry_out(lift, edit stacks, edit deck)
    earlier = order[..(order.find(lift.tub.lot.species) else never)]
    if lift.to is :ashore {
      aboard = stacks.flat_map(stack => stack.tubs) + deck
      expect not aboard.any(tub => earlier.has(tub.lot.species))
    } else {
      :stack(place) = lift.from else panic("it was set aside twice")
      expect stacks[place.bay - 1].tubs.any(tub => earlier.has(tub.lot.species))
    }
  }

  expect deck.is_empty() and stacks.all(stack => stack.tubs.is_empty())
}
