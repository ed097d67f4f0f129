import ./sketch { lot, row_of, shuffled }
import ./stacks { Height }

// The usual order begins with cod, haddock, ling and tusk.
fn suggested(species: Species, contents: [List<Species>]) -> Text? {
  suggest(row_of(3, contents), lot(species), Species.all)?.place.name()
}

test "a tub goes on its own species, and else on the next that's landed" {
  expect suggested(:haddock, [[], [:cod], [:tusk], [:haddock], [:ling]]) == "A4"
  expect suggested(:haddock, [[], [:cod], [:tusk], [:ling]]) == "A4"
}

test "an empty stack is only started if every other would bury something" {
  expect suggested(:haddock, [[:cod], [], []]) == "A2"
  expect suggested(:haddock, [[], [:other]]) == "A2"
}

test "an earlier species counts however deep it lies" {
  expect suggested(:haddock, [[:cod, :haddock], []]) == "A2"
}

test "if every stack would bury something, the fewest tubs are buried" {
  expect suggested(:ling, [[:cod, :cod], [:tusk, :haddock], [:ling, :ling, :ling]]) == "A2"
}

test "a day's catch stays together, and else the taller stack is finished" {
  var stacks = row_of(3, [[:cod], [:cod], [:cod, :cod]])
  stacks[1].tubs[0].lot = lot(:cod, day: 2)
  expect suggest(stacks, lot(:cod, day: 2), Species.all)?.place.name() == "A2"
  expect suggest(stacks, lot(:cod, day: 3), Species.all)?.place.name() == "A3"
}

test "nothing is suggested if there's no room" {
  expect suggested(:cod, []) is none and suggested(:cod, [[:cod, :cod, :cod]]) is none
  expect suggest(row_of(0, [[]]), lot(:cod), Species.all) is none
}

test "no stack with room buries fewer tubs, in any order" (
  height: Height,
  contents: List<List<Species>>,
  species: Species,
  moves: List<Species>,
) {
  (stacks, order) = (row_of(height, contents), shuffled(moves))
  earlier = order[..(order.find(species) else never)]
  fewest = stacks
    .filter(stack => stack.tubs.size < height)
    .map(stack => stack.tubs.count(tub => earlier.has(tub.lot.species)))
    .min()

  chosen = suggest(stacks, lot(species), order)
  expect chosen.map(stack => stack.tubs.count(tub => earlier.has(tub.lot.species))) == fewest
}
