import random
import ./sketch { lot, row_of, shuffled }
import ./stacks { Height, max_bays, max_height, max_rows, Place, Row }

// The usual order begins with cod, haddock, ling and tusk.
fn suggested(species: Species, contents: [List<Species>]) -> Text? {
  suggest(row_of(3, contents), lot(species), Species.all)?.place.name()
}

test "a tub goes on its own species, and else on the next that's landed" {
  expect suggested(:haddock, [[], [:cod], [:tusk], [:haddock], [:ling]]) == "A4"
  expect suggested(:haddock, [[], [:cod], [:tusk], [:ling]]) == "A4"
}

test "an empty stack is only started if every other would bury something" {
  expect suggested(:haddock, [[:cod], [], []]) == "A2"
  expect suggested(:haddock, [[], [:other]]) == "A2"
}

test "an earlier species counts however deep it lies" {
  expect suggested(:haddock, [[:cod, :haddock], []]) == "A2"
}

test "if every stack would bury something, the fewest tubs are buried" {
  expect suggested(:ling, [[:cod, :cod], [:tusk, :haddock], [:ling, :ling, :ling]]) == "A2"
}

test "a day's catch stays together, and else the taller stack is finished" {
  var stacks = row_of(3, [[:cod], [:cod], [:cod, :cod]])
  stacks[1].tubs[0].lot = lot(:cod, day: 2)
  expect suggest(stacks, lot(:cod, day: 2), Species.all)?.place.name() == "A2"
  expect suggest(stacks, lot(:cod, day: 3), Species.all)?.place.name() == "A3"
}

test "nothing is suggested if there's no room" {
  expect suggested(:cod, []) is none and suggested(:cod, [[:cod, :cod, :cod]]) is none
  expect suggest(row_of(0, [[]]), lot(:cod), Species.all) is none
}

test "no stack with room buries fewer tubs, in any order" (
  height: Height,
  contents: List<List<Species>>,
  species: Species,
  moves: List<Species>,
) {
  (stacks, order) = (row_of(height, contents), shuffled(moves))
  earlier = order[..(order.find(species) else never)]
  fewest = stacks
    .filter(stack => stack.tubs.size < height)
    .map(stack => stack.tubs.count(tub => earlier.has(tub.lot.species)))
    .min()

  chosen = suggest(stacks, lot(species), order)
  expect chosen.map(stack => stack.tubs.count(tub => earlier.has(tub.lot.species))) == fewest
}

// ## Keeping the boat level

// Stacks of differing heights, some closed and some full, with four species and two catch days.
fn uneven_hold(seed: u64, rows: Row) -> List<Stack> {
  var rng = random.new(seed), stacks = List<Stack>()
  for row in 1..=rows {
    for bay in 1..=3 {
      height = rng.below(6)
      var tubs = List<Tub>()
      for level in 0..rng.below(height + 1) {
        fish = lot(Species.all[rng.below(4)], day: 1 + rng.below(2))
        tubs.push(Tub { number: row * 100 + bay * 10 + level, lot: fish })
      }

      stacks.push(Stack { place: Place { row, bay }, height, tubs })
    }
  }

  stacks
}

// The rows that a new tub should go in, with the most preferred first.
fn preferred_rows(stacks: [Stack], rows: Row) -> List<Text> {
  (port, middle, starboard) = [
    ("", "A", ""),
    ("A", "", "B"),
    ("A", "B", "C"),
    ("AB", "", "CD"),
    ("AB", "C", "DE"),
    ("ABC", "", "DEF"),
  ][rows - 1]
  to_port = in_one_of(port, stacks).sum(stack => stack.tubs.size)
  to_starboard = in_one_of(starboard, stacks).sum(stack => stack.tubs.size)
  if (to_port - to_starboard).abs() < 4 { return ["ABCDEF"] }
  if to_port < to_starboard { [port, middle, starboard] } else { [starboard, middle, port] }
}

fn in_one_of(rows: Str, stacks: [Stack]) -> List<Stack> {
  stacks.filter(stack => rows.contains(stack.place.name()[..1]))
}

test "a new tub gets the old suggestion, of the preferred stacks that bury the fewest" (seed: u64) {
  order = shuffled([Species.all[Int(seed % 4)]])
  for rows in 1..=max_rows {
    stacks = uneven_hold(seed, rows)
    for species in Species.all[..5] {
      earlier = order[..(order.find(species) else never)]
      open = stacks.filter(stack => stack.tubs.size < stack.height)
      fewest = open.map(stack => stack.tubs.count(tub => earlier.has(tub.lot.species))).min()
      best = open.filter(stack => stack.tubs.count(tub => earlier.has(tub.lot.species)) == fewest)
      groups = preferred_rows(stacks, rows).map(letters => in_one_of(letters, best))
      preferred = groups.first_where(group => not group.is_empty()) else []
      expect suggest_new(stacks, lot(species), order) == suggest(preferred, lot(species), order)
    }
  }
}

test "a crew that fills the largest hold with cod, as suggested, is never over 4 tubs apart" {
  (rows, bays) = each((5, 12), (max_rows, max_bays))
  var stacks = List.filled_by(rows * bays, index => Stack {
    place: Place { row: index / bays + 1, bay: index % bays + 1 },
    height: max_height,
    tubs: [],
  })

  for number in 1..=rows * bays * max_height {
    chosen = suggest_new(stacks, lot(:cod), Species.all)?.place else panic("there's room")
    stacks[(chosen.row - 1) * bays + chosen.bay - 1].tubs.push(Tub { number, lot: lot(:cod) })
    balance = balance_of(stacks)
    expect (balance.port - balance.starboard).abs() <= 4
  }

  expect suggest_new(stacks, lot(:cod), Species.all) is none
}
