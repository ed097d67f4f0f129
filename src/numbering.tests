import ../share/sketch { lot }
import ./state { SavedStack }

// The claim only says that bad rows are refused. This also shows that good ones are let through.
test "saved tubs pass just if each number is used once, and has been given out" (
  tubs: List<(u8, u8)>,
) {
  var db = State { recorded: 6, trip: 3 }, numbers = List<Int>()
  for (drawn, spot) in tubs[..min(tubs.size, 5)] {
    tub = Tub { number: 1 + drawn % 7, lot: lot(:cod) }
    index = 1 + Int(spot % 2)
    match spot % 5 {
      0 | 1 => {
        place = Place { row: 1, bay: index }
        under = db.stacks.get(place)?.tubs else []
        db.stacks.put(place, SavedStack { height: 8, tubs: under + [tub] })
      }
      2 if not db.deck.has(tub.number) => db.deck.put(tub.number, tub)
      3 | 4 if not db.landed.has((index, tub.number)) => db.landed.put((index, tub.number), tub)
      else => continue
    }

    numbers.push(tub.number)
  }

  expect is_sound(db) == (Set.of(numbers).size == numbers.size and not numbers.has(7))
}
