// How the tubs are shared between the port and starboard sides.
import ./stacks { Row, Stack }

const heavy_difference = 4

pub type Side = port | starboard

// `port` and `starboard` count tubs.
pub data Balance { rows: Int, port: Int, starboard: Int }

// What the claims mean by the sides. They don't use `side_of`, so that they check that too.
spec fn is_on(side: Side, row: Int, rows: Int) -> Bool {
  (rows_to_port, rows_to_starboard) = (row - 1, rows - row)
  if side is :port { rows_to_port < rows_to_starboard } else { rows_to_starboard < rows_to_port }
}

spec fn count_on(side: Side, stacks: [Stack], rows: Int) -> Int {
  stacks.sum(stack => if is_on(side, stack.place.row, rows) { stack.tubs.size } else { 0 })
}

// It takes all of the hold's stacks, even the closed ones, since they tell how many rows it has.
pub fn balance_of(stacks: [Stack]) -> Balance {
  claim every stack in stacks { stack.place.row <= result.rows }
  claim stacks.is_empty() or any stack in stacks { stack.place.row == result.rows }
  claim result.port == count_on(:port, stacks, result.rows)
  claim result.starboard == count_on(:starboard, stacks, result.rows)

  rows = stacks.map(stack => stack.place.row).max() else 0
  Balance { rows, port: tubs_on(:port, stacks, rows), starboard: tubs_on(:starboard, stacks, rows) }
}

fn tubs_on(side: Side, stacks: [Stack], rows: Int) -> Int {
  stacks.sum(stack => if side_of(stack.place.row, rows) == side { stack.tubs.size } else { 0 })
}

// The middle row is on neither side.
fn side_of(row: Row, rows: Int) -> Side? {
  half = rows / 2
  if row <= half { :port } else if row > rows - half { :starboard } else { none }
}

pub fn Balance.heavy_side(self) -> Side? {
  claim (result is none) == (-4 < @port - @starboard < 4)
  claim if result is some(side) { (side is :port) == (@port > @starboard) }

  if @port - @starboard >= heavy_difference { return :port }
  if @starboard - @port >= heavy_difference { return :starboard }
  none
}

// How much the boat would rather not have another tub in this row. It's 0 for the lighter side, 1
// for the middle row and 2 for the heavier side, or 0 for every row while neither side is heavy.
pub fn Balance.reluctance(self, row: Row) -> Int {
  spec is_to_port = is_on(:port, row, @rows)
  spec is_to_starboard = is_on(:starboard, row, @rows)
  claim result == match @heavy_side() {
    none => 0
    some(:port) => if is_to_starboard { 0 } else if is_to_port { 2 } else { 1 }
    some(:starboard) => if is_to_port { 0 } else if is_to_starboard { 2 } else { 1 }
  }

  heavy = @heavy_side() else return 0
  side = side_of(row, @rows) else return 1
  if side == heavy { 2 } else { 0 }
}
