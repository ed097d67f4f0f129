// How the tubs are shared between the port and starboard sides.
import ./stacks { Row, Stack }

const heavy_difference = 4

pub type Side = port | starboard

// `port` and `starboard` count tubs.
pub data Balance { rows: Int, port: Int, starboard: Int }

// It takes all of the hold's stacks, even the closed ones, since they tell how many rows it has.
pub fn balance_of(stacks: [Stack]) -> Balance {
  rows = stacks.map(stack => stack.place.row).max() else 0
  Balance { rows, port: tubs_on(:port, stacks, rows), starboard: tubs_on(:starboard, stacks, rows) }
}

fn tubs_on(side: Side, stacks: [Stack], rows: Int) -> Int {
  stacks.sum(stack => if side_of(stack.place.row, rows) == side { stack.tubs.size } else { 0 })
}

// The middle row is on neither side.
fn side_of(row: Row, rows: Int) -> Side? {
  half = rows / 2
  if row <= half { :port } else if row > rows - half { :starboard } else { none }
}

pub fn Balance.heavy_side(self) -> Side? {
  if @port - @starboard >= heavy_difference { return :port }
  if @starboard - @port >= heavy_difference { return :starboard }
  none
}

// How much the boat would rather not have another tub in this row. It's 0 for the lighter side, 1
// for the middle row and 2 for the heavier side, or 0 for every row while neither side is heavy.
pub fn Balance.reluctance(self, row: Row) -> Int {
  heavy = @heavy_side() else return 0
  side = side_of(row, @rows) else return 1
  if side == heavy { 2 } else { 0 }
}
