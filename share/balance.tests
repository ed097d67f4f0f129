import ./sketch { in_rows, row_of }

// Row A has one tub, row B has two, and so on.
fn sides_with(rows: Int) -> (Int, Int) {
  balance = balance_of(in_rows(1, row_of(8, List.filled_by(rows, i => List.filled(i + 1, :cod)))))
  (balance.port, balance.starboard)
}

test sides_with {
  0 => (0, 0)
  1 => (0, 0)
  2 => (1, 2)
  3 => (1, 3)
  4 => (3, 7)
  5 => (3, 9)
  6 => (6, 15)
}

fn heavy_with(port: Int, starboard: Int) -> Side? {
  Balance { rows: 2, port, starboard }.heavy_side()
}

test heavy_with {
  0, 0   => none
  3, 0   => none
  4, 0   => :port
  9, 6   => none
  6, 9   => none
  6, 10  => :starboard
  384, 0 => :port
}
