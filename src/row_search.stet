// Two ways to find the first row of a column that passes a test.

// Halving is far quicker, but it relies on the test staying true from that row down.
pub type RowSearch = row_by_row | by_halving

// Returns `bottom` if no row above it passes.
pub fn RowSearch.first_row(self, top: Int, bottom: Int, passes: fn(Int) -> Bool) -> Int {
  var low = top, high = bottom
  while low < high {
    tried = match self {
      :row_by_row => low
      :by_halving => (low + high) / 2
    }

    if passes(tried) { high = tried } else { low = tried + 1 }
  }

  low
}

test "both searches find the row where a test turns true, if it ever does" {
  turn = each(2..=9)
  expect each(RowSearch.all).first_row(2, 9, row => row >= turn) == turn
}
