// The painter's chalk lines: the heights that she gave for the charts, and the rows that hold them.
import ./view { View }

pub data ChalkLine { height: F64, row: Int }

pub type HeightError = outside(F64) | same_row(F64, F64)

pub fn HeightError.message(self, view: View) -> Text {
  match self {
    :outside(height) => {
      (bottom, top) = (view.lowest().round_to(9), view.elevation(0.0))
      "--heights has {height}, which is outside the picture. That goes from {bottom} to {top} degrees"
    }
    :same_row(first, second) => "--heights has {first} and {second} in one row of pixels. Leave one out, or try a larger --width"
  }
}

// Whether these are the rows that hold the heights, with one for each.
pub spec fn are_rows_of(rows: [Int], view: View, heights: [F64]) -> Bool {
  rows.size == heights.size
    and every height in heights { view.row_at(height) is some(row) and rows.has(row) }
    and every row in rows {
      any height in heights { view.row_at(height) == row }
    }
}

// Takes the heights in any order, and returns their lines from the top down.
pub fn snap(view: View, heights: [F64]) -> List<ChalkLine> {
  claim if succeeds {
    are_rows_of(result.map(line => line.row), view, heights)
      and every i in 1..result.size { result[i - 1].row < result[i].row }
  }

  var lines = List<ChalkLine>()
  for height in heights {
    row = view.row_at(height) else fail HeightError.outside(height)
    lines.push(ChalkLine { height, row })
  }

  lines.sort_by(line => line.row)
  for i in 1..lines.size {
    if lines[i - 1].row == lines[i].row {
      fail HeightError.same_row(lines[i - 1].height, lines[i].height)
    }
  }

  lines
}
