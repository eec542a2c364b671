// A table of spectra over the unit square, which is read by blending its four nearest entries.
import parallel
import ./spectrum { Spectrum }

pub type EntryCount = Int where 2 <= it <= 1024

pub type SpectrumTable { columns: EntryCount, rows: EntryCount, cells: List<Spectrum> }

// `value_at` is given how far across and how far up an entry is, each from 0 to 1.
pub fn SpectrumTable.of(
  columns: EntryCount,
  rows: EntryCount,
  value_at: pure fn(F64, F64) -> Spectrum,
) -> SpectrumTable {
  cells = parallel.filled_by(columns * rows, cell => {
    value_at(F64(cell % columns) / F64(columns - 1), F64(cell / columns) / F64(rows - 1))
  })

  SpectrumTable { columns, rows, cells }
}

pub fn SpectrumTable.at(self, across: F64, up: F64) -> Spectrum {
  (column, right_share) = locate(across, @columns)
  (row, upper_share) = locate(up, @rows)
  below = row * @columns + column
  above = below + @columns
  lower = @cells[below] * (1.0 - right_share) + @cells[below + 1] * right_share
  upper = @cells[above] * (1.0 - right_share) + @cells[above + 1] * right_share
  lower * (1.0 - upper_share) + upper * upper_share
}

// Returns the entry before this place, and how far the place is toward the next one. Rounding can
// put a place just outside the square, and it then reads as the edge.
fn locate(place: F64, entries: EntryCount) -> (Int, F64) {
  exact = place.clamp(0.0, 1.0) * F64(entries - 1)
  before = exact.to_int_clamped(0, entries - 2)
  (before, exact - F64(before))
}

test "a table gives back a plane exactly, out to its edges" {
  plane = SpectrumTable.of(5, 3, (across, up) => Spectrum.flat(across + 10.0 * up))
  across = each(0.0, 0.3, 1.0)
  up = each(0.0, 0.85, 1.0)
  expect plane.at(across, up).bands[0].is_near(across + 10.0 * up, 1e-12)
}
