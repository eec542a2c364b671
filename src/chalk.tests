// Each row is 2 degrees, so the picture ends at -10 for any bottom within a degree of that.
fn view_down_to(bottom: view.Elevation) -> View {
  View.of(40, 80.0, bottom, 26.0) else panic("it has rows")
}

fn refusal(view: View, heights: [F64]) -> Text {
  _ = snap(view, heights) catch e { return e.message(view) }
  panic("the heights were accepted")
}

test "lines go from the top down, in whatever order their heights came" {
  lines = snap(view_down_to(-10.0), [3.0, 26.0, -10.0, 23.9, 4.0])
  expect lines.map(line => (line.height, line.row))
    == [(26.0, 0), (23.9, 1), (4.0, 10), (3.0, 11), (-10.0, 17)]
}

test "a height beyond both the picture's own edges and --bottom is refused" {
  (bottom, lowest) = each((-9.1, -10.0), (-10.0, -10.0), (-10.9, -10.9))
  picture = view_down_to(bottom)
  expect snap(picture, [-10.0])[0].row == 17 and snap(picture, [lowest])[0].row == 17
  for height in [26.1, lowest - 0.1, 100.0] {
    expect refusal(picture, [3.0, height])
      == "--heights has {height}, which is outside the picture. That goes from {lowest} to 26 degrees"
  }
}

test "two heights in one row are refused, however far apart they are in the list" {
  picture = view_down_to(-10.0)
  expect refusal(picture, [5.9, 20.0, 1.0, 4.0]).starts_with("--heights has 5.9 and 4 in one row")
  expect refusal(picture, [26.0, 24.0]).starts_with("--heights has 26 and 24 in one row")
  expect refusal(picture, [7.0, 7.0]).starts_with("--heights has 7 and 7 in one row")
}
