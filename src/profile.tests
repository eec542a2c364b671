test "reads points, and passes over comments and blank lines" {
  profile = parse("\u{feff}# West ridge\r\n-2500 0\r\n\r\n  10.5,\t1340  # the summit\n4e3, 900")
  expect profile.stations.map(station => (station.position, station.height))
    == [(-2500.0, 0.0), (10.5, 1340.0), (4000.0, 900.0)]
}

test "names the line of a mistake" {
  expect parse("0 0\n\n5") fails :bad_line(3, :not_a_point)
  expect parse("0 0\n5 6 7") fails :bad_line(2, :not_a_point)
  expect parse("position,height") fails :bad_line(1, :not_a_point)
  expect parse("0 0\n1e9 5") fails :bad_line(2, :too_far)
  expect parse("0 -1") fails :bad_line(1, :bad_height)
  expect parse("0 0\n0 5") fails :bad_line(2, :out_of_order)
  expect parse("0 0\n9 5\n8 5") fails :bad_line(3, :out_of_order)
  expect parse(each("0 0\n1 nan", "0 0\ninf 1", "0 0\n1 1e999")) fails :bad_line(2, _)
  expect parse(each("", "# nothing", "0 100")) fails :too_few_points
}

test "a printed profile reads back the same" (left: Station, right: Station) {
  text = "{left.position} {left.height}\n{right.position} {right.height}\n"
  if left.position < right.position {
    expect parse(text).stations == [left, right]
  } else {
    expect parse(text) fails :bad_line(2, :out_of_order)
  }
}
