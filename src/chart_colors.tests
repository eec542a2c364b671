fn grays(levels: [u8]) -> List<Color> { levels.map(level => colors.rgb(level, level, level)) }

fn positions(gradient: [Color], count: Int) -> List<Int> {
  chosen = choose(gradient, count)
  List.filled_by(chosen.size, at => at).filter(at => chosen[at])
}

test "an even sky is sampled at even heights" {
  black = grays(List.filled(9, u8(0)))
  expect positions(black, 1) == [4]
  expect positions(black, 2) == [0, 8]
  expect positions(black, 5) == [0, 2, 4, 6, 8]
  expect positions(black, 9).size == 9
}

test "colors crowd where the sky changes, and a thin band isn't missed" {
  expect positions(grays([60, 60, 61, 61, 62, 62, 63, 130, 200]), 3) == [0, 7, 8]
  expect positions(grays([60, 60, 240, 61, 62, 62, 63, 63, 64]), 3) == [0, 2, 8]
}

test "any count that fits is met exactly, with both ends" (levels: List<u8>, wanted: u8) {
  if levels.is_empty() { return }
  count = Int(wanted) % levels.size + 1
  found = positions(grays(levels), count)
  expect found.size == count
  if count >= 2 {
    expect found.first() == 0 and found.last() == levels.size - 1
  }
}
