import colors
import ./cloth { Pixel }
import ./parts { Kind }

// Gray readings, whose columns tell them apart.
fn grays(kind: Kind, levels: [u8]) -> List<Reading> {
  List.filled_by(levels.size, column => {
    level = levels[column]
    Reading { kind, pixel: Pixel { column, row: 0 }, color: colors.rgb(level, level, level) }
  })
}

test "colors differ by their largest difference in one channel" {
  gray = grays(:sky, [100])[0]
  color = each(colors.rgb(70, 110, 120), colors.rgb(80, 130, 90), colors.rgb(100, 129, 70))
  expect difference(gray, Reading { ..gray, color }) == 30
}

test "the farthest reading becomes a paint first, and one that's just within the match doesn't" {
  chart = grays(:sky, [100, 100])
  sky = grays(:sky, [112, 113, 200, 190, 0])
  expect choose(chart, sky, 12) == chart + [sky[2], sky[4], sky[1]]
  expect choose(chart, sky, 100) == chart
}

test "land starts with its first reading, after all of the sky, even if a sky paint is the same" {
  chart = grays(:sky, [100])
  land = grays(:land, [100, 255])
  sky = grays(:sky, [0])
  expect choose(chart, land + sky, 12) == chart + sky + land
  expect choose(chart, land + sky, 255) == chart + [land[0]]
}

test "a reading takes the nearest paint of its own kind, and the lower number on a tie" {
  paints = grays(:sky, [90, 110, 104]) + grays(:land, [255])
  expect nearest(paints[..2], grays(:sky, [100])[0]) == 0
  expect nearest(paints, grays(:sky, [100])[0]) == 2
  expect nearest(paints, grays(:sky, [255])[0]) == 1
  expect nearest(paints, grays(:land, [0])[0]) == 3
}
