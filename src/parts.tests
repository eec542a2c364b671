import ./film { Exposure }
import ./fog { Fog }
import ./profile
import ./ridge { Ridge }

// A flat ridge, from 5.7 degrees under the horizon to 5.7 above it, with fog at its foot. It ends
// in a cliff 1.1 degrees to the right of straight ahead.
fn cliff() -> Scene {
  crest = profile.parse("-5000 1000\n100 1000") catch _ { panic("the profile is valid") }
  Scene.new(500.0, Ridge.new(crest, 5_000.0), Fog { height: 300.0 }, 1.0)
}

// Each pixel is 2 degrees. The ridge's outline is in rows 2 and 7 and in column 5, and the horizon
// is in row 5.
fn small_view() -> View { View.of(10, 20.0, -10.0, 10.0) else panic("it has 10 rows") }

test "a part is the pixels that are wholly of its kind, and is read nearest its square's middle" {
  scene = cliff()
  sun = planet.direction(7.0, 7.0)
  picture = panorama.render(scene, small_view(), sun, Exposure { tenths: 40 })
  parts = find(scene, sun, picture, Cloth.of(small_view(), 1, 0.5))

  var drawn: List<List<Text>> = List.filled(10, List.filled(10, "."))
  for index, part in parts {
    for run in part.runs {
      for column in run.left..run.right { drawn[run.row][column] = "{index}" }
    }

    pixel = part.reading.pixel
    expect part.reading.color == picture.color_at(pixel.column, pixel.row)
    drawn[pixel.row][pixel.column] = part.reading.kind.name.upper_ascii()[..1]
  }

  expect drawn.map(row => row.join("")) == [
    "0000022222",
    "00S00222.2",
    "......2S22",
    "11L11.2222",
    "11111.2222",
    "33333.....",
    "33L33.4444",
    "......4L44",
    "3333344444",
    "3333344444",
  ]
  expect parts.map(part => part.pixel_count()) == [10, 10, 21, 20, 18]
}

test "of two pixels that are as near the middle, the higher is read, and then the left one" {
  cloth = Cloth.of(small_view(), 1, 0.4)
  square = Square { across: 0, up: 0 }
  runs = [
    Run { kind: :sky, row: 7, left: 2, right: 4 },
    Run { kind: :sky, row: 8, left: 0, right: 4 },
  ]
  expect most_central(cloth, square, runs) == Pixel { column: 2, row: 7 }
  expect most_central(cloth, square, runs[1..]) == Pixel { column: 1, row: 8 }
  expect most_central(cloth, square, []) is none
}

test "the skyline goes by each pixel's middle, and is 0 where there's no land" {
  scene = cliff()
  sun = planet.direction(7.0, 7.0)
  expect skyline(scene, small_view(), sun) == [8, 8, 8, 8, 8, 8, 5, 5, 5, 5]

  above = View.of(10, 20.0, 2.0, 10.0) else panic("it has 4 rows")
  expect skyline(scene, above, sun) == [2, 2, 2, 2, 2, 2, 0, 0, 0, 0]
}
