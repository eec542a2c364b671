import ./film { Exposure }
import ./fixtures { cliff, cliff_view }

test "a part is the pixels that are wholly of its kind, and is read nearest its square's middle" {
  scene = cliff()
  sun = planet.direction(7.0, 7.0)
  picture = panorama.render(scene, cliff_view(), sun, Exposure { tenths: 40 })
  parts = find(scene, sun, picture, Cloth.of(cliff_view(), 1, 0.5))

  var drawn: List<List<Text>> = List.filled(10, List.filled(10, "."))
  for index, part in parts {
    for run in part.runs {
      for column in run.left..run.right { drawn[run.row][column] = "{index}" }
    }

    pixel = part.reading.pixel
    expect part.reading.color == picture.color_at(pixel.column, pixel.row)
    drawn[pixel.row][pixel.column] = part.reading.kind.name.upper_ascii()[..1]
  }

  expect drawn.map(row => row.join("")) == [
    "0000022222",
    "00S00222.2",
    "......2S22",
    "11L11.2222",
    "11111.2222",
    "33333.....",
    "33L33.4444",
    "......4L44",
    "3333344444",
    "3333344444",
  ]
  expect parts.map(part => part.pixel_count()) == [10, 10, 21, 20, 18]
}

test "of two pixels that are as near the middle, the higher is read, and then the left one" {
  cloth = Cloth.of(cliff_view(), 1, 0.4)
  square = Square { across: 0, up: 0 }
  runs = [
    Run { kind: :sky, row: 7, left: 2, right: 4 },
    Run { kind: :sky, row: 8, left: 0, right: 4 },
  ]
  expect most_central(cloth, square, runs) == Pixel { column: 2, row: 7 }
  expect most_central(cloth, square, runs[1..]) == Pixel { column: 1, row: 8 }
  expect most_central(cloth, square, []) is none
}
