// A picture of this many pixels, each a tenth of a degree.
fn view_of(width: Int, height: Int) -> View {
  View.of(Side(width), F64(width) / 10.0, 90.0 - F64(height) / 10.0, 90.0) else panic("it has rows")
}

fn Block.pixel_count(self) -> Int { (@right - @left) * (@bottom - @top) }

test "a grid may be two pixels fine, and have 200 squares each way, but no more" {
  expect Cloth.of(view_of(100, 45), 12, 0.24).squares_across() == 50
  expect Cloth.of(view_of(100, 45), 12, 0.23) fails :too_fine
  expect Cloth.of(view_of(1000, 1000), 20, 0.1).squares().size == 200 * 200
  expect Cloth.of(view_of(1000, 500), 20.01, 0.1) fails :too_many
  expect Cloth.of(view_of(1000, 1001), 20, 0.1) fails :too_many
}

test "squares start at the bottom left, and a pixel on a line goes right or above" {
  // Pixels are 10 cm, so the lines at 25 and 75 cm run through their middles.
  cloth = Cloth.of(view_of(10, 6), 1, 0.25)
  expect cloth.squares().first() == Square { across: 0, up: 2 }
  expect cloth.squares().last() == Square { across: 3, up: 0 }
  expect cloth.pixels_of(Square { across: 0, up: 0 })
    == Block { left: 0, right: 2, top: 4, bottom: 6 }
  expect cloth.pixels_of(Square { across: 1, up: 1 })
    == Block { left: 2, right: 5, top: 1, bottom: 4 }
  expect cloth.pixels_of(Square { across: 3, up: 2 })
    == Block { left: 7, right: 10, top: 0, bottom: 1 }
  expect cloth.uprights().map(line => line.column) == [0, 2, 5, 7, 9]
}

test "a square that's cut short has its own middle, and may hold no pixel" {
  cloth = Cloth.of(view_of(10, 7), 1, 0.7)
  expect cloth.remoteness(Square { across: 1, up: 0 }, Pixel { column: 8, row: 3 }) == 0

  sliver = Cloth.of(view_of(10, 7), 1, 0.96)
  expect sliver.pixels_of(Square { across: 1, up: 0 }).pixel_count() == 0
  expect sliver.uprights().map(line => "{line.across}") == ["0.00", "0.96", "1.00"]
}

test "lengths and areas are rounded to two decimals, with halves going up" {
  cloth = Cloth.of(view_of(160, 72), 8, 1)
  expect "{cloth.place_of(Pixel { column: 0, row: 0 })}" == "(0.03, 3.58)"
  expect [1, 2, 160 * 72].map(pixels => "{cloth.area_of(pixels)}") == ["0.00", "0.01", "28.80"]
}

test "on any cloth, the squares hold every pixel, and the farthest is measured safely" (
  pixels_across: Side,
  sweep: view.Sweep,
  top: view.Elevation,
  width: ClothWidth,
  side: SquareSide,
) {
  picture = View.of(pixels_across, sweep, -90.0, top) else return
  cloth = Cloth.of(picture, width, side) catch _ { return }
  pixels = cloth.squares().sum(square => cloth.pixels_of(square).pixel_count())
  expect pixels == picture.width * picture.height
  expect cloth.area_of(pixels) >= 0
  expect cloth.remoteness(Square { across: 0, up: 0 }, Pixel { column: picture.width - 1, row: 0 })
    >= 0
}
