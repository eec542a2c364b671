// The cloth that a picture is painted on, and its grid of squares.
import ./view { Side, View }

const max_squares = 200

pub type Meters = Decimal(2)
pub type SquareMeters = Decimal(2)
pub type ClothWidth = Meters where 1 <= it <= 100, "has to be from 1 to 100 meters"
pub type SquareSide = Meters where 0.1 <= it <= 100, "has to be from 0.1 to 100 meters"

// Counted from the picture's top left.
pub data Pixel { column: Int, row: Int }

// Counted from the cloth's bottom left.
pub data Square { across: Int, up: Int }

// A rectangle of pixels, which stops short of `right` and `bottom`. It may be empty.
pub data Block { left: Int, right: Int, top: Int, bottom: Int }

pub type Cloth {
  pub readonly view: View,
  pub readonly width: ClothWidth,
  pub readonly side: SquareSide,
}

pub table GridError | message: Str {
  too_fine          | "a square of --grid has to be at least two pixels wide. Try a larger --grid or --width"
  too_many          | "--grid has to give at most 200 squares across and up. Try a larger one"
}

pub fn Cloth.of(view: View, width: ClothWidth, side: SquareSide) -> Cloth {
  cloth = Cloth { view, width, side }
  if side * view.width < width * 2 { fail GridError.too_fine }
  if max(cloth.squares_across(), cloth.squares_up()) > max_squares { fail GridError.too_many }
  cloth
}

// The cloth's width or its height, from the bottom left corner. Lengths are in ticks, which are so
// short that every edge and middle of a pixel or a square is at a whole number of them. That makes
// ties exact.
type Axis { pixels: Side, pixel_length: Int, square_length: Int }

fn Cloth.axis(self, pixels: Side) -> Axis {
  Axis { pixels, pixel_length: 2 * @width.units, square_length: 2 * @view.width * @side.units }
}

fn Axis.length(self) -> Int { @pixels * @pixel_length }

fn Axis.squares(self) -> Int { @length().ceil_div(@square_length) }

// Where a square begins, or for the one after the last, where the cloth ends.
fn Axis.line(self, square: Int) -> Int { min(square * @square_length, @length()) }

// The first pixel whose middle is on that line or beyond it.
fn Axis.first_pixel(self, square: Int) -> Int {
  (@line(square) - @pixel_length / 2).ceil_div(@pixel_length)
}

fn Axis.offset_from_middle(self, square: Int, pixel: Int) -> Int {
  pixel * @pixel_length + @pixel_length / 2 - (@line(square) + @line(square + 1)) / 2
}

pub fn Cloth.squares_across(self) -> Int { @axis(@view.width).squares() }

pub fn Cloth.squares_up(self) -> Int { @axis(@view.height).squares() }

// In rows from the top left.
pub fn Cloth.squares(self) -> List<Square> {
  var squares = List<Square>()
  for up in reverse 0..@squares_up() {
    for across in 0..@squares_across() { squares.push(Square { across, up }) }
  }

  squares
}

pub fn Cloth.pixels_of(self, square: Square) -> Block {
  across = @axis(@view.width)
  up = @axis(@view.height)
  Block {
    left: across.first_pixel(square.across),
    right: across.first_pixel(square.across + 1),
    top: @view.height - up.first_pixel(square.up + 1),
    bottom: @view.height - up.first_pixel(square.up),
  }
}

// Grows with a pixel's distance from the middle of the square, as that's cut.
pub fn Cloth.remoteness(self, square: Square, pixel: Pixel) -> Int {
  across = @axis(@view.width).offset_from_middle(square.across, pixel.column)
  up = @axis(@view.height).offset_from_middle(square.up, @view.height - 1 - pixel.row)
  across * across + up * up
}

// An upright line of the grid, or an edge of the cloth, and the column of pixels that it runs
// along.
pub data Upright { across: Meters, column: Int }

pub fn Cloth.uprights(self) -> List<Upright> {
  axis = @axis(@view.width)
  lines = List.filled_by(axis.squares(), square => {
    Upright { across: @side * square, column: axis.line(square) / axis.pixel_length }
  })

  lines + [Upright { across: @width, column: @view.width - 1 }]
}

// How many pixels long this is, for drawing.
pub fn Cloth.pixels_in(self, length: Meters) -> F64 {
  F64(length.units * @view.width) / F64(@width.units)
}

// The length of this many pixels.
pub fn Cloth.length_of(self, pixels: Int) -> Meters { @length_of_halves(2 * pixels) }

fn Cloth.length_of_halves(self, half_pixels: Int) -> Meters {
  (@width * half_pixels).div(2 * @view.width, :half_up)
}

// How far the pixel's middle is from the left edge, and from the bottom.
pub fn Cloth.place_of(self, pixel: Pixel) -> (Meters, Meters) {
  (@length_of_halves(2 * pixel.column + 1), @length_of_halves(2 * (@view.height - pixel.row) - 1))
}

pub fn Cloth.area_of(self, pixels: Int) -> SquareMeters {
  per_meter = 100 * @view.width
  SquareMeters.from_ratio(pixels * @width.units * @width.units, per_meter * per_meter, :half_up)
    else panic("a cloth is at most 100 m by 2,000 km")
}
