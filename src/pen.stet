// The lines of a sheet, as strokes that are each drawn without lifting the pen.
import vectors { Vec2 }

// In pixels from the picture's top left.
pub type Stroke = List<Vec2<F64>>

// Lengthens the last stroke if the line continues it, and otherwise starts a new one.
pub fn add_line(edit strokes: List<Stroke>, from: Vec2<F64>, to: Vec2<F64>) {
  if edit strokes.last() is some(stroke) and stroke.last() == from {
    stroke.push(to)
  } else {
    strokes.push([from, to])
  }
}
