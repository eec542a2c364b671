import vectors { Vec2 }
import ./fixtures { scene_of }

// Its crest is 5.7 degrees up.
fn level_ridge() -> Scene { scene_of("-5000 1000\n5000 1000") }

// Returns the outline's points, having checked that all of it is on the sun's rim.
fn rim_in(scene: Scene, picture: View?, sun: Direction) -> List<Vec2<F64>> {
  view = picture else panic("it has rows")
  strokes = outline(scene, view, sun)
  for stroke in strokes {
    for at in 1..stroke.size {
      middle = stroke[at - 1].mix(stroke[at], 0.5)
      expect view.direction(middle.x, middle.y).dot(sun).acos().to_degrees().is_near(0.267, 0.001)
    }
  }

  strokes.flat_map(stroke => stroke)
}

test "the whole disc is outlined wherever it's clear of the land, even within one pixel" {
  scene = level_ridge()
  expect rim_in(scene, View.of(800, 80.0, -10.0, 26.0), planet.direction(9.0, 31.0)).size == 1441
  expect rim_in(scene, View.of(20, 80.0, -10.0, 26.0), planet.direction(9.0, -1.0)).size == 1441
  expect rim_in(scene, View.of(360, 360.0, 0.0, 90.0), planet.direction(90.0, 0.0)).size >= 1440

  // Behind the painter, half is at each end of the picture.
  split = rim_in(scene, View.of(360, 360.0, 0.0, 90.0), planet.direction(9.0, 180.0))
  expect split.count(point => point.x < 1.0) > 700 and split.count(point => point.x > 359.0) > 700
}

test "what's behind the land or outside the picture isn't outlined" {
  scene = level_ridge()
  picture = View.of(800, 80.0, -10.0, 26.0)
  for (angle, bearing) in [(5.0, 0.0), (-2.0, 0.0), (27.0, 0.0), (9.0, 41.0), (9.0, 180.0)] {
    expect rim_in(scene, picture, planet.direction(angle, bearing)).is_empty()
  }

  expect rim_in(scene, View.of(360, 360.0, -9.0, 9.0), planet.direction(-2.0, 120.0)).is_empty()

  // The crest is 203 pixels from the top.
  setting = rim_in(scene, picture, planet.direction(5.69, 0.0))
  expect 700 < setting.size < 740 and setting.all(point => point.y < 203.2)
}
