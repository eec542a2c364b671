// Small pictures with their charts, which the tests of charts, plans and sheets share.
import random { Rng }
import ./chart { Chart }
import ./cloth { Cloth, ClothWidth, Meters, SquareSide }
import ./film { Exposure }
import ./fixtures { scene_of }
import ./panorama { Panorama }
import ./plan { Plan }
import ./plan_paints { Tolerance }
import ./planet
import ./scene { Scene }
import ./series { Shot }
import ./view { Elevation, Side, View }

// A picture with its chart, to make plans of.
pub data Sample { scene: Scene, picture: Panorama, chart: Chart }

pub fn Sample.of(scene: Scene, view: View, sun_angle: Elevation, bearing: F64) -> Sample {
  shot = Shot {
    sun_angle,
    sun: planet.direction(sun_angle, bearing),
    exposure: Exposure { tenths: 45 },
  }

  picture = panorama.render(scene, view, shot.sun, shot.exposure)
  count = min(3, chart.sky_rows(scene, view, shot.sun, 1).size)
  Sample { scene, picture, chart: Chart.of(scene, shot, picture, 1, :picked(count)) }
}

// A jagged ridge, seen either whole or so close up that the sun's disc covers many pixels.
pub fn Sample.drawn(edit rng: Rng) -> Sample {
  crest = List.filled_by(9, i => "{1_000 * i - 4_000} {300 + rng.below(1_200)}").join("\n")
  scene = scene_of(crest, distance: 8_000.0, eye_height: 600.0, fog_height: 400.0 * rng.float())
  width = Side(20 + 4 * rng.below(6))
  view = if rng.below(3) == 0 {
    View.of(width, 3.0, -0.5, 8.0)
  } else {
    View.of(width, 60.0, -12.0, 20.0)
  }

  Sample.of(scene, view else panic("it has rows"), Elevation(2.0 + 6.0 * rng.float()), rng.float())
}

// Round sizes are common, since they put pixels on lines and make ties.
pub fn Sample.drawn_cloth(self, edit rng: Rng) -> Cloth {
  step = [1, 10, 25][rng.below(3)]
  width = ClothWidth(Meters.units(100 + step * rng.below(40)))
  least = max(10, (2 * width.units).ceil_div(@picture.view.width))
  side = SquareSide(Meters.units(least.round_up(step) + step * rng.below(20)))
  Cloth.of(@picture.view, width, side) catch _ { panic("the grid is coarse enough") }
}

pub fn Sample.plan(self, cloth: Cloth, tolerance: Tolerance) -> Plan {
  Plan.of(@scene, @picture, @chart, cloth, tolerance)
}
