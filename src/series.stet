// The shots of a series: where the sun is in each, and how it's exposed.
import parallel
import ./film { Exposure }
import ./open_sky
import ./planet { Direction }
import ./scene { Scene }
import ./spectrum
import ./view { Elevation, View }

// The meter reads as many rays at any size of picture, so a sketch is exposed like the real thing.
const meter_columns = 32
const meter_rows = 24
const sky_rays = 1024

const metered_brightness = 0.7  // What the meter's reading is exposed to.
const night_brightness = 1e-8   // A moonless sky. Nothing darker is exposed for any longer.

// However much dark land there is, the sky's average is at most this many times the reading.
const sky_headroom = 2.0

// A sky can take this many tenths of a stop beyond that before it starts to burn out.
const sky_leeway = 3

pub type Exposing = as_one | one_by_one | fixed(Exposure)

pub Exposing is Shown {
  fn text(self) -> Text {
    match self {
      :as_one => "shared"
      :one_by_one => "each"
      :fixed(exposure) => exposure.stops()
    }
  }
}

pub Exposing is FromText {
  misfit = "has to be shared, each, or a number of stops from -100 to 100"

  fn read(text: Str) -> Exposing? {
    match text {
      "shared" => :as_one
      "each" => :one_by_one
      else => :fixed(try Exposure.of_stops(try text.to_float()))
    }
  }
}

pub data Shot { sun_angle: Elevation, sun: Direction, exposure: Exposure }

pub fn shots_for(
  scene: Scene,
  view: View,
  sun_angles: [Elevation],
  bearing: F64,
  exposing: Exposing,
) -> List<Shot> {
  claim result.size == sun_angles.size
  claim every i, shot in result {
    identical(shot.sun_angle, sun_angles[i])
      and identical(shot.sun, planet.direction(sun_angles[i], bearing))
  }

  claim if exposing is not :one_by_one {
    every shot in result { shot.exposure == result[0].exposure }
  }

  claim if exposing is :fixed(asked) {
    every shot in result { shot.exposure == asked }
  }

  // What's metered is the picture that will be rendered.
  claim if exposing is :one_by_one {
    every shot in result { shot.exposure == meter(scene, view, shot.sun) }
  }

  claim if exposing is :as_one {
    every shot in result {
      shot.exposure.tenths <= meter(scene, view, shot.sun).tenths
        and any other in result { shot.exposure == meter(scene, view, other.sun) }
    }
  }

  metered = sun_angles.map(sun_angle => {
    sun = planet.direction(sun_angle, bearing)
    Shot { sun_angle, sun, exposure: meter(scene, view, sun) }
  })

  expose(metered, exposing)
}

// Takes shots that each have the exposure which would suit it alone.
fn expose(metered: [Shot], exposing: Exposing) -> List<Shot> {
  claim result.size == metered.size
  claim if exposing is :one_by_one {
    every i, shot in result { shot.exposure == metered[i].exposure }
  }

  // Sharing suits one of the pictures, and exposes none for longer than would suit it alone.
  claim if exposing is :as_one {
    every i, shot in result {
      shot.exposure.tenths <= metered[i].exposure.tenths
        and any other in metered { other.exposure == shot.exposure }
    }
  }

  brightest = metered.min_by(shot => shot.exposure.tenths) else return []
  metered.map(shot => Shot {
    ..shot,
    exposure: match exposing {
      :as_one => brightest.exposure
      :one_by_one => shot.exposure
      :fixed(exposure) => exposure
    },
  })
}

// The rays over the whole picture can miss a small sky, or its brightest part. So the sky is also
// metered by itself, and decides the exposure if it would otherwise burn out.
fn meter(scene: Scene, view: View, sun: Direction) -> Exposure {
  (for_picture, for_sky) = (meter_picture(scene, view, sun), meter_sky(scene, view, sun))
  if for_picture.tenths <= for_sky.tenths + sky_leeway { for_picture } else { for_sky }
}

// Averages the light of the whole picture, apart from the sun's own disc, which would swamp it.
fn meter_picture(scene: Scene, view: View, sun: Direction) -> Exposure {
  var whole = List<F64>(), sky = List<F64>()
  for row in 0..meter_rows {
    for column in 0..meter_columns {
      look = view.direction(
        F64(view.width) * (F64(column) + 0.5) / F64(meter_columns),
        F64(view.height) * (F64(row) + 0.5) / F64(meter_rows),
      )

      surface = scene.surface_toward(look, sun)
      if surface is :sun { continue }
      brightness = brightness_toward(scene, look, sun)
      whole.push(brightness)
      if surface is :sky { sky.push(brightness) }
    }
  }

  exposure_for(max(average(whole), average(sky) / sky_headroom))
}

fn meter_sky(scene: Scene, view: View, sun: Direction) -> Exposure {
  looks = open_sky.sample(scene, view, sun, sky_rays)
  sky = parallel.map(looks, look => brightness_toward(scene, look, sun))
  exposure_for(average(sky) / sky_headroom)
}

fn brightness_toward(scene: Scene, look: Direction, sun: Direction) -> F64 {
  spectrum.luminance(scene.light_from(look, sun).to_rgb())
}

fn exposure_for(reading: F64) -> Exposure {
  Exposure.of_stops((metered_brightness / (reading + night_brightness)).log2())
    else panic("a reading is within 100 stops")
}

// The meter's rays may all miss the sky, or all end on the sun.
fn average(brightnesses: [F64]) -> F64 {
  if brightnesses.is_empty() { 0.0 } else { brightnesses.sum() / F64(brightnesses.size) }
}
