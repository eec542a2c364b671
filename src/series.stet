// The shots of a series: where the sun is in each, and how it's exposed.
import ./film { Exposure }
import ./meter
import ./planet { Direction }
import ./scene { Scene }
import ./view { Elevation, View }

pub type Exposing = as_one | one_by_one | fixed(Exposure)

pub Exposing is Shown {
  fn text(self) -> Text {
    match self {
      :as_one => "shared"
      :one_by_one => "each"
      :fixed(exposure) => exposure.stops()
    }
  }
}

pub Exposing is FromText {
  misfit = "has to be shared, each, or a number of stops from -100 to 100"

  fn read(text: Str) -> Exposing? {
    match text {
      "shared" => :as_one
      "each" => :one_by_one
      else => :fixed(try Exposure.of_stops(try text.to_float()))
    }
  }
}

pub data Shot { sun_angle: Elevation, sun: Direction, exposure: Exposure }

pub fn shots_for(
  scene: Scene,
  view: View,
  sun_angles: [Elevation],
  bearing: F64,
  exposing: Exposing,
) -> List<Shot> {
  claim result.size == sun_angles.size
  claim every i, shot in result {
    identical(shot.sun_angle, sun_angles[i])
      and identical(shot.sun, planet.direction(sun_angles[i], bearing))
  }

  claim if exposing is not :one_by_one {
    every shot in result { shot.exposure == result[0].exposure }
  }

  claim if exposing is :fixed(asked) {
    every shot in result { shot.exposure == asked }
  }

  // What's metered is the picture that will be rendered.
  claim if exposing is :one_by_one {
    every shot in result { shot.exposure == meter.exposure(scene, view, shot.sun) }
  }

  claim if exposing is :as_one {
    every shot in result {
      shot.exposure.tenths <= meter.exposure(scene, view, shot.sun).tenths
        and any other in result { shot.exposure == meter.exposure(scene, view, other.sun) }
    }
  }

  metered = sun_angles.map(sun_angle => {
    sun = planet.direction(sun_angle, bearing)
    Shot { sun_angle, sun, exposure: meter.exposure(scene, view, sun) }
  })

  expose(metered, exposing)
}

// Takes shots that each have the exposure which would suit it alone.
fn expose(metered: [Shot], exposing: Exposing) -> List<Shot> {
  claim result.size == metered.size
  claim if exposing is :one_by_one {
    every i, shot in result { shot.exposure == metered[i].exposure }
  }

  // Sharing suits one of the pictures, and exposes none for longer than would suit it alone.
  claim if exposing is :as_one {
    every i, shot in result {
      shot.exposure.tenths <= metered[i].exposure.tenths
        and any other in metered { other.exposure == shot.exposure }
    }
  }

  brightest = metered.min_by(shot => shot.exposure.tenths) else return []
  metered.map(shot => Shot {
    ..shot,
    exposure: match exposing {
      :as_one => brightest.exposure
      :one_by_one => shot.exposure
      :fixed(exposure) => exposure
    },
  })
}
