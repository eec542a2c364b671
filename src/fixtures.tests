// The scenes and views that the tests of several modules share.
import ./air { Haze }
import ./fog { Fog, FogHeight }
import ./profile { Profile }
import ./ridge { Distance, Ridge }
import ./scene { EyeHeight, Scene }
import ./view { View }

pub const no_peaks = "0 0\n1 0"

pub fn profile_of(points: Str) -> Profile {
  profile.parse(points) catch _ { panic("the profile is valid") }
}

pub fn ridge_of(points: Str, distance: Distance = 5_000.0) -> Ridge {
  Ridge.new(profile_of(points), distance)
}

pub fn scene_of(
  points: Str,
  distance: Distance = 5_000.0,
  eye_height: EyeHeight = 500.0,
  fog_height: FogHeight = 0.0,
  haze: Haze = 1.0,
) -> Scene {
  Scene.new(eye_height, ridge_of(points, distance), Fog { height: fog_height }, haze)
}

// A flat ridge, from 5.7 degrees under the horizon to 5.7 above it, with fog at its foot. It ends
// in a cliff 1.1 degrees to the right of straight ahead.
pub fn cliff() -> Scene { scene_of("-5000 1000\n100 1000", fog_height: 300.0) }

// Each pixel is 2 degrees. The ridge's outline is in rows 2 and 7 and in column 5, and the horizon
// is in row 5.
pub fn cliff_view() -> View { View.of(10, 20.0, -10.0, 10.0) else panic("it has 10 rows") }
