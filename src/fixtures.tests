// The scenes and views that the tests of several modules share.
import ./fog { Fog }
import ./profile
import ./ridge { Ridge }
import ./scene { Scene }
import ./view { View }

// A flat ridge, from 5.7 degrees under the horizon to 5.7 above it, with fog at its foot. It ends
// in a cliff 1.1 degrees to the right of straight ahead.
pub fn cliff() -> Scene {
  crest = profile.parse("-5000 1000\n100 1000") catch _ { panic("the profile is valid") }
  Scene.new(500.0, Ridge.new(crest, 5_000.0), Fog { height: 300.0 }, 1.0)
}

// Each pixel is 2 degrees. The ridge's outline is in rows 2 and 7 and in column 5, and the horizon
// is in row 5.
pub fn cliff_view() -> View { View.of(10, 20.0, -10.0, 10.0) else panic("it has 10 rows") }
