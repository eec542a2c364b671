// The slow model of what the painter sees. It has no table of absorption and knows no shadow's
// edges. It walks along the line of sight in short steps, and from each one it walks to the sun.
// It has its own ridge, ground and fog. It shares the make-up of the air, the way that drops turn
// light, and the table of skylight, which have tests of their own.
import math { pi }
import ./air { Air, Haze, Phases }
import ./fog
import ./planet { Direction, Point }
import ./profile { Profile }
import ./skylight { Skylight }
import ./spectrum { Spectrum }

const fog_at_ground = 8e-4
const sun_radius = F64(0.267).to_radians()

pub data Valley {
  profile: Profile,
  distance: F64,
  eye_height: F64,
  fog_height: F64,
  haze: Haze,
  skylight: Skylight,
}

fn altitude(point: Point) -> F64 { point.length() - planet.radius }

fn left_after(depth: Spectrum) -> Spectrum { depth.map(amount => (-amount).exp()) }

// Whether the straight line between two points goes through the ridge.
fn Valley.is_ridge_between(self, start: Point, end: Point) -> Bool {
  if (start.y < @distance) == (end.y < @distance) { return false }
  crossing = start.mix(end, (@distance - start.y) / (end.y - start.y))
  for i in 1..@profile.stations.size {
    left = @profile.stations[i - 1]
    right = @profile.stations[i]
    if left.position <= crossing.x < right.position {
      share = (crossing.x - left.position) / (right.position - left.position)
      return altitude(crossing) < left.height * (1.0 - share) + right.height * share
    }
  }

  false
}

fn lowest_altitude(start: Point, end: Point) -> F64 {
  along = end - start
  altitude(start.mix(end, (-start.dot(along) / along.length_squared()).clamp(0.0, 1.0)))
}

fn Valley.is_land_between(self, start: Point, end: Point) -> Bool {
  lowest_altitude(start, end) < 0.0 or @is_ridge_between(start, end)
}

fn Valley.is_shaded(self, point: Point, sun: Direction) -> Bool {
  @is_land_between(point, point + sun * planet.radius)
}

fn Valley.is_sun_in_fog(self, point: Point, sun: Direction) -> Bool {
  lowest_altitude(point, point + sun * planet.radius) < @fog_height
}

// The walk creeps up to the land, the top of the air and any change between light and shade.
fn Valley.is_edge_between(self, start: Point, end: Point, sun: Direction) -> Bool {
  @is_land_between(start, end)
    or altitude(end) >= planet.air_height
    or @is_shaded(start, sun) != @is_shaded(end, sun)
    or @is_sun_in_fog(start, sun) != @is_sun_in_fog(end, sun)
}

fn Valley.drops(self, point: Point) -> F64 {
  height = max(altitude(point), 0.0)
  if height < @fog_height { fog_at_ground * (1.0 - height / @fog_height) } else { 0.0 }
}

fn Valley.extinction(self, point: Point) -> Spectrum {
  Air.at(altitude(point), @haze).extinction + Spectrum.flat(@drops(point))
}

// A step in which neither the air nor the fog changes much.
fn Valley.stride(self, point: Point, toward: Direction) -> F64 {
  height = altitude(point)
  var climb = 80.0 + height / 25.0
  if @fog_height > 0.0 {
    climb = min(climb, (height - @fog_height).abs() / 3.0 + @fog_height / 300.0)
    if height < @fog_height { climb = min(climb, @fog_height / 24.0) }
  }

  // Even a level line climbs, as the planet curves away under it.
  slope = point.dot(toward).abs() / point.length() + (4.0 * climb / planet.radius).sqrt()
  climb / slope
}

fn Valley.sunlight(self, start: Point, sun: Direction) -> Spectrum {
  if @is_shaded(start, sun) { return Spectrum.flat(0.0) }
  var depth = Spectrum.flat(0.0), point = start
  while altitude(point) < planet.air_height {
    step = @stride(point, sun)
    depth += @extinction(point + sun * (step / 2.0)) * step
    point += sun * step
  }

  left_after(depth)
}

// What a meter of the air and fog here sends back along the line of sight.
fn Valley.glow(self, point: Point, look: Direction, sun: Direction) -> Spectrum {
  air = Air.at(altitude(point), @haze)
  phases = Phases.at(look.dot(sun))
  drops = Spectrum.flat(@drops(point))
  toward_eye = air.gas * phases.gas + air.haze * phases.haze + drops * fog.phase(look.dot(sun))
  toward_eye * @sunlight(point, sun)
    + (air.gas + air.haze) * @skylight.all_around(point, sun)
    + drops * @skylight.from_above(point, sun)
}

// Stops where less than a part in 10^17 could get back.
pub fn Valley.light_from(self, look: Direction, sun: Direction) -> Spectrum {
  var light = Spectrum.flat(0.0), depth = Spectrum.flat(0.0), walked = 0.0
  var point = planet.overhead(@eye_height)
  while altitude(point) < planet.air_height and depth.bands.any(amount => amount < 40.0) {
    var step = min(@stride(point, look), 20.0 + walked / 80.0)
    step = min(step, 0.1 / @extinction(point).bands[0])

    while step > 0.01 and @is_edge_between(point, point + look * step, sun) { step /= 2.0 }

    if @is_land_between(point, point + look * step) {
      is_ridge = @is_ridge_between(point, point + look * step)
      facing = if is_ridge { -sun.y } else { point.dot(sun) / point.length() }
      falling = @sunlight(point, sun) * (max(facing, 0.0) / pi) + @skylight.from_above(point, sun)
      return light + planet.land_albedo * falling * left_after(depth)
    }

    middle = point + look * (step / 2.0)
    thickness = @extinction(middle) * step
    light += @glow(middle, look, sun) * left_after(depth + thickness / 2.0) * step
    depth += thickness
    point += look * step
    walked += step
  }

  if look.dot(sun) < sun_radius.cos() { return light }
  light + left_after(depth) / (pi * sun_radius * sun_radius)
}
