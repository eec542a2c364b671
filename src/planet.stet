// The round planet, and rays around it. Lengths are in meters, from the planet's center. Where the
// painter stands, x is to her right, y is straight ahead and z is up.
import math { pi }
import vectors { Vec3, vec3 }
import ./spectrum { Spectrum }

pub const radius = 6_360_000.0
pub const air_height = 100_000.0

// The share of light that the land reflects, which is that of dry grass, woods and rock.
pub const land_albedo = Spectrum { bands: [0.05, 0.06, 0.07, 0.10, 0.12, 0.12, 0.11, 0.11] }

pub type Point = Vec3<F64>
pub type Direction = Vec3<F64>  // Its length is 1.

pub data Ray { origin: Point, direction: Direction }

// A stretch of a ray, as two distances from its origin.
pub data Span { near: F64, far: F64 }

// The point at this height, straight above the valley floor where the painter stands.
pub fn overhead(height: F64) -> Point { vec3(0.0, 0.0, radius + height) }

// Takes degrees above the horizontal, and degrees to the right of straight ahead.
pub fn direction(elevation: F64, bearing: F64) -> Direction {
  up = elevation.to_radians()
  around = bearing.to_radians()
  vec3(up.cos() * around.sin(), up.cos() * around.cos(), up.sin())
}

// The direction straight ahead whose elevation has this sine.
pub fn rising_by(sine: F64) -> Direction { vec3(0.0, max(1.0 - sine * sine, 0.0).sqrt(), sine) }

// A point that rounding has put just under the ground counts as on it.
pub fn height_of(point: Point) -> F64 { max(point.dot(point).sqrt() - radius, 0.0) }

// Measures from the point's own horizontal, which tilts away from the painter's with distance.
pub fn sine_of_elevation(point: Point, toward: Direction) -> F64 {
  point.dot(toward) / point.dot(point).sqrt()
}

// The sine of the horizon's elevation, which is below 0 from anywhere above the ground.
pub fn horizon_sine(height: F64) -> F64 {
  -(height * (2.0 * radius + height)).sqrt() / (radius + height)
}

pub fn Ray.at(self, distance: F64) -> Point { @origin + @direction * distance }

// Returns the part of the ray that is lower than this height, if any of that lies ahead.
pub fn Ray.span_below(self, height: F64) -> Span? {
  lowest_at = -@origin.dot(@direction)
  lowest = @at(lowest_at)
  half_squared = (radius + height) * (radius + height) - lowest.dot(lowest)
  if half_squared <= 0.0 { return none }

  half = half_squared.sqrt()
  if lowest_at + half <= 0.0 { return none }
  Span { near: max(lowest_at - half, 0.0), far: lowest_at + half }
}

// A ray that rises never meets the ground, even if rounding has put its origin just under it.
pub fn Ray.distance_to_ground(self) -> F64? {
  if @origin.dot(@direction) >= 0.0 { return none }
  @span_below(0.0)?.near
}

pub fn Ray.distance_to_space(self) -> F64 { @span_below(air_height)?.far else 0.0 }

// The light that land sends back from a beam. `facing` is the cosine of the angle between the beam
// and the way that the land faces.
pub fn land_light(beam: Spectrum, facing: F64) -> Spectrum {
  beam * land_albedo * (max(facing, 0.0) / pi)
}

pub fn shades(point: Point, sun: Direction) -> Bool {
  Ray { origin: point, direction: sun }.distance_to_ground() is not none
}

// Returns the distances at which the ray's line crosses the side of the planet's shadow, which is a
// cylinder, nearest first. The ray can't pass into or out of that shadow anywhere else. All that's
// below `height` counts as part of the planet.
pub fn shadow_edges(ray: Ray, sun: Direction, height: F64) -> List<F64> {
  // Seen from the sun, the cylinder is a circle.
  origin = ray.origin - sun * ray.origin.dot(sun)
  heading = ray.direction - sun * ray.direction.dot(sun)
  speed = heading.length()
  if speed == 0.0 { return [] }

  inside = Ray { origin, direction: heading / speed }.span_below(height) else return []

  // The half of the cylinder that's toward the sun is no shadow.
  [inside.near / speed, inside.far / speed].filter(edge => ray.at(edge).dot(sun) <= 0.0)
}

// Divides a span into steps that grow with distance, since the nearest air counts for the most.
// Returns where each one ends.
pub fn Span.step_ends(self, count: Int) -> List<F64> {
  List.filled_by(count, step => {
    share = F64(step + 1) / F64(count)
    @near + (@far - @near) * share * share
  })
}
