// The valley fog. It's thickest on the ground and thins steadily to nothing at its top. It's too
// thin a layer for the tables to resolve, so the light that it takes is worked out exactly.
import ./air
import ./planet { Direction, Point, Ray, Span }

// Meters above the valley floor. 0 is no fog.
pub type FogHeight = F64 where 0.0 <= it <= 20_000.0, "has to be from 0 to 20000 meters"

// The share of a beam that a meter of fog on the ground scatters. Water drops are white, so that's
// the same in every band, and they absorb nothing.
const scattering_at_ground = 8e-4

// A lower fog counts as none, since rounding at the planet's scale would swamp its depth.
const thinnest = 0.001

pub data Fog { height: FogHeight }

// The part of the ray that is in the fog.
pub fn Fog.span(self, ray: Ray) -> Span? {
  if @height < thinnest { none } else { ray.span_below(@height) }
}

// This falls off with the square of the distance from the planet's center. Over a fog's depth
// that's as good as a straight line, and along any ray it's a parabola.
pub fn Fog.scattering(self, point: Point) -> F64 {
  if @height < thinnest { return 0.0 }
  top = planet.radius + @height
  below_top = max(top * top - point.dot(point), 0.0)
  scattering_at_ground * below_top / (@height * (top + planet.radius))
}

// The share of a sunbeam that gets through the fog to this point.
pub fn Fog.clearness_toward(self, point: Point, sun: Direction) -> F64 {
  ray = Ray { origin: point, direction: sun }
  Span { near, far } = @span(ray) else return 1.0

  // Simpson's rule is exact for a parabola.
  samples = @scattering(ray.at(near))
    + 4.0 * @scattering(ray.at((near + far) / 2.0))
    + @scattering(ray.at(far))
  (-samples * (far - near) / 6.0).exp()
}

// A sunbeam that skims the fog and dips to this height keeps only a twentieth of its light. So the
// fog's shadow goes from none to nearly full between its top and here.
pub fn Fog.opaque_height(self) -> F64 {
  // A beam that dips d meters is in the fog for 2 * sqrt(2 * radius * d), at an average of 2d/3.
  per_dip = 4.0 / 3.0 * scattering_at_ground * (2.0 * planet.radius).sqrt()
  max(@height - (F64(20.0).ln() * @height / per_dip).pow(2.0 / 3.0), 0.0)
}

// Most light goes onward, which makes the shafts around a low sun. The rest spreads evenly, and
// stands for light that has bounced between many drops.
pub fn phase(cosine: F64) -> F64 {
  0.5 * air.droplet_phase(cosine, 0.75) + 0.5 * air.droplet_phase(cosine, 0.0)
}
