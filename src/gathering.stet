// Adds up the light that comes along a ray, working outward from the eye.
import ./spectrum { Spectrum }

pub type Gathering {
  pub readonly light: Spectrum = Spectrum.flat(0.0),
  // The share of farther light that gets here.
  pub readonly clearness: Spectrum = Spectrum.flat(1.0),
}

pub fn Gathering.new() -> Gathering { Gathering {} }

// Adds a stretch of even air, which sends `glow` toward the eye from each meter. This is exact
// however thick the stretch is, so a long step can't make light out of nothing.
pub fn Gathering.add_air(edit self, glow: Spectrum, extinction: Spectrum, length: F64) {
  lost = extinction.map(rate => -(-rate * length).expm1())
  @light += @clearness * glow * (lost / extinction)
  @clearness -= @clearness * lost
}

// Adds the light of whatever the ray ends on.
pub fn Gathering.add_surface(edit self, light: Spectrum) { @light += @clearness * light }

test "even air gives the same light in one step as in many" {
  glow = Spectrum.flat(3e-4)
  extinction = Spectrum.flat(1e-3)
  steps = each(1, 7, 500)
  var gathering = Gathering.new()
  for _ in 0..steps { gathering.add_air(glow, extinction, 2_000.0 / F64(steps)) }

  left = F64(-2.0).exp()
  expect gathering.clearness.bands[0].is_near(left, 1e-12)
  expect gathering.light.bands[0].is_near(0.3 * (1.0 - left), 1e-12)
}
