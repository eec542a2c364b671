import ./fog

// Adds a phase function up over the whole sphere.
fn total_of(phase: fn(F64) -> F64) -> F64 {
  var total = 0.0
  for ring in 0..4000 {
    total += phase((F64(ring) + 0.5) / 2000.0 - 1.0) * 4.0 * pi / 4000.0
  }

  total
}

test "scattering neither makes light nor loses it" {
  expect total_of(cosine => Phases.at(cosine).gas).is_near(1.0, 1e-3)
  expect total_of(cosine => Phases.at(cosine).haze).is_near(1.0, 1e-3)
  expect total_of(cosine => fog.phase(cosine)).is_near(1.0, 1e-3)
}

test "air never scatters more than it takes from a beam" (height: u16, haze: Haze) {
  air = Air.at(F64(height), haze)
  expect (air.extinction - (air.gas + air.haze)).bands.all(absorbed => absorbed >= 0.0)
}
