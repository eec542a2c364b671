type Meters = Int where 1 <= it <= 1_500

test "fog thins from the ground to its top, and there's none above" {
  fog = Fog { height: 400.0 }
  expect fog.scattering(planet.overhead(0.0)).is_near(scattering_at_ground, 1e-9)
  expect fog.scattering(planet.overhead(300.0)).is_near(scattering_at_ground / 4.0, 1e-7)
  expect fog.scattering(planet.overhead(each(400.0, 401.0, 50_000.0))) == 0.0
}

test "a fog with no height takes no light" {
  fog = Fog { height: each(0.0, 1e-300) }
  expect fog.scattering(planet.overhead(-1e-6)) == 0.0
  expect fog.clearness_toward(planet.overhead(0.0), planet.direction(0.0, 0.0)) == 1.0
}

test "the light that gets through matches a walk toward the sun" (top: Meters, height: Meters) {
  fog = Fog { height: F64(top) }
  for sun_angle in [-0.9, 0.0, 3.0, 20.0, 90.0] {
    ray = Ray { origin: planet.overhead(F64(height)), direction: planet.direction(sun_angle, 30.0) }
    if ray.distance_to_ground() is not none { continue }

    step = if sun_angle > 10.0 { 1.0 } else { 20.0 }
    var depth = 0.0, walked = step / 2.0
    while walked < 13_000.0 * step {
      depth += scattering_at_ground * max(1.0 - planet.height_of(ray.at(walked)) / F64(top), 0.0)
        * step
      walked += step
    }

    expect fog.clearness_toward(ray.origin, ray.direction).is_near((-depth).exp(), 1e-3)
  }
}

test "a sunbeam that dips to the opaque height keeps a twentieth of its light" {
  fog = Fog { height: each(30.0, 650.0, 20_000.0) }
  one_side = fog.clearness_toward(planet.overhead(fog.opaque_height()), planet.direction(0.0, 0.0))
  expect (one_side * one_side).is_near(0.05, 1e-3)
}
