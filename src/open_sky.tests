import random
import ./fixtures { scene_of }

test "every pixel of sky gets its share, and no other gets any, even with the sun filling a notch" {
  set_time_limit(120s)

  // The notch is about as wide as the sun, and ends 5 degrees up.
  scene =
    scene_of("-900 300\n-6 300\n-2 90\n3 90\n6 300\n900 300", distance: 1_000.0, eye_height: 2.0)
  var rng = random.new(1)
  for _ in 0..100 {
    view =
      View.of(20, 1.0 + 40.0 * rng.float().powi(8), 4.0, 5.05 + 0.6 * rng.float()) else continue
    sun = planet.direction(5.0 + 0.5 * rng.float(), 0.4 * rng.float() - 0.2)
    var sky = List<Direction>()
    for row in 0..view.height {
      for column in 0..view.width {
        look = view.direction(F64(column) + 0.5, F64(row) + 0.5)
        if scene.surface_toward(look, sun) == :sky { sky.push(look) }
      }
    }

    looks = sample(scene, view, sun, max(20 * sky.size, 1))
    expect looks.size == 20 * sky.size and looks.all(look => sky.has(look))
    expect sky.all(pixel => 16 <= looks.count(look => look == pixel) <= 24)
  }
}
