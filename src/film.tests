import vectors { vec3 }

type Usable = Int where -100 <= it <= 400

fn gray(amount: F64) -> Rgb { vec3(amount, amount, amount) }

test "black stays black at any exposure, and white stays white" (tenths: Usable, x: u16, y: u16) {
  expect quantize(Exposure { tenths }.develop(gray(0.0)), x, y) == colors.rgb(0, 0, 0)
  expect quantize(gray(1.0), x, y) == colors.rgb(255, 255, 255)
}

test "a stop more is the same as twice the light" (tenths: Usable, r: u8, g: u8, b: u8) {
  light = vec3(F64(r), F64(g), F64(b)) / 4096.0
  longer = Exposure { tenths: tenths + 10 }.develop(light)
  expect (longer - Exposure { tenths }.develop(light * 2.0)).max_abs_component() < 1e-9
}

test "more light is never darker" (a: u16, b: u16) {
  exposure = Exposure { tenths: -100 }
  expect exposure.develop(gray(F64(min(a, b)))).y <= exposure.develop(gray(F64(max(a, b)))).y
}

test "a color too pure for sRGB loses only its part below zero" {
  exposure = Exposure { tenths: 0 }
  expect exposure.develop(vec3(1.0, 0.2, -0.1)) == exposure.develop(vec3(1.0, 0.2, 0.0))
}

test "a level between two bytes averages out over a patch" {
  var total = 0
  for pixel in 0..400 {
    total += quantize(gray(100.25 / 255.0), pixel % 20, pixel / 20).red()
  }

  expect (F64(total) / 400.0).is_near(100.25, 0.03)
}

test "gray stays gray, and a red sun burns out to white" {
  exposure = Exposure { tenths: 0 }
  middle = exposure.develop(gray(0.5))
  expect middle.x.is_near(middle.y, 1e-12) and middle.y.is_near(middle.z, 1e-12)
  expect exposure.develop(vec3(1e5, 1e4, 0.0)).z > 0.99
}
