fn color_between(low_nm: F64, high_nm: F64) -> Rgb {
  Spectrum.by_wavelength(nm => if low_nm <= nm <= high_nm { 1.0 } else { 0.0 }).to_rgb()
}

test "sunlight in space is white" {
  white = Spectrum.flat(1.0).to_rgb()
  expect (white - 1.0).max_abs_component() < 1e-12
  expect luminance(white).is_near(1.0, 1e-12)
}

test "long waves are red, middle ones green and short ones blue" {
  expect color_between(600.0, 700.0).dominant_axis() == 0
  expect color_between(500.0, 570.0).dominant_axis() == 1
  expect color_between(400.0, 480.0).dominant_axis() == 2
}

test "the eye finds green brightest" {
  green = luminance(color_between(500.0, 570.0))
  expect green > 2.0 * luminance(color_between(600.0, 700.0))
  expect green > 5.0 * luminance(color_between(400.0, 480.0))
}
