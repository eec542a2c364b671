// Light as eight bands of wavelength, and the color that the eye makes of it. Three bands would be
// quicker, but they turn a twilight sky purple, since ozone absorbs most between red and green.
import vectors { Vec3, vec3 }

pub const band_count = 8
const first_band_nm = 420.0
const band_width_nm = 35.0

// An amount for each band, from violet to red. Sunlight in space is 1 in every band.
pub data Spectrum { bands: [F64; band_count] }

pub Spectrum is vector

// Red, green and blue, in proportion to the light. A very pure color can have a part below 0.
pub type Rgb = Vec3<F64>

pub fn Spectrum.flat(amount: F64) -> Spectrum { Spectrum { bands: [amount; band_count] } }

// `amount_at` is given the middle of each band, in nanometers.
pub fn Spectrum.by_wavelength(amount_at: fn(F64) -> F64) -> Spectrum {
  var bands = [0.0; band_count]
  for band in 0..band_count { bands[band] = amount_at(wavelength_of(band)) }
  Spectrum { bands }
}

pub fn Spectrum.map(self, f: fn(F64) -> F64) -> Spectrum {
  var bands = @bands
  for edit amount in bands { amount = f(amount) }
  Spectrum { bands }
}

pub fn Spectrum.times(self, other: Spectrum) -> Spectrum {
  var bands = @bands
  for band in 0..band_count { bands[band] *= other.bands[band] }
  Spectrum { bands }
}

pub fn Spectrum.over(self, other: Spectrum) -> Spectrum {
  var bands = @bands
  for band in 0..band_count { bands[band] /= other.bands[band] }
  Spectrum { bands }
}

pub fn Spectrum.fourth_root(self) -> Spectrum { @map(amount => amount.sqrt().sqrt()) }

pub fn Spectrum.fourth_power(self) -> Spectrum {
  square = self * self
  square * square
}

// Uses sRGB's primaries, balanced so that sunlight in space is white.
pub fn Spectrum.to_rgb(self) -> Rgb {
  var color = Rgb.zero()
  for band in 0..band_count { color += band_colors[band] * @bands[band] }
  color
}

pub fn luminance(color: Rgb) -> F64 { color.dot(vec3(0.2126, 0.7152, 0.0722)) }

fn wavelength_of(band: Int) -> F64 { first_band_nm + band_width_nm * F64(band) }

const band_colors: [Rgb; band_count] = balanced_band_colors()

fn balanced_band_colors() -> [Rgb; band_count] {
  var colors = [Rgb.zero(); band_count], white = Rgb.zero()
  for band in 0..band_count {
    for part in -3..=3 {
      colors[band] += color_of(wavelength_of(band) + band_width_nm * F64(part) / 7.0)
    }

    white += colors[band]
  }

  for edit color in colors { color = color / white }
  colors
}

// The CIE 1931 observer, as fitted by Wyman, Sloan and Shirley (2013).
fn color_of(nm: F64) -> Rgb {
  xyz = vec3(
    1.056 * lobe(nm, 599.8, 37.9, 31.0)
      + 0.362 * lobe(nm, 442.0, 16.0, 26.7)
      - 0.065 * lobe(nm, 501.1, 20.4, 26.2),
    0.821 * lobe(nm, 568.8, 46.9, 40.5) + 0.286 * lobe(nm, 530.9, 16.3, 31.1),
    1.217 * lobe(nm, 437.0, 11.8, 36.0) + 0.681 * lobe(nm, 459.0, 26.0, 13.8),
  )

  vec3(
    xyz.dot(vec3(3.2406, -1.5372, -0.4986)),
    xyz.dot(vec3(-0.9689, 1.8758, 0.0415)),
    xyz.dot(vec3(0.0557, -0.2040, 1.0570)),
  )
}

// A bell curve that has a different width on each side of its peak.
fn lobe(nm: F64, peak: F64, width_below: F64, width_above: F64) -> F64 {
  widths = (nm - peak) / if nm < peak { width_below } else { width_above }
  (-0.5 * widths * widths).exp()
}
