// What the air is made of at each height, and how that scatters and absorbs light. The figures are
// the usual ones for Earth, as in Bruneton and Neyret (2008), and are all per meter of path.
import math { pi }
import ./spectrum { Spectrum }

// 0 is pure air, 1 is a clear day and 10 is a very hazy one.
pub type Haze = F64 where 0.0 <= it <= 100.0, "has to be from 0 to 100"

const gas_scale_height = 8_000.0
const haze_scale_height = 1_200.0
const dust_peak_height = 18_000.0
const dust_half_depth = 10_000.0
const ozone_peak_height = 25_000.0
const ozone_half_depth = 15_000.0

const gas_at_ground = Spectrum.by_wavelength(nm => 13.56e-6 * (550.0 / nm).powi(4))
const haze_at_ground = Spectrum.by_wavelength(nm => 20e-6 * 550.0 / nm)  // For a Haze of 1.

// A veil of dust in the stratosphere, which is there on the clearest day. It stays sunlit after
// sunset, and gives twilight its rose.
const dust_at_peak = Spectrum.by_wavelength(nm => 0.8e-6 * 550.0 / nm)
const ozone_at_peak = Spectrum { bands: [0.02, 0.13, 0.48, 1.16, 2.07, 2.50, 1.88, 1.00] } * 1.25e-6

const haze_albedo = 0.9  // Haze scatters this share of what it takes, and absorbs the rest.
const haze_asymmetry = 0.7

// The share of a beam that is scattered by gas, scattered by haze, and lost to it in any way.
pub data Air { gas: Spectrum, haze: Spectrum, extinction: Spectrum }

pub fn Air.at(height: F64, haziness: Haze) -> Air {
  gas = gas_at_ground * (-height / gas_scale_height).exp()
  haze = haze_at_ground * (haziness * (-height / haze_scale_height).exp())
    + dust_at_peak * layer(height, dust_peak_height, dust_half_depth)
  ozone = ozone_at_peak * layer(height, ozone_peak_height, ozone_half_depth)
  Air { gas, haze: haze * haze_albedo, extinction: gas + haze + ozone }
}

fn layer(height: F64, peak_height: F64, half_depth: F64) -> F64 {
  max(1.0 - (height - peak_height).abs() / half_depth, 0.0)
}

// How much of what's scattered turns toward the eye, per steradian.
pub data Phases { gas: F64, haze: F64 }

// `cosine` is of the angle between the line of sight and the sun.
pub fn Phases.at(cosine: F64) -> Phases {
  Phases {
    gas: 3.0 / (16.0 * pi) * (1.0 + cosine * cosine),
    haze: droplet_phase(cosine, haze_asymmetry),
  }
}

// Henyey and Greenstein's function. An asymmetry near 1 sends most light onward, and 0 spreads it
// evenly.
pub fn droplet_phase(cosine: F64, asymmetry: F64) -> F64 {
  spread = 1.0 + asymmetry * asymmetry - 2.0 * asymmetry * cosine
  (1.0 - asymmetry * asymmetry) / (4.0 * pi * spread * spread.sqrt())
}

// The share of a beam that's scattered toward the eye.
pub fn Air.scattering(self, phases: Phases) -> Spectrum { @gas * phases.gas + @haze * phases.haze }

// The same, for light that comes evenly from all around.
pub fn Air.even_scattering(self) -> Spectrum { @gas + @haze }
