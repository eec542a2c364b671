// Turns light into the colors of a picture.
import colors { Color }
import ./spectrum { Rgb }

pub type Tenths = Int where -1000 <= it <= 1000

// In tenths of a stop, so that it prints exactly. Each stop more doubles the light.
pub data Exposure { tenths: Tenths }

// Rounds to the nearest tenth.
pub fn Exposure.of_stops(stops: F64) -> Exposure? {
  Exposure { tenths: try Tenths.of(try (stops * 10.0).round().to_int()) }
}

pub fn Exposure.stops(self) -> Text { (F64(@tenths) / 10.0).to_fixed(1) }

// A sky has far more contrast than paint can show. Raising its brightness to this power brings the
// glow and the dusk closer together, and leaves their hues alone.
const contrast = 0.7

// Colors look weaker on a cloth than in a sky that's a hundred times as bright. This makes up for
// it.
const colorfulness = 1.45

// Each channel spills this much into the others, so that even a deep red sun burns out to white.
const spill = 0.03

// Returns sRGB channels from 0 to 1. Each one levels off by itself, so that a very bright red goes
// through orange and yellow to white, as it does to the eye.
pub fn Exposure.develop(self, light: Rgb) -> Rgb {
  exposed = light.max(Rgb.zero()) * (F64(@tenths) / 10.0).exp2()
  brightness = spectrum.luminance(exposed)
  if brightness == 0.0 { return Rgb.zero() }

  hue = (exposed / brightness + spill).map(channel => channel.pow(colorfulness))
  softened = hue * (brightness.pow(contrast) / spectrum.luminance(hue))
  softened.map(channel => colors.linear_to_srgb(-(-channel).expm1()))
}

// Rounds up or down by a fine pattern that depends on the pixel, since plain rounding would draw
// bands across a smooth sky. The pattern is Jimenez's interleaved gradient noise.
pub fn quantize(channels: Rgb, column: Int, row: Int) -> Color {
  ramp = (0.06711056 * F64(column) + 0.00583715 * F64(row)).floor_mod(1.0)
  levels = channels * 255.0
  nudge = (52.9829189 * ramp).floor_mod(1.0)
  colors.rgb(byte(levels.x + nudge), byte(levels.y + nudge), byte(levels.z + nudge))
}

fn byte(level: F64) -> u8 { u8(level.to_int_clamped(0, 255)) }
