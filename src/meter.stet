// Meters a picture: finds the exposure that would suit it alone.
import parallel
import ./film { Exposure }
import ./open_sky
import ./planet { Direction }
import ./scene { Scene }
import ./spectrum
import ./view { View }

// The lattice is a set of rays over the whole view. It doesn't follow the pixels, so it reads a
// sketch like the real thing, but it can miss a small sky or that sky's brightest part.
const lattice_columns = 32
const lattice_rows = 24

// These rays go through the sky's own pixels, however few, so they move with the picture's size.
const sky_pixel_rays = 1024

const metered_brightness = 0.7  // What the meter's reading is exposed to.
const night_brightness = 1e-8   // A moonless sky. Nothing darker is exposed for any longer.

// The sky's average may be this many times the reading.
const sky_headroom = 2.0

// A sky can take this many tenths of a stop beyond that before it starts to burn out.
const sky_leeway = 3

// Average brightnesses, which all leave out the sun's disc, since it would swamp them.
type Averages { whole_on_lattice: F64, sky_on_lattice: F64, sky_in_pixels: F64 }

pub fn exposure(scene: Scene, view: View, sun: Direction) -> Exposure {
  Averages.of(scene, view, sun).exposure()
}

// A picture is exposed for the whole or for its sky, whichever is shorter, as the lattice reads
// them. If that would burn out the sky's pixels, it's exposed for those instead.
fn Averages.exposure(self) -> Exposure {
  by_lattice = exposure_for(max(@whole_on_lattice, @sky_on_lattice / sky_headroom))
  by_sky_pixels = exposure_for(@sky_in_pixels / sky_headroom)
  would_burn_out = by_lattice.tenths > by_sky_pixels.tenths + sky_leeway
  if would_burn_out { by_sky_pixels } else { by_lattice }
}

fn Averages.of(scene: Scene, view: View, sun: Direction) -> Averages {
  var whole = List<F64>(), sky = List<F64>()
  for look in lattice(view) {
    surface = scene.surface_toward(look, sun)
    if surface is :sun { continue }
    brightness = brightness_toward(scene, look, sun)
    whole.push(brightness)
    if surface is :sky { sky.push(brightness) }
  }

  sky_pixels = open_sky.sample(scene, view, sun, sky_pixel_rays)
  Averages {
    whole_on_lattice: average(whole),
    sky_on_lattice: average(sky),
    sky_in_pixels: average(parallel.map(sky_pixels, look => brightness_toward(scene, look, sun))),
  }
}

fn lattice(view: View) -> List<Direction> {
  List.filled_by(lattice_columns * lattice_rows, ray => {
    view.direction(
      F64(view.width) * (F64(ray % lattice_columns) + 0.5) / F64(lattice_columns),
      F64(view.height) * (F64(ray / lattice_columns) + 0.5) / F64(lattice_rows),
    )
  })
}

fn brightness_toward(scene: Scene, look: Direction, sun: Direction) -> F64 {
  spectrum.luminance(scene.light_from(look, sun).to_rgb())
}

fn exposure_for(reading: F64) -> Exposure {
  Exposure.of_stops((metered_brightness / (reading + night_brightness)).log2())
    else panic("a reading is within 100 stops")
}

// The meter's rays may all miss the sky, or all end on the sun.
fn average(brightnesses: [F64]) -> F64 {
  if brightnesses.is_empty() { 0.0 } else { brightnesses.sum() / F64(brightnesses.size) }
}
