// The command `skies`. This is the only module that reads or writes anything.
import cli
import io
import system
import ./card
import ./chart { Chart }
import ./fog { Fog }
import ./options { Options }
import ./panorama
import ./planet
import ./profile { Profile }
import ./ridge { Ridge }
import ./scene { Scene }
import ./series
import ./view { View }

// Something that the painter has to change. These are all found before anything is written.
type Mistake { message: Text }

fn read_profile(path: Path) -> Profile {
  text = io.read_text(path) catch e { fail Mistake { message: e.unquoted() } }
  profile.parse(text) catch e { fail Mistake { message: "{path}: {e}" } }
}

spec fn is_scene_of(options: Options, scene: Scene) -> Bool {
  any read_profile(_) returned crest {
    scene.is_made_of(options.eye, Ridge.new(crest, options.distance), options.fog, options.haze)
  }
}

spec fn is_view_of(options: Options, view: View) -> Bool {
  View.of(options.width, options.span, options.bottom, options.top) is some(asked)
    and identical(view, asked)
}

fn run(options: Options) {
  // Every picture of a series is rendered with the same exposure, unless the painter asks
  // otherwise.
  claim before panorama.render(_, _, _, exposure) {
    options.exposure is :one_by_one
      or every panorama.render(_, _, _, earlier) returned _ { earlier == exposure }
  }

  claim before panorama.render(_, _, _, exposure) {
    if options.exposure is :fixed(asked) { exposure == asked }
  }

  // Each picture is of the scene, the view and one of the suns that the painter asked for.
  claim before panorama.render(scene, view, sun, _) {
    is_scene_of(options, scene) and is_view_of(options, view) and any angle in options.sun.angles {
      identical(sun, planet.direction(angle, options.sun_bearing))
    }
  }

  claim before Chart.of(_, _, picture, column, count) {
    count == options.colors and column == picture.view.column_at(options.chart_at)
  }

  view = View.of(options.width, options.span, options.bottom, options.top) else fail Mistake {
    message: "--width, --span, --top and --bottom have to give a picture of 1 to 20000 rows",
  }

  ridge = Ridge.new(read_profile(options.profile.path()), options.distance)
  scene = Scene.new(options.eye, ridge, Fog { height: options.fog }, options.haze)
  shots = series.plan(scene, view, options.sun.angles, options.sun_bearing, options.exposure)
  column = view.column_at(options.chart_at)
  for shot in shots {
    rows = chart.sky_rows(scene, view, shot.sun, column).size
    if rows < options.colors {
      fail Mistake {
        message: "with the sun at {shot.sun_angle}, the chart's column has {rows.with_noun("row", "rows")} of sky, "
          + "and --colors needs {options.colors}. Try another --chart-at, a higher --top or a larger --width",
      }
    }
  }

  folder = options.out.path()
  io.make_folders(folder)
  for index, shot in shots {
    name = file_stem(index + 1, shots.size, shot.sun_angle)
    picture = panorama.render(scene, view, shot.sun, shot.exposure)
    paints = Chart.of(scene, shot, picture, column, options.colors)
    io.save("{folder}/{name}.ppm", picture.to_ppm())
    io.save("{folder}/{name}.svg", card.draw(paints))
    io.write_stdout("{name}: {paints.to_text()}\n")
  }
}

// The number keeps a series in order, and keeps two pictures of the same angle apart.
fn file_stem(number: Int, count: Int, sun_angle: F64) -> Text {
  sign = if sun_angle < 0.0 { "-" } else { "+" }
  "{number.zero_pad(max("{count}".size, 2))}-sun{sign}{sun_angle.abs()}"
}

fn main() -> u8 {
  options = cli.read<Options>("skies") catch e { return cli.report(e) }
  run(options) catch e {
    return match e {
      Mistake(mistake) => io.report(2, "skies: {system.unquoted_line(mistake.message)}")
      io.Error(error) => io.report(1, "skies: {error}")
    }
  }

  0
}
