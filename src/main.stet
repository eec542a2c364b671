// The command `skies`. This is the only module that reads or writes anything.
import cli
import file_details
import io
import system
import ./card
import ./chalk
import ./chart { Chart, RowChoice }
import ./chart_rows
import ./cloth { Cloth }
import ./fog { Fog }
import ./options { Options }
import ./panorama
import ./plan { Plan }
import ./planet
import ./profile { Profile }
import ./ridge { Ridge }
import ./scene { Scene }
import ./series { Shot }
import ./sheet
import ./view { View }

// Something that the painter has to change. These are all found before anything is written.
type Mistake { message: Text }

fn read_profile(path: Path) -> Profile {
  text = io.read_text(path) catch e { fail Mistake { message: e.unquoted() } }
  profile.parse(text) catch e { fail Mistake { message: "{path}: {e}" } }
}

// Returns none if the painter didn't ask for plans.
fn cloth_for(options: Options, view: View) -> Cloth? {
  width = try options.cloth
  Cloth.of(view, width, options.square_side()) catch e { fail Mistake { message: e.message } }
}

// Fails unless every picture has the sky that its chart needs.
fn choice_for(options: Options, scene: Scene, view: View, shots: [Shot], column: Int) -> RowChoice {
  claim if succeeds { is_choice_of(options, view, result) }

  {
    if options.heights is some(heights) {
      chart_rows.at_heights(scene, view, shots, column, heights.degrees)
    } else {
      chart_rows.to_pick(scene, view, shots, column, options.color_count())
    }
  } catch e {
    fail Mistake { message: e.message(view) }
  }
}

spec fn is_scene_of(options: Options, scene: Scene) -> Bool {
  any read_profile(_) returned crest {
    scene.is_made_of(options.eye, Ridge.new(crest, options.distance), options.fog, options.haze)
  }
}

spec fn is_view_of(options: Options, view: View) -> Bool {
  View.of(options.width, options.span, options.bottom, options.top) is some(asked)
    and identical(view, asked)
}

spec fn is_choice_of(options: Options, view: View, choice: RowChoice) -> Bool {
  if options.heights is some(heights) {
    choice is :given(rows) and chalk.are_rows_of(rows, view, heights.degrees)
  } else {
    choice is :picked(count) and count == (options.colors else 7)
  }
}

spec fn is_cloth_of(options: Options, cloth: Cloth) -> Bool {
  is_view_of(options, cloth.view)
    and options.cloth == cloth.width
    and cloth.side == (options.grid else 0.5)
}

spec fn has_no_old_sheet(options: Options, index: Int) -> Bool {
  angle = options.sun.angles[index]
  path = sheet_path(options.out.path(), file_stem(index + 1, options.sun.angles.size, angle))
  io.save(path, _, _) returned _ or io.remove(path, _) returned _ or io.exists(path) returned false
}

fn run(options: Options) {
  // Every picture of a series is rendered with the same exposure, unless the painter asks
  // otherwise.
  claim before panorama.render(_, _, _, exposure) {
    options.exposure is :one_by_one
      or every panorama.render(_, _, _, earlier) returned _ { earlier == exposure }
  }

  claim before panorama.render(_, _, _, exposure) {
    if options.exposure is :fixed(asked) { exposure == asked }
  }

  // The exposures come from the scene, the view and the suns alone, so a plan can't change them.
  claim before series.plan(scene, view, angles, bearing, exposing) {
    is_scene_of(options, scene)
      and is_view_of(options, view)
      and identical(angles, options.sun.angles[..])
      and identical(bearing, options.sun_bearing)
      and exposing == options.exposure
  }

  claim before panorama.render(_, _, _, exposure) {
    last series.plan returned shots
      and shots.get(panorama.render.calls.size) is some(shot)
      and exposure == shot.exposure
  }

  // Each picture is of the scene and the view that the painter asked for, and the next of her suns.
  claim before panorama.render(scene, view, sun, _) {
    is_scene_of(options, scene)
      and is_view_of(options, view)
      and options.sun.angles.get(panorama.render.calls.size) is some(angle)
      and identical(sun, planet.direction(angle, options.sun_bearing))
  }

  // Each chart is of that scene too, and is titled with the angle of its own sun.
  claim before Chart.of(scene, shot, picture, column, choice) {
    is_choice_of(options, picture.view, choice)
      and column == picture.view.column_at(options.chart_at)
      and is_scene_of(options, scene)
      and identical(shot.sun, planet.direction(shot.sun_angle, options.sun_bearing))
  }

  // With --heights, each chart is read in the rows of those heights, and so no row wanders through
  // the series.
  claim before card.draw(paints) {
    if options.heights is some(heights) {
      chalk.are_rows_of(paints.rows(), paints.view, heights.degrees)
        and every card.draw(earlier) returned _ { earlier.rows() == paints.rows() }
    }
  }

  // Each plan is of the picture that was just rendered and its chart, on the cloth that she asked
  // for.
  claim before Plan.of(scene, picture, paints, cloth, tolerance) {
    last panorama.render returned rendered
      and last Chart.of(picture: rendered) returned charted
      and identical(picture, rendered)
      and identical(paints, charted)
      and is_scene_of(options, scene)
      and is_cloth_of(options, cloth)
      and tolerance == (options.tolerance else 12)
  }

  // All that's saved is the picture that was just rendered, the card of the chart made from it, or
  // the sheet of its plan.
  claim never uses files except [files.read, io.make_folders, io.save, io.remove]
  claim before io.save(_, bytes) {
    last panorama.render returned picture
      and last Chart.of(picture: picture) returned paints
      and (bytes == picture.to_ppm()
        or bytes == card.draw(paints).bytes
        or (last Plan.of(picture: picture) returned layout and bytes == sheet.draw(layout).bytes))
  }

  // All that's removed is the sheet of a picture that has just been saved without a plan.
  claim before io.remove(removed, _) {
    options.cloth is none
      and last file_stem returned name
      and identical(removed, sheet_path(options.out.path(), name))
      and last io.save(saved, _, _) returned _
      and identical(saved, picture_path(options.out.path(), name))
  }

  // No angle is skipped, and after a mistake nothing has been written.
  claim if succeeds {
    panorama.render.calls.size == options.sun.angles.size
      and Plan.of.calls.size == (if options.cloth is none { 0 } else { options.sun.angles.size })
      and io.save.calls.size == 2 * options.sun.angles.size + Plan.of.calls.size
  }

  // No picture is left with an earlier run's sheet: that was replaced, removed or never there.
  claim if succeeds {
    every index in 0..options.sun.angles.size { has_no_old_sheet(options, index) }
  }

  claim if fails Mistake(_) {
    io.make_folders never called and io.save never called and io.remove never called
  }

  view = View.of(options.width, options.span, options.bottom, options.top) else fail Mistake {
    message: "--width, --span, --top and --bottom have to give a picture of 1 to 20000 rows",
  }

  asked_cloth = cloth_for(options, view)
  ridge = Ridge.new(read_profile(options.profile.path()), options.distance)
  scene = Scene.new(options.eye, ridge, Fog { height: options.fog }, options.haze)
  shots = series.plan(scene, view, options.sun.angles, options.sun_bearing, options.exposure)
  column = view.column_at(options.chart_at)
  choice = choice_for(options, scene, view, shots, column)

  folder = options.out.path()
  io.make_folders(folder)
  for index, shot in shots {
    invariant every done in 0..index { has_no_old_sheet(options, done) }
    invariant if choice is :given(rows) {
      every card.draw(earlier) returned _ { earlier.rows() == rows }
    }

    name = file_stem(index + 1, shots.size, shot.sun_angle)
    picture = panorama.render(scene, view, shot.sun, shot.exposure)
    paints = Chart.of(scene, shot, picture, column, choice)
    io.save(picture_path(folder, name), picture.to_ppm())
    if asked_cloth is some(cloth) {
      write_chart(folder, name, paints)
      write_plan(folder, name, Plan.of(scene, picture, paints, cloth, options.match_levels()))
    } else {
      // The old sheet goes straight after the picture is saved. Any sooner, and a picture that
      // can't be saved would lose its sheet. Any later, and a chart that can't be saved or printed
      // would leave that sheet beside the new picture.
      remove_old_sheet(sheet_path(folder, name))
      write_chart(folder, name, paints)
    }
  }
}

// The number keeps a series in order, and keeps two pictures of the same angle apart.
fn file_stem(number: Int, count: Int, sun_angle: F64) -> Text {
  sign = if sun_angle < 0.0 { "-" } else { "+" }
  "{number.zero_pad(max("{count}".size, 2))}-sun{sign}{sun_angle.abs()}"
}

fn picture_path(folder: Path, name: Str) -> Path { "{folder}/{name}.ppm" }

fn card_path(folder: Path, name: Str) -> Path { "{folder}/{name}.svg" }

fn sheet_path(folder: Path, name: Str) -> Path { "{folder}/{name}-plan.svg" }

fn write_chart(folder: Path, name: Str, chart: Chart) {
  io.save(card_path(folder, name), card.draw(chart))
  io.write_stdout("{name}: {chart.to_text()}\n")
}

fn write_plan(folder: Path, name: Str, plan: Plan) {
  io.save(sheet_path(folder, name), sheet.draw(plan))
  io.write_stdout("{plan.to_text()}\n")
}

fn remove_old_sheet(path: Path) {
  if not io.exists(path) { return }

  // A folder is no sheet, and io.remove would take an empty one.
  if file_details.metadata(path, follow: false)?.kind == :folder { fail io.error(path, :is_folder) }
  io.remove(path)
  io.print_error("skies: removed an earlier run's sheet, {path}")
}

fn main() -> u8 {
  options = cli.read<Options>("skies", reject_repeats: true) catch e { return cli.report(e) }
  run(options) catch e {
    return match e {
      Mistake(mistake) => io.report(2, "skies: {system.unquoted_line(mistake.message)}")
      io.Error(error) => io.report(1, "skies: {error}")
    }
  }

  0
}
