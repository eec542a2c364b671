// The command `skies`. This is the only module that reads or writes anything.
part main_spec

import cli
import file_details
import io
import system
import ./card
import ./chalk
import ./chart { Chart, RowChoice }
import ./chart_rows
import ./cloth { Cloth }
import ./film { Exposure }
import ./fog { Fog }
import ./options { Options }
import ./panorama
import ./plan { Plan }
import ./planet { Direction }
import ./profile { Profile }
import ./ridge { Ridge }
import ./scene { Scene }
import ./series { Shot }
import ./sheet
import ./view { View }

// Something that the painter has to change. These are all found before anything is written.
type Mistake { message: Text }

fn read_profile(path: Path) -> Profile {
  text = io.read_text(path) catch e { fail Mistake { message: e.unquoted() } }
  profile.parse(text) catch e { fail Mistake { message: "{path}: {e}" } }
}

// Returns none if the painter didn't ask for plans.
fn cloth_for(options: Options, view: View) -> Cloth? {
  width = try options.cloth
  Cloth.of(view, width, options.square_side()) catch e { fail Mistake { message: e.message } }
}

// Fails unless every picture has the sky that its chart needs.
fn choice_for(options: Options, scene: Scene, view: View, shots: [Shot], column: Int) -> RowChoice {
  claim if succeeds { is_choice_of(options, view, result) }

  {
    if options.heights is some(heights) {
      chart_rows.at_heights(scene, view, shots, column, heights.degrees)
    } else {
      chart_rows.to_pick(scene, view, shots, column, options.color_count())
    }
  } catch e {
    fail Mistake { message: e.message(view) }
  }
}

// The claims follow the work: exposures, pictures, charts, plans, files, and how a run ends.
fn run(options: Options) {
  // Exposures come from the scene, the view and the suns alone, so heights and plans can't change
  // them.
  claim before series.shots_for(scene, view, angles, bearing, exposing) {
    is_scene_of(options, scene)
      and is_view_of(options, view)
      and identical(angles, options.sun.angles[..])
      and identical(bearing, options.sun_bearing)
      and exposing == options.exposure
  }

  // Exposures are all the same unless the painter asks otherwise, and are her number if she gave
  // one.
  claim before panorama.render(_, _, _, exposure) {
    (options.exposure is :one_by_one
        or every panorama.render(_, _, _, earlier) returned _ { earlier == exposure })
      and if options.exposure is :fixed(asked) { exposure == asked }
  }

  // Pictures are of the scene and the view that she asked for, with her suns in order.
  claim before panorama.render(scene, view, sun, exposure) {
    is_scene_of(options, scene)
      and is_view_of(options, view)
      and is_next_sun(options, sun)
      and is_next_exposure(exposure)
  }

  // Charts are of that scene too, and each is titled with the angle of its own sun.
  claim before Chart.of(scene, shot, picture, column, choice) {
    is_choice_of(options, picture.view, choice)
      and column == picture.view.column_at(options.chart_at)
      and is_scene_of(options, scene)
      and identical(shot.sun, planet.direction(shot.sun_angle, options.sun_bearing))
  }

  // Charts are read in the rows of any --heights, and so no row wanders through the series.
  claim before card.draw(chart) {
    if options.heights is some(heights) {
      chalk.are_rows_of(chart.rows(), chart.view, heights.degrees)
        and every card.draw(earlier) returned _ { earlier.rows() == chart.rows() }
    }
  }

  // Plans are of the picture that was just rendered and its chart, on the cloth that she asked for.
  claim before Plan.of(scene, picture, chart, cloth, tolerance) {
    last panorama.render returned rendered
      and last Chart.of(picture: rendered) returned charted
      and identical(picture, rendered)
      and identical(chart, charted)
      and is_scene_of(options, scene)
      and is_cloth_of(options, cloth)
      and tolerance == (options.tolerance else 12)
  }

  // All that's saved is the picture that was just rendered, the card of the chart made from it, or
  // the sheet of its plan.
  claim never uses files except [files.read, io.make_folders, io.save, io.remove]
  claim before io.save(_, bytes) {
    last panorama.render returned picture
      and last Chart.of(picture: picture) returned chart
      and (bytes == picture.to_ppm()
        or bytes == card.draw(chart).bytes
        or (last Plan.of(picture: picture) returned plan and bytes == sheet.draw(plan).bytes))
  }

  // All that's removed is the sheet of a picture that has just been saved without a plan.
  claim before io.remove(removed, _) {
    options.cloth is none
      and last file_stem returned name
      and identical(removed, sheet_path(options.out.path(), name))
      and last io.save(saved, _, _) returned _
      and identical(saved, picture_path(options.out.path(), name))
  }

  // A run that succeeds has skipped no angle.
  claim if succeeds {
    panorama.render.calls.size == options.sun.angles.size
      and Plan.of.calls.size == (if options.cloth is none { 0 } else { options.sun.angles.size })
      and io.save.calls.size == 2 * options.sun.angles.size + Plan.of.calls.size
  }

  // Nor has it left a picture with an old sheet: that was replaced, removed or never there.
  claim if succeeds {
    every index in 0..options.sun.angles.size { has_no_old_sheet(options, index) }
  }

  // A run that's refused has written nothing.
  claim if fails Mistake(_) {
    io.make_folders never called and io.save never called and io.remove never called
  }

  view = View.of(options.width, options.span, options.bottom, options.top) else fail Mistake {
    message: "--width, --span, --top and --bottom have to give a picture of 1 to 20000 rows",
  }

  asked_cloth = cloth_for(options, view)
  ridge = Ridge.new(read_profile(options.profile.path()), options.distance)
  scene = Scene.new(options.eye, ridge, Fog { height: options.fog }, options.haze)
  shots = series.shots_for(scene, view, options.sun.angles, options.sun_bearing, options.exposure)
  column = view.column_at(options.chart_at)
  choice = choice_for(options, scene, view, shots, column)

  folder = options.out.path()
  io.make_folders(folder)
  for index, shot in shots {
    invariant every done in 0..index { has_no_old_sheet(options, done) }
    invariant if options.exposure is not :one_by_one {
      every panorama.render(_, _, _, earlier) returned _ { earlier == shots[0].exposure }
    }

    invariant if choice is :given(rows) {
      every card.draw(earlier) returned _ { earlier.rows() == rows }
    }

    name = file_stem(index + 1, shots.size, shot.sun_angle)
    picture = panorama.render(scene, view, shot.sun, shot.exposure)
    chart = Chart.of(scene, shot, picture, column, choice)
    io.save(picture_path(folder, name), picture.to_ppm())
    if asked_cloth is some(cloth) {
      write_chart(folder, name, chart)
      write_plan(folder, name, Plan.of(scene, picture, chart, cloth, options.match_levels()))
    } else {
      // The old sheet goes straight after the picture is saved. Any sooner, and a picture that
      // can't be saved would lose its sheet. Any later, and a chart that can't be saved or printed
      // would leave that sheet beside the new picture.
      remove_old_sheet(sheet_path(folder, name))
      write_chart(folder, name, chart)
    }
  }
}

// The number keeps a series in order, and keeps two pictures of the same angle apart.
fn file_stem(number: Int, count: Int, sun_angle: F64) -> Text {
  sign = if sun_angle < 0.0 { "-" } else { "+" }
  "{number.zero_pad(max("{count}".size, 2))}-sun{sign}{sun_angle.abs()}"
}

fn picture_path(folder: Path, name: Str) -> Path { "{folder}/{name}.ppm" }

fn card_path(folder: Path, name: Str) -> Path { "{folder}/{name}.svg" }

fn sheet_path(folder: Path, name: Str) -> Path { "{folder}/{name}-plan.svg" }

fn write_chart(folder: Path, name: Str, chart: Chart) {
  io.save(card_path(folder, name), card.draw(chart))
  io.write_stdout("{name}: {chart.to_text()}\n")
}

fn write_plan(folder: Path, name: Str, plan: Plan) {
  io.save(sheet_path(folder, name), sheet.draw(plan))
  io.write_stdout("{plan.to_text()}\n")
}

fn remove_old_sheet(path: Path) {
  if not io.exists(path) { return }

  // A folder is no sheet, and io.remove would take an empty one.
  if file_details.metadata(path, follow: false)?.kind == :folder { fail io.error(path, :is_folder) }
  io.remove(path)
  io.print_error("skies: removed an earlier run's sheet, {path}")
}

fn main() -> u8 {
  options = cli.read<Options>("skies", reject_repeats: true) catch e { return cli.report(e) }
  run(options) catch e {
    return match e {
      Mistake(mistake) => io.report(2, "skies: {system.unquoted_line(mistake.message)}")
      io.Error(error) => io.report(1, "skies: {error}")
    }
  }

  0
}
