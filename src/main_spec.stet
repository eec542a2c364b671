// The terms that main's claims use. They restate the options and their defaults on purpose, so that
// they share no slip with the code.
part of main

spec fn is_scene_of(options: Options, scene: Scene) -> Bool {
  any read_profile(_) returned crest {
    scene.is_made_of(options.eye, Ridge.new(crest, options.distance), options.fog, options.haze)
  }
}

spec fn is_view_of(options: Options, view: View) -> Bool {
  View.of(options.width, options.span, options.bottom, options.top) is some(asked)
    and identical(view, asked)
}

spec fn is_choice_of(options: Options, view: View, choice: RowChoice) -> Bool {
  if options.heights is some(heights) {
    choice is :given(rows) and chalk.are_rows_of(rows, view, heights.degrees)
  } else {
    choice is :picked(count) and count == (options.colors else 7)
  }
}

spec fn is_cloth_of(options: Options, cloth: Cloth) -> Bool {
  is_view_of(options, cloth.view)
    and options.cloth == cloth.width
    and cloth.side == (options.grid else 0.5)
}

// Whether this is the sun of the first angle that has no picture yet.
spec fn is_next_sun(options: Options, sun: Direction) -> Bool {
  options.sun.angles.get(panorama.render.calls.size) is some(angle)
    and identical(sun, planet.direction(angle, options.sun_bearing))
}

// Whether this is the exposure of the first shot that has no picture yet.
spec fn is_next_exposure(exposure: Exposure) -> Bool {
  last series.shots_for returned shots
    and shots.get(panorama.render.calls.size) is some(shot)
    and exposure == shot.exposure
}

spec fn has_no_old_sheet(options: Options, index: Int) -> Bool {
  angle = options.sun.angles[index]
  path = sheet_path(options.out.path(), file_stem(index + 1, options.sun.angles.size, angle))
  io.save(path, _, _) returned _ or io.remove(path, _) returned _ or io.exists(path) returned false
}
