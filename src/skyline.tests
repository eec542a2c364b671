import ./fixtures { cliff, cliff_view, scene_of }

test "the skyline goes by each pixel's middle, and is 0 where there's no land" {
  scene = cliff()
  sun = planet.direction(7.0, 7.0)
  expect heights(scene, cliff_view(), sun) == [8, 8, 8, 8, 8, 8, 5, 5, 5, 5]

  above = View.of(10, 20.0, 2.0, 10.0) else panic("it has 4 rows")
  expect heights(scene, above, sun) == [2, 2, 2, 2, 2, 2, 0, 0, 0, 0]
}

test "in a column that runs down the edge of a cliff, the skyline is still at the highest land" {
  // The last column and the cliff are both 45 degrees to the right.
  scene = scene_of("-1000 1000\n1000 1000", distance: 1_000.0, eye_height: 2.0)
  view = View.of(46, 92.0, 0.0, 38.0) else panic("it has 19 rows")
  expect heights(scene, view, planet.direction(7.0, 7.0)).last() == 18
}
