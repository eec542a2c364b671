import random
import ./samples { Sample }

test "a chart that's given its rows has the picture's color in each, and no others" {
  set_time_limit(120s)
  var rng = random.new(u64(each(0..3)))
  sample = Sample.drawn(edit rng)
  (scene, picture, shot) = (sample.scene, sample.picture, sample.chart.shot)
  for column in 0..picture.view.width {
    rows = sky_rows(scene, picture.view, shot.sun, column).filter(row => (row + column) % 3 == 0)
    expect Chart.of(scene, shot, picture, column, :given(rows)).swatches
      == rows.map(row => Swatch { row, color: picture.color_at(column, row) })
  }
}
