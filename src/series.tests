fn exposed(metered: [film.Tenths], exposing: Exposing) -> List<Int> {
  sun = planet.direction(0.0, 0.0)
  shots = metered.map(tenths => Shot { sun_angle: 0.0, sun, exposure: Exposure { tenths } })
  expose(shots, exposing).map(shot => Int(shot.exposure.tenths))
}

expect exposed([70, 41, 120, 41], :as_one) == [41, 41, 41, 41]
expect exposed([70, 41, 120], :one_by_one) == [70, 41, 120]
expect exposed([70, 41], :fixed(Exposure { tenths: 55 })) == [55, 55]
expect exposed([], :as_one) == []

test "an exposure that was printed can be asked for again" (exposing: Exposing) {
  expect Exposing.read("{exposing}") == exposing
}

test "other exposures are refused" {
  expect Exposing.read(each("", "auto", "nan", "inf", "100.1", "-101")) is none
}
