fn Weather.near(self, x: F64, y: F64) -> F64 { @at(Place.at(vec2(x, y))) }

test "one quick stroke heats its whole length and nothing else, and then cools" {
  var weather = Weather()
  weather.heat(vec2(5.0, 8.0), vec2(25.0, 8.0))
  expect [5.0, 12.0, 25.0].all(x => weather.near(x, 8.0) > 0.9)
  expect weather.near(12.0, 10.0) == 0.0 and weather.near(27.0, 8.0) == 0.0

  weather.fade(4.0)
  expect melting_point < weather.near(12.0, 8.0) < 0.6
  weather.fade(5.0)
  expect weather == Weather()
}

test "rain quenches heat, and soaks cold rock until it dries" {
  var weather = Weather()
  weather.heat(vec2(5.0, 8.0), vec2(5.0, 8.0))
  weather.drip(vec2(5.0, 8.0))
  weather.drip(vec2(15.0, 8.0))
  expect weather.near(5.0, 8.0).abs() < 0.2 and weather.near(15.0, 8.0) < -0.8
  weather.fade(5.0)
  expect weather.near(15.0, 8.0) == 0.0
}

test "a stroke may go anywhere, even off the lake" (from: (i8, i8), to: (i8, i8)) {
  var weather = Weather()
  weather.heat(vec2(F64(from.0), F64(from.1)), vec2(F64(to.0), F64(to.1)))
  weather.drip(vec2(F64(to.0), F64(from.1)))
  expect weather.spots.all(spot => -1.0 <= spot <= 1.0)
}
