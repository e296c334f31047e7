import ./growth
import ./helpers { square_share, tiles_the_lake }

fn skin_of(seed: Int) -> Floor {
  var rng = random.new(seed)
  first_cracks(edit rng)
}

test "the first cracks depend on the seed, and on nothing else" {
  expect skin_of(7) == skin_of(7)
  expect skin_of(7).places != skin_of(8).places
}

test "any seed gives a whole, untidy floor with square junctions" (seed: u32) {
  set_time_limit(2m)
  floor = skin_of(seed)
  census = floor.network.census
  expect tiles_the_lake(floor)
  expect 950 < census.cells() < 1250
  expect census.hexagons() * 100 < census.cells() * 40
  expect square_share(floor) > 0.9
  expect floor.timings.all(timing => timing.opened_at < 15.0)
}

test "with any seed, each first crack grows from an open one, and none snaps open" (seed: u32) {
  set_time_limit(2m)
  floor = skin_of(seed)
  for crack in floor.network.cracks() {
    ticks = (floor.opened_at(crack, 1.0) - floor.opened_at(crack, 0.0)).abs() * 30.0
    expect floor.span(crack).length() < 1.5 * ticks
  }

  for step in 0..=60 { expect growth.loose_ends(floor, F64(step) / 4.0) == [] }
}
