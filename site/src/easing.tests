import random
import ./helpers { square_share, tiles_the_lake }
import ./skin

fn ease_between(edit floor: Floor, from_second: Int, to_second: Int) {
  for tick in from_second * 30..to_second * 30 {
    areas = center_cells(edit floor)
    ease(edit floor, areas, [], F64(tick) / 30.0)
  }
}

fn percent_hexagons(floor: Floor) -> Int {
  100 * floor.network.census.hexagons() / floor.network.census.cells()
}

fn slivers(floor: Floor) -> Int { floor.network.cells().count(cell => floor.area(cell) < 0.4) }

fn misfits(floor: Floor) -> List<Int> {
  floor.network.cells().filter(cell => floor.network.sides(cell) != 6)
}

test "left alone, Ts become Ys, slivers go, hexagons spread, and the rest wander in pairs" {
  set_time_limit(3m)
  var rng = random.new(each(1, 2))
  var floor = skin.first_cracks(edit rng)
  expect slivers(floor) > 20

  ease_between(edit floor, 0, 40)
  expect square_share(floor) < 0.01
  expect slivers(floor) <= 2
  expect percent_hexagons(floor) > 75

  ease_between(edit floor, 40, 150)
  earlier = misfits(floor)
  ease_between(edit floor, 150, 180)
  later = misfits(floor)
  expect 87 < percent_hexagons(floor) < 100
  expect later.count(cell => wandering.is_stray(floor.network, cell)) * 5 < later.size
  expect later.count(cell => earlier.has(cell)) * 2 < later.size
  expect tiles_the_lake(floor)
}
