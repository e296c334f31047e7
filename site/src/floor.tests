import random
import ./helpers { brick_floor, tiles_the_lake }

test "a floor whose cracks cross is refused" {
  floor = brick_floor()
  var places = floor.places
  places.swap(0, 1)
  expect tiles_the_lake(floor)
  expect Floor.of(floor.network, places, floor.timings) is none
}

test "a junction follows a small push, and takes one stride for a large one" {
  var floor = brick_floor()
  floor.drift([vec2(3.0 / 1024.0, 5.0)])
  expect floor.places[0] == Place { x: 3, y: 16 }
}

test "no pushing can fold a cell over" (seed: u8) {
  var floor = brick_floor(), rng = random.new(seed)
  pushes = floor.places.map(_ => vec2(rng.normal(), rng.normal()))
  for _ in 0..400 { floor.drift(pushes) }
  expect tiles_the_lake(floor)
}

test "a crack can be swapped only once it's very short" {
  var floor = brick_floor()
  arm = floor.network.previous(2)
  var pushes = floor.places.map(_ => vec2(0.0, 0.0))
  pushes[floor.network.start(arm)] = floor.span(arm)
  while floor.span(arm).length() >= 0.06 {
    expect not floor.swap(arm, 1.0)
    before = floor.start(arm)
    floor.drift(pushes)
    expect floor.start(arm) != before
  }

  behind = floor.network.cell_behind(arm)
  expect floor.swap(arm, 1.0)
  expect floor.network.cell_across(arm) == behind
  expect tiles_the_lake(floor)
}

test "a split starts and ends on old cracks, moves no junction, and is undone by healing" {
  var floor = brick_floor()
  ring = floor.network.ring_from(2)
  far_side = ring.first_where(side => floor.span(side).y < 0.0) else panic("no far side")
  from = Landing { side: 2, share: 0.25, time: 3.0 }
  arm = floor.split(from, Landing { side: far_side, share: 0.5, time: 4.0 }) else panic("refused")

  expect floor.start(arm) == Place { x: floor.places[2].x, y: 2048 }
  expect floor.end(arm) == Place { x: 0, y: 4096 }
  expect floor.places[..30] == brick_floor().places
  expect floor.opened_at(arm, 0.25) == 3.25
  expect floor.network.cracks().count(crack => floor.age(crack, 10.0) < 10.0) == 1
  expect tiles_the_lake(floor)

  expect floor.heal(each(arm, twin(arm)), 10.0)
  expect floor.network.cracks().all(crack => floor.age(crack, 10.0) == 10.0)
  expect floor.network.census.cells() == 15
  expect tiles_the_lake(floor)
}

test "a crack won't heal while that would make others jump" {
  var floor = brick_floor()
  expect not floor.heal(floor.network.previous(2), 10.0)
}

test "a crack won't heal until the cracks at its ends have finished growing" {
  var floor = brick_floor()
  far_side = floor.network.ring_from(2).first_where(side => floor.span(side).y < 0.0)
  from = Landing { side: 2, share: 0.5, time: 0.0 }
  arm = floor.split(from, Landing { ..from, side: far_side else panic("no far side") })
    else panic("refused")

  left = floor.network.turn(each(arm, twin(arm)))
  floor.timings[twin(each(left, floor.network.turn(left)))].opened_at = 5.0
  expect not floor.heal(arm, 4.9)
  expect floor.heal(arm, 5.0)
}
