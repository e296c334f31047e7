import ./helpers { brick_floor, tiles_the_lake }
import ./network { twin }

test "cracks keep the floor whole, and never touch one that hasn't opened yet" (seed: u8) {
  var floor = brick_floor(), rng = random.new(seed)
  manner = Manner { wander: 0.5, tries: 2, speed: 3.0, pause: 1.0 }
  for _ in 0..60 {
    arm = crack(edit floor, rng.below(floor.network.cell_limit()), manner, 0.0, edit rng)
      else continue
    expect floor.opened_at(arm, 0.0) < floor.opened_at(arm, 1.0)
    for end in [arm, twin(arm)] {
      expect floor.opened_at(floor.network.turn(end), 0.0) <= floor.opened_at(end, 0.0)
    }
  }

  expect floor.network.census.cells() > 65
  expect tiles_the_lake(floor)
}
