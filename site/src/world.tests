test "each layer of the rock is the floor as it was when the front passed that depth" {
  var world = World(1), seen = List<Layer>()
  for _ in 0..300 {
    if world.depth() == F64(seen.size) { seen.push(Layer.of(world.front)) }
    world.tick()
  }

  expect seen.size == 50 and world.rock.deepest() == 50
  for number, layer in seen { expect world.rock.layer(number) == layer }
}

test "rain falls round the stroke, and its steam clears" {
  var world = World(1)
  world.sprinkle(vec2(10.0, 12.0), vec2(20.0, 12.0), 2)
  expect world.drops.size == 42
  expect world.drops.all(drop => 8.7 < drop.at.x < 21.3 and 10.7 < drop.at.y < 13.3)
  for _ in 0..91 { world.tick() }
  expect world.drops.is_empty()
}

test "a shower passes by itself, but only over a lake that's short of mistakes" {
  set_time_limit(1m)
  is_short = each(true, false)
  var world = World(1)
  if is_short { world.fewest_misfits = 1000 }
  for _ in 0..900 { world.tick() }
  expect world.drops.is_empty() != is_short
}
