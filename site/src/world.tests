// Heats or rains somewhere on the lake, about once a second.
fn World.meddle(edit self, edit rng: Rng) {
  from = vec2(rng.float() * 44.0, rng.float() * 24.0)
  to = from + vec2(rng.normal(), rng.normal())
  if rng.chance(0.015) { @heat(from, to) }
  if rng.chance(0.015) { @sprinkle(from, to, 9) }
}

test "under meddling, each layer stays the floor as it was at that depth, until it wears away" {
  set_time_limit(5m)
  var world = World(1), rng = random.new(1)
  var seen: List<Layer> = [Layer.of(world.front)]
  for (deepest, worn_away) in [(50, 0), (899, 0), (900, 1), (925, 26)] {
    while seen.size <= deepest {
      for _ in 0..6 {
        world.meddle(edit rng)
        world.tick()
      }

      seen.push(Layer.of(world.front))
    }

    expect (world.rock.deepest(), world.rock.worn_away) == (deepest, worn_away)
    expect world.depth() == F64(deepest)
    for number in worn_away..=deepest { expect world.rock.layer(number) == seen[number] }
  }
}

test "rain falls round the stroke, and its steam clears" {
  var world = World(1)
  world.sprinkle(vec2(10.0, 12.0), vec2(20.0, 12.0), 2)
  expect world.drops.size == 42
  expect world.drops.all(drop => 8.7 < drop.at.x < 21.3 and 10.7 < drop.at.y < 13.3)
  for _ in 0..91 { world.tick() }
  expect world.drops.is_empty()
}

test "a shower passes by itself, but only over a lake that's short of mistakes" {
  set_time_limit(1m)
  is_short = each(true, false)
  var world = World(1)
  if is_short { world.fewest_misfits = 1000 }
  for _ in 0..900 { world.tick() }
  expect world.drops.is_empty() != is_short
}
