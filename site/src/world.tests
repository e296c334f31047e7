// The rock that a world lays, from its surface to its bottom.
import random { Rng }
import vectors { vec2 }
import ./helpers { layers, replayed, run, seconds }

// Heats or rains somewhere on the lake, about once a second.
fn World.meddle(edit self, edit rng: Rng) {
  from = vec2(rng.float() * 44.0, rng.float() * 24.0).to_f32()
  to = from + vec2(rng.normal(), rng.normal()).to_f32()
  if rng.chance(0.015) { @touch(Stroke { tool: :heat, from, to }) }
  if rng.chance(0.015) { @touch(Stroke { tool: :rain, from, to, drops: 9 }) }
}

test "under meddling, each layer stays the floor as it was at that depth, at hand or made again" {
  set_time_limit(5m)
  var world = World(1), rng = random.new(1)
  var seen: List<Layer> = [Layer.of(world.present.front)]
  for (deepest, highest) in [(50, 0), (899, 0), (900, 1), (925, 26)] {
    while seen.size <= deepest {
      for _ in 0..6 {
        world.meddle(edit rng)
        world.tick(has_showers: true)
      }

      seen.push(Layer.of(world.present.front))
    }

    expect (world.rock.deepest(), world.rock.highest) == (deepest, highest)
    expect world.present.depth() == F64(deepest)
    for number in highest..=deepest { expect world.rock.layer(number) == seen[number] }
  }

  for (highest, deepest) in [(0, 249), (250, 250), (499, 499), (610, 749), (750, 925)] {
    expect replayed(world, highest, deepest) == seen[highest..=deepest]
  }
}

test "the lake stops at layer 18,000 and takes no more marks, and the whole hour can be made again" {
  set_time_limit(30m)
  var world = World(7), rng = random.new(7), seen = Map<Int, Layer>()
  for number in 0..18_000 {
    if number % 997 == 0 { seen[number] = Layer.of(world.present.front) }
    if number % 100 == 0 {
      for _ in 0..30 { world.meddle(edit rng) }
    }

    expect not world.has_cooled()
    run(edit world, layers(1))
  }

  (last, marks) = (Layer.of(world.present.front), copy world.marks.all)
  world.touch(Stroke { tool: :heat, from: vec2(5, 5), to: vec2(40, 20) })
  world.touch(Stroke { tool: :rain, from: vec2(5, 20), to: vec2(40, 5) })
  run(edit world, seconds(60))
  expect world.has_cooled() and world.present.depth() == 18_000.0 and world.marks.all == marks
  expect Layer.of(world.present.front) == last and world.rock.layer(18_000) == last
  for number, layer in seen { expect replayed(world, number, number) == [layer] }
}
