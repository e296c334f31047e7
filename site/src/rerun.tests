import random
import vectors { vec2 }
import ./helpers { layers, run }
import ./present { Stroke }

fn rerun_from(world: World, number: Int) -> Rerun {
  Rerun(bookmark(world.beds[number / 250], number))
}

// The twin is given the same strokes, so it shows what the world was like at each tick.
fn live_a_tick(edit world: World) {
  var rng = random.new(world.ticks())
  is_at_edge = (world.ticks() + 2) % 1500 <= 4
  while rng.chance(if is_at_edge { 0.7 } else { 0.02 }) {
    from = vec2(rng.float() * 44.0, rng.float() * 24.0).to_f32()
    tool: present.Tool = if rng.chance(0.5) { :heat } else { :rain }
    world.touch(Stroke { tool, from, to: from + 0.7, drops: 3 })
  }

  world.tick(has_showers: true)
}

test "under meddling, a rerun is the lake as it was at every tick, until it catches up" {
  set_time_limit(5m)
  first = each(0, 249, 250, 437)
  var world = World(1), twin = World(1)
  for _ in 0..layers(510) + 4 { live_a_tick(edit world) }
  for _ in 0..layers(first) { live_a_tick(edit twin) }

  var rerun = rerun_from(world, first)
  expect rerun.present.snapshot() == twin.present.snapshot()
  while not rerun.has_caught_up(world) {
    laid = rerun.tick(world)
    live_a_tick(edit twin)
    expect rerun.present.snapshot() == twin.present.snapshot()
    if laid is some(layer) { expect layer == world.rock.layer(rerun.present.deepest()) }
  }

  expect rerun.present.snapshot() == world.present.snapshot()
}

test "a shower leaves no mark, and falls again on the same spot" {
  set_time_limit(10m)
  var world = World(13)
  while world.present.drops.is_empty() { world.tick(has_showers: true) }
  (fell_at, drops) = (world.rock.deepest(), copy world.present.drops)
  run(edit world, layers(20))
  expect world.marks.all.is_empty()

  var rerun = rerun_from(world, fell_at - 2)
  for _ in 0..12 {
    expect rerun.present.drops.is_empty()
    _ = rerun.tick(world)
  }

  expect rerun.present.drops == drops

  // One that starts just after the shower has its steam.
  expect rerun_from(world, fell_at + 2).present.drops == drops
}

// Lake 13 is short of mistakes at layers 1,800, 1,950 and 2,100. Only the second has the showers
// on.
test "a rerun has the showers that fell and no others, however often they were switched" {
  set_time_limit(10m)
  var world = World(13), rng = random.new(13), steaming = List<Int>()
  while world.ticks() < layers(2110) {
    next = world.ticks() + 1
    world.tick(has_showers: if next % 900 == 0 { next == layers(1950) } else { rng.chance(0.5) })
    steaming.push(world.present.drops.size)
  }

  expect [1800, 1950, 2100].map(number => steaming[layers(number) - 1]) == [0, 6, 0]
  var rerun = rerun_from(world, 1790)
  while not rerun.has_caught_up(world) {
    laid = rerun.tick(world)
    expect rerun.present.drops.size == steaming[rerun.present.front.ticks - 1]
    if laid is some(layer) { expect layer == world.rock.layer(rerun.present.deepest()) }
  }

  expect rerun.present.snapshot() == world.present.snapshot()
}
