import random { Rng }
import vectors { vec2 }
import ./floor { Floor }
import ./helpers { aged, layers, run, seconds, square_share, tiles_the_lake }
import ./lake { Span }
import ./recalled { Run }
import ./wandering

// Heats or rains somewhere on the lake, about once a second.
fn World.meddle(edit self, edit rng: Rng) {
  from = vec2(rng.float() * 44.0, rng.float() * 24.0).to_f32()
  to = from + vec2(rng.normal(), rng.normal()).to_f32()
  if rng.chance(0.015) { @touch(Stroke { tool: :heat, from, to }) }
  if rng.chance(0.015) { @touch(Stroke { tool: :rain, from, to, drops: 9 }) }
}

test "under meddling, each layer stays the floor as it was at that depth, at hand or made again" {
  set_time_limit(5m)
  var world = World(1), rng = random.new(1)
  var seen: List<Layer> = [Layer.of(world.present.front)]
  for (deepest, highest) in [(50, 0), (899, 0), (900, 1), (925, 26)] {
    while seen.size <= deepest {
      for _ in 0..6 {
        world.meddle(edit rng)
        world.tick()
      }

      seen.push(Layer.of(world.present.front))
    }

    expect (world.rock.deepest(), world.rock.highest) == (deepest, highest)
    expect world.present.depth() == F64(deepest)
    for number in highest..=deepest { expect world.rock.layer(number) == seen[number] }
  }

  for (highest, deepest) in [(0, 249), (250, 250), (499, 499), (610, 749), (750, 925)] {
    expect replayed(world, highest, deepest) == seen[highest..=deepest]
  }
}

fn replayed(world: World, highest: Int, deepest: Int) -> List<Layer> {
  Run { highest, deepest }.replay(world.beds[highest / 250])
}

test "a shower's layers are made again as they were laid, 1,000 layers later" {
  set_time_limit(10m)
  var world = World(13)
  while world.present.drops.is_empty() { world.tick() }
  fell_at = world.rock.deepest()
  run(edit world, layers(30))
  laid = List.filled_by(31, k => copy world.rock.layer(fell_at + k))
  expect laid[30].tally.gold > laid[0].tally.gold + 5

  run(edit world, layers(1000))
  expect world.marks.all.is_empty()
  expect world.rock.highest > fell_at + 30
  for k in [0, 1, 30] {
    expect replayed(world, fell_at + k, fell_at + k) == [laid[k]]
  }
}

test "a stroke marks the next layer to be laid, at whichever tick it lands" {
  var world = aged(World(1), each(12..18))
  world.touch(Stroke { tool: :heat, from: vec2(10, 12), to: vec2(20, 15) })
  expect world.marks.all.is_empty()
  run(edit world, layers(2))
  expect world.marks.all.map(mark => (mark.first, mark.last, mark.touch.line)) == [(3, 3, 12)]
}

test "lake 7's chart is at 0 for layer 0, at 52% for layer 91 and at 61% for layer 101" {
  world = aged(World(7), layers(101))
  expect [0, 91, 101].map(number => world.chart.percents[number]) == [0, 52, 61]
}

test "rain falls round the stroke, and its steam clears" {
  var world = World(1)
  world.touch(Stroke { tool: :rain, from: vec2(10, 12), to: vec2(20, 12), drops: 2 })
  expect world.present.drops.size == 42
  expect world.present.drops.all(drop => 8.7 < drop.at.x < 21.3 and 10.7 < drop.at.y < 13.3)
  run(edit world, seconds(3) + 1)
  expect world.present.drops.is_empty()
}

fn percent_hexagons(floor: Floor) -> Int {
  100 * floor.network.census.hexagons() / floor.network.census.cells()
}

fn slivers(floor: Floor) -> Int { floor.network.cells().count(cell => floor.area(cell) < 0.4) }

fn misfits(floor: Floor) -> List<Int> {
  floor.network.cells().filter(cell => floor.network.sides(cell) != 6)
}

test "left alone, Ts become Ys, slivers go, hexagons spread, and the rest wander in pairs" {
  set_time_limit(5m)
  var world = World(each(1, 2))
  expect slivers(world.present.front.floor) > 20

  run(edit world, seconds(40))
  expect square_share(world.present.front.floor) < 0.01
  expect slivers(world.present.front.floor) <= 2
  expect percent_hexagons(world.present.front.floor) > 75

  run(edit world, seconds(110))
  earlier = misfits(world.present.front.floor)
  run(edit world, seconds(30))
  floor = world.present.front.floor
  later = misfits(floor)
  expect 87 < percent_hexagons(floor) < 100
  expect later.count(cell => wandering.is_stray(floor.network, cell)) * 5 < later.size
  expect later.count(cell => earlier.has(cell)) * 2 < later.size
  expect tiles_the_lake(floor)
}

fn misfits_near(floor: Floor, at: Span) -> Int {
  misfits(floor).count(cell => lake.Place.at(at).to(floor.hearts[cell]).length() < 3.0)
}

// This lake lingers at exactly 30 mistakes, which isn't short, before it drops below that.
test "a shower passes only once a lake is short of mistakes, and leaves new ones where it falls" {
  set_time_limit(10m)
  var world = World(3), showers = 0
  while showers < 2 and world.present.front.now() < 900.0 {
    while world.ticks() % 900 != 899 {
      world.tick()
      expect world.present.drops.is_empty()
    }

    before = copy world.present.front.floor
    world.tick()
    expect world.present.drops.size == if misfits(before).size < 30 { 6 } else { 0 }
    drop = world.present.drops.first() else continue

    run(edit world, seconds(3))
    expect misfits_near(world.present.front.floor, drop.at) >= misfits_near(before, drop.at) + 10
    expect 30 < misfits(world.present.front.floor).size < 80
    showers += 1
  }

  expect showers == 2
  expect percent_hexagons(world.present.front.floor) > 90
    and tiles_the_lake(world.present.front.floor)
}

// Goes on to this layer, and gives the layers in which a shower fell.
fn World.showers_until(edit self, number: Int, has_showers: Bool = true) -> List<Int> {
  var showers = List<Int>()
  while @rock.deepest() < number {
    steaming = @present.drops.size
    @tick(has_showers)
    if @present.drops.size > steaming { showers.push(@rock.deepest()) }
  }

  showers
}

// Fewer sides, six sides and more sides.
fn World.reading(self) -> (Int, Int, Int) {
  tally = @rock.layer(@rock.deepest()).tally
  (tally.gold, tally.hexagons, tally.crimson)
}

// These figures were taken before the showers could be turned off, and mustn't change.
test "left alone, lake 13 has the showers and the cells that it always had" {
  set_time_limit(10m)
  var world = World(13)
  expect world.showers_until(1799) == [] and world.reading() == (14, 1023, 14)
  expect world.showers_until(1800) == [1800] and world.reading() == (14, 1017, 18)
  expect world.showers_until(3000) == [2100, 2250, 2400, 2700, 2850, 3000]
  expect world.reading() == (13, 998, 15)
  expect world.present.front.floor.hearts.sum(heart => heart.x * 3 + heart.y) == 92_028_825
}

test "with the showers off none falls, and lake 13 goes on getting tidier" {
  set_time_limit(10m)
  var world = World(13)
  for (number, reading) in [(1800, (14, 1023, 14)), (2200, (12, 1027, 12)), (3000, (7, 1037, 7))] {
    expect world.showers_until(number, has_showers: false) == [] and world.reading() == reading
  }

  expect world.showers_until(9000, has_showers: false) == [] and world.reading() == (2, 1047, 2)
}

test "a shower falls only if the showers are on at its very tick, and its drops outlast them" {
  set_time_limit(10m)
  var world = aged(World(13), layers(1800) - 1)

  var missed = copy world
  missed.tick(has_showers: false)
  expect missed.present.drops.is_empty() and missed.reading() == (14, 1023, 14)
  expect missed.showers_until(1949) == []

  run(edit world, 1 + layers(2))
  var left_on = copy world
  while world.rock.deepest() < 1900 {
    world.tick(has_showers: false)
    left_on.tick()
    expect world.present.drops == left_on.present.drops
  }

  expect world.present.snapshot() == left_on.present.snapshot()
  expect world.reading() == (15, 1018, 15)
  expect world.showers_until(2099, has_showers: false) == [] and world.reading() == (11, 1026, 11)
  expect world.showers_until(2101, has_showers: false) == []
}

test "missed showers aren't made up, and the rock is made again with just those that fell" {
  set_time_limit(10m)
  var world = World(13)
  expect world.showers_until(2000, has_showers: false) == []
  expect world.showers_until(2099) == [] and world.reading() == (13, 1025, 13)
  expect world.showers_until(2110) == [2100]
  expect world.showers_until(2420, has_showers: false) == [] and world.marks.all.is_empty()
  for number in [1800, 1999, 2100, 2249, 2250, 2420] {
    expect replayed(world, number, number) == [copy world.rock.layer(number)]
  }
}

test "the viewer's own rain is the same with the showers off" {
  var world = World(1), twin = World(1)
  rain = Stroke { tool: :rain, from: vec2(10, 12), to: vec2(20, 12), drops: 2 }
  world.tick(has_showers: false)
  twin.tick()
  world.touch(rain)
  twin.touch(rain)
  run(edit world, layers(10) - 1, has_showers: false)
  run(edit twin, layers(10) - 1)
  expect world.present.drops.size == 42 and world.present.snapshot() == twin.present.snapshot()
}

test "the lake stops at layer 18,000 and takes no more marks, and the whole hour can be made again" {
  set_time_limit(30m)
  var world = World(7), rng = random.new(7), seen = Map<Int, Layer>()
  for number in 0..18_000 {
    if number % 997 == 0 { seen[number] = Layer.of(world.present.front) }
    if number % 100 == 0 {
      for _ in 0..30 { world.meddle(edit rng) }
    }

    expect not world.has_cooled()
    run(edit world, layers(1))
  }

  (last, marks) = (Layer.of(world.present.front), copy world.marks.all)
  world.touch(Stroke { tool: :heat, from: vec2(5, 5), to: vec2(40, 20) })
  world.touch(Stroke { tool: :rain, from: vec2(5, 20), to: vec2(40, 5) })
  run(edit world, seconds(60))
  expect world.has_cooled() and world.present.depth() == 18_000.0 and world.marks.all == marks
  expect Layer.of(world.present.front) == last and world.rock.layer(18_000) == last
  for number, layer in seen { expect replayed(world, number, number) == [layer] }
}
