// The viewer's rain, and the showers that a lake gets by itself.
import vectors { vec2 }
import ./floor { Floor }
import ./helpers {
  aged, layers, mistakes_of, percent_hexagons, reading_of, replayed, run, seconds, tiles_the_lake,
}
import ./lake { Span }
import ./present { Stroke }
import ./world { World }

// ## The viewer's rain

test "rain falls round the stroke, and its steam clears" {
  var world = World(1)
  world.touch(Stroke { tool: :rain, from: vec2(10, 12), to: vec2(20, 12), drops: 2 })
  expect world.present.drops.size == 42
  expect world.present.drops.all(drop => 8.7 < drop.at.x < 21.3 and 10.7 < drop.at.y < 13.3)
  run(edit world, seconds(3) + 1)
  expect world.present.drops.is_empty()
}

test "the viewer's own rain is the same with the showers off" {
  var world = World(1), twin = World(1)
  rain = Stroke { tool: :rain, from: vec2(10, 12), to: vec2(20, 12), drops: 2 }
  world.tick(has_showers: false)
  twin.tick(has_showers: true)
  world.touch(rain)
  twin.touch(rain)
  run(edit world, layers(10) - 1, has_showers: false)
  run(edit twin, layers(10) - 1)
  expect world.present.drops.size == 42 and world.present.snapshot() == twin.present.snapshot()
}

// ## Showers

fn mistakes_near(floor: Floor, at: Span) -> Int {
  mistakes_of(floor).count(cell => lake.Place.at(at).to(floor.hearts[cell]).length() < 3.0)
}

// This lake lingers at exactly 30 mistakes, which isn't short, before it drops below that.
test "a shower passes only once a lake is short of mistakes, and leaves new ones where it falls" {
  set_time_limit(10m)
  var world = World(3), showers = 0
  while showers < 2 and world.present.front.now() < 900.0 {
    while world.ticks() % 900 != 899 {
      world.tick(has_showers: true)
      expect world.present.drops.is_empty()
    }

    before = copy world.present.front.floor
    world.tick(has_showers: true)
    expect world.present.drops.size == if mistakes_of(before).size < 30 { 6 } else { 0 }
    drop = world.present.drops.first() else continue

    run(edit world, seconds(3))
    expect mistakes_near(world.present.front.floor, drop.at) >= mistakes_near(before, drop.at) + 10
    expect 30 < mistakes_of(world.present.front.floor).size < 80
    showers += 1
  }

  expect showers == 2
  expect percent_hexagons(world.present.front.floor) > 90
    and tiles_the_lake(world.present.front.floor)
}

// Goes on to this layer, and gives the layers in which a shower fell.
fn World.showers_until(edit self, number: Int, has_showers: Bool = true) -> List<Int> {
  var showers = List<Int>()
  while @rock.deepest() < number {
    steaming = @present.drops.size
    @tick(has_showers)
    if @present.drops.size > steaming { showers.push(@rock.deepest()) }
  }

  showers
}

// These figures were taken before the showers could be turned off, and mustn't change.
test "left alone, lake 13 has the showers and the cells that it always had" {
  set_time_limit(10m)
  var world = World(13)
  expect world.showers_until(1799) == [] and reading_of(world) == (14, 1023, 14)
  expect world.showers_until(1800) == [1800] and reading_of(world) == (14, 1017, 18)
  expect world.showers_until(3000) == [2100, 2250, 2400, 2700, 2850, 3000]
  expect reading_of(world) == (13, 998, 15)
  expect world.present.front.floor.hearts.sum(heart => heart.x * 3 + heart.y) == 92_028_825
}

test "with the showers off none falls, and lake 13 goes on getting tidier" {
  set_time_limit(10m)
  var world = World(13)
  for (number, reading) in [(1800, (14, 1023, 14)), (2200, (12, 1027, 12)), (3000, (7, 1037, 7))] {
    expect world.showers_until(number, has_showers: false) == [] and reading_of(world) == reading
  }

  expect world.showers_until(9000, has_showers: false) == [] and reading_of(world) == (2, 1047, 2)
}

test "a shower falls only if the showers are on at its very tick, and its drops outlast them" {
  set_time_limit(10m)
  var world = aged(World(13), layers(1800) - 1)

  var missed = copy world
  missed.tick(has_showers: false)
  expect missed.present.drops.is_empty() and reading_of(missed) == (14, 1023, 14)
  expect missed.showers_until(1949) == []

  run(edit world, 1 + layers(2))
  var left_on = copy world
  while world.rock.deepest() < 1900 {
    world.tick(has_showers: false)
    left_on.tick(has_showers: true)
    expect world.present.drops == left_on.present.drops
  }

  expect world.present.snapshot() == left_on.present.snapshot()
  expect reading_of(world) == (15, 1018, 15)
  expect world.showers_until(2099, has_showers: false) == [] and reading_of(world) == (11, 1026, 11)
  expect world.showers_until(2101, has_showers: false) == []
}

test "missed showers aren't made up, and the rock is made again with just those that fell" {
  set_time_limit(10m)
  var world = World(13)
  expect world.showers_until(2000, has_showers: false) == []
  expect world.showers_until(2099) == [] and reading_of(world) == (13, 1025, 13)
  expect world.showers_until(2110) == [2100]
  expect world.showers_until(2420, has_showers: false) == [] and world.marks.all.is_empty()
  for number in [1800, 1999, 2100, 2249, 2250, 2420] {
    expect replayed(world, number, number) == [copy world.rock.layer(number)]
  }
}

test "a shower's layers are made again as they were laid, 1,000 layers later" {
  set_time_limit(10m)
  var world = World(13)
  while world.present.drops.is_empty() { world.tick(has_showers: true) }
  fell_at = world.rock.deepest()
  run(edit world, layers(30))
  laid = List.filled_by(31, k => copy world.rock.layer(fell_at + k))
  expect laid[30].tally.gold > laid[0].tally.gold + 5

  run(edit world, layers(1000))
  expect world.marks.all.is_empty()
  expect world.rock.highest > fell_at + 30
  for k in [0, 1, 30] {
    expect replayed(world, fell_at + k, fell_at + k) == [laid[k]]
  }
}
