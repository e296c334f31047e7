// How a lake tidies itself, and what it does once it's down to its last few mistakes.
import math
import random
import vectors { Vec2, vec2 }
import ./floor { Floor, Timing }
import ./front
import ./helpers {
  aged, layers, mistakes_of, percent_hexagons, reading_of, run, seconds, square_share, tidy_wall,
  tiles_the_lake,
}
import ./lake { Place }
import ./present { Present, Snapshot, Stroke }
import ./wandering
import ./world { World }

// ## The first minutes

fn slivers(floor: Floor) -> Int { floor.network.cells().count(cell => floor.area(cell) < 0.4) }

test "left alone, Ts become Ys, slivers go, hexagons spread, and the rest wander in pairs" {
  set_time_limit(5m)
  var world = World(each(1, 2))
  expect slivers(world.present.front.floor) > 20

  run(edit world, seconds(40))
  expect square_share(world.present.front.floor) < 0.01
  expect slivers(world.present.front.floor) <= 2
  expect percent_hexagons(world.present.front.floor) > 75

  run(edit world, seconds(110))
  earlier = mistakes_of(world.present.front.floor)
  run(edit world, seconds(30))
  floor = world.present.front.floor
  later = mistakes_of(floor)
  expect 87 < percent_hexagons(floor) < 100
  expect later.count(cell => wandering.is_stray(floor.network, cell)) * 5 < later.size
  expect later.count(cell => earlier.has(cell)) * 2 < later.size
  expect tiles_the_lake(floor)
}

// ## Heat on a tidy lake

fn Present.cells(self) -> Int { @front.floor.network.census.cells() }
fn Present.mistakes(self) -> Int { @front.floor.network.census.mistakes() }

// A lake that's as tidy as one ever gets, without the wait. It has had two seconds to ease.
fn tidy_lake(odd_rows: Int, extra: Int) -> Present {
  wall = tidy_wall(26, 41, odd_rows, extra)
  places = wall.junctions.map(junction => Place {
    x: junction.x,
    y: junction.line * lake.grains_down / 26,
  })

  timings = List.filled(wall.network.arm_limit(), Timing { opened_at: -60.0 })
  floor = Floor.of(wall.network, places, timings) else panic("not a floor")
  start = Present(1).snapshot()
  glows = floor.hearts.map(_ => 0.0)
  built = Snapshot { ..start, front: front.Packed { ..start.front, floor: floor.pack(), glows } }
  aged(built.restore(), seconds(2), has_showers: false)
}

// Where a hand is that takes 30 ticks to go through these corners.
fn hand_at(corners: [Vec2<F32>], tick: Int) -> Vec2<F32> {
  legs = corners.size - 1
  leg = min(tick * legs / 30, legs - 1)
  corners[leg].mix(corners[leg + 1], F32(tick * legs) / 30 - F32(leg))
}

// Drags heat through these corners in a second, on a copy of the lake. It's true if within 20
// seconds the lake has at some moment lost this many cells, and at some moment has this many
// mistakes.
fn melts(tidy: Present, corners: [Vec2<F32>], cells: Int, mistakes: Int) -> Bool {
  var present = copy tidy, fewest_cells = tidy.cells(), most_mistakes = 0
  for tick in 0..seconds(20) {
    if tick < 30 {
      present.touch(Stroke {
        tool: :heat,
        from: hand_at(corners, tick),
        to: hand_at(corners, tick + 1),
      })
    }

    present.tick(has_showers: false)
    fewest_cells = min(fewest_cells, present.cells())
    most_mistakes = max(most_mistakes, present.mistakes())
    if fewest_cells <= tidy.cells() - cells and most_mistakes >= mistakes { return true }
  }

  false
}

test "at layer 9,000 with the showers off, every stripe and every L melts" {
  set_time_limit(10m)
  tidy = aged(Present(each(1, 5, 13)), layers(9000), has_showers: false)

  stripes = List.filled_by(19, k => [vec2(7, F32(3 + k)), vec2(37, F32(3 + k))])
  expect stripes.count(stripe => melts(tidy, stripe, 25, 30)) == 19

  letters = List.filled_by(20, k => {
    (x, y) = (F32(6 + k % 5 * 7), F32(3 + k / 5 * 4))
    [vec2(x, y), vec2(x, y + 6), vec2(x + 4, y + 6)]
  })

  expect letters.count(letter => melts(tidy, letter, 8, 0)) == 20
}

test "a stripe melts at any slant, wherever the last mistakes are" {
  set_time_limit(5m)
  (odd_rows, extra) = (each(1, 2, 5, 13), each(-1, 1))
  tidy = tidy_lake(odd_rows, extra)
  expect tidy.mistakes() <= 4

  var rng = random.new(2 * odd_rows + extra)
  for _ in 0..8 {
    (middle, angle) =
      (vec2(9.0 + rng.float() * 26.0, 9.0 + rng.float() * 6.0), rng.float() * math.tau)
    half = vec2(angle.cos(), angle.sin()) * 7.5
    expect melts(tidy, [(middle - half).to_f32(), (middle + half).to_f32()], 12, 15)
  }
}

// ## The last mistakes

// Follows the mistakes from layer to layer. It shares nothing with the code that moves them.
type Tracker {
  layers: Int = 0,
  cells: List<Int> = [],
  layers_the_same: Int = 0,
  began: List<Place> = [],
  has_travelled: Bool = true,
}

// The same cells are never the mistakes for a minute. In each five minutes after the first, some
// mistake gets three paces from where all of them began.
fn Tracker.expect_wandering(edit self, present: Present) {
  floor = present.front.floor
  cells = mistakes_of(floor)
  @layers += 1
  @layers_the_same = if cells == @cells { @layers_the_same + 1 } else { 1 }
  @cells = cells
  expect @layers_the_same < 300 and present.drops.is_empty()

  places = @cells.map(cell => floor.hearts[cell])
  if not @has_travelled {
    @has_travelled = places.any(place => @began.all(start => start.to(place).length() >= 3.0))
  }

  if @layers % 1500 != 0 { return }
  expect @has_travelled
  @began = places
  @has_travelled = false
}

pub fn expect_an_hour_of_wandering(seed: Int) {
  var world = World(seed), tracker = Tracker {}
  while not world.has_cooled() {
    run(edit world, layers(1), has_showers: false)
    tracker.expect_wandering(world.present)
  }

  tally = world.rock.layer(18_000).tally
  expect tally.gold > 0 and tally.crimson > 0 and tally.gold + tally.crimson <= 12
  expect world.marks.all.is_empty()
}

// These are the likeliest to get stuck. slow/lakes.sh tries 32.
test "with the showers off, the last mistakes wander all the way to the bottom" {
  set_time_limit(30m)
  expect_an_hour_of_wandering(each(5, 1, 2, 10))
}

// The lakes in these two tests have drafts, so any change to those would change their figures.
test "lake 5's four mistakes stand still from layer 7,422 to 7,556, and then move on" {
  set_time_limit(10m)
  var world = aged(World(5), layers(7422), has_showers: false)
  knot = mistakes_of(world.present.front.floor)
  expect knot.size == 4
  for number in 7423..=7557 {
    run(edit world, layers(1), has_showers: false)
    expect (mistakes_of(world.present.front.floor) == knot) == (number <= 7556)
  }

  expect reading_of(aged(world, layers(9000 - 7557), has_showers: false)) == (3, 1028, 3)
}

test "with the showers off, lake 1 ends with five mistakes" {
  set_time_limit(10m)
  expect reading_of(aged(World(1), layers(18_000), has_showers: false)) == (2, 1037, 3)
}

// One odd row closes up into a knot of mistakes that may not cancel. More rows keep them apart.
test "however the last mistakes lie, they go on wandering and stay few" {
  set_time_limit(10m)
  var present = tidy_lake(each(1, 2, 3, 13), each(-1, 1)), tracker = Tracker {}
  for _ in 0..3000 {
    run(edit present, layers(1), has_showers: false)
    tracker.expect_wandering(present)
  }

  expect present.mistakes() <= 12
}

// The rock is made again from snapshots, so they have to remember how long a knot has held.
test "a knot comes undone in just the same way from a snapshot that's taken at any time" {
  set_time_limit(5m)
  var present = tidy_lake(1, each(-1, 1)), twin = copy present, had_draft = false
  for _ in 0..90 {
    twin = aged(twin.snapshot().restore(), seconds(1), has_showers: false)
    run(edit present, seconds(1), has_showers: false)
    expect twin.front.floor == present.front.floor
    had_draft = had_draft or present.front.now() > present.front.draft.gets_up_at()
  }

  expect had_draft
}
