import vectors { vec2 }
import ./growth
import ./helpers { aged, run, seconds, tiles_the_lake }
import ./lake { Place, Span }

fn settled() -> Front { aged(Front(3), seconds(45)) }

// The cells whose hearts are in a rectangle.
fn Front.cells_in(self, low: Span, high: Span) -> List<Int> {
  @floor.network.cells().filter(cell => {
    at = @floor.hearts[cell].in_paces()
    low.x < at.x < high.x and low.y < at.y < high.y
  })
}

fn Front.percent_mistakes(self, cells: [Int]) -> Int {
  100 * cells.count(cell => @floor.network.sides(cell) != 6) / cells.size
}

test "heat melts a stripe into pools, which crack again as a mess, and are then tidied" {
  set_time_limit(2m)
  var front = settled()
  (low, high) = (vec2(8.0, 11.0), vec2(36.0, 13.0))
  before = front.cells_in(low, high).size
  front.weather.heat(vec2(8.0, 12.0), vec2(36.0, 12.0))

  run(edit front, seconds(4))
  expect front.cells_in(low, high).size * 3 < before * 2
  expect front.cells_in(vec2(0.0, 0.0), vec2(44.0, 9.0)).all(cell => front.floor.area(cell) < 1.6)
  run(edit front, seconds(8))
  expect front.cells_in(low, high).all(cell => front.floor.area(cell) < 1.7)
  expect front.percent_mistakes(front.cells_in(low, high)) > 45
  run(edit front, seconds(60))
  expect front.percent_mistakes(front.cells_in(low, high)) < 30
}

test "rain shatters a patch into tiny tiles, most of which are then squeezed out" {
  set_time_limit(2m)
  var front = settled()
  (low, high) = (vec2(20.0, 10.0), vec2(24.0, 14.0))
  for k in 0..81 { front.weather.drip(low + vec2(F64(k % 9), F64(k / 9)) / 2.0) }

  run(edit front, seconds(3))
  expect front.cells_in(low, high).size > 80
  expect front.cells_in(vec2(5.0, 10.0), vec2(9.0, 14.0)).size < 22
  run(edit front, seconds(60))
  expect front.cells_in(low, high).size < 26
}

test "a cell's glow follows its sides" {
  set_time_limit(1m)
  front = settled()
  for sides in 5..=7 {
    cells = front.floor.network.cells().filter(cell => front.floor.network.sides(cell) == sides)
    mean = cells.sum(cell => front.glows[cell]) / F64(cells.size)
    expect (mean - F64(sides - 6)).abs() < 0.2
  }
}

// Heats or rains somewhere in a small part of the lake, so that the two keep running into each
// other.
fn Front.meddle(edit self, edit rng: Rng) {
  at = vec2(rng.float(), rng.float()) * 9.0
  if rng.chance(0.02) { @weather.heat(at, vec2(rng.float(), rng.float()) * 9.0) }
  if rng.chance(0.5) { @weather.drip(at) }
}

fn distance_to_cracks(floor: Floor, place: Place) -> F64 {
  distances = floor.network.cracks().map(arm => {
    (start, span) = (place.to(floor.start(arm)), floor.span(arm))
    (start + span * (-start.dot(span) / span.length_squared()).clamp(0.0, 1.0)).length()
  })

  distances.min() else panic("no cracks")
}

// Ticks once, and checks that old junctions have hardly moved and new ones are on old cracks.
fn Front.tick_gradually(edit self) {
  (before, then) = (copy @floor, @now())
  @tick()

  // The first cracks race across the lake, and later ones are slower.
  growth.expect_gradual(before, @floor, then, @now(), if then < 15.0 { 1.5 } else { 0.3 })
  for junction, place in @floor.places {
    if junction < before.places.size and before.network.has_junction(junction) {
      expect before.places[junction].to(place).length() < 0.1
    } else if @floor.network.has_junction(junction) {
      expect distance_to_cracks(before, place) < 0.1
    }
  }
}

test "under any meddling the floor stays whole, no junction jumps, and new ones start on old cracks" {
  set_time_limit(3m)
  seed = each(1..=4)
  var front = Front(seed), rng = random.new(seed)
  for tick in 0..seconds(40) {
    if tick < seconds(25) { front.meddle(edit rng) }
    front.tick_gradually()
    if tick % 10 == 0 { expect tiles_the_lake(front.floor) }
  }
}

// Here a healing used to leave a crack to set out from one that hadn't opened.
test "heat among the first cracks leaves none to start from nothing" {
  var front = Front(6), rng = random.new(6)
  for _ in 0..150 {
    front.meddle(edit rng)
    front.tick_gradually()
  }
}

fn Front.flood(edit self) {
  for k in 0..88 * 48 { @weather.drip(vec2(F64(k % 88), F64(k / 88)) / 2.0) }
}

// In the second flood, one junction used to be swapped again and again, and go 0.108 in a tick.
test "no junction jumps where floods have left several tiny cracks side by side" {
  set_time_limit(5m)
  var front = Front(7)
  for tick in 0..1200 {
    if tick == 240 or tick == 1140 { front.flood() }
    front.tick_gradually()
  }

  expect tiles_the_lake(front.floor)
}

test "a flood stops at the most cells, and a lake that's all melted cracks again" {
  set_time_limit(2m)
  var front = aged(Front(5), seconds(8))
  front.flood()
  run(edit front, seconds(2))
  expect front.floor.network.census.cells() == 2400

  for _ in 0..20 {
    for y in 0..=24 { front.weather.heat(vec2(0.0, F64(y)), vec2(44.0, F64(y))) }
    run(edit front, seconds(1))
  }

  expect front.floor.network.census.cells() < 600
  run(edit front, seconds(20))
  expect front.floor.network.census.cells() > 900
  expect tiles_the_lake(front.floor)
}
