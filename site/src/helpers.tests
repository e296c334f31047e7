// What the tests of the rules share.
import vectors { vec2 }
import ./bricks
import ./floor { Floor, Timing }
import ./front { Front }
import ./lake { Place }
import ./layer { Layer }
import ./network { Network }
import ./present { Present }
import ./recall { Stretch }
import ./world { World }

// ## Letting time pass

// These give a number of ticks. They have their own figures, so a slip in the lake's would show.
pub fn seconds(count: Int) -> Int { 30 * count }
pub fn layers(count: Int) -> Int { 6 * count }

pub trait Cooling { pass_tick(edit self, has_showers: Bool) }

World is Cooling {
  fn pass_tick(edit self, has_showers: Bool) { @tick(has_showers) }
}

Present is Cooling {
  fn pass_tick(edit self, has_showers: Bool) { @tick(has_showers) }
}

// Showers come from the present, so a front by itself never has any.
Front is Cooling {
  fn pass_tick(edit self, _has_showers: Bool) { @tick() }
}

pub fn run<T: Cooling>(edit cooling: T, ticks: Int, has_showers: Bool = true) {
  for _ in 0..ticks { cooling.pass_tick(has_showers) }
}

pub fn aged<T: Cooling>(take cooling: T, ticks: Int, has_showers: Bool = true) -> T {
  run(edit cooling, ticks, has_showers)
  cooling
}

// ## The rock

// The newest layer's cells that have fewer sides, six sides and more sides.
pub fn reading_of(world: World) -> (Int, Int, Int) {
  tally = world.rock.layer(world.rock.deepest()).tally
  (tally.gold, tally.hexagons, tally.crimson)
}

// Makes some of one bed's layers again.
pub fn replayed(world: World, highest: Int, deepest: Int) -> List<Layer> {
  Stretch { highest, deepest }.replay(world.beds[highest / 250])
}

// ## Floors

fn small_wall() -> bricks.Wall {
  bricks.wall([[0, 30, 60, 90], [5, 29, 53, 77, 101], [11, 31, 51, 71, 91, 111]])
    else panic("not a wall")
}

pub fn small_network() -> Network { small_wall().network }

// The claims don't say that a cell's sides form one ring, so this walks round each.
pub fn has_whole_rings(network: Network) -> Bool {
  for cell in 0..network.cell_limit() {
    if not network.has_cell(cell) { continue }
    ring = network.ring(cell)
    if Set.of(ring).size != ring.size or network.next(ring[ring.size - 1]) != ring[0] {
      return false
    }

    if ring.any(side => network.cell(side) != cell) { return false }
  }

  List.filled_by(network.junction_limit(), k => k).count(k => network.has_junction(k))
    == 2 * network.census.cells()
}

// The small network, laid out as bricks, with every crack open from the start.
pub fn brick_floor() -> Floor {
  wall = small_wall()
  places =
    wall.junctions.map(junction => Place.at(vec2(F64(junction.x) * 0.36, F64(junction.line) * 8.0)))
  timings = List.filled(wall.network.arm_limit(), Timing { opened_at: 0.0 })
  Floor.of(wall.network, places, timings) else panic("not a floor")
}

// A wall of even bricks, which would be a perfect honeycomb but that its first `odd_rows` rows have
// `extra` more. That leaves at most four mistakes, as on a lake that has tidied itself for an hour.
pub fn tidy_wall(rows: Int, bricks_in_row: Int, odd_rows: Int, extra: Int) -> bricks.Wall {
  uprights = List.filled_by(rows, row => {
    count = bricks_in_row + if row < odd_rows { extra } else { 0 }
    List.filled_by(count, k => (4 * k + 1 + row % 2 * 2) * lake.grains_across / (4 * count))
  })

  bricks.wall(uprights) else panic("not a wall")
}

// No cell is folded, and together they cover the lake exactly once. Grains make the sum exact.
pub fn tiles_the_lake(floor: Floor) -> Bool {
  total = floor.network.cells().sum(cell => floor.area(cell))
  has_whole_rings(floor.network) and floor.is_flat() and total == F64(lake.width * lake.height)
}

// The share of junctions that are like a T, where two of the cracks run nearly straight through.
pub fn square_share(floor: Floor) -> F64 {
  var straight = 0
  for arm in 0..floor.network.arm_limit() {
    if not floor.network.has_arm(arm) { continue }
    (one, other) = (floor.span(arm), floor.span(floor.network.turn(arm)))
    if one.normalize_or_zero().dot(other.normalize_or_zero()) < -0.93 { straight += 1 }
  }

  F64(straight) / F64(2 * floor.network.census.cells())
}

pub fn percent_hexagons(floor: Floor) -> Int {
  100 * floor.network.census.hexagons() / floor.network.census.cells()
}

// The tests find these for themselves, and not by the code that moves them.
pub fn mistakes_of(floor: Floor) -> List<Int> {
  floor.network.cells().filter(cell => floor.network.sides(cell) != 6)
}
