// The floor as it was at one moment. Both views are drawn from layers, so they can't disagree.
//
// Hundreds are kept, so each is packed into lists of small numbers, and unpacked a tile at a time.
import shading { Vec2, vec2 }
import ./floor { Floor }
import ./front { Front }
import ./lake { grains_across, grains_down }

pub const ticks_per_layer = 6

// One cell, in paces. `glow` is as in a Front.
pub data Tile { cell: Int, heart: Vec2, glow: F32, sides: List<Side> }

// The crack is open between two shares of the way along. Its warmth fades from 1 to 0 with age.
pub data Side { from: Vec2, to: Vec2, open_from: F32, open_to: F32, warmth: F32 }

// Cell k has the sides from `firsts[k]` up to `firsts[k + 1]`, which is none if it has gone. Places
// are in grains.
pub data Tiles { xs: List<u16>, ys: List<u16>, glows: List<i8>, firsts: List<u16> }

pub data Junctions { xs: List<u16>, ys: List<u16> }

// `starts` has the junction at which each side starts. Nearly every side is wholly open, so
// `growing` lists the rest, in order, and only those have an `open_from` and an `open_to`.
pub data Sides {
  starts: List<u16>,
  warmths: List<u8>,
  growing: List<u16> = [],
  open_from: List<u8> = [],
  open_to: List<u8> = [],
}

fn Sides.growing_before(self, side: Int) -> Int { @growing.partition_point(other => other < side) }

// How many cells have fewer than six sides, six, and more. One counts once it's cracked all round.
pub data Tally { gold: Int = 0, hexagons: Int = 0, crimson: Int = 0 }

pub data Layer {
  time: F64,
  tally: Tally,
  tiles: Tiles,
  junctions: Junctions,
  sides: Sides,
  temperatures: List<i8>,
}

const seconds_of_warmth = 30.0
const seconds_of_flash = 3.0

pub fn Layer.of(front: Front) -> Layer {
  (tiles, sides) = (pack_tiles(front), pack_sides(front.floor, front.now()))
  junctions = Junctions {
    xs: front.floor.places.map(place => u16(place.x)),
    ys: front.floor.places.map(place => u16(place.y)),
  }

  temperatures = front.weather.spots.map(pack_signed)
  Layer { time: front.now(), tally: tally_of(tiles, sides), tiles, junctions, sides, temperatures }
}

fn tally_of(tiles: Tiles, sides: Sides) -> Tally {
  var tally = Tally {}
  for k in 0..tiles.xs.size {
    (first, end) = (Int(tiles.firsts[k]), Int(tiles.firsts[k + 1]))
    if first == end or sides.growing_before(first) < sides.growing_before(end) { continue }
    match end - first {
      0..=5 => tally.gold += 1
      6 => tally.hexagons += 1
      else => tally.crimson += 1
    }
  }

  tally
}

fn pack_tiles(front: Front) -> Tiles {
  count = front.floor.network.cell_limit()
  var firsts = List.filled(count + 1, u16(0))
  for cell in 0..count {
    firsts[cell + 1] = firsts[cell] + u16(front.floor.network.sides(cell))
  }

  Tiles {
    xs: List.filled_by(count, cell => u16(front.floor.hearts[cell].x)),
    ys: List.filled_by(count, cell => u16(front.floor.hearts[cell].y)),
    glows: List.filled_by(count, cell => pack_signed(front.glows[cell])),
    firsts,
  }
}

fn pack_sides(floor: Floor, now: F64) -> Sides {
  cells = floor.network.cells()

  // The census proves that there are six sides to a cell on average.
  count = 6 * cells.size
  var sides = Sides { starts: List.filled(count, 0), warmths: List.filled(count, 0) }

  var k = 0
  for cell in cells {
    var side = floor.network.first_side(cell)
    for _ in 0..floor.network.sides(cell) {
      sides.starts[k] = u16(floor.network.start(side))
      sides.warmths[k] = pack_share(warmth(floor, side, now))
      (open_from, open_to) = open_part(floor, side, now)
      if pack_share(open_from) > 0 or pack_share(open_to) < 255 {
        sides.growing.push(u16(k))
        sides.open_from.push(pack_share(open_from))
        sides.open_to.push(pack_share(open_to))
      }

      side = floor.network.next(side)
      k += 1
    }
  }

  sides
}

fn open_part(floor: Floor, side: Int, now: F64) -> (F64, F64) {
  (start, end) = (floor.opened_at(side, 0.0), floor.opened_at(side, 1.0))
  if start <= now and end <= now { return (0.0, 1.0) }
  if start > now and end > now { return (0.0, 0.0) }
  tip = (now - start) / (end - start)
  if start <= now { (0.0, tip) } else { (tip, 1.0) }
}

fn warmth(floor: Floor, side: Int, now: F64) -> F64 {
  flash = 1.0 - (now - floor.timings[side].swapped_at) / seconds_of_flash
  max(flash, 1.0 - floor.age(side, now) / seconds_of_warmth)
}

fn pack_share(share: F64) -> u8 { u8((share * 255.0 + 0.5).to_int_clamped(0, 255)) }
fn unpack_share(packed: u8) -> F32 { F32(packed) / 255 }

fn pack_signed(amount: F64) -> i8 { i8((amount * 60.0).to_int_clamped(-120, 120)) }
fn unpack_signed(packed: i8) -> F32 { F32(packed) / 60 }

fn unpack_grains(grains: Int) -> F32 { F32(lake.to_paces(grains)) }

// The tiles that have any part between two lines across the lake. It wraps round, so a tile that
// hangs over one of its edges comes again at the opposite one.
pub fn Layer.tiles_between(self, top: F32, bottom: F32) -> List<Tile> {
  var found = List<Tile>()
  (starts, xs, ys) = (@sides.starts, @junctions.xs, @junctions.ys)
  for k in 0..@tiles.xs.size {
    (first, end) = (Int(@tiles.firsts[k]), Int(@tiles.firsts[k + 1]))
    (heart_x, heart_y) = (lake.X(@tiles.xs[k]), lake.Y(@tiles.ys[k]))
    var highest = 0, lowest = 0
    for side in first..end {
      down = lake.gap(heart_y, ys[starts[side]], grains_down)
      highest = min(highest, down)
      lowest = max(lowest, down)
    }

    for laps_down in -1..=1 {
      y = heart_y + laps_down * grains_down
      if unpack_grains(y + highest) > bottom or unpack_grains(y + lowest) < top { continue }
      for laps_across in -1..=1 {
        x = heart_x + laps_across * grains_across
        is_on_lake = starts[first..end].any(
          start => 0 <= x + lake.gap(heart_x, xs[start], grains_across) <= grains_across
        )
        if is_on_lake {
          found.push(@tile(k, vec2(unpack_grains(x), unpack_grains(y))))
        }
      }
    }
  }

  found
}

fn Layer.tile(self, k: Int, heart: Vec2) -> Tile {
  (first, end) = (Int(@tiles.firsts[k]), Int(@tiles.firsts[k + 1]))
  var sides = List<Side>(), from = heart + @offset(k, first)
  for side in first..end {
    to = heart + @offset(k, if side + 1 == end { first } else { side + 1 })
    sides.push(Side {
      from,
      to,
      open_from: 0,
      open_to: 1,
      warmth: unpack_share(@sides.warmths[side]),
    })

    from = to
  }

  for listed in @sides.growing_before(first)..@sides.growing_before(end) {
    edit side = sides[Int(@sides.growing[listed]) - first]
    side.open_from = unpack_share(@sides.open_from[listed])
    side.open_to = unpack_share(@sides.open_to[listed])
  }

  Tile { cell: k, heart, glow: unpack_signed(@tiles.glows[k]), sides }
}

// The way from a tile's heart to the start of one of its sides.
fn Layer.offset(self, k: Int, side: Int) -> Vec2 {
  start = @sides.starts[side]
  vec2(
    unpack_grains(lake.gap(@tiles.xs[k], @junctions.xs[start], grains_across)),
    unpack_grains(lake.gap(@tiles.ys[k], @junctions.ys[start], grains_down)),
  )
}

// The spots are numbered as a Weather's are.
pub fn Layer.temperature(self, spot: Int) -> F32 { unpack_signed(@temperatures[spot]) }

pub fn Tile.warmth(self) -> F32 { @sides.sum(side => side.warmth) / F32(@sides.size) }

pub fn Tile.is_outlined(self) -> Bool {
  @sides.all(side => side.open_from == 0 and side.open_to == 1)
}
