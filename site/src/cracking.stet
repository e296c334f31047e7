// Chooses where a new crack runs. It leaves an old one squarely, as cracks in a shrinking skin do.
import random { Rng }
import vectors { vec2 }
import ./floor { Floor, Landing }
import ./lake { Span }

// `wander` is how far a crack may pass from the cell's heart, as a share of the cell's size.
// The shortest of `tries` routes is taken, so more tries leave fewer slivers. `speed` is in paces a
// second, and `pause` is the most seconds that it waits to set out.
pub data Manner { wander: F64, tries: Int, speed: F64, pause: F64 }

type Route { from: Landing, to: Landing, length: F64 }

// Returns the new crack's arm, as Floor.split does.
pub fn crack(edit floor: Floor, cell: Int, manner: Manner, now: F64, edit rng: Rng) -> Int? {
  claim floor.only_adds_to(old floor)
  claim before Floor.split(given, from, to) {
    identical(given, old floor) and crosses(given, cell, from, to)
  }

  var routes = List<Route>()
  for _ in 0..manner.tries {
    invariant every route in routes { crosses(floor, cell, route.from, route.to) }

    if propose(floor, cell, manner.wander, edit rng) is some(route) { routes.push(route) }
  }

  // A crack can't leave another, or reach one, before that one has opened.
  Route { from, to, length } = try routes.min_by(route => route.length)
  sets_out = max(now, from.time) + rng.float() * manner.pause
  arrives = max(sets_out + length / manner.speed, to.time)
  floor.split(Landing { ..from, time: sets_out }, Landing { ..to, time: arrives })
}

spec fn crosses(floor: Floor, cell: Int, from: Landing, to: Landing) -> Bool {
  floor.network.ring(cell).has(from.side) and floor.network.ring(cell).has(to.side)
}

fn propose(floor: Floor, cell: Int, wander: F64, edit rng: Rng) -> Route? {
  claim if result is some(route) { crosses(floor, cell, route.from, route.to) }

  ring = floor.network.ring(cell)
  (one, other) = (try rng.choice(ring), try rng.choice(ring))
  longer = if floor.span(one).length() > floor.span(other).length() { one } else { other }
  heading = floor.span(longer).perpendicular().rotate(vec2(1.0, (rng.float() - 0.5) * 0.5))
  through = floor.hearts[cell].to(floor.start(try rng.choice(ring))) * (rng.float() * wander)

  from = try landing(floor, cell, through, heading * -1.0)
  to = try landing(floor, cell, through, heading)
  Route { from, to, length: (from_heart(floor, to) - from_heart(floor, from)).length() }
}

// Where a line leaves a cell. It's kept off the corners, where it would make a four-way junction.
fn landing(floor: Floor, cell: Int, through: Span, heading: Span) -> Landing? {
  claim if result is some(point) { floor.network.ring(cell).has(point.side) }

  for side in floor.network.ring(cell) {
    start = heading.cross(floor.hearts[cell].to(floor.start(side)) - through)
    end = heading.cross(floor.hearts[cell].to(floor.end(side)) - through)
    if start <= 0.0 and end > 0.0 {
      share = (start / (start - end)).clamp(0.12, 0.88)
      return Landing { side, share, time: floor.opened_at(side, share) }
    }
  }

  none
}

fn from_heart(floor: Floor, point: Landing) -> Span {
  heart = floor.hearts[floor.network.cell(point.side)]
  heart.to(floor.start(point.side)) + floor.span(point.side) * point.share
}
