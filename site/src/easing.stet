// How each layer makes the cracks above it a little fairer.
//
// Every crack pulls on its two junctions, which eases a T into a Y. Every cell pushes on its sides
// until it has a fair share of the floor, except for slivers, which give way.
import vectors { vec2 }
import ./draft { Draft }
import ./floor { Floor, swap_length }
import ./lake { Span }
import ./network { twin }
import ./wandering

// How far a junction goes in a tick, in paces, under the full pull of one crack.
const mobility = 0.04

// A new crack holds its junctions still, and lets go slowly. So a scribble keeps its shape a while.
const seconds_to_loosen = 24.0
const seconds_before_swapping = 6.0

// A swap leaves a crack barely long enough not to swap again, so it's given this long to grow. This
// forbids a swap, where wandering.stet's `seconds_of_rest` only takes away the urge for one.
const seconds_between_swaps = 0.5

const stiffness = 2.0
const sliver_area = 0.62
const speck_area = 0.02

// The ends of the `healing` cracks ignore all that, and make straight for where they can go unseen.
pub fn ease(edit floor: Floor, areas: [F64], healing: [Int], draft: Draft, now: F64) {
  claim floor.is_within(64, old floor)

  var pushes = pushes_on(floor, areas.map(pressure), draft, now)
  for crack in healing {
    for arm in [crack, twin(crack)] {
      pushes[floor.network.start(arm)] = floor.way_to_straight(arm)
    }
  }

  short = floor.network.cracks().filter(arm => floor.span(arm).length() < swap_length)
  lengths = short.map(arm => floor.span(arm).length())
  floor.drift(pushes)

  // Swaps at the same junction would add up to a jump, so each gets only one in a tick.
  var has_swapped = List.filled(floor.places.size, false)
  for k, arm in short {
    invariant every junction, place in old floor.places {
      place.is_within(64, floor.places[junction])
    }

    invariant every junction, place in old floor.places {
      has_swapped[junction] or place.is_within(16, floor.places[junction])
    }

    if not floor.network.has_arm(arm) or floor.age(arm, now) < seconds_before_swapping { continue }
    (start, end) = (floor.network.start(arm), floor.network.end(arm))
    if has_swapped[start] or has_swapped[end] or floor.span(arm).length() > lengths[k] { continue }
    if squeeze_out(edit floor, arm, now) { continue }
    if now - floor.timings[arm].swapped_at <= seconds_between_swaps { continue }
    if floor.swap(arm, now) { (has_swapped[start], has_swapped[end]) = (true, true) }
  }
}

fn pushes_on(floor: Floor, pressures: [F64], draft: Draft, now: F64) -> List<Span> {
  var pushes = List.filled(floor.places.size, vec2(0.0, 0.0))
  var speeds = List.filled(floor.places.size, mobility)
  for crack, urge in wandering.urges(floor, draft, now) {
    arm = 2 * crack
    if not floor.network.has_arm(arm) { continue }
    (start, end, span) = (floor.network.start(arm), floor.network.end(arm), floor.span(arm))
    pull = span * ((1.0 + urge) / max(span.length(), swap_length))
    imbalance = pressures[floor.network.cell_across(arm)] - pressures[floor.network.cell(arm)]
    shove = span.perpendicular() * (imbalance / 2.0)
    pushes[start] += shove + pull
    pushes[end] += shove - pull

    speed = mobility * readiness(floor.age(arm, now))
    speeds[start] = min(speeds[start], speed)
    speeds[end] = min(speeds[end], speed)
  }

  for junction, speed in speeds { pushes[junction] *= speed }
  pushes
}

// If a crack that has shrunk away is a side of a triangle or a speck, that cell goes.
fn squeeze_out(edit floor: Floor, arm: Int, now: F64) -> Bool {
  claim if not result { identical(floor, old floor) }
  claim identical(floor.places, old floor.places)

  for side in [arm, twin(arm)] {
    cell = floor.network.cell(side)
    if floor.network.sides(cell) > 3 and floor.area(cell) > speck_area { continue }
    for edge in floor.network.ring_from(side) {
      if floor.heal(edge, now) { return true }
    }
  }

  false
}

fn readiness(age: F64) -> F64 {
  share = (age / seconds_to_loosen).clamp(0.0, 1.0)
  share * share * share
}

// Moves each heart to the middle of its cell, and returns each cell's area.
pub fn center_cells(edit floor: Floor) -> List<F64> {
  claim identical(floor.places, old floor.places) and identical(floor.network, old floor.network)

  var areas = List.filled(floor.network.cell_limit(), 0.0)
  for cell in 0..areas.size {
    if not floor.network.has_cell(cell) { continue }
    (area, to_middle) = weigh(floor, cell)
    if to_middle.length_squared() > area * 0.001 { floor.move_heart(cell, to_middle) }
    areas[cell] = area
  }

  areas
}

// A cell's area, and the way from its heart to its middle.
fn weigh(floor: Floor, cell: Int) -> (F64, Span) {
  var side = floor.network.first_side(cell), area = 0.0, moment = vec2(0.0, 0.0)
  var from = floor.hearts[cell].to(floor.start(side))
  for _ in 0..floor.network.sides(cell) {
    side = floor.network.next(side)
    to = floor.hearts[cell].to(floor.start(side))
    wedge = from.cross(to) / 2.0
    area += wedge
    moment += (from + to) * wedge
    from = to
  }

  (area, moment / (3.0 * area))
}

// Below a sliver's size, a cell pushes back less the more it's squeezed.
fn pressure(area: F64) -> F64 {
  if area >= sliver_area { return stiffness * max(1.0 - area, -0.6) }
  stiffness * (1.0 - sliver_area) * (3.0 * area / sliver_area - 2.0)
}
