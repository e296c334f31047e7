// What keeps the mistakes moving. A crack whose swap would mend one, or pass one along, pulls
// harder than the rest, and so shrinks until it swaps.
import vectors { vec2 }
import ./draft { Draft }
import ./floor { Floor }
import ./lake { Span }
import ./network { Network, twin }

// Extra pulls, as shares of an ordinary crack's. With much more the floor boils for ever, and with
// much less the pairs come apart and stand still.
const eagerness = 0.7     // to cancel mistakes
const reluctance = 0.3    // to cancel some, but leave a stray
const restlessness = 0.5  // to move a pair
const longing = 0.65      // to move a stray toward a partner

// After a swap, a crack has no urge to swap back for this long, which keeps a pair travelling one
// way. Its neighbors may still force it to.
const seconds_of_rest = 9.0

// The urge to move a pair comes and goes, about every 13 seconds. Each crack is further through
// that cycle than the last, by no neat share of a turn, so that the pairs don't all move in step.
const cycle_radians_a_second = 0.5
const cycle_radians_an_arm = 1.7

// The extra pull of each crack.
pub fn urges(floor: Floor, draft: Draft, now: F64) -> List<F64> {
  mistakes = floor.network.mistakes()
  var pulls = urges_to_share(floor, now)
  lead_strays(edit pulls, floor, mistakes, now)
  if draft.pull(now) is some(way) { tug(edit pulls, floor, mistakes, way) }
  pulls
}

fn is_rested(floor: Floor, crack: Int, now: F64) -> Bool {
  floor.network.has_arm(2 * crack) and now - floor.timings[2 * crack].swapped_at > seconds_of_rest
}

fn urges_to_share(floor: Floor, now: F64) -> List<F64> {
  List.filled_by(floor.network.arm_limit() / 2, crack => {
    if is_rested(floor, crack, now) { urge_to_share(floor.network, 2 * crack, now) } else { 0.0 }
  })
}

// Each stray longs to swap the one crack that would take it toward a partner.
fn lead_strays(edit pulls: List<F64>, floor: Floor, mistakes: [Int], now: F64) {
  for cell in mistakes {
    if not is_stray(floor.network, cell) { continue }
    arm = exit_toward(floor, cell, attraction(floor, cell, mistakes)) else continue
    if is_rested(floor, arm / 2, now) { pulls[arm / 2] = max(pulls[arm / 2], longing) }
  }
}

// A draft tightens the exits that lie its way, and slackens those behind. It doesn't wait for them
// to rest, because in a knot that rocks to and fro, some have always just been swapped.
fn tug(edit pulls: List<F64>, floor: Floor, mistakes: [Int], way: Span) {
  for cell in mistakes {
    for arm in exits(floor.network, cell) { pulls[arm / 2] += bearing(floor, cell, arm).dot(way) }
  }
}

// A swap takes a side from each cell beside the crack, and gives one to each at its ends. If those
// beside it have two more between them, that only moves a pair, so it happens by fits and starts.
fn urge_to_share(network: Network, arm: Int, now: F64) -> F64 {
  beside = network.sides(network.cell(arm)) + network.sides(network.cell_across(arm))
  at_ends = network.sides(network.cell_behind(arm)) + network.sides(network.cell_behind(twin(arm)))
  if beside - at_ends < 2 { return 0.0 }
  if beside - at_ends == 3 and would_strand(network, arm) { return reluctance }
  if beside - at_ends > 2 { return eagerness }
  phase = now * cycle_radians_a_second + F64(arm) * cycle_radians_an_arm
  restlessness * (2.0 * phase.sin() + 0.5).clamp(0.0, 1.0)
}

// Whether a swap would turn a hexagon into a mistake that has no partner.
fn would_strand(network: Network, arm: Int) -> Bool {
  back = twin(arm)
  changed = [
    network.cell(arm),
    network.cell(back),
    network.cell_behind(arm),
    network.cell_behind(back),
  ]
  for k, cell in changed {
    if network.sides(cell) != 6 { continue }
    gain = if k < 2 { -1 } else { 1 }
    neighbors = network.ring(cell).map(side => network.cell_across(side))
    if neighbors.all(other => changed.has(other) or gain * excess(network, other) >= 0) {
      return true
    }
  }

  false
}

// A stray is a mistake that touches none of the other color.
pub fn is_stray(network: Network, cell: Int) -> Bool {
  own = excess(network, cell)
  own != 0 and network.ring(cell).all(side => own * excess(network, network.cell_across(side)) >= 0)
}

fn excess(network: Network, cell: Int) -> Int { network.sides(cell) - 6 }

// Gold and crimson draw each other, and each shuns its own kind, as electric charges do.
fn attraction(floor: Floor, cell: Int, mistakes: [Int]) -> Span {
  var total = vec2(0.0, 0.0)
  for other in mistakes {
    way = floor.hearts[cell].to(floor.hearts[other])
    likeness = F64(excess(floor.network, cell) * excess(floor.network, other))
    total -= way * (likeness / (way.length_squared() + 0.5))
  }

  total
}

// The exit that takes a stray this way, and sheds a new pair.
fn exit_toward(floor: Floor, cell: Int, way: Span) -> Int? {
  exits(floor.network, cell).max_by(arm => bearing(floor, cell, arm).dot(way))
}

// A mistake's exits are the cracks whose swaps would move it on. For a crimson cell they're its
// sides, and for a gold one they lead away from its corners.
fn exits(network: Network, cell: Int) -> List<Int> {
  ring = network.ring(cell)
  if ring.size > 6 { ring } else { ring.map(side => network.turn(side)) }
}

// The direction from a cell's heart to the middle of a crack.
fn bearing(floor: Floor, cell: Int, arm: Int) -> Span {
  (floor.hearts[cell].to(floor.start(arm)) + floor.span(arm) / 2.0).normalize_or_zero()
}
