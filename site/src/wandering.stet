// What keeps the mistakes moving. A crack whose swap would mend one, or pass one along, pulls
// harder than the rest, and so shrinks until it swaps.
import vectors { vec2 }
import ./floor { Floor }
import ./lake { Span }
import ./network { Network, twin }

// Extra pulls, as shares of an ordinary crack's. With much more the floor boils for ever, and with
// much less the pairs come apart and stand still.
const eagerness = 0.7     // to cancel mistakes
const reluctance = 0.3    // to cancel some, but leave a stray
const restlessness = 0.5  // to move a pair
const longing = 0.65      // to move a stray toward a partner

// After a swap, a crack won't try to swap back for this long. That keeps a pair travelling one way.
const seconds_of_rest = 9.0

// The extra pull of each crack.
pub fn urges(floor: Floor, now: F64) -> List<F64> {
  var pulls = List.filled(floor.network.arm_limit() / 2, 0.0)
  misfits = floor.network.cells().filter(cell => floor.network.sides(cell) != 6)
  for cell in misfits {
    if not is_stray(floor.network, cell) { continue }
    if step_toward(floor, cell, attraction(floor, cell, misfits)) is some(arm) {
      pulls[arm / 2] = longing
    }
  }

  for crack in 0..pulls.size {
    arm = 2 * crack
    is_ready = floor.network.has_arm(arm) and now - floor.marks[arm].swapped_at > seconds_of_rest
    pulls[crack] = if is_ready {
      max(pulls[crack], urge_to_share(floor.network, arm, now))
    } else {
      0.0
    }
  }

  pulls
}

// A swap takes a side from each cell beside the crack, and gives one to each at its ends. If those
// beside it have two more between them, that only moves a pair, so it happens by fits and starts.
fn urge_to_share(network: Network, arm: Int, now: F64) -> F64 {
  beside = network.sides(network.cell(arm)) + network.sides(network.cell_across(arm))
  at_ends = network.sides(network.cell_behind(arm)) + network.sides(network.cell_behind(twin(arm)))
  if beside - at_ends < 2 { return 0.0 }
  if beside - at_ends == 3 and would_strand(network, arm) { return reluctance }
  if beside - at_ends > 2 { return eagerness }
  restlessness * (2.0 * (now * 0.5 + F64(arm) * 1.7).sin() + 0.5).clamp(0.0, 1.0)
}

// Whether a swap would turn a hexagon into a misfit that has no partner.
fn would_strand(network: Network, arm: Int) -> Bool {
  back = twin(arm)
  changed = [
    network.cell(arm),
    network.cell(back),
    network.cell_behind(arm),
    network.cell_behind(back),
  ]
  for k, cell in changed {
    if network.sides(cell) != 6 { continue }
    gain = if k < 2 { -1 } else { 1 }
    neighbors = network.ring(cell).map(side => network.cell_across(side))
    if neighbors.all(other => changed.has(other) or gain * excess(network, other) >= 0) {
      return true
    }
  }

  false
}

// A stray is a misfit that touches none of the other color.
pub fn is_stray(network: Network, cell: Int) -> Bool {
  own = excess(network, cell)
  own != 0 and network.ring(cell).all(side => own * excess(network, network.cell_across(side)) >= 0)
}

fn excess(network: Network, cell: Int) -> Int { network.sides(cell) - 6 }

// Gold and crimson draw each other, and each shuns its own kind, as electric charges do.
fn attraction(floor: Floor, cell: Int, misfits: [Int]) -> Span {
  var total = vec2(0.0, 0.0)
  for other in misfits {
    way = floor.hearts[cell].to(floor.hearts[other])
    likeness = F64(excess(floor.network, cell) * excess(floor.network, other))
    total -= way * (likeness / (way.length_squared() + 0.5))
  }

  total
}

// The crack whose swap takes a stray this way, and sheds a new pair. For a crimson cell that's one
// of its sides, and for a gold one it's a crack that leads away from a corner.
fn step_toward(floor: Floor, cell: Int, way: Span) -> Int? {
  ring = floor.network.ring(cell)
  choices = if ring.size > 6 { ring } else { ring.map(side => floor.network.turn(side)) }
  choices.max_by(
    arm => (floor.hearts[cell].to(floor.start(arm)) + floor.span(arm) / 2.0).normalize_or_zero()
      .dot(way)
  )
}
