// What keeps the mistakes moving. A crack whose swap would mend one, or pass one along, pulls
// harder than the rest, and so shrinks until it swaps.
import vectors { vec2 }
import ./floor { Floor }
import ./lake { Span }
import ./network { Network, twin }

// Extra pulls, as shares of an ordinary crack's. With much more the floor boils for ever, and with
// much less the pairs come apart and stand still.
const eagerness = 0.7     // to cancel mistakes
const reluctance = 0.3    // to cancel some, but leave a stray
const restlessness = 0.5  // to move a pair
const longing = 0.65      // to move a stray toward a partner

// After a swap, a crack won't try to swap back for this long. That keeps a pair travelling one way.
const seconds_of_rest = 9.0

// The last mistakes can settle into knots that those pulls can't undo, or only rock to and fro. So
// once they have all stood still or lingered this long, a draft gets up, until one of them leaves.
const seconds_of_stillness = 20.0
const seconds_of_lingering = 60.0
const draft_after_a_second = 0.08
const draft_radians_a_second = 0.15

// While there are this few, they linger until one is this many paces from where all of them were.
// A lake that has its showers is never so tidy for long.
const last_few = 12
const paces_to_leave = 4.0

// The cells that the mistakes have lingered round, and since when. `latest` has the cells that are
// the mistakes now.
pub data Haunt {
  cells: List<Int> = [],
  since: F64 = 0.0,
  latest: List<Int> = [],
  draft_at: F64 = seconds_of_stillness,
}

pub fn Haunt.follow(edit self, floor: Floor, now: F64) {
  mistakes = mistakes_of(floor.network)
  if mistakes == @latest { return }
  if max(mistakes.size, @cells.size) > last_few or mistakes.any(cell => @is_far_from(floor, cell)) {
    self = Haunt { cells: mistakes, since: now, draft_at: now + seconds_of_stillness }
  } else if now < @draft_at {
    @draft_at = min(now + seconds_of_stillness, @since + seconds_of_lingering)
  }

  @latest = mistakes
}

fn Haunt.is_far_from(self, floor: Floor, cell: Int) -> Bool {
  @cells.all(other => floor.hearts[cell].to(floor.hearts[other]).length() >= paces_to_leave)
}

// It turns, since a knot may only slide one way. It rises ever more slowly, since a strong one
// tears new mistakes from the old.
fn Haunt.draft(self, now: F64) -> Span? {
  if now <= @draft_at { return none }
  angle = now * draft_radians_a_second
  vec2(angle.cos(), angle.sin()) * (draft_after_a_second * (now - @draft_at).sqrt())
}

fn mistakes_of(network: Network) -> List<Int> {
  network.cells().filter(cell => network.sides(cell) != 6)
}

// The extra pull of each crack.
pub fn urges(floor: Floor, haunt: Haunt, now: F64) -> List<F64> {
  var pulls = List.filled(floor.network.arm_limit() / 2, 0.0)
  mistakes = mistakes_of(floor.network)
  for cell in mistakes {
    if not is_stray(floor.network, cell) { continue }
    if step_toward(floor, cell, attraction(floor, cell, mistakes)) is some(arm) {
      pulls[arm / 2] = longing
    }
  }

  for crack in 0..pulls.size {
    arm = 2 * crack
    is_ready = floor.network.has_arm(arm) and now - floor.timings[arm].swapped_at > seconds_of_rest
    pulls[crack] = if is_ready {
      max(pulls[crack], urge_to_share(floor.network, arm, now))
    } else {
      0.0
    }
  }

  if haunt.draft(now) is some(draft) {
    for cell in mistakes {
      for arm in steps(floor.network, cell) {
        pulls[arm / 2] += bearing(floor, cell, arm).dot(draft)
      }
    }
  }

  pulls
}

// A swap takes a side from each cell beside the crack, and gives one to each at its ends. If those
// beside it have two more between them, that only moves a pair, so it happens by fits and starts.
fn urge_to_share(network: Network, arm: Int, now: F64) -> F64 {
  beside = network.sides(network.cell(arm)) + network.sides(network.cell_across(arm))
  at_ends = network.sides(network.cell_behind(arm)) + network.sides(network.cell_behind(twin(arm)))
  if beside - at_ends < 2 { return 0.0 }
  if beside - at_ends == 3 and would_strand(network, arm) { return reluctance }
  if beside - at_ends > 2 { return eagerness }
  restlessness * (2.0 * (now * 0.5 + F64(arm) * 1.7).sin() + 0.5).clamp(0.0, 1.0)
}

// Whether a swap would turn a hexagon into a mistake that has no partner.
fn would_strand(network: Network, arm: Int) -> Bool {
  back = twin(arm)
  changed = [
    network.cell(arm),
    network.cell(back),
    network.cell_behind(arm),
    network.cell_behind(back),
  ]
  for k, cell in changed {
    if network.sides(cell) != 6 { continue }
    gain = if k < 2 { -1 } else { 1 }
    neighbors = network.ring(cell).map(side => network.cell_across(side))
    if neighbors.all(other => changed.has(other) or gain * excess(network, other) >= 0) {
      return true
    }
  }

  false
}

// A stray is a mistake that touches none of the other color.
pub fn is_stray(network: Network, cell: Int) -> Bool {
  own = excess(network, cell)
  own != 0 and network.ring(cell).all(side => own * excess(network, network.cell_across(side)) >= 0)
}

fn excess(network: Network, cell: Int) -> Int { network.sides(cell) - 6 }

// Gold and crimson draw each other, and each shuns its own kind, as electric charges do.
fn attraction(floor: Floor, cell: Int, mistakes: [Int]) -> Span {
  var total = vec2(0.0, 0.0)
  for other in mistakes {
    way = floor.hearts[cell].to(floor.hearts[other])
    likeness = F64(excess(floor.network, cell) * excess(floor.network, other))
    total -= way * (likeness / (way.length_squared() + 0.5))
  }

  total
}

// The crack whose swap takes a stray this way, and sheds a new pair.
fn step_toward(floor: Floor, cell: Int, way: Span) -> Int? {
  steps(floor.network, cell).max_by(arm => bearing(floor, cell, arm).dot(way))
}

// The cracks whose swaps would move a mistake on. For a crimson cell they're its sides, and for a
// gold one they lead away from its corners.
fn steps(network: Network, cell: Int) -> List<Int> {
  ring = network.ring(cell)
  if ring.size > 6 { ring } else { ring.map(side => network.turn(side)) }
}

// The direction from a cell's heart to the middle of a crack.
fn bearing(floor: Floor, cell: Int, arm: Int) -> Span {
  (floor.hearts[cell].to(floor.start(arm)) + floor.span(arm) / 2.0).normalize_or_zero()
}
