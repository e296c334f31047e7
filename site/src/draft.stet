// The last mistakes can settle into knots that their own urges can't undo, or only rock to and fro.
// So if they stand still or linger for too long, a draft gets up, until one of them leaves.
import vectors { vec2 }
import ./floor { Floor }
import ./lake { Span }

// The mistakes stand still while they're the very same cells.
const seconds_of_stillness = 20.0

// They linger while there are only a few, and none gets this far from where they all were. A lake
// that has its showers is never so tidy for long.
const seconds_of_lingering = 60.0
const last_few = 12
const paces_to_leave = 4.0

// The draft's pull is this share of an ordinary crack's, times the root of its age in seconds. It
// rises ever more slowly, since a strong one tears new mistakes from the old.
const base_pull = 0.08

// It turns, since a knot may only slide one way.
const radians_a_second = 0.15

pub data Stay { cells: List<Int> = [], since: F64 = 0.0 }

// `still` has the cells that are the mistakes now, and `lingering` has those that they've kept
// near.
pub data Draft { still: Stay = Stay {}, lingering: Stay = Stay {} }

pub fn Draft.gets_up_at(self) -> F64 {
  min(@still.since + seconds_of_stillness, @lingering.since + seconds_of_lingering)
}

pub fn Draft.follow(edit self, floor: Floor, now: F64) {
  mistakes = floor.network.mistakes()
  if mistakes == @still.cells { return }
  has_left = not are_lingering(floor, mistakes, @lingering.cells)

  // Once the draft is up, only leaving ends it. If any stir counted, a knot that merely rocked
  // would set it back each time, and it might never rise enough.
  if has_left or now < @gets_up_at() { @still.since = now }
  if has_left { @lingering = Stay { cells: mistakes, since: now } }
  @still.cells = mistakes
}

fn are_lingering(floor: Floor, mistakes: [Int], earlier: [Int]) -> Bool {
  max(mistakes.size, earlier.size) <= last_few
    and mistakes.all(cell => is_near_any(floor, cell, earlier))
}

fn is_near_any(floor: Floor, cell: Int, others: [Int]) -> Bool {
  others.any(other => floor.hearts[cell].to(floor.hearts[other]).length() < paces_to_leave)
}

// It's none until the draft gets up.
pub fn Draft.pull(self, now: F64) -> Span? {
  if now <= @gets_up_at() { return none }
  angle = now * radians_a_second
  vec2(angle.cos(), angle.sin()) * (base_pull * (now - @gets_up_at()).sqrt())
}
