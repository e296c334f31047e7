// Checks that cracks grow from what was there before. It has its own idea of which parts are open,
// taken straight from the timings, and shares none with the code that it checks.
import ./floor { Floor }
import ./lake { Place, Span }
import ./network { twin }

// A junction's tenth of a pace, and the kink that a healing may straighten.
const leeway = 0.16

// Checks one tick, from `then` to `now`. No crack's tip may go more than `longest_step` paces.
pub fn expect_gradual(before: Floor, after: Floor, then: F64, now: F64, longest_step: F64) {
  expect loose_ends(after, now) == []
  for crack in before.network.cracks() { expect growth(before, crack, then, now) <= longest_step }

  // Splits, swaps and healings open nothing that time alone wouldn't have.
  changed = after.network.cracks().filter(crack => {
    not is_same_arm(after, before, crack, now) or not is_same_arm(after, before, twin(crack), now)
  })

  if changed.is_empty() { return }
  old_gaps = before.network.cracks().filter_map(crack => gap_of(before, crack, now))
  for gap in changed.filter_map(crack => gap_of(after, crack, now)) {
    near = old_gaps.filter(other => other.distance_to(gap.start) < gap.span.length() + leeway)
    for share in [0.0, 0.25, 0.5, 0.75, 1.0] {
      expect near.any(other => other.distance_to(gap.start.plus(gap.span * share)) < leeway)
    }
  }
}

fn has_reached(floor: Floor, arm: Int, now: F64) -> Bool { floor.timings[arm].opened_at <= now }

fn is_whole(floor: Floor, arm: Int, now: F64) -> Bool {
  has_reached(floor, arm, now) and has_reached(floor, twin(arm), now)
}

// The arms that are open at a junction where no other crack is wholly open. Such a crack has
// started from nothing, or has ended at nothing.
pub fn loose_ends(floor: Floor, now: F64) -> List<Int> {
  var found = List<Int>()
  for arm in 0..floor.network.arm_limit() {
    if not floor.network.has_arm(arm) or not has_reached(floor, arm, now) { continue }
    left = floor.network.turn(arm)
    right = floor.network.turn(left)
    if is_whole(floor, left, now) or is_whole(floor, right, now) { continue }
    goes_on = has_reached(floor, left, now) or has_reached(floor, right, now)
    if not (is_whole(floor, arm, now) and goes_on) { found.push(arm) }
  }

  found
}

// The open part of a crack, from the end that it grows from.
pub data Gap { start: Place, span: Span }

pub fn gap_of(floor: Floor, crack: Int, now: F64) -> Gap? {
  arm = try [crack, twin(crack)].first_where(end => has_reached(floor, end, now))
  (left_at, arrives_at) = (floor.timings[arm].opened_at, floor.timings[twin(arm)].opened_at)
  share = if arrives_at <= now { 1.0 } else { (now - left_at) / (arrives_at - left_at) }
  Gap { start: floor.start(arm), span: floor.span(arm) * share }
}

fn growth(floor: Floor, crack: Int, then: F64, now: F64) -> F64 {
  if is_whole(floor, crack, then) { return 0.0 }
  open_length(floor, crack, now) - open_length(floor, crack, then)
}

fn open_length(floor: Floor, crack: Int, now: F64) -> F64 {
  gap_of(floor, crack, now).map(gap => gap.span.length()) else 0.0
}

fn Gap.distance_to(self, place: Place) -> F64 {
  way = @start.to(place)
  (way - @span * (way.dot(@span) / max(@span.length_squared(), 1e-9)).clamp(0.0, 1.0)).length()
}

fn is_same_arm(one: Floor, other: Floor, arm: Int, now: F64) -> Bool {
  arm < other.network.arm_limit()
    and one.network.start(arm) == other.network.start(arm)
    and max(one.timings[arm].opened_at, now) == max(other.timings[arm].opened_at, now)
}
