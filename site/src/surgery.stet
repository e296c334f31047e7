// Splitting a cell and merging two. Both are made of the network's three rewirings, so they can't
// break its rules.
import ./network { Network, twin }

// Adds a crack from the middle of one side of a cell to the middle of another, and returns its arm
// that runs that way. The old cell is on that arm's right, and the new one on its left.
pub fn split(edit network: Network, from: Int, to: Int) -> Int? {
  require from != to and network.cell(from) == network.cell(to)
  claim if result is none { identical(network, old network) }
  claim network.has_junctions_of(old network)

  // The crack runs between two junctions that weren't there before.
  claim if result is some(arm) {
    network.start(arm) != network.end(arm)
      and not (old network).uses(network.start(arm))
      and not (old network).uses(network.end(arm))
  }

  // Halving the last octagon could leave a perfect honeycomb partway through.
  if network.sides(network.cell(from)) == 8 and network.census.mistakes() <= 3 { return none }

  // Cut off one corner, and then slide the far end of the cut past each of the others.
  var passed = network.next(from)
  network.open_triangle(network.turn(passed))
  spec ends = (network.end(from), network.start(passed))
  while passed != to {
    invariant network.has_arm(from) and network.has_arm(passed)
    invariant network.previous(passed) == network.next(from)
    invariant network.end(from) == ends.0 and network.start(passed) == ends.1

    ahead = network.next(passed)
    if not network.swap(passed) { panic("a new crack couldn't slide") }
    passed = ahead
  }

  network.next(from)
}

// Whether the crack can go, and leave a proper cell with proper neighbors.
pub fn can_merge(network: Network, arm: Int) -> Bool {
  (behind, ahead) = (network.cell_behind(arm), network.cell_behind(twin(arm)))
  keeper = network.cell_across(arm)
  behind != ahead
    and network.sides(behind) > 3
    and network.sides(ahead) > 3
    and network.sides(network.cell(arm)) + network.sides(keeper) > 6
    and network.ring_from(arm).count(side => network.cell_across(side) == keeper) == 1
    and spares_a_mistake(network, arm)
}

// A merge mustn't leave a perfect honeycomb, even partway through. At any point it has changed four
// cells at most, so it only has to be rehearsed once there are that few mistakes.
fn spares_a_mistake(network: Network, arm: Int) -> Bool {
  if network.census.mistakes() > 4 { return true }
  var rehearsal = copy network
  slide_and_close(edit rehearsal, arm)
}

// Removes a crack and the junctions at its ends. The cell on the arm's left takes in the other.
pub fn merge(edit network: Network, arm: Int) {
  require can_merge(network, arm)

  if not slide_and_close(edit network, arm) { panic("a crack couldn't heal") }
}

// Slides the far end of a crack round until it only cuts off one corner, and closes that triangle.
// It stops partway if a rewiring is refused.
fn slide_and_close(edit network: Network, arm: Int) -> Bool {
  for _ in 3..network.sides(network.cell(arm)) {
    if not network.swap(network.next(arm)) { return false }
  }

  network.close_triangle(network.previous(arm))
}
