import ./helpers { has_whole_rings, small_network, tidy_wall }

fn corners(network: Network, first: Int) -> List<Int> {
  network.ring_from(first).map(side => network.start(side))
}

test "a split shares out a cell's corners, and a merge gives them back" {
  var network = small_network()
  ring = network.ring(each(0..15))
  to = each(1..4)
  before = corners(network, ring[0])

  crack = split(edit network, ring[0], ring[to]) else panic("refused")
  (start, end) = (network.start(crack), network.end(crack))
  expect corners(network, crack) == [start, end] + before[to + 1..] + before[..1]
  expect corners(network, twin(crack)) == [end, start] + before[1..to + 1]
  expect has_whole_rings(network)

  arm = each(crack, twin(crack))
  keeper = network.cell_across(arm)
  merge(edit network, arm)
  expect corners(network, network.first_side(keeper)).sorted() == before.sorted()
  expect has_whole_rings(network)
}

test "no run of splits and merges gets stuck halfway" (steps: List<(Bool, u8, u8)>) {
  var network = small_network()
  for (is_split, choice, skip) in steps {
    arm = Int(choice) % network.arm_limit()
    if not network.has_arm(arm) { continue }
    ring = network.ring_from(arm)
    if is_split {
      _ = split(edit network, arm, ring[1 + Int(skip) % (ring.size - 1)])
    } else if can_merge(network, arm) {
      merge(edit network, arm)
    }

    expect has_whole_rings(network)
  }
}

// The swaps pass the mistakes along or cancel them, so they meet in many ways.
test "however few the mistakes, a crack among hexagons can heal, and no merge gets stuck halfway" (
  has_more: Bool,
  is_band_wide: Bool,
  swaps: List<u16>,
) {
  var network =
    tidy_wall(6, 6, if is_band_wide { 2 } else { 1 }, if has_more { 1 } else { -1 }).network
  for choice in swaps {
    moves = network.cracks().filter(arm => {
      var swapped = copy network
      swapped.swap(arm) and swapped.census.mistakes() <= 4
    })

    expect network.swap(moves[Int(choice) % moves.size])
  }

  for arm in 0..network.arm_limit() {
    around = [arm, twin(arm)].flat_map(end => [network.cell(end), network.cell_behind(end)])
    if around.all(cell => network.sides(cell) == 6) { expect can_merge(network, arm) }
    if not can_merge(network, arm) { continue }
    var merged = copy network
    merge(edit merged, arm)
    expect has_whole_rings(merged) and merged.census.cells() == network.census.cells() - 1
  }
}
