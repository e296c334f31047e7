import ./helpers { has_whole_rings, small_network }

fn corners(network: Network, first: Int) -> List<Int> {
  network.ring_from(first).map(side => network.start(side))
}

test "a split shares out a cell's corners, and a merge gives them back" {
  var network = small_network()
  ring = network.ring(each(0..15))
  to = each(1..4)
  before = corners(network, ring[0])

  crack = split(edit network, ring[0], ring[to]) else panic("refused")
  (start, end) = (network.start(crack), network.end(crack))
  expect corners(network, crack) == [start, end] + before[to + 1..] + before[..1]
  expect corners(network, twin(crack)) == [end, start] + before[1..to + 1]
  expect has_whole_rings(network)

  arm = each(crack, twin(crack))
  keeper = network.cell_across(arm)
  merge(edit network, arm)
  expect corners(network, network.first_side(keeper)).sorted() == before.sorted()
  expect has_whole_rings(network)
}

test "no run of splits and merges gets stuck halfway" (steps: List<(Bool, u8, u8)>) {
  var network = small_network()
  for (is_split, choice, skip) in steps {
    arm = Int(choice) % network.arm_limit()
    if not network.has_arm(arm) { continue }
    ring = network.ring_from(arm)
    if is_split {
      _ = split(edit network, arm, ring[1 + Int(skip) % (ring.size - 1)])
    } else if can_merge(network, arm) {
      merge(edit network, arm)
    }

    expect has_whole_rings(network)
  }
}
