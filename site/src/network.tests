import ./bricks
import ./helpers { has_whole_rings, small_network }

test "a wall's bricks are its cells" {
  network = small_network()
  expect network.census.cells() == 15
  expect has_whole_rings(network)
}

test "a perfect honeycomb is refused" {
  expect bricks.wall([[0, 4, 8], [1, 5, 9], [2, 6, 10]]) is none
}

test "an arm can't be at two junctions" { expect Network.of([(0, 2, 4), (0, 3, 5)]) is none }

test "a swapped crack parts the cells that were at its ends" {
  var network = small_network()
  (behind, ahead) = (network.cell_behind(0), network.cell_behind(1))
  expect network.swap(0)
  expect (network.cell(0), network.cell_across(0)) == (ahead, behind)
}

test "closing a triangle undoes opening it, and its numbers are used again" {
  var network = small_network()
  for _ in 0..3 {
    network.open_triangle(0)
    side = network.turn(network.turn(0))
    expect network.sides(network.cell(side)) == 3
    expect network.close_triangle(side)
  }

  expect network.arms == small_network().arms + List.filled(6, Arm {})
  expect network.junction_limit() == 32
}

type Rewiring = swap | open | close

test "any rewirings leave each cell one ring of sides" (rewirings: List<(Rewiring, u8)>) {
  var network = small_network()
  for (rewiring, choice) in rewirings {
    arm = Int(choice) % network.arm_limit()
    if not network.has_arm(arm) { continue }
    match rewiring {
      :swap => _ = network.swap(arm)
      :open => network.open_triangle(arm)
      :close => _ = network.close_triangle(arm)
    }

    expect has_whole_rings(network)
  }
}
