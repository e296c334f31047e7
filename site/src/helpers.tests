import ./bricks
import ./network { Network }

pub fn small_network() -> Network {
  wall = bricks.wall([[0, 30, 60, 90], [5, 29, 53, 77, 101], [11, 31, 51, 71, 91, 111]])
  (wall else panic("not a network")).network
}

// The claims don't say that a cell's sides form one ring, so this walks round each.
pub fn has_whole_rings(network: Network) -> Bool {
  for cell in 0..network.cell_limit() {
    if not network.has_cell(cell) { continue }
    ring = network.ring(cell)
    if Set.of(ring).size != ring.size or network.next(ring[ring.size - 1]) != ring[0] {
      return false
    }

    if ring.any(side => network.cell(side) != cell) { return false }
  }

  List.filled_by(network.junction_limit(), k => k).count(k => network.has_junction(k))
    == 2 * network.census.cells()
}
