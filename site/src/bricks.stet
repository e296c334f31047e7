// A wall of bricks that wraps round both ways. It's the coarse pattern that all others grow from.
import ./network { Network, Trio }

// A junction is `x` along the line that runs above the row of the same number.
pub data Junction { x: Int, line: Int }
pub data Wall { network: Network, junctions: List<Junction> }

// Each row lists where its upright cracks are. Upright k runs from junction 2k down to 2k + 1, so
// a junction and its upright arm have the same number.
pub fn wall(rows: [List<Int>]) -> Wall? {
  var junctions = List<Junction>()
  for line, row in rows {
    for x in row {
      junctions.push(Junction { x, line })
      junctions.push(Junction { x, line: (line + 1) % rows.size })
    }
  }

  var met: List<Trio> = List.filled(junctions.size, (0, 0, 0))
  for line in 0..rows.size {
    along = List
      .filled_by(junctions.size, k => k)
      .filter(k => junctions[k].line == line)
      .sorted_by(k => junctions[k].x)
    for k, junction in along {
      east = junctions.size + 2 * junction
      west = junctions.size + 2 * along[(k + along.size - 1) % along.size] + 1
      met[junction] = if junction % 2 == 0 {
        (west, junction, east)
      } else {
        (west, east, junction)
      }
    }
  }

  Wall { network: try Network.of(met), junctions }
}
