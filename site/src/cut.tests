import vectors { vec2 }
import ./front { Front }
import ./helpers { aged, seconds }
import ./lake { Place }

// Counts the cell's sides that are straight above the place, which is odd if it's inside.
fn is_inside(front: Front, cell: Int, place: Place) -> Bool {
  above = front.floor.network.ring(cell).count(side => {
    (from, to) = (place.to(front.floor.start(side)), place.to(front.floor.end(side)))
    (from.x <= 0.0) != (to.x <= 0.0) and from.mix(to, from.x / (from.x - to.x)).y < 0.0
  })

  above % 2 == 1
}

test "the columns are the cells under the line, side by side, and their facets cover them" {
  front = aged(Front(1), seconds(15))
  layer = Layer.of(front)
  for line in 8..88 {
    y = F32(line) / 4
    row = columns(layer, y).sorted_by(column => (column.left.x, column.right.x))
    on_lake = row.sum(column => column.right.x.clamp(0, 44) - column.left.x.clamp(0, 44))
    expect (on_lake - 44).abs() < 0.01
    for k, column in row {
      width = column.right.x - column.left.x
      middle = Place.at(vec2(F64(column.left.x + width / 2), F64(y)))
      expect width < 0.1 or is_inside(front, column.tile.cell, middle)
      expect column.facets().sum(facet => facet.right - facet.left) > width - 0.001
      expect column.left.is_open and column.right.is_open
      if 2 < column.left.x < 42 { expect (row[k - 1].right.x - column.left.x).abs() < 0.001 }
    }
  }
}

// It goes right up to the lake's edges, so that it rests on no guess at how long a cell can be.
test "along any line, each point of the lake is in exactly one column" {
  set_time_limit(2m)
  layer = Layer.of(aged(Front(each(1, 96)), seconds(each(0, 10))))
  for line in 0..48 {
    row = columns(layer, F32(line) / 2 + 0.0137)
    for step in 0..176 {
      x = F32(step) / 4 + 0.0071
      expect row.count(column => column.left.x <= x < column.right.x) == 1
    }
  }
}

test "at the surface, most joints haven't opened" {
  row = columns(Layer.of(Front(1)), 12)
  expect row.count(column => column.left.is_open) * 4 < row.size
}

// This cell's heart is at y = 23.8, and it reaches round the lake to y = 2.9.
test "a long cell that reaches into view from across the lake's edge has a column" {
  front = aged(Front(4349), seconds(8))
  expect columns(Layer.of(front), 2.2).any(column => column.left.x < 8.35 < column.right.x)
}
