// Where an upright cut through the rock meets one layer.
import ./layer { Layer, Side, Tile }

// Where the cut crosses a crack, which may not have opened yet.
pub data Joint { x: F32, is_open: Bool }

// The part of the cut that runs through one tile.
pub data Column { tile: Tile, left: Joint, right: Joint }

// A strip of a column that lies behind one of its sides. `facing` is -1 if that side faces left,
// 0 if it faces the viewer, and 1 if it faces right.
pub data Facet { left: F32, right: F32, facing: F32 }

// The columns along the line that runs across the lake at y.
pub fn columns(layer: Layer, y: F32) -> List<Column> {
  var found = List<Column>()
  for tile in layer.tiles_between(y, y) {
    joints = tile.sides.filter_map(side => crossing(side, y)).sorted_by(joint => joint.x)
    for k in 1..joints.size by 2 {
      found.push(Column { tile: copy tile, left: joints[k - 1], right: joints[k] })
    }
  }

  found
}

fn crossing(side: Side, y: F32) -> Joint? {
  if (side.from.y <= y) == (side.to.y <= y) { return none }
  share = (y - side.from.y) / (side.to.y - side.from.y)
  Joint {
    x: side.from.mix(side.to, share).x,
    is_open: side.open_from < side.open_to and side.open_from <= share <= side.open_to,
  }
}

// A column is shaded by the sides that it turns toward the viewer, so that it looks like a prism.
pub fn Column.facets(self) -> List<Facet> {
  @tile.sides.filter_map(side => {
    (left, right) = (max(side.to.x, @left.x), min(side.from.x, @right.x))
    if left >= right { return none }
    some(Facet { left, right, facing: (side.to - side.from).normalize_or_zero().y })
  })
}
