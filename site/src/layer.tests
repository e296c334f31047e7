fn front_after(ticks: Int) -> Front {
  var front = Front(1)
  for _ in 0..ticks { front.tick() }
  front
}

fn open_length(layer: Layer) -> F32 {
  sides = layer.tiles_between(-9, 99).flat_map(tile => tile.sides)
  sides.sum(side => (side.to - side.from).length() * (side.open_to - side.open_from))
}

test "a layer has every cell, with each corner exactly where it was" {
  front = front_after(360)
  tiles = Layer.of(front).tiles_between(-9, 99)
  expect tiles.map(tile => tile.cell) == front.floor.network.cells()
  for tile in tiles {
    ring = front.floor.network.ring(tile.cell)
    expect tile.sides.map(side => lake.Place.at(side.from.to_f64()))
      == ring.map(arm => front.floor.start(arm))
    expect tile.sides.map(side => lake.Place.at(side.to.to_f64()))
      == ring.map(arm => front.floor.end(arm))
    expect (F64(tile.glow) - front.glows[tile.cell]).abs() < 0.02
    expect tile.is_outlined()
  }
}

test "the first cracks grow a little in each tick" {
  var front = Front(1)
  var length = open_length(Layer.of(front))
  expect length < 500
  for _ in 0..300 {
    front.tick()
    longer = open_length(Layer.of(front))
    expect length - 5 < longer < length + 100
    length = longer
  }

  expect length > 4000
}
