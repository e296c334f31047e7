import vectors
import ./growth
import ./helpers { aged, seconds }
import ./weather

// Leaves out the second sight of a tile that hangs over the lake's edge.
fn each_tile(layer: Layer) -> List<Tile> {
  layer.tiles_between(0, 24).filter(tile => 0 <= tile.heart.x < 44 and 0 <= tile.heart.y < 24)
}

fn open_length(layer: Layer) -> F32 {
  sides = each_tile(layer).flat_map(tile => tile.sides)
  sides.sum(side => (side.to - side.from).length() * (side.open_to - side.open_from))
}

// Pools and splinters, some of which lie across the lake's edges.
fn scribbled_front() -> Front {
  var front = aged(Front(1), seconds(12))
  front.weather.heat(vectors.vec2(0.0, 0.0), vectors.vec2(44.0, 9.0))
  for k in 0..=48 { front.weather.drip(vectors.vec2(43.8, F64(k) / 2.0)) }
  aged(front, 105)
}

fn is_still_cracking(front: Front, cell: Int) -> Bool {
  front.floor.network.ring(cell).any(side => front.floor.age(side, front.now()) < 0.0)
}

test "a layer has every cell, with each corner exactly where it was" {
  is_scribbled = each(false, true)
  front = if is_scribbled { scribbled_front() } else { aged(Front(1), seconds(12)) }
  tiles = each_tile(Layer.of(front))
  expect tiles.map(tile => tile.cell) == front.floor.network.cells()
  for tile in tiles {
    ring = front.floor.network.ring(tile.cell)
    expect tile.sides.map(side => lake.Place.at(side.from.to_f64()))
      == ring.map(arm => front.floor.start(arm))
    expect tile.sides.map(side => lake.Place.at(side.to.to_f64()))
      == ring.map(arm => front.floor.end(arm))
    expect (F64(tile.glow) - front.glows[tile.cell]).abs() < 0.02
    expect tile.is_outlined() == not (is_scribbled and is_still_cracking(front, tile.cell))
  }
}

test "a layer has the weather, and counts the cells that have cracked all round" {
  front = scribbled_front()
  (layer, network) = (Layer.of(front), front.floor.network)
  for spot, temperature in front.weather.spots {
    expect (F64(layer.temperature(spot)) - temperature).abs() < 0.02
  }

  expect layer.temperature(weather.spot_under(lake.Place.at(vectors.vec2(22.0, 4.5)))) > 0.5
  expect layer.temperature(weather.spot_under(lake.Place.at(vectors.vec2(43.8, 16.0)))) < -0.2

  outlined = network.cells().filter(cell => not is_still_cracking(front, cell))
  sides = outlined.map(cell => network.sides(cell))
  expect sides.size < network.census.cells()
  expect layer.tally.gold == sides.count(count => count < 6)
  expect layer.tally.hexagons == sides.count(count => count == 6)
  expect layer.tally.crimson == sides.count(count => count > 6)
  expect Layer.of(Front(1)).tally == Tally {}
}

test "the first cracks grow a little in each tick" {
  var front = Front(1)
  var length = open_length(Layer.of(front))
  expect length < 500
  for _ in 0..300 {
    front.tick()
    longer = open_length(Layer.of(front))
    expect length - 5 < longer < length + 100
    length = longer
  }

  expect length > 4000
}

test "a growing crack is open from the end that it left, as far as its tip" {
  front = aged(Front(1), seconds(3))
  var growing = 0
  for tile in each_tile(Layer.of(front)) {
    for k, arm in front.floor.network.ring(tile.cell) {
      side = tile.sides[k]
      gap = growth.gap_of(front.floor, arm, 3.0) else {
        expect side.open_from == side.open_to
        continue
      }

      middle = lake.Place.at(side.from.mix(side.to, (side.open_from + side.open_to) / 2).to_f64())
      length = F64((side.to - side.from).length() * (side.open_to - side.open_from))
      expect (gap.start.to(middle) - gap.span / 2.0).length() < 0.02
      expect (length - gap.span.length()).abs() < 0.02
      if front.floor.age(arm, 3.0) < 0.0 { growing += 1 }
    }
  }

  expect growing > 100
}
