test "each layer of the rock is the floor as it was when the front passed that depth" {
  var world = World(1), seen = List<Layer>()
  for _ in 0..300 {
    if world.depth() == F64(seen.size) { seen.push(Layer.of(world.front)) }
    world.tick()
  }

  expect seen.size == 50 and world.rock.deepest() == 50
  for number, layer in seen { expect world.rock.layer(number) == layer }
}
