import ./draft { Draft }
import ./floor { Floor }
import ./weather { Weather }

// Generators can't be compared, so this lets both of them act first.
fn contents(take present: Present) -> (Floor, Weather, List<F64>, Draft, Int, List<Drop>) {
  present.touch(Stroke { tool: :rain, from: vec2(9, 9), to: vec2(35, 9), drops: 200 })
  present.tick(has_showers: true)
  front = present.front
  (front.floor, front.weather, front.glows, front.draft, front.ticks, present.drops)
}

test "a snapshot restores exactly, as cracks open, melt, shatter and swap" {
  set_time_limit(2m)
  var present = Present(each(1, 96)), vacancies = 0
  for tick in 0..900 {
    if tick % 45 == 0 {
      expect contents(present.snapshot().restore()) == contents(present)
      network = present.front.floor.network
      vacancies += network.cell_limit() - network.census.cells()
    }

    if tick % 200 == 150 {
      present.touch(Stroke { tool: :heat, from: vec2(0, 0), to: vec2(44, F32(tick) / 40) })
      present.touch(Stroke { tool: :rain, from: vec2(3, 20), to: vec2(40, 18), drops: 200 })
    }

    present.tick(has_showers: true)
  }

  expect vacancies > 100
}
