import ./helpers { aged, layers }
import ./world { World }

test "a chart has each layer's share of hexagons, to the nearest percent" {
  var chart = Chart(Tally {})
  expect chart.outline() == "0,0 0,0 0,0"
  chart.lay(Tally { gold: 249, hexagons: 585, crimson: 281 })
  chart.lay(Tally { gold: 1, hexagons: 2 })
  chart.lay(Tally { hexagons: 9 })
  expect chart.outline() == "0,0 0,0 52,1 67,2 100,3 0,3"
}

test "a deep chart has few corners, which are true and reach the newest layer" {
  deepest = each(1024, 1025, 17_999, 18_000)
  var chart = Chart(Tally {})
  for number in 1..=deepest {
    chart.lay(Tally { hexagons: number % 101, gold: 100 - number % 101 })
  }

  corners = chart.outline().split(' ').list().map(corner => {
    (percent, number) = corner.cut(',')
    (percent.to_int() else -1, number?.to_int() else -1)
  })

  expect 512 < corners.size <= 1027
  expect corners[..corners.size - 1].all(((percent, number)) => percent == number % 101)
  expect corners[corners.size - 2..] == [(deepest % 101, deepest), (0, deepest)]
}

test "lake 7's chart is at 0 for layer 0, at 52% for layer 91 and at 61% for layer 101" {
  world = aged(World(7), layers(101))
  expect [0, 91, 101].map(number => world.chart.percents[number]) == [0, 52, 61]
}
