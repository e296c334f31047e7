// The first cracks. They're all planned from the seed at once, and each is given its time to open.
import math { tau }
import random { Rng }
import vectors { vec2 }
import ./bricks
import ./cracking { Manner }
import ./floor { Floor, Timing }
import ./lake { Place, Span }
import ./network { Network }

// Rows of different lengths can't make a perfect honeycomb, which the network would refuse.
const bricks_in_rows = [4, 5, 6]

const largest_plate = 1.55
const paces_a_second = 9.0

// The longest cracks are already on their way when the world begins.
const head_start = 1.2

pub fn first_cracks(edit rng: Rng) -> Floor {
  var floor = great_plates(edit rng)
  for _ in 0..16 {
    for cell in floor.network.cells() {
      area = floor.area(cell)
      if area <= largest_plate { continue }
      manner = Manner { wander: 0.7, tries: 3, speed: 1.0 + area.sqrt() * 1.6, pause: 0.7 }
      _ = cracking.crack(edit floor, cell, manner, time_to_crack(area), edit rng)
    }
  }

  bent(floor, edit rng)
}

// Small plates hold out for longer, so the long cracks come first.
fn time_to_crack(area: F64) -> F64 { 5.5 - 1.5 * area.ln() }

// A few huge plates, whose cracks spread out from somewhere near the middle.
fn great_plates(edit rng: Rng) -> Floor {
  rows = bricks_in_rows.map(count => uprights(count, edit rng))
  wall = bricks.wall(rows) else panic("the rows don't make a wall")
  row_height = F64(lake.height) / F64(rows.size)
  places = wall.junctions.map(
    junction => Place.at(vec2(lake.to_paces(junction.x), (F64(junction.line) + 0.3) * row_height))
  )

  middle = Place.at(vec2(F64(lake.width), F64(lake.height)) / 2.0)
  var times = places.map(_ => 1000.0)
  first = places.min_by(place => middle.to(place).length()) else panic("no junctions")
  times[places.find(first) else panic("no junctions")] = -head_start
  for _ in places {
    for arm in 0..wall.network.arm_limit() {
      (start, end) = (wall.network.start(arm), wall.network.end(arm))
      times[end] =
        min(times[end], times[start] + places[start].to(places[end]).length() / paces_a_second)
    }
  }

  timings = timings_of(wall.network, places, times)
  Floor.of(wall.network, places, timings) else panic("the plates overlap")
}

// `times` says how soon each junction can be reached. A crack runs from its earlier end, and keeps
// its own speed even if others get to the far end first, or it would have to open all at once.
fn timings_of(network: Network, places: [Place], times: [F64]) -> List<Timing> {
  reached = List.filled_by(network.arm_limit(), arm => {
    (start, end) = (network.start(arm), network.end(arm))
    is_source = times[start] < times[end] or (times[start] == times[end] and start < end)
    arrival = times[end] + places[end].to(places[start]).length() / paces_a_second
    if is_source { times[start] } else { arrival }
  })

  // Where three run together, the first slows down to meet the second.
  List.filled_by(reached.size, arm => {
    left = network.turn(arm)
    Timing { opened_at: max(reached[arm], min(reached[left], reached[network.turn(left)])) }
  })
}

// Where a row's upright cracks are, in grains. No two rows have the same count.
fn uprights(count: Int, edit rng: Rng) -> List<Int> {
  slots = lake.width / count

  // Each row starts a pace further along than the one before, as courses of bricks do.
  stagger = count - bricks_in_rows[0]

  // Each has a part of a pace of its own, so that two rows never put a crack in the same place.
  remainder = count * 150
  List.filled_by(
    count,
    k => (k * slots + rng.below(slots / 2) + stagger) * lake.grains_per_pace + remainder,
  )
}

// Bends the whole pattern, so that the long cracks meander. A bend that would fold a cell is eased.
fn bent(take floor: Floor, edit rng: Rng) -> Floor {
  phases = List.filled_by(4, _ => rng.float() * tau)
  for strength in [1.0, 0.8, 0.6, 0.4, 0.2] {
    places = floor.places.map(place => Place.at(meander(place.in_paces(), phases, strength)))
    if Floor.of(copy floor.network, places, copy floor.timings) is some(curved) { return curved }
  }

  floor
}

// Each line slides the lake along one axis, which changes no cell's area.
fn meander(at: Span, phases: [F64], strength: F64) -> Span {
  (across, down) = (tau / F64(lake.width), tau / F64(lake.height))
  var x = at.x, y = at.y
  y += (x * across * 2.0 + phases[0]).sin() * 2.3 * strength
  x += (y * down + phases[1]).sin() * 2.4 * strength
  y += (x * across * 7.0 + phases[2]).sin() * 0.26 * strength
  x += (y * down * 4.0 + phases[3]).sin() * 0.26 * strength
  vec2(x, y)
}
