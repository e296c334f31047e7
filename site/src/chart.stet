// How tidy each layer is: the share of its counted cells that have six sides.
import ./layer { Tally }

// That's a point for each pixel of a tall gauge.
const most_points = 1024

// `percents` has one for each layer, from the surface down.
pub type Chart { pub readonly percents: List<u8> }
  claim @percents.size >= 1

pub fn Chart.new(surface: Tally) -> Chart { Chart { percents: [percent_of(surface)] } }

pub fn Chart.lay(edit self, tally: Tally) {
  claim @percents == old @percents + [percent_of(tally)]

  @percents.push(percent_of(tally))
}

// No cell counts until the skin has cracked.
fn percent_of(tally: Tally) -> u8 {
  counted = tally.gold + tally.hexagons + tally.crimson
  if counted == 0 { 0 } else { u8((200 * tally.hexagons + counted) / (2 * counted)) }
}

// The corners of the area under the chart, for an SVG whose x is a percent and whose y is a layer.
// A deep chart leaves layers out. It keeps to the same ones as it grows, or it would shimmer.
pub fn Chart.outline(self) -> Text {
  deepest = @percents.size - 1
  var stride = 1, corners = "0,0"
  while stride * most_points < deepest { stride *= 2 }
  for number in 0..deepest by stride { corners.add(" {@percents[number]},{number}") }
  corners + " {@percents[deepest]},{deepest} 0,{deepest}"
}
