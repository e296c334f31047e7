// The heat and the rain that lie on the lake, as one temperature. It's 1 where the floor has just
// been melted, -1 where it's soaked, and fades to 0.
import vectors { vec2 }
import ./lake { Place, Span }

pub const spots_per_pace = 3
pub const columns = lake.width * spots_per_pace
pub const rows = lake.height * spots_per_pace

pub const melting_point = 0.35
pub const torch_radius = 1.0
const drop_radius = 0.7

const seconds_to_cool = 9.0
const seconds_to_dry = 5.0

// The spots come in rows from the top.
pub type Weather { pub readonly spots: List<F64> }

pub fn Weather.new() -> Weather { Weather { spots: List.filled(columns * rows, 0.0) } }

pub fn Weather.of(take spots: List<F64>) -> Weather { Weather { spots } }

pub fn Weather.at(self, place: Place) -> F64 { @spots[spot_under(place)] }

pub fn spot_under(place: Place) -> Int {
  place.y * spots_per_pace / lake.grains_per_pace * columns
    + place.x * spots_per_pace / lake.grains_per_pace
}

pub fn Weather.fade(edit self, seconds: F64) {
  (cooling, drying) = (seconds / seconds_to_cool, seconds / seconds_to_dry)
  for edit spot in @spots { spot -= spot.clamp(-drying, cooling) }
}

// Heats a stripe, however far the torch has moved since the last call.
pub fn Weather.heat(edit self, from: Span, to: Span) {
  for (spot, nearness) in spots_near(from, to, torch_radius) {
    @spots[spot] = max(@spots[spot], min(@spots[spot] + nearness, nearness))
  }
}

pub fn Weather.drip(edit self, at: Span) {
  for (spot, nearness) in spots_near(at, at, drop_radius) {
    @spots[spot] = max(@spots[spot] - nearness, -1.0)
  }
}

// The spots around a stroke, each with a nearness that's 1 on the stroke and 0 at the radius.
fn spots_near(from: Span, to: Span, radius: F64) -> List<(Int, F64)> {
  var found = List<(Int, F64)>()
  low = (from.min(to) - radius) * F64(spots_per_pace)
  high = (from.max(to) + radius) * F64(spots_per_pace)
  for row in low.y.to_int_clamped(0, rows)..=high.y.to_int_clamped(0, rows - 1) {
    for column in low.x.to_int_clamped(0, columns)..=high.x.to_int_clamped(0, columns - 1) {
      at = vec2(F64(column) + 0.5, F64(row) + 0.5) / F64(spots_per_pace)
      along = (at - from).dot(to - from) / max((to - from).length_squared(), 1e-9)
      nearness =
        1.0 - (at - from.mix(to, along.clamp(0.0, 1.0))).length_squared() / (radius * radius)
      if nearness > 0.0 { found.push((row * columns + column, nearness)) }
    }
  }

  found
}
