// Places on the lake. It wraps round both ways, so that no cell has to meet a shore.
//
// A place is kept in whole grains, so that it's exact. Everything else is measured in paces, and a
// fair cell covers one square pace.
import vectors { vec2 }

pub const width = 44
pub const height = 24
pub const grains_per_pace = 1024

pub const grains_across = width * grains_per_pace
pub const grains_down = height * grains_per_pace

// A distance and a direction in paces, with y running down the screen.
pub type Span = vectors.Vec2<F64>

pub type X = Int where 0 <= it < grains_across
pub type Y = Int where 0 <= it < grains_down
pub data Place { x: X, y: Y }

// The most grains that something may move along each axis at once.
pub type Stride = Int where 0 <= it <= grains_per_pace

pub fn Place.at(paces: Span) -> Place { Place { x: 0, y: 0 }.plus(paces) }

pub fn Place.in_paces(self) -> Span { vec2(to_paces(@x), to_paces(@y)) }

pub fn Place.pack(self) -> u32 { u32(@y * grains_across + @x) }

pub fn Place.unpack(packed: u32) -> Place {
  Place { x: Int(packed) % grains_across, y: Int(packed) / grains_across }
}

pub fn Place.plus(self, span: Span) -> Place {
  Place {
    x: (@x + to_grains(span.x, 2 * grains_across)).floor_mod(grains_across),
    y: (@y + to_grains(span.y, 2 * grains_down)).floor_mod(grains_down),
  }
}

// The shortest way to another place.
pub fn Place.to(self, other: Place) -> Span {
  vec2(to_paces(gap(@x, other.x, grains_across)), to_paces(gap(@y, other.y, grains_down)))
}

// Goes by the span, or as much of it as the stride allows.
pub fn Place.step(self, span: Span, stride: Stride) -> Place {
  claim @is_within(stride, result)

  Place {
    x: (@x + to_grains(span.x, stride)).floor_mod(grains_across),
    y: (@y + to_grains(span.y, stride)).floor_mod(grains_down),
  }
}

pub spec fn Place.is_within(self, grains: Int, other: Place) -> Bool {
  (across, down) = ((@x - other.x).abs(), (@y - other.y).abs())
  min(across, grains_across - across) <= grains and min(down, grains_down - down) <= grains
}

pub proof fn a_tick_is_under_a_tenth_of_a_pace(from: Place, to: Place) {
  claim if from.is_within(64, to) { from.to(to).length() < 0.1 }

  if from.is_within(64, to) {
    prove -64 <= gap(from.x, to.x, grains_across) <= 64
    prove -64 <= gap(from.y, to.y, grains_down) <= 64
  }
}

// The shortest way from one place to another along an axis, in grains.
pub fn gap(from: X, to: X, round_trip: Int) -> Int {
  direct = to - from
  if 2 * direct > round_trip { return direct - round_trip }
  if 2 * direct < -round_trip { direct + round_trip } else { direct }
}

pub fn to_paces(grains: Int) -> F64 { F64(grains) / F64(grains_per_pace) }

pub fn to_grains(paces: F64, most: Size) -> Int {
  (paces * F64(grains_per_pace)).round().to_int_clamped(-most, most)
}

expect Place.at(vec2(43.5, 1.0)).to(Place.at(vec2(0.5, 23.0))) == vec2(1.0, -2.0)
expect Place.at(vec2(-1.0, 25.0)).in_paces() == vec2(43.0, 1.0)
expect Place { x: 0, y: 0 }.step(vec2(-3.0, 0.005), 16) == Place { x: grains_across - 16, y: 5 }
