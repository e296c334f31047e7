// Where things are in the window. The cliff stands along the top, and the floor lies below it.
// They share one camera, which is measured in paces, so that a column stands over its own cell.
import shading { Camera2d, Vec2, vec2 }
import ./lake

// style.css has the same share, as --cliff-share.
pub const cliff_share: F32 = 0.34

// How tall the layers are drawn.
pub const layers_per_pace: F32 = 16

// The window never comes this near the lake's edges, where the floor wraps round.
const margin: F32 = 2

pub const lake_size: Vec2 = vec2(F32(lake.width), F32(lake.height))

// `foot` is the y at which the cliff meets the floor.
pub data Layout { camera: Camera2d, foot: F32 }

// `aspect` is the window's width over its height.
pub fn Layout.new(aspect: F32) -> Layout {
  room = lake_size - 2 * margin
  height = min(room.x / aspect, room.y / (1 - cliff_share))
  size = vec2(height * aspect, height)
  foot = (lake_size.y - height * (1 - cliff_share)) / 2
  top_left = vec2((lake_size.x - size.x) / 2, foot - height * cliff_share)
  Layout { camera: Camera2d { top_left, size }, foot }
}

// `uv` runs from (0, 0) at the window's top left to (1, 1).
pub fn Layout.to_lake(self, uv: Vec2) -> Vec2 { @camera.top_left + uv * @camera.size }
pub fn Layout.to_window(self, at: Vec2) -> Vec2 { (at - @camera.top_left) / @camera.size }

pub fn Layout.cliff_height(self) -> F32 { @foot - @camera.top_left.y }

// How many layers above the one at its foot the cliff is drawn from. That's four more than it
// shows.
pub fn Layout.layers_in_cliff(self) -> Int {
  (@cliff_height() * layers_per_pace + 4).to_int_clamped(0, 1000)
}

pub fn Layout.bottom(self) -> F32 { @camera.top_left.y + @camera.size.y }

// The y of a line that's this share of the way down the floor.
pub fn Layout.line_at(self, share: F32) -> F32 { @foot + (@bottom() - @foot) * share }
pub fn Layout.share_at(self, line: F32) -> F32 { (line - @foot) / (@bottom() - @foot) }

test "any window shows the middle of the lake, and keeps clear of its edges" {
  aspect: F32 = each(0.3, 1.0, 1.6, 4.0)
  layout = Layout(aspect)
  expect (layout.camera.size.x / layout.camera.size.y - aspect).abs() < 0.001
  (low, high) = (layout.to_lake(vec2(0, 0.34)), layout.to_lake(vec2(1, 1)))
  expect ((low + high) / 2 - vec2(22, 12)).length() < 0.01
  expect (min(low.x, low.y) - 2).abs() < 0.01
}
