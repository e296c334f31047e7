// Climbing the rock by pulling the cliff down, or by turning the wheel.
import ./depth
import ./layout { Layout, cliff_share, layers_per_pace }

// The pointer that has hold of the cliff, and its last y.
var grip: (Int, F64)? = none

pub fn is_under(event: PointerEvent) -> Bool { event.y < event.height * F64(cliff_share) }

pub fn grab(event: PointerEvent) { @grip = (event.id, event.y) }

pub fn pull(event: PointerEvent) {
  (id, last_y) = @grip else return
  if id != event.id { return }
  @grip = (id, event.y)
  depth.climb(layers_in(event.y - last_y, event))
}

pub fn release(event: PointerEvent) {
  if @grip is some((id, _)) and id == event.id { let_go() }
}

pub fn let_go() { @grip = none }

pub fn turn_wheel(event: PointerEvent) { depth.climb(layers_in(-event.dy / 4.0, event)) }

// How many layers are drawn in this many pixels.
fn layers_in(pixels: F64, event: PointerEvent) -> F64 {
  height = max(event.height, 1.0)
  pixels / height * F64(Layout(F32(event.width / height)).camera.size.y * layers_per_pace)
}
