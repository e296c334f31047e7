// Presses and drags, with a mouse or a finger.
import shading { vec2 }
import test_tabs { BrowserTab, css, role, wait }
import ./page { cliff_share, layout_of, window_of }

// ## Where to

// `lake` is in paces, and may be on the cliff. `pixel` is in the window. `knob` is where the knob's
// middle would be at a place. `gauge` runs from 0 at the gauge's top to 1 at its foot.
pub type Aim = lake(F32, F32) | pixel(F64, F64) | knob(place: Int) | gauge(share: F64)

pub fn pixel_of(tab: BrowserTab, aim: Aim) -> (F64, F64) {
  match aim {
    :lake(x, y) => {
      at = (layout_of(tab).to_window(vec2(x, y)) * window_of(tab)).to_f64()
      (at.x, at.y)
    }
    :pixel(x, y) => (x, y)
    :knob(place) => {
      window = window_of(tab).to_f64()
      (window.x - 20.0, window.y * (cliff_share + (1.0 - cliff_share) * F64(place) / 1000.0))
    }
    :gauge(share) => {
      box = tab.bounding_box("Depth")
      (box.x + box.width / 2.0, box.y + box.height * share)
    }
  }
}

// What a step has to name to reach an aim, and where that is within it. A step on the lake panics
// if a control is in the way. Any other goes to whatever is there.
pub fn target_of(tab: BrowserTab, aim: Aim) -> (Text, F64, F64) {
  (x, y) = pixel_of(tab, aim)
  if aim is :lake(_, _) { return (css("canvas"), x, y) }
  if not tab.is_visible(css("dialog")) { return (css("html"), x, y) }
  box = tab.bounding_box(css("dialog"))
  (css("dialog"), x - box.x, y - box.y)
}

pub fn middle_of_button(tab: BrowserTab, label: Str) -> Aim {
  box = tab.bounding_box(role(:button, label))
  :pixel(box.x + box.width / 2.0, box.y + box.height / 2.0)
}

// ## With what

pub type Pointer = mouse | finger

pub const mouse = Pointer.mouse
pub const finger = Pointer.finger

pub fn Pointer.put_down(self, tab: BrowserTab, aim: Aim) {
  (target, x, y) = target_of(tab, aim)
  if self == :finger {
    tab.finger_down(target, x, y)
  } else {
    tab.point_at(target, x, y)
    tab.pointer_down()
  }
}

pub fn Pointer.move_to(self, tab: BrowserTab, aim: Aim) {
  (target, x, y) = target_of(tab, aim)
  if self == :finger { tab.finger_move(target, x, y) } else { tab.point_at(target, x, y) }
}

pub fn Pointer.lift(self, tab: BrowserTab) {
  if self == :finger { tab.finger_up() } else { tab.pointer_up() }
}

pub fn Pointer.press(self, tab: BrowserTab, aim: Aim) {
  @put_down(tab, aim)
  @lift(tab)
}

// It's held still for a while, if that's given, and then goes the whole way at once.
pub fn Pointer.drag(self, tab: BrowserTab, from: Aim, to: Aim, held_for: Duration? = none) {
  @put_down(tab, from)
  if held_for is some(time) { wait(time) }
  @move_to(tab, to)
  @lift(tab)
}
