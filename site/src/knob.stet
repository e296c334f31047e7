// The knob on the dashes, which chooses where the rock is cut.
import ./viewport

// How far down the floor the cut runs, in thousandths.
type CutPlace = Int where 0 <= it <= 1000

// That's 420 thousandths of the way down the floor in a window that's 8 wide for 5 tall. It's near
// the lake's middle, which every window shows.
const first_line: F32 = 10.68

// The y at which the viewer has cut the rock. It's in paces, so that a resize can't move it.
var chosen_line = first_line

// While the window doesn't reach that far, the cut is along the nearest edge of the floor.
pub live line = @chosen_line.clamp(viewport.layout.foot, viewport.layout.bottom())
live place: CutPlace = (viewport.layout.share_at(@line) * 1000).round().to_int_clamped(0, 1000)

pub fn cut_along(y: F32) { @chosen_line = y }

fn slide(to: CutPlace) { cut_along(viewport.layout.line_at(F32(to) / 1000)) }

pub view Knob() {
  <input
    class="cut"
    type="range"
    aria-label="Where the rock is cut"
    min="0"
    max="1000"
    step="2"
    value={@place}
    style.--place={@place}
    on.input={slide(value)}
  />
}
