// What the viewer's hands are doing to the floor.
import shading { Vec2, vec2 }
import ./layout { cliff_share }
import ./present { Stroke, Tool }
import ./speed
import ./tried
import ./viewport
import ./world { World }

// `at` runs from (0, 0) to (1, 1) across the window.
type Hand { tool: Tool, at: Vec2 }

const drops_in_a_tap = 9

pub var tool = Tool.heat

// Each pointer that's down on the floor, by its id.
var hands = Map<Int, Hand>()

// Strokes wait here for the next tick, so that even the quickest leaves its mark.
var strokes: List<Stroke> = []
var has_marked = false

pub fn choose(chosen: Tool) { @tool = chosen }

// The right button or Shift gives the other tool.
pub fn press(event: PointerEvent) {
  is_other = event.button == 2 or event.shift
  hand = Hand {
    tool: if (@tool == :heat) != is_other { :heat } else { :rain },
    at: point_of(event),
  }

  @hands[event.id] = hand
  tried.note_tool(hand.tool)
  add_stroke(hand, hand.at, drops_in_a_tap)
}

pub fn drag(event: PointerEvent) {
  hand = @hands.get(event.id) else return
  add_stroke(hand, point_of(event), 0)
  @hands[event.id] = Hand { tool: hand.tool, at: point_of(event) }
}

pub fn lift(event: PointerEvent) { _ = @hands.swap_remove(event.id) }
pub fn lift_all() { @hands.clear() }

// A hand that leaves the floor is kept to its edge.
fn point_of(event: PointerEvent) -> Vec2 {
  uv = vec2(F32(event.x / max(event.width, 1.0)), F32(event.y / max(event.height, 1.0)))
  uv.max(vec2(0, cliff_share)).min(vec2(1, 1))
}

pub fn forget_strokes() { @strokes.clear() }

// The lake's own showers don't come through here, so they don't count.
pub live has_touched_lake = @has_marked or not @strokes.is_empty()

pub fn start_on_new_lake() {
  forget_strokes()
  @has_marked = false
}

// This is called just before each tick, so the floor never changes unless its time does.
pub fn apply(edit world: World) {
  // A hand that's held still goes on heating or raining.
  for _, hand in @hands { add_stroke(hand, hand.at, 1) }

  for stroke in replace(edit @strokes, []) {
    world.touch(stroke)
    @has_marked = true
  }
}

// A hand leaves no mark on a lake that's waiting, since the viewer wouldn't see it land.
fn add_stroke(hand: Hand, to: Vec2, drops: u8) {
  if speed.lake_rate == 0.0 { return }
  layout = viewport.layout
  @strokes.push(Stroke {
    tool: hand.tool,
    from: layout.to_lake(hand.at),
    to: layout.to_lake(to),
    drops,
  })
}
