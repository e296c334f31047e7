// What the viewer's hands are doing to the floor.
import shading { Vec2, vec2 }
import ./layout { Layout, cliff_share }
import ./present { Stroke, Tool }
import ./world { World }

// Until a stroke lands, its points run from (0, 0) to (1, 1) across the window, as a hand's do.
type Hand { tool: Tool, at: Vec2 }

const drops_in_a_tap = 9

pub var tool = Tool.heat
pub var tried = Set<Tool>()

// Each pointer that's down on the floor, by its id.
var hands = Map<Int, Hand>()

// Strokes wait here for the next tick, so that even the quickest leaves its mark.
var strokes: List<Stroke> = []

pub fn choose(chosen: Tool) { @tool = chosen }

// The right button or Shift gives the other tool.
pub fn press(event: PointerEvent) {
  is_other = event.button == 2 or event.shift
  hand = Hand {
    tool: if (@tool == :heat) != is_other { :heat } else { :rain },
    at: point_of(event),
  }

  @hands[event.id] = hand
  @tried.add(hand.tool)
  @strokes.push(Stroke { tool: hand.tool, from: hand.at, to: hand.at, drops: drops_in_a_tap })
}

pub fn drag(event: PointerEvent) {
  hand = @hands.get(event.id) else return
  stroke = Stroke { tool: hand.tool, from: hand.at, to: point_of(event), drops: 0 }
  @hands[event.id] = Hand { tool: stroke.tool, at: stroke.to }
  @strokes.push(stroke)
}

pub fn lift(event: PointerEvent) { _ = @hands.swap_remove(event.id) }

// A hand that leaves the floor is kept to its edge.
fn point_of(event: PointerEvent) -> Vec2 {
  uv = vec2(F32(event.x / max(event.width, 1.0)), F32(event.y / max(event.height, 1.0)))
  uv.max(vec2(0, cliff_share)).min(vec2(1, 1))
}

// A hand leaves no mark on a lake that's waiting, since the viewer wouldn't see it land.
pub fn forget_strokes() { @strokes.clear() }

// This is called just before each tick, so the floor never changes unless its time does.
pub fn apply(edit world: World, layout: Layout) {
  for stroke in replace(edit @strokes, []) { world.touch(landed(stroke, layout)) }

  // A hand that's held still goes on heating or raining.
  for _, hand in @hands {
    world.touch(landed(Stroke { tool: hand.tool, from: hand.at, to: hand.at, drops: 1 }, layout))
  }
}

fn landed(stroke: Stroke, layout: Layout) -> Stroke {
  Stroke { ..stroke, from: layout.to_lake(stroke.from), to: layout.to_lake(stroke.to) }
}
