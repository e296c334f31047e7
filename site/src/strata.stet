// The cut through the rock, as textures that have a row for each layer. A row is made from its own
// layer and nothing else.
import gpu
import graphics { Frame, Texture }
import shading { Camera2d, Quad, Rgba, Vec2, mix, rgba, transparent, vec2 }
import ./cut { Column, Joint }
import ./lake { Place }
import ./layer { Layer }
import ./layout { Layout }
import ./look
import ./recall { Recalled }
import ./rock { Rock }
import ./weather

// There are more rows than the tallest cliff shows.
pub const rows = 192

// A joint that hasn't opened is taken to be this far away, in paces.
const out_of_reach: F32 = 0.4

// `form` has the distance to the nearest joint, the way that the stone faces, and its shade.
// `fire` has the tile's glow, its warmth, and the temperature. The camera's y is a depth in layers.
pub data Sheets { camera: Camera2d, form: Texture, fire: Texture }

// The layers from `highest` to `deepest`, cut along the line that runs across the lake at y.
pub data Section { y: F32, highest: Int, deepest: Int }

pub type Strata { section: Section, strips: List<Strip>, on_gpu: gpu.Buffer<Strip> }

// One facet of one layer. Each Vec2 has a number for its left and one for its right.
data Strip {
  depth: F32,
  edges: Vec2,
  joints: Vec2,
  temperatures: Vec2,
  facing: F32,
  shade: F32,
  glow: F32,
  warmth: F32,
}

pub fn Strata.new() -> Strata {
  Strata {
    section: Section { y: 0, highest: 0, deepest: -1 },
    strips: [],
    on_gpu: gpu.Buffer.of(List<Strip>()),
  }
}

// Changes to another section, and only cuts the layers that the last one didn't have.
pub fn Strata.show(edit self, rock: Rock, recalled: Recalled, section: Section) {
  if section == @section { return }
  is_same_line = section.y == @section.y
  @strips.retain(
    strip => is_same_line and F32(section.highest) <= strip.depth <= F32(section.deepest)
  )
  for number in section.highest..=section.deepest {
    if is_same_line and @section.highest <= number <= @section.deepest { continue }
    layer = recalled.layer(number, rock) else panic("a section has only layers that are ready")
    for column in cut.columns(layer, section.y) {
      @strips.append(strips_of(column, layer, section.y, F32(number)))
    }
  }

  (@section, @on_gpu) = (section, gpu.Buffer.of(@strips))
}

fn strips_of(column: Column, layer: Layer, y: F32, depth: F32) -> List<Strip> {
  // The crust above the first cracks is all one piece.
  is_free = column.tile.is_outlined()
  column.facets().map(facet => Strip {
    depth,
    edges: vec2(facet.left, facet.right),
    joints: vec2(place_of(column.left, -1), place_of(column.right, 1)),
    temperatures: vec2(facet.left, facet.right).map(x => temperature(layer, vec2(x, y))),
    facing: if is_free { facet.facing } else { 0 },
    shade: if is_free { look.shade_of(column.tile.cell) } else { 0.5 },
    glow: column.tile.glow,
    warmth: column.tile.warmth(),
  })
}

fn place_of(joint: Joint, outward: F32) -> F32 {
  if joint.is_open { joint.x } else { joint.x + outward * out_of_reach }
}

fn temperature(layer: Layer, at: Vec2) -> F32 {
  layer.temperature(weather.spot_under(Place.at(at.to_f64())))
}

pub fn Strata.draw(self, edit frame: Frame, layout: Layout) -> Sheets {
  camera = Camera2d {
    top_left: vec2(layout.camera.top_left.x, F32(@section.highest) - 0.5),
    size: vec2(layout.camera.size.x, F32(rows)),
  }

  form = frame.render_to_texture(frame.width, rows, transparent, (edit pass) => {
    pass.camera = camera
    pass.draw_quads(@on_gpu, :replace, quad_of, (pixel, strip) => strip.form_at(pixel.uv.x))
  })

  fire = frame.render_to_texture(frame.width, rows, transparent, (edit pass) => {
    pass.camera = camera
    pass.draw_quads(@on_gpu, :replace, quad_of, (pixel, strip) => strip.fire_at(pixel.uv.x))
  })

  Sheets { camera, form, fire }
}

fn quad_of(strip: Strip) -> Quad {
  (left, right) = (strip.edges.x, strip.edges.y)
  Quad {
    center: vec2((left + right) / 2, strip.depth),
    across: vec2((right - left) / 2, 0),
    down: vec2(0, 0.5),
  }
}

fn Strip.form_at(self, share: F32) -> Rgba {
  x = mix(@edges.x, @edges.y, share)
  rgba(min(min(x - @joints.x, @joints.y - x), out_of_reach), @facing, @shade, 0)
}

fn Strip.fire_at(self, share: F32) -> Rgba {
  rgba(@glow, @warmth, mix(@temperatures.x, @temperatures.y, share), 0)
}

expect Layout(each(0.05, 0.5, 1.6, 9.0)).layers_in_cliff() < min(rows, recall.reach_up)
