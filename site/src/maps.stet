// Draws a layer's tiles, cracks and weather into textures, for the shaders to look things up in.
import gpu
import graphics { Frame, RenderPass, Texture }
import shading { Camera2d, Quad, Vec2, rgba, saturate, transparent }
import ./layer { Layer, Tile }
import ./layout { Layout }
import ./look
import ./weather { columns, rows }

// How far from a crack its bevel and its light reach, in paces.
pub const crack_reach: F32 = 0.3

// `tiles` has each tile's glow, shade and warmth, and how far out the pixel is from heart to rim.
// `cracks` has the nearness of the nearest crack, and the most warmth times nearness cubed. Those
// two cover the window. `weather` has the heat and the wetness, and covers the lake.
pub data Maps { tiles: Texture, cracks: Texture, weather: Texture }

// The triangle between a tile's heart and one of its sides.
data Wedge { heart: Vec2, from: Vec2, to: Vec2, glow: F32, shade: F32, warmth: F32 }
data Crack { from: Vec2, to: Vec2, warmth: F32 }

// The part of a layer that's in view, ready on the GPU.
pub type Shapes {
  pub readonly time: F64,
  pub readonly layout: Layout,
  wedges: gpu.Buffer<Wedge>,
  cracks: gpu.Buffer<Crack>,
  temperatures: gpu.Buffer<F32>,
}

pub fn Shapes.of(layer: Layer, layout: Layout) -> Shapes {
  tiles = layer.tiles_between(layout.foot - 0.5, layout.bottom() + 0.5)
  Shapes {
    time: layer.time,
    layout,
    wedges: gpu.Buffer.of(wedges_of(tiles)),
    cracks: gpu.Buffer.of(open_cracks(tiles)),
    temperatures: gpu.Buffer.of(List.filled_by(columns * rows, spot => layer.temperature(spot))),
  }
}

fn wedges_of(tiles: [Tile]) -> List<Wedge> {
  var wedges = List<Wedge>()
  for tile in tiles {
    (heart, glow, shade, warmth) = (tile.heart, tile.glow, look.shade_of(tile.cell), tile.warmth())
    for side in tile.sides {
      wedges.push(Wedge { heart, from: side.from, to: side.to, glow, shade, warmth })
    }
  }

  wedges
}

// Each crack is a side of two tiles, so only the one that runs downward is taken.
fn open_cracks(tiles: [Tile]) -> List<Crack> {
  var cracks = List<Crack>()
  for tile in tiles {
    for side in tile.sides {
      runs_down = side.from.y < side.to.y or (side.from.y == side.to.y and side.from.x < side.to.x)
      if not runs_down or side.open_from >= side.open_to { continue }
      (from, to) = (side.from.mix(side.to, side.open_from), side.from.mix(side.to, side.open_to))
      cracks.push(Crack { from, to, warmth: side.warmth })
    }
  }

  cracks
}

pub fn Shapes.draw(self, edit frame: Frame) -> Maps {
  (width, height, camera) = (frame.width, frame.height, @layout.camera)
  tiles = frame.render_to_texture(width, height, transparent, (edit pass) => {
    draw_tiles(edit pass, @wedges, camera)
  })

  cracks = frame.render_to_texture(width, height, transparent, (edit pass) => {
    pass.camera = camera
    draw_cracks(edit pass, @cracks)
  })

  temperatures = frame.render_to_texture(columns, rows, transparent, (edit pass) => {
    draw_weather(edit pass, @temperatures)
  })

  Maps { tiles, cracks, weather: temperatures }
}

fn draw_tiles(edit pass: RenderPass, wedges: gpu.Buffer<Wedge>, camera: Camera2d) {
  pass.draw(
    :triangles,
    3,
    wedges.size,
    :replace,
    (corner, k) => {
      wedge = try wedges.items().get(k)
      at = if corner == 0 { wedge.heart } else if corner == 1 { wedge.from } else { wedge.to }
      outward: F32 = if corner == 0 { 0 } else { 1 }
      (camera.project(at), rgba(wedge.glow, wedge.shade, wedge.warmth, outward))
    },
    (_, blended, _) => blended,
  )
}

fn draw_cracks(edit pass: RenderPass, cracks: gpu.Buffer<Crack>) {
  pass.draw_quads(
    cracks,
    :max,
    crack => Quad.stroke(crack.from, crack.to, crack_reach),
    (pixel, crack) => {
      (offset, span) = (pixel.position_2d() - crack.from, crack.to - crack.from)
      along = saturate(offset.dot(span) / max(span.length_squared(), 1e-8))
      nearness = saturate(1 - (offset - span * along).length() / crack_reach)
      rgba(nearness, nearness.powi(3) * crack.warmth, 0, 0)
    },
  )
}

fn draw_weather(edit pass: RenderPass, temperatures: gpu.Buffer<F32>) {
  pass.fill_with_alpha(:replace, pixel => {
    temperature = temperatures.items().get(pixel.row() *% columns +% pixel.column()) else 0
    rgba(max(temperature, 0), max(-temperature, 0), 0, 0)
  })
}
