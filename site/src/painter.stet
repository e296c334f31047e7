// Puts a frame together.
import browser
import gpu
import graphics { Frame, Texture }
import shading { Vec2, black, direction, exp, transparent, vec2 }
import ./air_art
import ./cliff_art { Depths }
import ./floor_art
import ./layer { Layer }
import ./layout { Layout }
import ./look { Scene }
import ./maps { Maps, Shapes }
import ./present { Present }
import ./recall { Recalled, Stretch }
import ./rock { Rock }
import ./strata { Section, Strata }
import ./world { World }

const glare_samples = 24

// Turning by this much each time spreads samples evenly round a point.
const golden_angle: F32 = 2.4

// What the viewer has chosen to see. `line` is the y along which the rock is cut, and `still` is
// the layer that they've climbed to, unless they're following a front.
pub data Viewpoint { layout: Layout, line: F32, still: Int? }

// Keeps what's already on the GPU for one world.
pub type Painter { strata: Strata, shapes: Shapes, sparks: gpu.Buffer<u32> }

pub fn Painter.new(world: World) -> Painter {
  Painter {
    strata: Strata(),
    shapes: Shapes.of(Layer.of(world.present.front), Layout(1)),
    sparks: air_art.spark_numbers(),
  }
}

// `present` is the world's, or a rerun's.
pub fn Painter.paint(
  edit self,
  canvas: HTMLCanvasElement,
  rock: Rock,
  present: Present,
  recalled: Recalled,
  viewpoint: Viewpoint,
) {
  (layout, line) = (viewpoint.layout, viewpoint.line)
  has_floor = @prepare_floor(rock, present, recalled, viewpoint)
  depths = @prepare_cliff(rock, present, recalled, viewpoint)

  var frame = Frame.new(canvas)
  (maps, sheets) = (@shapes.draw(edit frame), @strata.draw(edit frame, layout))
  scene = Scene { layout, blur: layout.camera.size.y / F32(frame.height), time: F32(@shapes.time) }
  picture = frame.render_to_texture(frame.width, frame.height, transparent, (edit pass) => {
    pass.camera = layout.camera
    pass.fill(pixel => {
      at = pixel.position_2d()
      if at.y < layout.foot { return cliff_art.light_at(at, sheets, depths, scene) }
      floor = if has_floor { floor_art.light_at(at, maps, scene) } else { look.mist(at) }
      floor + floor_art.cut_line(at, line, scene)
    })

    if has_floor { air_art.draw_sparks(edit pass, @sparks, maps, scene) }

    // At the bottom time stands still, and steam would hang there for good.
    if viewpoint.still is none and present.deepest() < world.bottom {
      air_art.draw_rain(edit pass, present.drops, scene)
    }
  })

  develop(frame, picture, layout)
}

// Returns false if the layer isn't ready. The shapes are then another layer's.
fn Painter.prepare_floor(
  edit self,
  rock: Rock,
  present: Present,
  recalled: Recalled,
  viewpoint: Viewpoint,
) -> Bool {
  (front, layout) = (present.front, viewpoint.layout)
  if viewpoint.still is some(number) {
    layer = recalled.layer(number, rock) else return false
    if not @has_shapes(layer.time, layout) { @shapes = Shapes.of(layer, layout) }
  } else if not @has_shapes(front.now(), layout) {
    @shapes = Shapes.of(Layer.of(front), layout)
  }

  true
}

fn Painter.has_shapes(self, time: F64, layout: Layout) -> Bool {
  @shapes.time == time and @shapes.layout == layout
}

fn Painter.prepare_cliff(
  edit self,
  rock: Rock,
  present: Present,
  recalled: Recalled,
  viewpoint: Viewpoint,
) -> Depths {
  shown = viewpoint.still else present.deepest()
  foot = if viewpoint.still is none { present.depth() } else { F64(shown) }
  Stretch { highest, deepest } =
    recalled.ready_part(Stretch.in_cliff(shown, viewpoint.layout), rock)
  @strata.show(rock, recalled, Section { y: viewpoint.line, highest, deepest })
  Depths { foot: F32(foot), highest: F32(highest), deepest: F32(deepest) }
}

// Adds the glare round bright things, and puts the picture on the screen.
fn develop(take frame: Frame, picture: Texture, layout: Layout) {
  near_glare = blurred(edit frame, picture, vec2(0.35, 0.35) / layout.camera.size)
  far_glare = blurred(edit frame, near_glare, vec2(1.6, 1.6) / layout.camera.size)
  frame.render_to_screen(black, (edit pass) => pass.fill(pixel => {
    glare = near_glare.sample(pixel.uv) * 0.09 + far_glare.sample(pixel.uv) * 0.07
    (picture.sample(pixel.uv) + glare).rgb().map(film_curve)
  }))
}

fn blurred(edit frame: Frame, picture: Texture, radius: Vec2) -> Texture {
  (width, height) = (max(frame.width / 4, 1), max(frame.height / 4, 1))
  frame.render_to_texture(width, height, transparent, (edit pass) => pass.fill(pixel => {
    var sum = black
    for k in 0..glare_samples {
      reach = (F32(k) + 0.5) / F32(glare_samples)
      sum += picture.sample(pixel.uv + direction(F32(k) * golden_angle) * radius * reach).rgb()
    }

    sum / F32(glare_samples)
  }))
}

// Deepens the shadows, and lets bright light fade gently toward white.
fn film_curve(light: F32) -> F32 { max(1 - exp(-light * 1.4), 0).pow(1.25) }
