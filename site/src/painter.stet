// Puts a frame together.
import browser
import gpu
import graphics { Frame, Texture }
import shading { Vec2, black, direction, exp, transparent, vec2 }
import ./air_art
import ./cliff_art { Depths }
import ./floor_art
import ./layer { Layer }
import ./layout { Layout, layers_per_pace }
import ./look { Scene }
import ./maps { Maps, Shapes }
import ./strata { Section, Strata }
import ./world { World }

const glare_samples = 24

// Turning by this much each time spreads samples evenly round a point.
const golden_angle: F32 = 2.4

// What the viewer has chosen to see. `line` is the y along which the rock is cut, and `past` is the
// layer that they've climbed to, unless they're at the front.
pub data Viewpoint { layout: Layout, line: F32, past: Int? }

// Keeps what's already on the GPU for one world.
pub type Painter { strata: Strata, shapes: Shapes, sparks: gpu.Buffer<u32> }

pub fn Painter.new(world: World) -> Painter {
  Painter {
    strata: Strata(),
    shapes: Shapes.of(Layer.of(world.present.front), Layout(1)),
    sparks: air_art.spark_numbers(),
  }
}

pub fn Painter.paint(edit self, canvas: HTMLCanvasElement, world: World, viewpoint: Viewpoint) {
  (layout, line) = (viewpoint.layout, viewpoint.line)
  @prepare_floor(world, viewpoint)
  depths = @prepare_cliff(world, viewpoint)

  var frame = Frame.new(canvas)
  (maps, sheets) = (@shapes.draw(edit frame), @strata.draw(edit frame, layout))
  scene = Scene { layout, blur: layout.camera.size.y / F32(frame.height), time: F32(@shapes.time) }
  picture = frame.render_to_texture(frame.width, frame.height, transparent, (edit pass) => {
    pass.camera = layout.camera
    pass.fill(pixel => {
      at = pixel.position_2d()
      if at.y < layout.foot { return cliff_art.light_at(at, sheets, depths, scene) }
      floor_art.light_at(at, maps, scene) + floor_art.cut_line(at, line, scene)
    })

    air_art.draw_sparks(edit pass, @sparks, maps, scene)
    if viewpoint.past is none { air_art.draw_rain(edit pass, world.present.drops, scene) }
  })

  develop(frame, picture, layout)
}

fn Painter.prepare_floor(edit self, world: World, viewpoint: Viewpoint) {
  time = if viewpoint.past is some(number) {
    world.rock.layer(number).time
  } else {
    world.present.front.now()
  }

  if @shapes.time == time and @shapes.layout == viewpoint.layout { return }
  @shapes = match viewpoint.past {
    some(number) => Shapes.of(world.rock.layer(number), viewpoint.layout)
    none => Shapes.of(Layer.of(world.present.front), viewpoint.layout)
  }
}

fn Painter.prepare_cliff(edit self, world: World, viewpoint: Viewpoint) -> Depths {
  deepest = viewpoint.past else world.rock.deepest()
  foot = if viewpoint.past is none { world.depth() } else { F64(deepest) }
  in_view =
    (viewpoint.layout.cliff_height() * layers_per_pace + 4).to_int_clamped(0, strata.rows - 1)
  highest = max(world.rock.worn_away, deepest - in_view)
  @strata.show(world.rock, Section { y: viewpoint.line, highest, deepest })
  Depths { foot: F32(foot), highest: F32(highest), deepest: F32(deepest) }
}

// Adds the glare round bright things, and puts the picture on the screen.
fn develop(take frame: Frame, picture: Texture, layout: Layout) {
  near_glare = blurred(edit frame, picture, vec2(0.35, 0.35) / layout.camera.size)
  far_glare = blurred(edit frame, near_glare, vec2(1.6, 1.6) / layout.camera.size)
  frame.render_to_screen(black, (edit pass) => pass.fill(pixel => {
    glare = near_glare.sample(pixel.uv) * 0.09 + far_glare.sample(pixel.uv) * 0.07
    (picture.sample(pixel.uv) + glare).rgb().map(film_curve)
  }))
}

fn blurred(edit frame: Frame, picture: Texture, radius: Vec2) -> Texture {
  (width, height) = (max(frame.width / 4, 1), max(frame.height / 4, 1))
  frame.render_to_texture(width, height, transparent, (edit pass) => pass.fill(pixel => {
    var sum = black
    for k in 0..glare_samples {
      reach = (F32(k) + 0.5) / F32(glare_samples)
      sum += picture.sample(pixel.uv + direction(F32(k) * golden_angle) * radius * reach).rgb()
    }

    sum / F32(glare_samples)
  }))
}

// Deepens the shadows, and lets bright light fade gently toward white.
fn film_curve(light: F32) -> F32 { max(1 - exp(-light * 1.4), 0).pow(1.25) }
