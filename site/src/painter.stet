// Puts a frame together.
import browser
import graphics { Frame, Texture }
import shading { Rgb, Vec2, black, direction, exp, sqrt, transparent, vec2 }
import ./floor_art
import ./maps { Shapes }
import ./layer { Layer }
import ./layout { Layout }
import ./world { World }

const glare_samples = 24

// Turning by this much each time spreads samples evenly round a point.
const golden_angle: F32 = 2.4

pub fn paint(canvas: HTMLCanvasElement, world: World, layout: Layout) {
  var frame = Frame.new(canvas)
  layer = Layer.of(world.front)
  maps = Shapes.of(layer, layout).draw(edit frame)
  blur = layout.camera.size.y / F32(frame.height)
  (age, time) = (F32(layer.time), F32(layer.time))
  scene = frame.render_to_texture(frame.width, frame.height, transparent, (edit pass) => {
    pass.camera = layout.camera
    pass.fill(pixel => floor_art.light_at(maps, pixel.position_2d(), layout, blur, age, time))
  })

  near_glare = blurred(edit frame, scene, vec2(0.35, 0.35) / layout.camera.size)
  far_glare = blurred(edit frame, near_glare, vec2(1.8, 1.8) / layout.camera.size)
  frame.render_to_screen(black, (edit pass) => pass.fill(pixel => {
    glare = near_glare.sample(pixel.uv) * 0.07 + far_glare.sample(pixel.uv) * 0.045
    (scene.sample(pixel.uv) + glare).rgb().map(film_curve)
  }))
}

fn blurred(edit frame: Frame, picture: Texture, radius: Vec2) -> Texture {
  (width, height) = (max(frame.width / 4, 1), max(frame.height / 4, 1))
  frame.render_to_texture(width, height, transparent, (edit pass) => pass.fill(pixel => {
    var sum = black
    for k in 0..glare_samples {
      reach = (F32(k) + 0.5) / F32(glare_samples)
      sum += picture.sample(pixel.uv + direction(F32(k) * golden_angle) * radius * reach).rgb()
    }

    sum / F32(glare_samples)
  }))
}

// Deepens the shadows, and lets bright light fade gently toward white.
fn film_curve(light: F32) -> F32 { max(1 - exp(-light * 1.4), 0).pow(1.25) }
