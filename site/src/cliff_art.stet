// The shader for the cliff of columns, and for the sky above it.
import shading { Rgb, Rgba, Vec2, exp, floor, fract, mix, noise, rgb, saturate, smoothstep, vec2 }
import ./layout { layers_per_pace }
import ./look { Scene, clouds, incandescence }
import ./strata { Sheets }

// Depths in layers. The cliff has `foot` at the bottom, and the sheets have the layers from
// `highest` to `deepest`. The rest aren't ready yet.
pub data Depths { foot: F32, highest: F32, deepest: F32 }

// The band of melt under the newest layer is this thick, in paces.
pub const seam: F32 = 0.1

pub fn light_at(at: Vec2, sheets: Sheets, depths: Depths, scene: Scene) -> Rgb {
  height = scene.layout.foot - at.y
  depth = depths.foot - (height - seam) * layers_per_pace
  on_sheets = vec2(at.x, max(min(depth, depths.deepest), depths.highest))
  uv = (on_sheets - sheets.camera.top_left) / sheets.camera.size
  face = rock_face(
    sheets.form.sample(uv),
    sheets.fire.sample(uv),
    vec2(at.x, depth / layers_per_pace),
    height,
    scene,
  )

  is_ready = depths.highest <= max(min(depth, depths.foot), 0) < depths.deepest + 1
  below_top = depth / layers_per_pace
  capped = if is_ready {
    face + rgb(0.05, 0.06, 0.1) * smoothstep(0.12, 0, below_top)
  } else {
    look.mist(at)
  }

  solid = if below_top > scene.blur {
    capped
  } else {
    sky(vec2(at.x, -below_top), scene.time)
      .mix(capped, smoothstep(-scene.blur, scene.blur, below_top))
  }

  melt = 0.6 + 0.35 * noise(vec2(at.x * 1.3 - scene.time * 0.3, scene.time * 0.5))
  solid + incandescence(melt * smoothstep(seam * 2.2, 0, height))
}

// `on_rock` is a place that rises with the rock, so that its grain does too.
fn rock_face(form: Rgba, fire: Rgba, on_rock: Vec2, height: F32, scene: Scene) -> Rgb {
  (distance, facing, shade) = (form.r, form.g, form.b)
  grain = clouds(on_rock * vec2(7, 3))

  // Real columns are banded too, with a band for each step that their cracks took.
  bands = noise(vec2(shade * 90 + on_rock.x * 0.7, on_rock.y * 7))
  texture = (0.6 + grain * 0.8) * (0.82 + bands * 0.36)
  skylight = 0.35 + 2.3 * saturate(0.5 - facing * 0.55).powi(2)
  underglow = rgb(0.2, 0.05, 0.004) * (exp(-height * 1.1) * (0.6 + facing * 0.55))
  stone =
    rgb(0.03, 0.04, 0.068) * (skylight * (0.7 + shade * 0.6) * (1 - 0.6 * exp(-height))) + underglow

  bulge = smoothstep(0, 0.3, distance)
  stain = look.ember(fire.r, 0.75 + 0.2 * bulge - facing * 0.2) * mix(0.13, 0.05, fire.g)
  burn = smoothstep(0.03, 0.3, fire.b)
  scar = scorch(fire.b) * burn + rgb(0.03, 0.16, 0.3) * max(-fire.b, 0)
  joint = smoothstep(0.045 + scene.blur * 0.5, 0.012, distance)
  ((stone * (1 - 0.8 * saturate(fire.r.abs() + fire.b)) + stain * (1 - burn) + scar) * texture).mix(
    incandescence(0.62 * exp(-height * 0.9)),
    joint,
  )
}

// Heat's scar is a bright orange, and nearly white where it was hottest. No cell has either color.
fn scorch(heat: F32) -> Rgb {
  rgb(1.1, 0.24, 0.025).mix(rgb(2.2, 1.1, 0.5), saturate(heat).powi(3))
}

// Dusk over the rim of the crater. `at.y` is the height above the rock.
fn sky(at: Vec2, time: F32) -> Rgb {
  dusk = rgb(0.008, 0.012, 0.04) + rgb(0.3, 0.075, 0.05) * exp(-at.y * 0.5)
  fumes = smoothstep(0.4, 0.9, clouds(vec2(at.x * 0.16 - time * 0.03, at.y * 0.5 - time * 0.08)))
  air = dusk * (1 + fumes * 1.2) + rgb(0.6, 0.7, 1) * (star(at) * smoothstep(2, 6, at.y))

  far_rim = 0.6 + clouds(vec2(at.x * 0.17, 3)) * 2.8
  near_rim = 0.1 + clouds(vec2(at.x * 0.3, 11)) * 1.7
  wall =
    rgb(0.008, 0.008, 0.016) + rgb(0.3, 0.05, 0.01) * (exp(-at.y * 2.5) * clouds(at * vec2(3, 1.5)))
  air
    .mix(dusk * 0.4, smoothstep(0.03, -0.03, at.y - far_rim))
    .mix(wall, smoothstep(0.03, -0.03, at.y - near_rim))
}

fn star(at: Vec2) -> F32 {
  square = at.map(floor)
  center = vec2(noise(square), noise(square + 71)) * 0.8 + 0.1
  smoothstep(0.05, 0, (at.map(fract) - center).length()) * noise(square + 19).powi(5)
}
