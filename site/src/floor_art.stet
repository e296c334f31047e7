// The shader for the floor.
import shading { Rgb, Rgba, Vec2, exp, fract, mix, noise, rgb, saturate, smoothstep, vec2 }
import ./layout { lake_size }
import ./look { Scene, clouds, incandescence }
import ./maps { Maps, crack_reach }

pub fn light_at(at: Vec2, maps: Maps, scene: Scene) -> Rgb {
  Scene { layout, blur, time } = scene

  // Looking the maps up a little askew makes straight cracks ragged.
  askew = vec2(noise(at * 5), noise(at * 5 + 40)) - 0.5
  uv = layout.to_window(at + askew * 0.05)
  (tile, crack) = (maps.tiles.sample(uv), maps.cracks.sample(uv))
  toward_sky = maps.cracks.sample(uv - vec2(0.018, 0.03) / layout.camera.size)
  air = maps.weather.sample(at / lake_size)

  distance = (1 - crack.r) * crack_reach
  bevel = (toward_sky.r - crack.r) * crack_reach / 0.035 * smoothstep(0.17, 0.05, distance)
  grain = clouds(at * 6)
  solid = stone(tile, grain, bevel, air.g) * (1 - 0.6 * saturate(tile.r.abs()))
    + inner_fire(tile, grain, distance, time)
  warmth = crack.g / max(crack.r.powi(3), 0.001)
  cracked = with_crack(solid, at, distance, warmth * warmth, blur, time)

  // At first the whole lake is open lava, and its skin darkens in patches.
  heat = max(
    air.r * (1.7 - 0.6 * air.r) + (grain - 0.5) * 0.1,
    0.72 - time * 0.14 - noise(at * 0.22) * 0.45,
  )
  if heat < 0.06 { return cracked }
  cracked * smoothstep(0.6, 0.15, air.r) + look.lava(at, (heat - 0.06) / 0.94, time)
}

fn stone(tile: Rgba, grain: F32, bevel: F32, wetness: F32) -> Rgb {
  // Tiles only look different once their cracks have opened and begun to cool.
  shade = mix(0.5, tile.g, smoothstep(1, 0.85, tile.b))
  color = look.basalt.mix(rgb(0.014, 0.009, 0.011), tile.b * tile.b)
  dry = color * ((0.7 + shade * 0.6) * (0.55 + grain * 0.9) * max(1 + bevel * 0.9, 0.2))
  dry + rgb(0.02, 0.07, 0.14) * (wetness * (0.3 + grain + max(bevel, 0)))
}

// A new tile's glow is held back, so that its cracks can be seen first.
fn inner_fire(tile: Rgba, grain: F32, distance: F32, time: F32) -> Rgb {
  core = 1 - tile.a * tile.a
  flicker = 1 + 0.07 * (time * (2 + tile.g * 2) + tile.g * 60).sin()
  shape = (0.16 + 0.6 * core * core + 0.25 * smoothstep(0, 0.15, distance)) * (0.6 + grain * 0.8)
  look.ember(tile.r, shape * flicker * mix(1, 0.22, smoothstep(0.6, 1, tile.b)))
}

// A young crack gapes and glares. An old one is a dark line, with a thread of red at the bottom.
fn with_crack(solid: Rgb, at: Vec2, distance: F32, warmth: F32, blur: F32, time: F32) -> Rgb {
  breath = noise(at * 0.45 + vec2(time * 0.11, time * -0.07))
  heat = mix(0.1 + breath * breath * 0.3, 0.8 + breath * 0.25, saturate(warmth))
  width = 0.012 + 0.022 * heat
  gap = smoothstep(width + 0.03 + blur, width, distance)
  thread = smoothstep(width + blur * 0.7, width - blur * 0.7, distance)
  spill = exp(-distance * 16) * smoothstep(crack_reach, 0.1, distance)
  solid * (1 - gap * 0.9)
    + incandescence(heat) * thread
    + incandescence(heat * 0.6) * (spill * 0.16)
}

// The dashes that show where the rock is cut.
pub fn cut_line(at: Vec2, line: F32, scene: Scene) -> Rgb {
  dash = smoothstep(0.3, 0.25, (fract(at.x * 2) - 0.5).abs())
  rgb(0.16, 0.22, 0.32) * (dash * smoothstep(0.015 + scene.blur, 0.005, (at.y - line).abs()))
}
