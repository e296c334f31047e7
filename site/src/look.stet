// The colors and textures that the floor and the cliff share.
import shading { Rgb, Vec2, abs, noise, random, rgb, saturate, smoothstep, vec2 }
import ./layout { Layout }

// What every shader needs to know. `blur` is the size of a pixel in paces, and `time` is the age of
// the lake in the layer that's shown.
pub data Scene { layout: Layout, blur: F32, time: F32 }

// Cold basalt, under the evening sky.
pub const basalt: Rgb = rgb(0.014, 0.021, 0.042)

// The light from hot rock, which goes from dull red to yellow as `heat` goes from 0 to 1.
pub fn incandescence(heat: F32) -> Rgb {
  square = heat * heat
  rgb(4.2 * square, 1.15 * square * square + 0.1 * square, 0.12 * square * square * square)
}

// The light from a cell that has too few sides, which is gold, or too many, which is crimson. Like
// a real ember's, its color deepens as it dims.
pub fn ember(glow: F32, brightness: F32) -> Rgb {
  level = brightness * (saturate(abs(glow)) + 0.2 * smoothstep(1, 2, abs(glow)))
  gold = rgb(2.6, 0.35 + 0.85 * level, 0.07 * level * level)
  crimson = rgb(1.25, 0.028 * level * level, 0.025 + 0.025 * level)
  (if glow < 0 { gold } else { crimson }) * (level * level)
}

// Each cell's stone is a little lighter or darker than the next, all the way up its column.
pub fn shade_of(cell: Int) -> F32 { random(cell) }

// Noise at three scales. Turning each one hides the noise's grid.
pub fn clouds(at: Vec2) -> F32 {
  noise(at) * 0.55
    + noise(at.rotate(vec2(1.7, 1.2))) * 0.3
    + noise(at.rotate(vec2(1.9, 4.1))) * 0.15
}

// Stands in for rock that's still being brought back. It mustn't look like stone or like the sky.
pub fn mist(at: Vec2) -> Rgb { rgb(0.1, 0.1, 0.1) * (0.8 + clouds(at * 0.3) * 0.5) }

// Open lava, with rafts of crust adrift on it. There are fewer where it's hotter.
pub fn lava(at: Vec2, heat: F32, time: F32) -> Rgb {
  swirl = vec2(noise(at * 0.7 + vec2(time * 0.25, 3)), noise(at * 0.7 - vec2(9, time * 0.2)))
  rafts = clouds(at * 1.5 + swirl * 2.2)
  veins = 1 - saturate(abs(rafts - 0.5) * 7)
  incandescence(heat * (0.5 + 0.3 * heat + 0.26 * veins * veins + 0.3 * (swirl.x - 0.5)))
}
