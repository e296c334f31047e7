// What's in the air over the floor: splashes, steam and sparks.
import gpu
import graphics { RenderPass }
import shading { Quad, Rgba, Vec2, floor, fract, random, rgb, saturate, smoothstep, vec2 }
import ./layout { lake_size }
import ./look { Scene, clouds, incandescence }
import ./maps { Maps }
import ./present { Drop, seconds_of_steam }

// A drop, whose life runs from 0 when it lands to 1 when its steam has gone.
data Puff { at: Vec2, life: F32 }

pub fn draw_rain(edit pass: RenderPass, drops: [Drop], scene: Scene) {
  puffs = gpu.Buffer.of(drops.map(drop => Puff {
    at: drop.at.to_f32(),
    life: saturate((scene.time - F32(drop.fell_at)) / F32(seconds_of_steam)),
  }))

  pass.draw_quads(
    puffs,
    :add,
    puff => Quad.square(puff.at, 0.7),
    (pixel, puff) => puff.splash_at(pixel.uv),
  )
  pass.draw_quads(puffs, :alpha, puff => puff.cloud(), (pixel, puff) => puff.steam_at(pixel.uv))
}

fn Puff.splash_at(self, uv: Vec2) -> Rgba {
  spread = saturate(@life * 8)
  ring = smoothstep(0.08, 0, ((uv * 2 - 1).length() - spread.sqrt() * 0.9).abs())
  rgb(0.5, 1.1, 1.8).with_alpha(ring * (1 - spread).powi(2))
}

fn Puff.cloud(self) -> Quad {
  Quad.square(@at + vec2(1.6 * @life * @life, -3 * @life), 0.5 + 1.5 * @life.sqrt())
}

// Steam is lit by the cracks at first, and then by the sky.
fn Puff.steam_at(self, uv: Vec2) -> Rgba? {
  body = smoothstep(1, 0.1, (uv * 2 - 1).length())
  if body == 0 { return none }
  wisps = smoothstep(0.35, 0.8, clouds(uv * 3 + @at * 7 + vec2(0, @life * 1.5)))
  fade = smoothstep(0, 0.1, @life) * (1 - @life).powi(2)
  rgb(0.6, 0.5, 0.48).mix(rgb(0.4, 0.52, 0.72), @life.sqrt()).with_alpha(body * wisps * fade * 0.3)
}

// Sparks have no state. Each has a number, from which the time says where it is.
pub fn spark_numbers() -> gpu.Buffer<u32> { gpu.Buffer.of(List.filled_by(2400, k => u32(k))) }

// Each flight starts somewhere new, and is only seen if the floor there is molten or glowing.
pub data Flight { start: Vec2, life: F32, lean: F32 }

pub fn flight_of(spark: u32, time: F32) -> Flight {
  clock = time * (0.35 + random(spark) * 0.3) + F32(spark) * 0.618
  seed = (u32.wrap(floor(clock).to_int_clamped(0, 1_000_000)) *% 7919 +% spark) *% 3
  Flight {
    start: vec2(random(seed), random(seed +% 1)) * lake_size,
    life: fract(clock),
    lean: random(seed +% 2) - 0.3,
  }
}

pub fn Flight.quad(self) -> Quad {
  sway = @lean * @life * 1.4 + (@life * 7 + @lean * 40).sin() * @life * 0.15
  Quad.square(@start + vec2(sway, -2 * @life), 0.06)
}

fn Flight.light_at(self, uv: Vec2, maps: Maps, scene: Scene) -> Rgba {
  heat = maps.weather.sample(@start / lake_size).r
  glow = maps.tiles.sample(scene.layout.to_window(@start)).r.abs()
  strength = max(smoothstep(0.2, 0.6, heat), saturate(glow) * smoothstep(0.1, 0.7, @lean) * 0.6)
  shape = smoothstep(0.5, 0.1, (uv - 0.5).length()) * smoothstep(1, 0.6, @life)
  incandescence(1.25 - @life * 0.7)
    .with_alpha(if @start.y > scene.layout.foot { strength * shape } else { 0 })
}

pub fn draw_sparks(edit pass: RenderPass, sparks: gpu.Buffer<u32>, maps: Maps, scene: Scene) {
  pass.draw_quads(
    sparks,
    :add,
    spark => flight_of(spark, scene.time).quad(),
    (pixel, spark) => flight_of(spark, scene.time).light_at(pixel.uv, maps, scene),
  )
}
