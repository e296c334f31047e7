// The lake as it is now. With the steps that are still to come, it decides all that happens next.
import math { tau }
import random { Rng }
import vectors { Vec2, vec2 }
import ./front { Front, ticks_a_second }
import ./lake { Span }
import ./layer { ticks_per_layer }
import ./weather { Weather }

// Drops fall this many paces from a stroke, or from the middle of a shower, at most.
const rain_radius = 1.2

pub const seconds_of_steam = 3.0
const drops_per_pace = 4.0
const most_drops = 300

// A lake that has almost run out of mistakes gets a few drops now and then, so it never goes dull.
const fewest_mistakes = 30
const ticks_between_showers = 30 * ticks_a_second

pub type Tool = heat | rain

// What a hand did, in paces. Rain scatters at least `drops`, and more along a longer stroke.
pub data Stroke { tool: Tool, from: Vec2<F32>, to: Vec2<F32>, drops: u8 = 0 }

// Nothing else ever happens to a lake. Each tick says whether the showers were on, so the past can
// be made again however they've been switched since.
pub type Step = tick(has_showers: Bool) | touch(Stroke)

pub data Drop { at: Span, fell_at: F64 }

// `drops` has those that are still steaming.
pub type Present { pub readonly front: Front, pub readonly drops: List<Drop> = [], rng: Rng }

pub fn Present.new(seed: Int) -> Present {
  Present { front: Front(seed), rng: random.stream(seed, 1) }
}

// The number of the last layer that it has laid.
pub fn Present.deepest(self) -> Int { @front.ticks / ticks_per_layer }

// How far down the front is, in layers.
pub fn Present.depth(self) -> F64 { F64(@front.ticks) / F64(ticks_per_layer) }

// A Present in about a quarter of the memory, with nothing lost or rounded.
pub data Snapshot { front: front.Packed, drops: List<Drop>, rng: front.PackedRng }

pub fn Present.snapshot(self) -> Snapshot {
  Snapshot { front: @front.pack(), drops: @drops, rng: @rng.stand_in() }
}

pub fn Snapshot.restore(self) -> Present {
  Present { front: @front.unpack(), drops: @drops, rng: front.unpack_rng(@rng) }
}

pub fn Present.take_step(edit self, step: Step) {
  match step {
    :tick(has_showers) => @tick(has_showers)
    :touch(stroke) => @touch(stroke)
  }
}

pub fn Present.tick(edit self, has_showers: Bool) {
  claim @front.ticks == old @front.ticks + 1
  claim @front.floor.is_within(64, old @front.floor)

  // A shower is due every 900th tick if the showers are on and the lake is short of mistakes.
  spec is_due = has_showers
    and (old @front.ticks + 1) % 900 == 0
    and old @front.floor.network.census.mistakes() < 30
  claim Present.sprinkle.calls.size == if is_due { 1 } else { 0 }

  // With them off nothing gets wet, and the only steam is what was already rising.
  claim if not has_showers { Weather.drip never called }
  claim if not has_showers {
    identical(@drops, (old @drops).filter(drop => @front.now() - drop.fell_at < 3.0))
  }

  if has_showers and (@front.ticks + 1) % ticks_between_showers == 0 { @pass_shower() }
  @front.tick()
  now = @front.now()
  @drops.retain(drop => now - drop.fell_at < seconds_of_steam)
}

fn Present.pass_shower(edit self) {
  if @front.floor.network.census.mistakes() >= fewest_mistakes { return }
  at = vec2(F64(lake.width), F64(lake.height)) * (vec2(@rng.float(), @rng.float()) * 0.6 + 0.2)
  @sprinkle(at, at, 6)
}

pub fn Present.touch(edit self, stroke: Stroke) {
  claim @front.differs_only_in_weather(old @front)

  (from, to) = (stroke.from.to_f64(), stroke.to.to_f64())
  match stroke.tool {
    :heat => @front.weather.heat(from, to)
    :rain => @sprinkle(from, to, stroke.drops)
  }
}

fn Present.sprinkle(edit self, from: Span, to: Span, at_least: Int) {
  claim @front.differs_only_in_weather(old @front)

  for_length = ((to - from).length() * drops_per_pace + @rng.float()).to_int_clamped(0, most_drops)
  for _ in 0..at_least + for_length {
    (angle, reach) = (@rng.float() * tau, @rng.float().sqrt() * rain_radius)
    at = from.mix(to, @rng.float()) + vec2(angle.cos(), angle.sin()) * reach
    @front.weather.drip(at)
    if @drops.size < most_drops { @drops.push(Drop { at, fell_at: @front.now() }) }
  }
}
