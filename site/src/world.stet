// The lake: its cooling front, and the rock that the front leaves behind.
import math { tau }
import random { Rng }
import vectors { vec2 }
import ./front { Front, ticks_a_second }
import ./lake { Span }
import ./layer { Layer }
import ./rock { Rock }

pub const ticks_per_layer = 6

pub const shower_radius = 1.2
pub const seconds_of_steam = 3.0
const drops_per_pace = 4.0
const most_drops = 300

// A lake that has almost run out of mistakes gets a few drops now and then, so it never goes dull.
const fewest_misfits = 30
const ticks_between_showers = 30 * ticks_a_second

pub data Drop { at: Span, fell_at: F64 }

// `drops` has those that are still steaming.
pub type World {
  pub readonly front: Front,
  pub readonly rock: Rock,
  pub readonly drops: List<Drop> = [],
  rng: Rng,
}
  // There's a layer for every sixth tick, with none skipped or laid twice.
  claim @front.ticks >= 0 and @rock.deepest() == @front.ticks / 6
  claim every number in @rock.worn_away..=@rock.deepest() {
    identical(@rock.layer(number).time, F64(6 * number) / 30.0)
  }

pub fn World.new(seed: Int) -> World {
  claim identical(result.rock.layer(0), Layer.of(result.front))
  claim never uses Random
  claim never uses Clock

  front = Front(seed)
  World { rock: Rock(Layer.of(front)), front, rng: random.stream(seed, 1) }
}

pub fn World.tick(edit self) {
  claim @front.ticks == old @front.ticks + 1
  claim @front.floor.is_within(64, old @front.floor)

  // A new layer is the front as this tick leaves it. The latest 900 are kept, just as they were.
  claim if @front.ticks % 6 == 0 { identical(@rock.layer(@front.ticks / 6), Layer.of(@front)) }
  claim @rock.worn_away == max(@front.ticks / 6 - 899, 0)
  claim every number in @rock.worn_away..=old @rock.deepest() {
    identical(@rock.layer(number), (old @rock).layer(number))
  }

  if (@front.ticks + 1) % ticks_between_showers == 0 { @pass_shower() }
  @front.tick()
  now = @front.now()
  @drops.retain(drop => now - drop.fell_at < seconds_of_steam)
  if @front.ticks % ticks_per_layer == 0 { @rock.lay(Layer.of(@front)) }
}

fn World.pass_shower(edit self) {
  if @front.floor.network.census.misfits() >= fewest_misfits { return }
  at = vec2(F64(lake.width), F64(lake.height)) * (vec2(@rng.float(), @rng.float()) * 0.6 + 0.2)
  @sprinkle(at, at, 6)
}

// How far down the front is, in layers.
pub fn World.depth(self) -> F64 { F64(@front.ticks) / F64(ticks_per_layer) }

pub fn World.heat(edit self, from: Span, to: Span) {
  claim identical(@rock, old @rock) and @front.differs_only_in_weather(old @front)

  @front.weather.heat(from, to)
}

// Scatters drops along a stroke. A longer stroke gets more than `at_least`.
pub fn World.sprinkle(edit self, from: Span, to: Span, at_least: Int) {
  claim identical(@rock, old @rock) and @front.differs_only_in_weather(old @front)

  for_length = ((to - from).length() * drops_per_pace + @rng.float()).to_int_clamped(0, most_drops)
  for _ in 0..at_least + for_length {
    (angle, reach) = (@rng.float() * tau, @rng.float().sqrt() * shower_radius)
    at = from.mix(to, @rng.float()) + vec2(angle.cos(), angle.sin()) * reach
    @front.weather.drip(at)
    if @drops.size < most_drops { @drops.push(Drop { at, fell_at: @front.now() }) }
  }
}
