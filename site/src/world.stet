// The lake: its cooling front, and the rock that the front leaves behind.
import ./front { Front }
import ./layer { Layer }
import ./rock { Rock }

pub const ticks_per_layer = 6

pub type World { pub readonly front: Front, pub readonly rock: Rock }

pub fn World.new(seed: Int) -> World {
  front = Front(seed)
  World { rock: Rock(Layer.of(front)), front }
}

pub fn World.tick(edit self) {
  claim @rock.worn_away >= old @rock.worn_away and @rock.deepest() >= old @rock.deepest()
  claim every number in @rock.worn_away..=old @rock.deepest() {
    identical(@rock.layer(number), (old @rock).layer(number))
  }

  @front.tick()
  if @front.ticks % ticks_per_layer == 0 { @rock.lay(Layer.of(@front)) }
}

// How far down the front is, in layers.
pub fn World.depth(self) -> F64 { F64(@front.ticks) / F64(ticks_per_layer) }
