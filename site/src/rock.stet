// The layers that the cooling has left behind, numbered down from 0 at the surface.
import ./layer { Layer }

// Memory runs out if every layer is kept, so the highest are worn away.
pub const most_layers = 900

pub type Rock { layers: List<Layer>, pub readonly worn_away: Int }
  claim 1 <= @layers.size <= most_layers and @worn_away >= 0
  // Nothing wears away until the rock is full.
  claim @worn_away == 0 or @layers.size == 900

pub fn Rock.new(take surface: Layer) -> Rock { Rock { layers: [surface], worn_away: 0 } }

pub fn Rock.deepest(self) -> Int { @worn_away + @layers.size - 1 }

pub fn Rock.layer(self, number: Int) -> read Layer {
  require @worn_away <= number <= @deepest()

  @layers[number - @worn_away]
}

// This is the only way to change a Rock.
pub fn Rock.lay(edit self, take layer: Layer) {
  claim @deepest() == old @deepest() + 1
  claim @worn_away == max(old @worn_away, @deepest() - 899)
  claim identical(@layer(@deepest()), old layer)
  claim every number in @worn_away..@deepest() {
    identical(@layer(number), (old self).layer(number))
  }

  if @layers.size == most_layers {
    _ = @layers.remove(0)
    @worn_away += 1
  }

  @layers.push(layer)
}
