// The latest layers that the cooling has left behind, numbered down from 0 at the surface.
import ./layer { Layer }

// Memory runs out if every layer is kept, so older ones are made again from their beds.
pub const most_layers = 900

pub type Rock { layers: List<Layer>, pub readonly highest: Int }
  claim 1 <= @layers.size <= most_layers and @highest >= 0
  // None is let go until the rock is full.
  claim @highest == 0 or @layers.size == 900

pub fn Rock.new(take surface: Layer) -> Rock { Rock { layers: [surface], highest: 0 } }

pub fn Rock.deepest(self) -> Int { @highest + @layers.size - 1 }

pub fn Rock.layer(self, number: Int) -> read Layer {
  require @highest <= number <= @deepest()

  @layers[number - @highest]
}

// This is the only way to change a Rock.
pub fn Rock.lay(edit self, take layer: Layer) {
  claim @deepest() == old @deepest() + 1
  claim @highest == max(old @highest, @deepest() - 899)
  claim identical(@layer(@deepest()), old layer)
  claim every number in @highest..@deepest() { identical(@layer(number), (old self).layer(number)) }

  if @layers.size == most_layers {
    _ = @layers.remove(0)
    @highest += 1
  }

  @layers.push(layer)
}
