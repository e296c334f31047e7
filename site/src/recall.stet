// Recall brings old layers back for a viewer, and keeps only those near the one on show. These are
// its rules, and recall_job.stet sets it going.
import ./bed { Bed, Replay, layers_per_bed }
import ./layer { Layer }
import ./layout { Layout }
import ./rock { Rock }

// That's the tallest cliff, and a little more at each end so that a short climb needn't wait.
pub const reach_up = 194
const reach_down = 25

// The layers from `highest` to `deepest`.
pub data Stretch { highest: Int, deepest: Int }

pub fn Stretch.in_cliff(shown: Int, layout: Layout) -> Stretch {
  Stretch { highest: max(shown - layout.layers_in_cliff(), 0), deepest: shown }
}

pub fn Stretch.has(self, number: Int) -> Bool { @highest <= number <= @deepest }

// Makes this stretch again, from the bed that it lies in.
pub fn Stretch.replay(self, source: Bed) -> List<Layer> {
  var replay = Replay(source), layers = List<Layer>()
  for number in @highest..=@deepest { layers.push(replay.go_to(number)) }
  layers
}

// The layers near the one on show that the rock no longer has at hand.
fn old_layers_near(shown: Int, rock: Rock) -> Stretch {
  Stretch { highest: max(shown - reach_up, 0), deepest: min(shown + reach_down, rock.highest - 1) }
}

pub type Recalled { layers: Map<Int, Layer> = Map() }
  // No layer is passed off as another.
  claim every number, layer in @layers { identical(layer.time, F64(6 * number) / 30.0) }

pub fn Recalled.new() -> Recalled { Recalled {} }

pub fn Recalled.keep(edit self, highest: Int, take layers: List<Layer>) {
  for k, layer in take layers {
    number = highest + k
    if layer.time.bits() != (F64(6 * number) / 30.0).bits() { panic("that's another layer") }
    @layers[number] = layer
  }
}

pub fn Recalled.keep_only_near(edit self, shown: Int, rock: Rock) {
  near = old_layers_near(shown, rock)
  @layers.retain((number, _) => near.has(number))
}

// It's none for an old layer that has yet to be made again.
pub fn Recalled.layer(self, number: Int, rock: Rock) -> read Layer? {
  claim if number >= rock.highest {
    result is some(found) and identical(found, rock.layer(number))
  }

  claim if number < rock.highest and result is some(found) {
    identical(found.time, F64(6 * number) / 30.0)
  }

  if number >= rock.highest { return rock.layer(number) }
  @layers.get(number)
}

fn Recalled.lacks(self, number: Int, rock: Rock) -> Bool { @layer(number, rock) is none }

// The layer that's needed soonest: the one on show, then its cliff upward, then those below.
pub fn Recalled.most_wanted(self, shown: Int, rock: Rock) -> Int? {
  near = old_layers_near(shown, rock)
  for number in reverse near.highest..=min(shown, near.deepest) {
    if @lacks(number, rock) { return number }
  }

  for number in shown + 1..=near.deepest {
    if @lacks(number, rock) { return number }
  }

  none
}

// What to make along with a wanted layer: its neighbors that are wanted too, as far as its bed
// goes.
pub fn Recalled.gap_round(self, wanted: Int, shown: Int, rock: Rock) -> Stretch {
  near = old_layers_near(shown, rock)
  top = wanted - wanted % layers_per_bed
  var gap = Stretch { highest: wanted, deepest: wanted }
  while gap.highest > max(near.highest, top) and @lacks(gap.highest - 1, rock) { gap.highest -= 1 }
  while gap.deepest < min(near.deepest, top + layers_per_bed - 1)
      and @lacks(gap.deepest + 1, rock) {
    gap.deepest += 1
  }

  gap
}

// The lowest unbroken part of a stretch that can be shown. It may have no layers.
pub fn Recalled.ready_part(self, stretch: Stretch, rock: Rock) -> Stretch {
  var deepest = stretch.deepest
  while deepest >= stretch.highest and @lacks(deepest, rock) { deepest -= 1 }
  var highest = deepest + 1
  while highest > stretch.highest and not @lacks(highest - 1, rock) { highest -= 1 }
  Stretch { highest, deepest }
}
