// A bed is a stretch of layers that can be made again: the present as it was when the first was
// laid, and all that happened to it from then on.
import ./journal { Journal }
import ./layer { Layer, ticks_per_layer }
import ./present { Present, Snapshot, Step }

// Thinner beds would be quicker to replay, but their snapshots would take more memory.
pub const layers_per_bed = 250

// Whatever goes to Wasm or comes back has to be plain data, so a bed and a layer hide no parts.
pub data Bed { start: Snapshot, journal: Journal }

pub fn Bed.new(present: Present) -> Bed { Bed { start: present.snapshot(), journal: Journal() } }

pub fn Bed.note(edit self, step: Step) { @journal.note(step) }

pub fn Bed.close(edit self) { @journal.shrink() }

// Takes the present through the strokes from this entry on, and the tick that follows them.
pub fn play_tick(journal: Journal, edit entry: Int, edit present: Present) {
  claim present.front.ticks == old present.front.ticks + 1

  ticks = present.front.ticks
  while present.front.ticks == ticks {
    if journal.step(entry) is some(step) { present.take_step(step) }
    entry += 1
  }
}

// The present partway through a bed, and the entry of its journal that comes next.
pub data Bookmark { present: Snapshot, entry: Int }

// Goes down through a bed. The page runs this as Wasm, which is six times as fast. It hands over
// one layer at a time, because Wasm's memory grows to the most that it has ever held.
pub unique type Replay { present: Present, journal: Journal, entry: Int = 0 }

export fn Replay.new(bed: Bed) -> Replay {
  Replay { present: bed.start.restore(), journal: bed.journal }
}

export fn Replay.go_to(edit self, number: Int) -> Layer {
  claim identical(result.time, F64(6 * number) / 30.0)

  while @present.front.ticks != number * ticks_per_layer {
    play_tick(@journal, edit @entry, edit @present)
  }

  Layer.of(@present.front)
}

export fn Replay.bookmark(self) -> Bookmark {
  Bookmark { present: @present.snapshot(), entry: @entry }
}
