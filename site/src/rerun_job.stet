// The page's side of rerun.stet. It starts and stops a rerun, and has a worker find its first
// moment from a copy of the bed. The Rerun itself is kept beside the world, because a var would be
// copied at each tick.
import worker
import ./bed { Bed, Bookmark, layers_per_bed }
import ./rerun { Rerun }
import ./world { World }

type Stage = stopped | seeking(number: Int) | found(Bookmark) | playing

var stage = Stage.stopped
pub live is_on = @stage is not :stopped
pub live is_playing = @stage is :playing

// It starts from the moment at which this layer was laid.
pub fn start(number: Int) { @stage = :seeking(number) }

pub fn stop() {
  @stage = :stopped
  seek.stop()
}

// This is called on each frame, before any tick. It leaves a rerun only while one is playing.
pub fn follow(edit current: Rerun?, world: World) {
  if @is_playing { return }
  current = none
  if @stage is :found(start) {
    current = Rerun(start)
    @stage = :playing
  } else if @stage is :seeking(number) and not seek.running {
    seek(world.beds[number / layers_per_bed], number)
  }
}

action seek(source: Bed, number: Int) {
  skip if running

  match await worker.run(() => rerun.bookmark(source, number)) {
    some(start) => @stage = :found(start)
    // The worker's script couldn't be fetched. The next frame after this will try again.
    none => await sleep(2s)
  }
}
