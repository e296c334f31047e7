// How fast time passes, in the lake and in a rerun.
import ./depth
import ./question
import ./readings
import ./rerun_job
import ./survey

// `rate` is how many of the lake's seconds pass in one of the viewer's.
pub table Speed | rate: F64 {
  paused        | 0.0
  steady        | 1.0
  hurried       | 3.0
}

pub var chosen = Speed.steady

// Whatever speed is chosen, the lake waits while the viewer looks back or is being asked.
live is_lake_held = depth.is_looking_back or question.is_open or survey.has_cooled
pub live lake_rate = if @is_lake_held { 0.0 } else { @chosen.rate }

// A rerun goes at the same speed, once the rock above it is ready.
live is_rerun_held = question.is_open or not readings.is_cliff_ready
pub live rerun_rate = if @is_rerun_held { 0.0 } else { @chosen.rate }

// Changes to this speed, or back from it.
pub fn toggle(wanted: Speed) {
  @chosen = if @chosen == wanted { :steady } else { wanted }
}

// Comes back to now, and lets the lake go on.
pub fn resume() {
  depth.go_to_now()
  lift_pause()
}

pub fn toggle_rerun() {
  if rerun_job.is_on {
    rerun_job.stop()
  } else if depth.is_looking_back {
    depth.start_rerun()
    lift_pause()
  }
}

fn lift_pause() {
  if @chosen == :paused { @chosen = :steady }
}
