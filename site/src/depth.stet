// Which layer is on show, and the ways to choose another.
import ./knob
import ./marks { Mark }
import ./rerun_job
import ./survey
import ./tried

// The number of the layer on show. It only changes with a frame, so it always agrees with the
// picture and the readings.
pub var shown = 0

// How many layers above the deepest the viewer has climbed, with any fraction that a drag has left.
var climbed = 0.0

// The layer that the next frame will show. Several orders may come before then.
live next_shown = survey.deepest - @climbed.to_int_clamped(0, survey.deepest)

// The surface can be visited even while it's the only layer.
live surface_height = F64(max(survey.deepest, 1))

pub live is_looking_back = @climbed >= 1.0 or rerun_job.is_on
pub live earlier_mark = marks.nearest_above(survey.all_marks, @next_shown)
pub live later_mark = marks.nearest_below(survey.all_marks, @next_shown)

// This is called on each frame, once the survey is up to date.
pub fn show_next() { @shown = @next_shown }

// A negative number of layers comes down.
pub fn climb(layers: F64) { climb_to(@climbed + layers) }

pub fn go_to(number: Int) { climb_to(F64(survey.deepest - number)) }
pub fn go_to_surface() { climb_to(@surface_height) }
pub fn go_to_now() { climb_to(0.0) }

pub fn visit(wanted: Mark?) {
  mark = wanted else return
  knob.cut_along(mark.touch.line)
  go_to(mark.first)
  tried.note_visit()
}

fn climb_to(height: F64) {
  before = @next_shown
  @climbed = height.clamp(0.0, @surface_height)
  if @next_shown != before or @climbed < 1.0 { rerun_job.stop() }
  if @climbed >= 1.0 { tried.note_climb() }
}

pub fn start_rerun() { rerun_job.start(@next_shown) }

// This is the one change of depth that doesn't stop a rerun.
pub fn come_down_with_rerun() { @climbed -= 1.0 }
