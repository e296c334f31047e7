// How the viewer is watching the lake, and what the page has to say about it.
import ./knob
import ./layer { Tally }
import ./marks { Mark }
import ./recall { Stretch }
import ./recall_job
import ./rerun_job
import ./viewport
import ./world { World }

pub table Pace | rate: F64 {
  paused       | 0.0
  steady       | 1.0
  hurried      | 3.0
}

pub var pace = Pace.steady

// All the rock, as the gauge shows it.
pub var deepest = 0
pub var chart_outline = ""
pub var all_marks: List<Mark> = []

// How many layers above the deepest the viewer has climbed. The lake waits while they look.
var climbed = 0.0
pub live is_looking_back = @climbed >= 1.0 or rerun_job.is_on

// The layer that they've climbed to, which the next frame will show.
pub live chosen_layer = @deepest - @climbed.to_int_clamped(0, @deepest)
pub live earlier_mark = marks.nearest_above(@all_marks, @chosen_layer)
pub live later_mark = marks.nearest_below(@all_marks, @chosen_layer)

// Whether the page is asking about a new lake.
pub var is_asking = false
pub live rate = if @is_looking_back or @is_asking or @has_cooled { 0.0 } else { @pace.rate }

// A rerun goes at the same pace, once the rock above it is ready.
pub live rerun_rate = if @is_asking or not @is_cliff_ready { 0.0 } else { @pace.rate }

pub var has_climbed = false
pub var has_visited_mark = false

// The number of the layer that's shown, and how many cells of each color it has, once that's known.
pub var layer_number = 0
pub var percent_hexagons = 0
pub var tally: Tally? = Tally {}
pub var is_cliff_ready = true
pub var has_cooled = false

// Changes to this pace, or back from it.
pub fn toggle(wanted: Pace) {
  @pace = if @pace == wanted { :steady } else { wanted }
}

pub fn resume() {
  climb_to(0.0)
  lift_pause()
}

fn lift_pause() {
  if @pace == :paused { @pace = :steady }
}

pub fn toggle_rerun() {
  if rerun_job.is_on {
    rerun_job.stop()
  } else if @is_looking_back {
    rerun_job.start()
    lift_pause()
  }
}

// This is the one move that doesn't stop a rerun.
pub fn come_down_with_rerun() { @climbed -= 1.0 }

pub fn set_asking(is_open: Bool) { @is_asking = is_open }

pub fn climb(layers: F64) { climb_to(@climbed + layers) }

pub fn go_to(number: Int) { climb_to(F64(@deepest - number)) }

fn climb_to(height: F64) {
  before = @chosen_layer

  // The surface can be visited even while it's the only layer.
  @climbed = height.clamp(0.0, F64(max(@deepest, 1)))
  if @chosen_layer != before or @climbed < 1.0 { rerun_job.stop() }
  if @climbed >= 1.0 { @has_climbed = true }
}

pub fn visit(wanted: Mark?) {
  mark = wanted else return
  knob.cut_along(mark.touch.line)
  go_to(mark.first)
  @has_visited_mark = true
}

pub fn start_on_new_lake(world: World) {
  resume()
  survey(world)
  take_readings(world)
}

fn survey(world: World) {
  @deepest = world.rock.deepest()
  @chart_outline = world.chart.outline()
  @all_marks = world.marks.all
}

// This is called on each frame, before the world is painted.
pub fn take_readings(world: World) {
  if @deepest != world.rock.deepest() { survey(world) }
  @has_cooled = world.has_cooled()
  @layer_number = @chosen_layer
  @percent_hexagons = world.chart.percents[@layer_number]

  recall_job.follow(world, @layer_number, rerun_job.is_on)
  @tally = recall_job.recalled.layer(@layer_number, world.rock)?.tally
  cliff = Stretch.in_cliff(@layer_number, viewport.layout)
  @is_cliff_ready = recall_job.recalled.ready_part(cliff, world.rock) == cliff
}
