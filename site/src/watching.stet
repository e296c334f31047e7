// How the viewer is watching the lake, and what the page has to say about it.
import ./layer { Tally }
import ./rock { Rock }

pub table Pace | rate: F64 {
  paused       | 0.0
  steady       | 1.0
  hurried      | 3.0
}

// How far down the floor the cut runs, in thousandths.
pub type CutPlace = Int where 0 <= it <= 1000

pub var pace = Pace.steady
pub var cut_place: CutPlace = 420

// The number of the layer that's shown, and how many cells of each color it has.
pub var layer_number = 0
pub var tally = Tally {}

// Changes to this pace, or back from it.
pub fn toggle(wanted: Pace) {
  @pace = if @pace == wanted { :steady } else { wanted }
}

pub fn resume() {
  if @pace == :paused { @pace = :steady }
}

pub fn move_cut(to: CutPlace) { @cut_place = to }

pub fn take_readings(rock: Rock) {
  @layer_number = rock.deepest()
  @tally = rock.layer(@layer_number).tally
}
