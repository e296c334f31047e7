// Where the viewer has meddled in the rock. A layer is touched if their heat or rain landed after
// the layer before it was laid, and touched layers that are close together make one mark.
import ./present { Stroke }

// This many untouched layers end a mark.
const quiet_layers = 15

// The tools that landed, and the y at which the first of them did.
pub data Touch { has_heat: Bool, has_rain: Bool, line: F32 }

pub fn Touch.of(stroke: Stroke) -> Touch {
  Touch { has_heat: stroke.tool == :heat, has_rain: stroke.tool == :rain, line: stroke.from.y }
}

fn Touch.and_then(self, later: Touch) -> Touch {
  Touch {
    has_heat: @has_heat or later.has_heat,
    has_rain: @has_rain or later.has_rain,
    line: @line,
  }
}

// The layers from `first` to `last`.
pub data Mark { first: Int, last: Int, touch: Touch }

// `all` has the marks from the surface down, and `landed` is what the next layer will get. Only the
// claims need `touched`, which says of each layer whether it was.
pub type Marks {
  pub readonly all: List<Mark> = [],
  pub readonly deepest: Int = 0,
  pub readonly landed: Touch? = none,
  pub readonly touched: ProofOnly<List<Bool>> = proof_only([false]),
}
  claim @deepest >= 0 and @touched.size == @deepest + 1
  // Every mark begins and ends on a touched layer.
  claim every mark in @all {
    0 <= mark.first <= mark.last <= @deepest and @touched[mark.first] and @touched[mark.last]
  }
  // Every touched layer is in a mark, and no two marks share a layer, or have under 15 between
  // them.
  claim every number in 0..=@deepest {
    if @touched[number] {
      any mark in @all { mark.first <= number <= mark.last }
    }
  }
  claim every below in 0..@all.size {
    every above in 0..below { @all[below].first - @all[above].last - 1 >= 15 }
  }
  // No mark has 15 untouched layers in a row.
  claim every mark in @all {
    every number in mark.first..mark.last {
      any next in number + 1..=min(number + 15, mark.last) { @touched[next] }
    }
  }

pub fn Marks.new() -> Marks { Marks {} }

// Each of the earlier marks that 15 untouched layers had followed is still just as it was.
pub spec fn Marks.keeps_finished(self, earlier: Marks) -> Bool {
  @all.size >= earlier.all.size and every k in 0..earlier.all.size {
    if earlier.deepest - earlier.all[k].last >= 15 { identical(@all[k], earlier.all[k]) }
  }
}

pub fn Marks.note(edit self, stroke: Stroke) {
  claim @landed is not none and identical(self, Marks { ..old self, landed: @landed })

  touch = Touch.of(stroke)
  @landed = @landed?.and_then(touch) else touch
}

// This is called as each layer is laid.
pub fn Marks.lay(edit self) {
  claim @deepest == old @deepest + 1 and @landed is none
  claim @touched == old @touched + [old @landed is not none]
  claim @keeps_finished(old self)

  @deepest += 1
  @touched = proof_only(@touched + [@landed is not none])
  touch = @landed.take() else return
  if edit @all.last() is some(mark) and @deepest - mark.last <= quiet_layers {
    mark.last = @deepest
    mark.touch = mark.touch.and_then(touch)
  } else {
    @all.push(Mark { first: @deepest, last: @deepest, touch })
  }
}

// The nearest mark that begins above a layer.
pub fn nearest_above(marks: [Mark], number: Int) -> Mark? {
  claim (result is none) == every mark in marks { mark.first >= number }
  claim if result is some(found) {
    found.first < number
      and (any mark in marks { identical(mark, found) })
      and every mark in marks { not found.first < mark.first < number }
  }

  marks.filter(mark => mark.first < number).max_by(mark => mark.first)
}

// The nearest mark that begins below a layer.
pub fn nearest_below(marks: [Mark], number: Int) -> Mark? {
  claim (result is none) == every mark in marks { mark.first <= number }
  claim if result is some(found) {
    found.first > number
      and (any mark in marks { identical(mark, found) })
      and every mark in marks { not number < mark.first < found.first }
  }

  marks.filter(mark => mark.first > number).min_by(mark => mark.first)
}

// What the page calls the mark that a layer is in.
pub fn name_at(marks: [Mark], number: Int) -> Text? {
  place = try marks.find_where(mark => mark.first <= number <= mark.last)
  Mark { first, last, touch } = marks[place]
  which = "{(place + 1).with_commas()} of {marks.size.with_commas()}"
  tools = if not touch.has_rain {
    "heat"
  } else if touch.has_heat {
    "heat and rain"
  } else {
    "rain"
  }

  "Mark {which}: {tools}, layers {first.with_commas()} to {last.with_commas()}"
}
