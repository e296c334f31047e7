import vectors { vec2 }
import ./helpers { aged, layers, run }
import ./present { Tool }
import ./world { World }

fn tap(tool: Tool, y: F32) -> Stroke { Stroke { tool, from: vec2(9, y), to: vec2(12, y + 3) } }

// Each tap lands while the deepest layer is the one that it names.
fn marks_after(taps: [(Int, Stroke)], deepest: Int) -> Marks {
  var marks = Marks()
  for number in 0..deepest {
    for (reading, stroke) in taps {
      if reading == number { marks.note(stroke) }
    }

    marks.lay()
  }

  marks
}

test "14 untouched layers lie within a mark, and 15 lie between two" {
  taps = [(100, tap(:heat, 5)), (115, tap(:rain, 6)), (131, tap(:heat, 7))]
  expect marks_after(taps, 300).all == [
    Mark { first: 101, last: 116, touch: Touch { has_heat: true, has_rain: true, line: 5 } },
    Mark { first: 132, last: 132, touch: Touch { has_heat: true, has_rain: false, line: 7 } },
  ]
}

test "a stroke marks the next layer to be laid, at whichever tick it lands" {
  var world = aged(World(1), each(12..18))
  world.touch(Stroke { tool: :heat, from: vec2(10, 12), to: vec2(20, 15) })
  expect world.marks.all.is_empty()
  run(edit world, layers(2))
  expect world.marks.all.map(mark => (mark.first, mark.last, mark.touch.line)) == [(3, 3, 12)]
}

test "a mark is named from its first layer to its last" {
  marks = marks_after([(4, tap(:rain, 5)), (1200, tap(:heat, 5)), (1206, tap(:heat, 5))], 1300).all
  expect name_at(marks, 5) == "Mark 1 of 2: rain, layers 5 to 5"
  expect name_at(marks, each(1201, 1204, 1207)) == "Mark 2 of 2: heat, layers 1,201 to 1,207"
  expect [0, 4, 6, 1200, 1208].all(number => name_at(marks, number) is none)
}

type Gap = Int where 0 <= it <= 20

test "the marks are those that a plain reading of the rule gives" (plan: List<(Gap, Tool)>) {
  var taps = List<(Int, Stroke)>(), reading = 0
  for k, (gap, tool) in plan {
    reading += gap
    taps.push((reading, tap(tool, F32(k))))
  }

  touched = taps.map(one => one.0 + 1)
  firsts = touched.filter(n => not touched.any(other => other < n and n - other - 1 < 15))
  lasts = touched.filter(n => not touched.any(other => other > n and other - n - 1 < 15))
  expected = Set.of(firsts).keys().map(first => {
    last = lasts.first_where(n => n >= first) else panic("no end")
    strokes = taps.filter(one => first <= one.0 + 1 <= last).map(one => one.1)
    touch = Touch {
      has_heat: strokes.any(stroke => stroke.tool == :heat),
      has_rain: strokes.any(stroke => stroke.tool == :rain),
      line: strokes[0].from.y,
    }

    Mark { first, last, touch }
  })

  expect marks_after(taps, reading + 1).all == expected
}
