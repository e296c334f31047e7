import ./present { Tool }

// With so few points, strokes often start where the last one ended.
type Corner = origin | right | below

fn point_at(corner: Corner) -> Vec2<F32> {
  match corner {
    :origin => vec2(0, 0)
    :right => vec2(41.3, 0)
    :below => vec2(41.3, 17.1)
  }
}

type Event = tick(has_showers: Bool) | stroke(Tool, Corner, Corner, u8)

test "a journal gives back each step, in order" (events: List<Event>) {
  var journal = Journal(), noted = List<Step>()
  for event in events {
    step: Step = match event {
      :stroke(tool, from, to, drops) =>
        :touch(Stroke { tool, from: point_at(from), to: point_at(to), drops })
      :tick(has_showers) => :tick(has_showers)
    }

    journal.note(step)
    noted.push(step)
  }

  journal.shrink()
  expect List.filled_by(journal.size(), k => k).filter_map(k => journal.step(k)) == noted
}

test "a scribble takes one entry for each stroke, after the first" {
  var journal = Journal()
  for k in 1..=100 {
    journal.note(:touch(Stroke { tool: :rain, from: vec2(F32(k), 5), to: vec2(F32(k + 1), 5) }))
    journal.note(:tick(has_showers: k % 2 == 0))
  }

  expect journal.size() == 201
}
