// The example in README.md, step by step.
import shading { vec2 }
import test_tabs { wait }
import ./helpers/page { cool_to, knob_line, open_page, place_after, readings, watch_again }
import ./helpers/picture { color_at, draw, up_the_cliff }
import ./helpers/pointer { mouse }

with test_tabs

test "an initial that's drawn on lake 7 can be found again in the rock" {
  set_time_limit(10m)
  tab = open_page("/?seed=7")
  cool_to(tab, 50)
  expect readings(tab) == ["50", "397", "372", "361"]

  mouse.put_down(tab, :lake(18, 7))
  for corner in [vec2(18, 15), vec2(23, 15)] {
    wait(400ms)
    mouse.move_to(tab, :lake(corner.x, corner.y))
  }

  mouse.lift(tab)
  wait(10s)
  on_letter = [vec2(18, 8), vec2(18, 13), vec2(22, 15)]
  expect place_after(tab, "e") == (51, "Mark 1 of 1: heat, layers 51 to 55")
  expect (knob_line(tab) - 7).abs() < 0.05

  watch_again(tab)
  wait(1s)
  draw(tab)
  expect on_letter.all(at => color_at(tab, at).r > 220)

  // The letter's top is then about 50 layers up.
  tab.press("escape")
  draw(tab)
  scar = color_at(tab, vec2(18, up_the_cliff(tab, 48)))
  expect scar.r > 200 and scar.r > scar.g > scar.b
}
