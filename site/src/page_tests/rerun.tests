// Watching again.
import shading { Vec2, vec2 }
import test_tabs { BrowserTab, css, role, wait }
import /site/src/helpers { aged, layers, run }
import /site/src/present { Stroke }
import /site/src/world { World }
import ./helpers/gauge { chart, handle_depth, press_gauge }
import ./helpers/page {
  climb, cool_to, first_place, is_watching_again, knob_line, layer_after, layer_on_show, layout_of,
  notice, open_page, place_after, readings, readings_of, seed_of, set_knob, small_window,
  watch_again,
}
import ./helpers/picture { Sight, sight, up_the_cliff }
import ./helpers/pointer { mouse }

with test_tabs

// ## Starting and stopping

test "watching again goes at the lake's speed, until it's stopped or the viewer moves" {
  set_time_limit(20m)
  tab = open_page("/?seed=7")
  cool_to(tab, 400)
  tab.press("w")
  expect layer_after(tab, 1s) == 400 and tab.attribute("Pause", "aria-pressed") == "true"

  climb(tab, 12)
  watch_again(tab)
  expect is_watching_again(tab) and layer_after(tab, 10s) == 150
  expect readings(tab) == readings_of(aged(World(7), layers(150)))
  expect handle_depth(tab, 400).round() == 150.0
  tab.click("Hurry")
  expect layer_after(tab, 10s) == 300
  tab.click("Pause")
  expect layer_after(tab, 2s) == 300 and is_watching_again(tab)
  tab.click("Pause")
  tab.press("w")
  expect layer_after(tab, 2s) == 300 and not is_watching_again(tab)
  tab.press("w")
  tab.press("b")
  expect layer_after(tab, 2s) == 275 and not is_watching_again(tab)

  // Each of these comes once it has gone five layers down.
  for (key, number) in [("b", 255), ("d", 285), ("t", 0)] {
    watch_again(tab)
    wait(1s)
    tab.press(key)
    expect layer_after(tab, 2s) == number and not is_watching_again(tab)
  }

  watch_again(tab)
  press_gauge(tab, 0.5)
  expect layer_after(tab, 2s) == 200 and not is_watching_again(tab)
  watch_again(tab)
  tab.scroll_by(css("canvas"), 0.0, -52.0)
  expect layer_after(tab, 2s) == 190 and not is_watching_again(tab)

  // The knob isn't a move, and nor is the loss of the GPU.
  watch_again(tab)
  set_knob(tab, 136)
  expect layer_after(tab, 2s) == 200
  tab.lose_gpu(missing_for: 1s)
  expect 200 < layer_after(tab, 5s) <= 215 and is_watching_again(tab)

  tab.press("escape")
  expect layer_after(tab, 2s) == 410 and not tab.is_visible("Back to now")
}

test "a rerun waits for the answer about a new lake, and goes with the old one" {
  set_time_limit(10m)
  tab = open_page("/?seed=7")
  tab.click("Heat")
  mouse.press(tab, :lake(12, 6))
  cool_to(tab, 60)
  tab.press("e")

  // The first question comes before the rerun has started.
  tab.press("w")
  for number in [1, 11] {
    tab.press("n")
    expect layer_after(tab, 2s) == number
    tab.click("Keep this one")
    expect layer_after(tab, 2s) == number + 10 and is_watching_again(tab)
  }

  tab.press("n")
  tab.click(role(:button, "Pour a new lake"))
  seed = seed_of(tab)
  expect layer_after(tab, 14s) == 70 and readings(tab) == readings_of(aged(World(seed), layers(70)))
  expect not tab.is_visible("Watch again")
}

test "a rerun of a lake that has only its surface catches up at once" {
  set_time_limit(10m)
  tab = open_page()
  wait(each(0ms, 100ms))
  tab.press("t")
  tab.press("w")
  expect layer_after(tab, 2s) >= 9 and not tab.is_visible("Back to now")
}

test "a tap during a rerun lands now, and the past is as it was" {
  set_time_limit(20m)
  tab = open_page("/?seed=7", window: small_window)
  cool_to(tab, 100)
  mouse.put_down(tab, :lake(12, 10))
  wait(1s)
  mouse.lift(tab)
  tab.press("p")
  cool_to(tab, 600)
  chart_before = chart(tab).strip_suffix(" 0,600") else panic("not 600 deep")

  climb(tab, 20)
  for _ in 0..10 { tab.press_in("Depth", "up") }
  watch_again(tab)
  expect layer_after(tab, 1s) == 95
  tab.click("Heat")
  mouse.press(tab, :lake(36, 5))
  expect layer_after(tab, 1s) == 605 and not tab.is_visible("Back to now")
  expect chart(tab).starts_with(chart_before)
  expect place_after(tab, "e") == (601, "Mark 2 of 2: heat, layers 601 to 601")
  expect place_after(tab, "e") == (101, "Mark 1 of 2: heat, layers 101 to 105")

  var twin = aged(World(7), layers(100))
  for _ in 0..30 {
    twin.touch(Stroke { tool: :heat, from: vec2(12, 10), to: vec2(12, 10) })
    twin.tick(has_showers: true)
  }

  run(edit twin, layers(600 - 105))
  tab.press("l")
  tab.focus("Depth")
  expect place_after(tab, "up") == (600, "") and readings(tab) == readings_of(twin)
}

// ## What it shows

test "the floor moves between one layer and the next of a rerun" {
  set_time_limit(10m)
  tab = open_page()
  wait(5s)
  tab.press("t")
  for _ in 0..15 { tab.press_in("Depth", "down") }
  still = sight(tab)
  watch_again(tab)
  tab.press("p")
  moved = sight(tab)
  expect moved.readings == still.readings and moved.colors != still.colors

  tab.press("w")
  expect sight(tab) == still
}

// 25 places along a stripe on the floor, and then 15 on the cliff just above it.
fn round_stripe(tab: BrowserTab) -> List<Vec2> {
  along = List.filled_by(25, k => vec2(10 + F32(k), 17))
  along + List.filled_by(15, k => vec2(10 + F32(k % 3), up_the_cliff(tab, F32(2 + k))))
}

fn lava_count(seen: Sight) -> Int { seen.colors[..25].count(color => color.r > 220) }

// The readings at each of the next frames.
fn readings_for(tab: BrowserTab, frames: Int) -> List<List<Text>> {
  List.filled_by(frames, _ => {
    wait(100ms)
    readings(tab)
  })
}

test "watching again shows an old stripe being drawn, frame by frame, and each layer's readings" {
  set_time_limit(1h)
  tab = open_page("/?seed=7")
  cool_to(tab, 200)

  // The cut is where E will put it, so that the pictures can be compared.
  place = (layout_of(tab).share_at(17) * 500).round().to_int_clamped(0, 500) * 2
  set_knob(tab, place)
  line = knob_line(tab)
  mouse.put_down(tab, :lake(10, line))

  // These are all halfway between two layers.
  wait(100ms)
  var when_live = List<Sight>()
  for k in 1..=5 {
    mouse.move_to(tab, :lake(10 + 4 * F32(k), line))
    when_live.push(sight(tab, round_stripe(tab)))
  }

  mouse.lift(tab)
  tab.press("f")
  live_readings = readings_for(tab, 210)
  tab.press("p")
  set_knob(tab, first_place)
  cool_to(tab, 2000)

  expect place_after(tab, "e") == (201, "Mark 1 of 1: heat, layers 201 to 206")
  expect (knob_line(tab) - 17).abs() < 0.05
  tab.press("w")
  tab.press("p")
  wait(1s)
  tab.press("p")
  wait(100ms)
  tab.press("p")
  expect sight(tab, round_stripe(tab)) == when_live[0]
  tab.press("p")
  for seen in when_live[1..] { expect sight(tab, round_stripe(tab)) == seen }
  expect lava_count(when_live[0]) < 10 and lava_count(when_live[4]) >= 20

  tab.press("f")
  expect readings_for(tab, 210) == live_readings and layer_on_show(tab) > 500
  expect notice(tab) == ""
}
