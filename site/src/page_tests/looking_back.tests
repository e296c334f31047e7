// Climbing to earlier layers, whether they're at hand or have to be made again.
import shading { Vec2, vec2 }
import test_tabs { BrowserTab, css, wait }
import /site/src/helpers { aged, layers }
import /site/src/layer { Layer }
import /site/src/layout { layers_per_pace }
import /site/src/world { World }
import ./helpers/gauge { chart, press_gauge }
import ./helpers/page {
  cells_on_show, climb, cool_to, first_line, first_place, hurry_for, layer_on_show, layout_of,
  notice, open_page, place_after, readings, readings_of, set_knob, small_window, watch_again,
}
import ./helpers/picture {
  Sight, color_at, draw, expect_cliff, expect_cliff_near, expect_floor, shows_joint, sight,
  up_the_cliff, wide_columns,
}
import ./helpers/pointer { mouse }

with test_tabs

// ## Layers that are at hand

test "climbing the cliff shows the floor as it was, whatever has been done since" {
  set_time_limit(20m)
  (tab, twin) = (open_page(), aged(World(1), layers(180)))
  wait(38s)
  expect tab.is_visible("Drag heat across the floor. Try your initial.")
  mouse.drag(tab, :lake(4.5, 16), :lake(40, 10))
  expect tab.is_visible("Now sprinkle some rain.")
  wait(2s)

  mouse.drag(tab, :lake(22, 0), :lake(22, 20.5 / layers_per_pace))
  draw(tab)
  expect tab.is_visible("This is the floor as it was.")
  expect readings(tab) == readings_of(twin)
  expect_floor(tab, twin.rock.layer(180))
  expect_cliff(tab, twin.rock.layer(130), 50, first_line)

  for _ in 0..9 { tab.click("Look back") }
  wait(1s)
  expect readings(tab)[0] == "0"
  tab.click("Back to now")
  wait(1s)
  expect readings(tab)[0] == "205"
}

test "T holds the surface, even before a second layer has been laid" {
  set_time_limit(10m)
  tab = open_page()
  tab.press("t")
  wait(1s)
  expect readings(tab)[0] == "0" and tab.is_visible("This is the floor as it was.")
}

test "coming down to the newest layer leaves a pause on, and Escape lifts it" {
  set_time_limit(10m)
  tab = open_page("/?seed=7")
  cool_to(tab, 50)
  for key in ["b", "d"] { tab.press(key) }
  wait(2s)
  expect readings(tab) == ["50", "397", "372", "361"] and not tab.is_visible("Back to now")
  expect tab.attribute("Pause", "aria-pressed") == "true"

  tab.press("escape")
  wait(2s)
  expect readings(tab) == ["60", "365", "435", "332"]
}

// ## Old layers

// A press draws frames but lets no time pass, so no worker has answered yet.
fn press_and_draw(tab: BrowserTab, key: Str) {
  tab.set_gpu_drawing(true)
  tab.press(key)
  tab.set_gpu_drawing(false)
}

// Nothing else in the picture is a pure gray.
fn is_mist(tab: BrowserTab, at: Vec2) -> Bool {
  color = color_at(tab, at)
  color.r > 50 and (color.r - color.g).abs() <= 2 and (color.r - color.b).abs() <= 2
}

test "beyond 900 layers both views are still true, and the cliff goes on up through the old ones" {
  set_time_limit(30m)
  (tab, twin) = (open_page(), aged(World(1), layers(1050)))
  tab.resize(400, 600)
  hurry_for(tab, 70s)
  draw(tab)
  expect readings(tab) == readings_of(twin) and readings(tab)[0] == "1,050"
  expect_floor(tab, Layer.of(twin.present.front))
  expect_cliff_near(tab, twin.rock, 960, 1050)

  // Layer 151 is the oldest that's at hand, so the top of this cliff has to be waited for.
  for _ in 0..32 { tab.press("b") }
  press_and_draw(tab, "b")
  expect readings(tab) == readings_of(aged(World(1), layers(225)))
  expect notice(tab) == "Bringing back the rock above…"
  expect_cliff_near(tab, twin.rock, 155, 225)
  expect is_mist(tab, vec2(22, up_the_cliff(tab, 140)))

  early = aged(World(1), layers(150))
  draw(tab)
  expect notice(tab) == "" and not is_mist(tab, vec2(22, up_the_cliff(tab, 140)))
  expect_cliff_near(tab, early.rock, 85, 225)

  for _ in 0..3 { tab.press("b") }
  draw(tab)
  expect readings(tab) == readings_of(early)
  expect_floor(tab, early.rock.layer(150))

  tab.press("escape")
  wait(1s)
  expect readings(tab)[0] == "1,055"
}

test "the surface is still there after 66 seconds in a hurry" {
  set_time_limit(20m)
  tab = open_page("/?seed=7")
  hurry_for(tab, 66s)
  climb(tab, 40)
  expect readings(tab) == ["0", "0", "0", "0"]

  tab.click("Back to now")
  expect not tab.is_visible("To the surface")
  press_and_draw(tab, "t")
  expect readings(tab) == ["0", "–", "–", "–"] and notice(tab) == "Bringing back layer 0…"
  expect [8, 14, 20].all(y => is_mist(tab, vec2(9, F32(y))))
  draw(tab)
  expect readings(tab) == ["0", "0", "0", "0"] and notice(tab) == ""
  sky = color_at(tab, vec2(22, -4))
  expect sky.b > sky.r and sky.b > 25 and color_at(tab, vec2(9, 14)).r > 100

  // The wheel moves a layer for each 5 pixels.
  mouse.move_to(tab, :lake(9, 0))
  tab.scroll_by(css("canvas"), 0.0, 5.0 * 90.5)
  wait(300ms)
  draw(tab)
  expect readings(tab) == ["91", "249", "585", "281"]
  above = wide_columns(layout_of(tab), aged(World(7), layers(91)).rock.layer(45), first_line)
  expect above.count(column => shows_joint(tab, column, up_the_cliff(tab, 46))) > 20
  tab.scroll_by(css("canvas"), 0.0, 5.0 * 10.0)
  wait(300ms)
  expect readings(tab) == ["101", "203", "655", "213"]

  tab.click("To the surface")
  wait(300ms)
  expect readings(tab)[0] == "0"
}

// Climbs from layer 225 to the surface, and looks along two cuts on the way.
fn sights_from_225(tab: BrowserTab) -> List<Sight> {
  [1, 1, 1, 1, 1, 4].flat_map(presses => {
    climb(tab, presses)
    [first_place, 136].map(place => {
      set_knob(tab, place)
      sight(tab)
    })
  })
}

test "a layer looks the same along any cut, however much has been laid and done since" {
  set_time_limit(1h)
  tab = open_page("/?seed=7", window: small_window)
  cool_to(tab, 100)
  mouse.drag(tab, :lake(12, 6), :lake(14, 15), held_for: 200ms)
  cool_to(tab, 150)
  tab.click("Rain")
  mouse.drag(tab, :lake(29, 6), :lake(31, 6), held_for: 200ms)
  cool_to(tab, 225)
  when_new = sights_from_225(tab)
  expect when_new.map(one => one.readings[0]).has("200")

  tab.click("Back to now")
  for (tool, number) in [("Heat", 1100), ("Rain", 2000)] {
    tab.click(tool)
    mouse.drag(tab, :lake(8, 8), :lake(35, 14), held_for: 200ms)
    cool_to(tab, number)
  }

  climb(tab, (2000 - 225) / 25)
  when_old = sights_from_225(tab)
  for k, one in when_old { expect one == when_new[k] }
}

// ## What a visit leaves alone

// Drags the gauge from end to end and back, visits the mark, and starts a rerun at layer 1,150.
fn find_and_watch_again(tab: BrowserTab) {
  tab.press("p")
  mouse.put_down(tab, :gauge(1.0))
  for share in [0.6, 0.0, 0.3, 1.0] {
    mouse.move_to(tab, :gauge(share))
    wait(100ms)
  }

  mouse.lift(tab)
  expect place_after(tab, "e") == (31, "Mark 1 of 1: heat, layers 31 to 32")
  set_knob(tab, first_place)
  press_gauge(tab, 1.0)
  climb(tab, 2)
  for _ in 0..5 { tab.press("up") }
  watch_again(tab)
  expect layer_on_show(tab) == 1150
}

// Meddles early and late. In between, it may wander through the old rock.
fn lake_at_1500(does_wander: Bool) -> (Sight, Text, List<Text>) {
  tab = open_page("/?seed=5", window: small_window)
  cool_to(tab, 30)
  mouse.drag(tab, :lake(12, 6), :lake(14, 15), held_for: 200ms)
  cool_to(tab, 1200)
  if does_wander {
    tab.press("t")
    wait(500ms)
    set_knob(tab, 136)
    wait(500ms)
    expect readings(tab) == ["0", "0", "0", "0"]
    set_knob(tab, first_place)

    // Escape comes while the worker is still making layer 0, which mustn't turn up afterwards.
    tab.press("escape")
    tab.press("t")
    expect notice(tab) == "Bringing back layer 0…"
  }

  tab.press("escape")
  for tenth in 1..=10 {
    wait(100ms)
    expect (layer_on_show(tab), notice(tab)) == (1200 + tenth / 2, "")
  }

  if does_wander { find_and_watch_again(tab) }
  while layer_on_show(tab) < 1210 { wait(100ms) }
  expect not tab.is_visible("Back to now")

  tab.click("Rain")
  mouse.drag(tab, :lake(29, 6), :lake(20, 12), held_for: 200ms)
  cool_to(tab, 1500)
  found = (sight(tab), chart(tab), ["e", "e"].map(key => place_after(tab, key).1))
  tab.close()
  found
}

test "no visit, finished or not, and no rerun changes anything that the lake does next" {
  set_time_limit(1h)
  expect lake_at_1500(true) == lake_at_1500(false)
}

// ## Memory

// Holds rain on the floor in a hurry, and sweeps it about for 1.5 layers at a time.
fn scribble_rain(tab: BrowserTab, moves: Int) {
  for k in 0..moves {
    mouse.move_to(tab, :lake(22 + 19 * (F32(k) * 0.45).sin(), 12 + 8 * (F32(k) * 0.123).sin()))
    wait(100ms)
  }
}

// At most 1,120 layers are held at once, which is under 107 MB. That leaves 53 of the 160 that are
// allowed for the beds and a rerun. slow/hour.sh adds it all up.
test "a layer of the most cells takes under 95 KB of the browser's memory" {
  set_time_limit(20m)
  tab = open_page(window: small_window)
  tab.press("r")
  tab.press("f")
  mouse.put_down(tab, :lake(22, 12))
  scribble_rain(tab, 100)
  before = tab.memory()
  scribble_rain(tab, 60)
  expect layer_on_show(tab) == 240 and cells_on_show(tab) > 2300
  expect tab.memory() - before < 90 * 95_000
}
