// The gauge, its chart and its marks.
import test_tabs { BrowserTab, css, wait }
import /site/src/helpers { aged, layers }
import /site/src/world { World }
import ./helpers/gauge { chart, depths_of, handle_depth, press_gauge }
import ./helpers/page {
  cool_to, knob_line, knob_place, layer_after, layer_on_show, open_page, place_after, pour_new_lake,
  readings, readings_of, set_knob,
}
import ./helpers/pointer { Pointer, mouse, pixel_of }

with test_tabs

// ## Going to a layer

test "the gauge charts all the rock, and a press or a key on it goes to any layer" {
  set_time_limit(20m)
  tab = open_page("/?seed=7")
  cool_to(tab, 1000)
  expect tab.count(css(".mark")) == 0 and handle_depth(tab, 1000).round() == 1000.0
  expect chart(tab).starts_with("0,0 0,0 ") and chart(tab).ends_with(",1000 0,1000")
  expect chart(tab).contains(" 52,91 ") and chart(tab).contains(" 61,101 ")
  expect tab.attribute(css(".gauge svg"), "viewBox") == "0 0 100 1000"
  at_now = tab.screen()
  tab.press("e")
  wait(100ms)
  expect tab.screen() == at_now

  press_gauge(tab, 0.5)
  expect F64((layer_on_show(tab) - 500).abs()) <= 1000.0 / tab.bounding_box("Depth").height
  expect tab.is_focused("Depth")

  for key in ["t", "d", "d", "d", "d"] { tab.press(key) }
  wait(500ms)
  expect layer_on_show(tab) == 100 and handle_depth(tab, 1000).round() == 100.0
  tab.press("down")
  wait(500ms)
  expect readings(tab) == ["101", "203", "655", "213"]
  expect tab.attribute("Depth", "aria-valuetext") == "Layer 101, 61% six-sided"
  for (key, number) in [("right", 102), ("up", 101), ("left", 100)] {
    tab.press(key)
    wait(100ms)
    expect layer_on_show(tab) == number
  }
}

test "an arrow on the gauge does nothing with Ctrl or Alt" {
  set_time_limit(10m)
  tab = open_page("/?seed=7")
  cool_to(tab, 50)
  for key in ["ctrl+up", "alt+up"] {
    tab.press_in("Depth", key)
    expect layer_after(tab, 100ms) == 50
  }

  tab.press_in("Depth", "up")
  wait(100ms)
  expect readings(tab) == ["49", "397", "377", "357"]
}

test "dragging the gauge never heats or rains, and its foot is now again" {
  set_time_limit(10m)
  (tab, pointer) = (open_page("/?seed=7"), each(Pointer.all))
  wait(8s)
  pointer.put_down(tab, :gauge(0.25))

  // The pointer strays over the floor, and beyond both ends.
  for (share, number) in [(0.25, 10), (0.75, 30), (-0.1, 0), (1.1, 45)] {
    pointer.move_to(tab, :pixel(300.0, pixel_of(tab, :gauge(share)).1))
    wait(1s)
    expect layer_on_show(tab) == number
  }

  pointer.lift(tab)
  mouse.move_to(tab, :gauge(0.5))
  wait(7s)
  expect readings(tab) == readings_of(aged(World(7), layers(80))) and tab.count(css(".mark")) == 0
}

// ## Marks

// Heats while the reading is 100, rains at 115 and heats at 131. It ends paused at layer 300.
fn make_two_marks(tab: BrowserTab) {
  for (reading, tool, y) in [(100, "Heat", 6), (115, "Rain", 12), (131, "Heat", 17)] {
    cool_to(tab, reading)
    tab.click(tool)
    mouse.press(tab, :lake(12, F32(y)))
  }

  tab.press("p")
  cool_to(tab, 300)
}

test "the gauge shows each mark from its first layer to its last, and a new lake has none" {
  set_time_limit(10m)
  tab = open_page()
  make_two_marks(tab)
  expect tab.count(css(".mark")) == 2 and tab.count(css(".mark.rain")) == 1

  // A mark is drawn two pixels beyond each end.
  margin = 2.0 * 300.0 / tab.bounding_box("Depth").height
  ends = tab.bounding_boxes(css(".mark.heat")).map(box => depths_of(tab, box, 300))
  expect ends.map(((top, foot)) => ((top + margin).round(), (foot - margin).round()))
    == [(101.0, 116.0), (132.0, 132.0)]

  // A stroke that has yet to land goes with the old lake.
  tab.click("Rain")
  mouse.press(tab, :lake(12, 12))
  pour_new_lake(tab)
  expect tab.count(css(".mark")) == 0 and chart(tab) == "0,0 0,0 0,0"
  wait(2s)
  expect tab.count(css(".mark")) == 0 and layer_on_show(tab) == 10
}

test "E and L go to the first layer of the nearest mark, and cut the rock where it began" {
  set_time_limit(10m)
  tab = open_page()
  make_two_marks(tab)
  first = "Mark 1 of 2: heat and rain, layers 101 to 116"
  second = "Mark 2 of 2: heat, layers 132 to 132"
  expect place_after(tab, "l") == (300, "") and not tab.is_visible("Earlier mark")
  expect place_after(tab, "e") == (132, second) and (knob_line(tab) - 17).abs() < 0.05
  expect tab.is_enabled("Earlier mark") and tab.is_disabled("Later mark")
  expect place_after(tab, "l") == (132, second)
  expect place_after(tab, "e") == (101, first) and (knob_line(tab) - 6).abs() < 0.05
  expect tab.is_disabled("Earlier mark") and tab.is_enabled("Later mark")

  set_knob(tab, 500)
  expect place_after(tab, "e") == (101, first) and knob_place(tab) == 500
  for (key, goal) in [("e", (101, first)), ("l", (132, second))] {
    press_gauge(tab, 109.0 / 300.0)
    expect place_after(tab, "down") == (110, first)
    expect place_after(tab, key) == goal
  }

  press_gauge(tab, 119.0 / 300.0)
  expect place_after(tab, "down") == (120, "")

  // The keys still work once the button that has the focus is disabled.
  tab.click("Later mark")
  expect place_after(tab, "l") == (132, second)
  tab.click("Earlier mark")
  expect place_after(tab, "e") == (101, first)
  expect place_after(tab, "l") == (132, second)
}
