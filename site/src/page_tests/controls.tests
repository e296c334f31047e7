// Where the controls lie, what the hints say, and that no pinch zooms them.
import test_tabs { BrowserTab, css, wait }
import ./helpers/boxes { expect_apart, expect_header_in_top_third }
import ./helpers/page {
  hurry_for, knob_place, layer_after, open_page, phone, pour_new_lake, small_phone, window_of,
}
import ./helpers/pointer { Aim, finger, middle_of_button, mouse, pixel_of, target_of }

with test_tabs

// ## Fitting the window

fn expect_inside(tab: BrowserTab, selector: Str, count: Int) {
  (window, boxes) = (window_of(tab).to_f64(), tab.bounding_boxes(css(selector)))
  expect boxes.size == count
  for box in boxes {
    expect box.x >= 0.0 and box.x + box.width <= window.x
    expect box.y >= 0.0 and box.y + box.height <= window.y
  }
}

test "from 320 pixels wide, every control lies wholly inside the window and can be pressed" {
  set_time_limit(10m)
  tab = open_page()
  hurry_for(tab, 2s)
  for (width, height) in [(320, 568), (335, 600), (360, 700), (375, 667), (568, 320), (1280, 720)] {
    tab.resize(width, height)
    tab.tap(css("canvas"))
    for label in ["Rain", "Heat", "Showers", "Hurry", "Pause", "Look back", "To the surface"] {
      tab.click(label)
    }

    expect_inside(tab, "button, input, .toolbar, .readings", 15)

    tab.click("New lake")
    expect_inside(tab, "dialog, dialog button", 3)
    tab.click("Keep this one")
    tab.click("Back to now")
  }

  tab.resize(320, 568)
  pour_new_lake(tab)
  expect tab.address() != "/"
}

test "no control lies on another or on the knob, and a phone's header keeps to the cliff's top third" {
  set_time_limit(10m)
  tab = open_page(window: small_phone, has_touch_screen: each(true, false))

  // Each step brings another hint.
  for key in ["h", "r", "b", "escape", "e", "escape", "e", "w"] {
    expect_header_in_top_third(tab)
    expect_apart(tab)
    tab.press(key)
    if key is "h" | "r" { mouse.drag(tab, :lake(20, 8), :lake(24, 9), held_for: 200ms) }
    if key != "w" { wait(1s) }
  }

  expect_header_in_top_third(tab)
  expect tab.is_visible(css(".notice:not(:empty)"))
    and tab.is_visible(css(".mark-name:not(:empty)"))
  narrow = [(320, 568), (400, 700), (401, 700), (481, 700), (568, 320), (641, 360)]
  for (width, height) in narrow[..] + [(761, 500), (1280, 720)] {
    tab.resize(width, height)
    expect_apart(tab)
    expect_inside(tab, "button, input, .gauge, .bar, .readings", 17)
  }
}

// A finger can take the knob from wherever it is to the floor's top, and then to its foot.
fn expect_finger_slides_knob(tab: BrowserTab) {
  finger.put_down(tab, :knob(knob_place(tab)))
  finger.move_to(tab, :knob(-60))
  expect knob_place(tab) == 0

  // The window's last pixel starts a few thousandths above the floor's edge.
  (x, foot) = pixel_of(tab, :knob(1000))
  finger.move_to(tab, :pixel(x, foot - 1.0))
  expect F64(1000 - knob_place(tab)) <= 1000.0 / (foot - pixel_of(tab, :knob(0)).1) + 1.0
  finger.lift(tab)
}

test "a finger can flip the switch, press each button and slide the knob, and the cliff stays clear" {
  set_time_limit(10m)
  tab = open_page(window: each(small_phone, (568, 320), (1200, 760)), has_touch_screen: true)
  for is_on in [false, true] {
    tab.tap("Showers")
    expect tab.is_checked("Showers") == is_on
  }

  // These make two marks.
  for tool in ["Rain", "Heat"] {
    tab.tap(tool)
    expect tab.attribute(tool, "aria-pressed") == "true"
    tab.tap(css("canvas"))
    wait(4s)
  }

  tab.press("b")
  expect tab.count(css(".ways-out button")) == 2
  expect_apart(tab)

  expect_finger_slides_knob(tab)

  for (label, number) in [
    ("Later mark", 21),
    ("Earlier mark", 1),
    ("To the surface", 0),
    ("Back to now", 40),
    ("Look back", 15),
  ] {
    tab.tap(label)
    expect layer_after(tab, 100ms) == number
  }

  for label in ["Watch again", "Hurry", "Pause"] {
    tab.tap(label)
    expect tab.attribute(label, "aria-pressed") == "true"
  }

  for label in ["Showers", "New lake", "Keep this one"] { tab.tap(label) }
  expect not tab.is_checked("Showers")
}

// ## Hints

test "the hints lead from heat and rain to the gauge, its marks and watching again" {
  set_time_limit(10m)
  tab = open_page()
  for tool in ["Heat", "Rain"] {
    tab.click(tool)
    mouse.press(tab, :lake(12, 6))
  }

  wait(2s)
  expect tab.is_visible("Press the gauge, or pull the cliff down, to look back.")
  for (key, hint) in [
    ("b", "This is the floor as it was. Watch again (W), or come down (D)."),
    ("w", "This is what happened. Touch the floor to return to now."),
    ("escape", "The gauge marks your meddling. Earlier mark (E) finds it."),
    ("e", "This is the floor as it was. Watch again (W), or come down (D)."),
    ("escape", "Slide the dashes by their knob to cut elsewhere."),
  ] {
    tab.press(key)
    expect tab.texts(css(".hint")) == [hint]
  }
}

// ## Pinching

// Puts two fingers on a phone and spreads them to its sides. A zoom shows in every box until
// they're lifted.
fn zooms_at(tab: BrowserTab, aim: Aim) -> Bool {
  (before, (middle, level)) = (tab.bounding_box(css("h1")), pixel_of(tab, aim))
  for k, across in [middle - 6.0, middle + 6.0] {
    (target, x, y) = target_of(tab, :pixel(across, level))
    tab.finger_down(target, x, y, finger: k + 1)
  }

  for k, across in [2.0, F64(phone.0) - 2.0] {
    (target, x, y) = target_of(tab, :pixel(across, level))
    tab.finger_move(target, x, y, finger: k + 1)
  }

  after = tab.bounding_box(css("h1"))
  for number in 1..=2 { tab.finger_up(number) }
  after != before
}

test "spreading two fingers on a control never zooms the page" {
  set_time_limit(10m)
  tab = open_page("/?seed=13", window: phone, has_touch_screen: true)
  tab.tap(css("canvas"))
  wait(1s)
  tab.press("b")
  for label in ["Look back", "Back to now", "Watch again"] {
    expect not zooms_at(tab, middle_of_button(tab, label))
  }

  expect not zooms_at(tab, :knob(knob_place(tab)))
  tab.press("n")
  expect not zooms_at(tab, middle_of_button(tab, "Keep this one"))
  tab.tap("Keep this one")
  expect not tab.is_visible("Keep this one")
}

// The rows are close enough to fall on every control, on the question and on what's round it.
test "no pinch zooms the page, wherever it starts" {
  set_time_limit(20m)
  tab = open_page("/?seed=13", window: phone, has_touch_screen: true)
  tab.tap(css("canvas"))
  wait(1s)
  for key in ["b", "n"] {
    for y in 15..667 by 38 {
      // A pinch on the floor comes back to now, so each starts afresh.
      if not tab.is_visible(css("dialog")) { tab.press(key) }
      expect not zooms_at(tab, :pixel(200.0, F64(y)))
      wait(600ms)
    }
  }

  expect tab.is_visible("Keep this one")
}
