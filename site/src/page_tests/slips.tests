// Presses that were meant for a button which has just gone.
import test_tabs { BoundingBox, BrowserTab, css, wait }
import ./helpers/gauge { depths_of }
import ./helpers/page { layer_on_show, open_page, phone, watch_again, window_of }
import ./helpers/pointer { Pointer, finger, middle_of_button, mouse }

with test_tabs

const large_window = (1200, 760)

fn Pointer.press_twice(self, tab: BrowserTab, label: Str) {
  aim = middle_of_button(tab, label)
  @press(tab, aim)
  wait(200ms)
  @press(tab, aim)
}

// A stroke shows on the gauge once its layer has been laid.
fn marks_on_gauge(tab: BrowserTab) -> Int {
  wait(400ms)
  tab.count(css(".mark"))
}

fn expect_now_and_untouched(tab: BrowserTab) {
  expect marks_on_gauge(tab) == 0 and not tab.is_visible("Back to now")
  tab.press("n")
  expect tab.address() != "/?seed=13" and not tab.is_visible("Keep this one")
}

test "a double click or tap on Back to now leaves the lake untouched" {
  set_time_limit(10m)
  (pointer, window) = each((mouse, large_window), (finger, phone))
  tab = open_page("/?seed=13", window, has_touch_screen: pointer == finger)
  wait(10s)
  tab.press("b")
  pointer.press_twice(tab, "Back to now")
  expect_now_and_untouched(tab)
}

test "a click on Watch again just after the rerun has caught up leaves the lake untouched" {
  set_time_limit(10m)
  tab = open_page("/?seed=13", window: large_window)
  wait(10s)
  tab.press("b")
  at = middle_of_button(tab, "Watch again")
  watch_again(tab)
  while tab.is_visible("Watch again") { wait(100ms) }
  wait(200ms)
  mouse.press(tab, at)
  expect_now_and_untouched(tab)
}

test "a double click on either answer about a new lake makes no mark" {
  set_time_limit(10m)
  tab = open_page("/?seed=13", window: large_window)
  tab.click("Heat")
  mouse.press(tab, :lake(12, 6))
  wait(8s)
  tab.press("n")
  mouse.press_twice(tab, "Keep this one")
  expect marks_on_gauge(tab) == 1 and tab.address() == "/?seed=13"
  tab.press("n")
  mouse.press_twice(tab, "Pour a new lake")
  expect marks_on_gauge(tab) == 0 and tab.address() != "/?seed=13"
}

test "after Back to now, a click elsewhere lands at once, and one in its place a second later" {
  set_time_limit(10m)
  (tab, is_elsewhere) = (open_page("/?seed=13", window: large_window), each(true, false))
  wait(2s)
  tab.press("b")
  at = middle_of_button(tab, "Back to now")
  mouse.press(tab, at)
  wait(if is_elsewhere { 200ms } else { 1s })
  mouse.press(tab, if is_elsewhere { :pixel(200.0, 600.0) } else { at })
  expect marks_on_gauge(tab) == 1
}

test "a button that comes straight back can be pressed at once" {
  set_time_limit(10m)
  (pointer, window) = each((mouse, large_window), (finger, phone))
  tab = open_page("/?seed=13", window, has_touch_screen: pointer == finger)
  wait(1s)
  for _ in 0..2 {
    tab.press("b")
    pointer.press(tab, middle_of_button(tab, "Back to now"))
    expect not tab.is_visible("Back to now")
    wait(100ms)
  }

  expect_now_and_untouched(tab)
}

type Exit = escape | come_down | catch_up | press_floor | decline | decline_in_past | pour

// Makes some buttons go, and gives the boxes that they had. It ends paused.
fn make_buttons_go(tab: BrowserTab, pointer: Pointer, exit: Exit) -> List<BoundingBox> {
  if exit != :decline { tab.press("b") }
  if exit is :decline | :decline_in_past | :pour { tab.press("n") }
  wait(1s)
  before = tab.bounding_boxes(css("button"))
  match exit {
    :escape | :decline | :decline_in_past => tab.press("escape")
    :come_down => tab.press("d")
    :catch_up => {
      watch_again(tab)
      while tab.is_visible("Watch again") { wait(100ms) }
    }
    :press_floor => pointer.press(tab, :pixel(60.0, F64(window_of(tab).y) / 2.0))
    :pour => for key in ["tab", "enter"] { tab.press(key) }
  }

  if tab.attribute("Pause", "aria-pressed") != "true" { tab.press("p") }
  after = tab.bounding_boxes(css("button"))
  before.filter(box => not after.has(box))
}

fn layers_since_last_mark(tab: BrowserTab) -> F64 {
  (marks, deepest) = (tab.bounding_boxes(css(".mark")), layer_on_show(tab))
  F64(deepest) - depths_of(tab, marks[marks.size - 1], deepest).1
}

// On a phone that's on its side, the question's buttons lie over some of the past's.
test "however a button goes, for half a second no press that starts where it was does anything" {
  set_time_limit(20m)
  (pointer, width, height) = each((mouse, 800, 500), (finger, 568, 320))
  tab = open_page("/?seed=13", window: (width, height), has_touch_screen: pointer == finger)
  for exit in Exit.all {
    pointer.press(tab, :pixel(60.0, F64(height) / 2.0))
    wait(1s)
    gone = make_buttons_go(tab, pointer, exit)
    expect gone.size >= 2
    wait(400ms)
    before = tab.screen()
    for box in gone {
      for (across, down) in [(0.03, 0.1), (0.97, 0.1), (0.5, 0.5), (0.03, 0.9), (0.97, 0.9)] {
        pointer.press(tab, :pixel(box.x + box.width * across, box.y + box.height * down))
      }
    }

    // The last press outlasts the half second. The lake goes on meanwhile, and could take a stroke.
    last = gone[gone.size - 1]
    pointer.put_down(tab, :pixel(last.x + last.width / 2.0, last.y + last.height / 2.0))
    wait(200ms)
    expect tab.screen() == before
    tab.press("escape")
    wait(4s)
    pointer.move_to(tab, :pixel(100.0, F64(height) / 2.0))
    pointer.lift(tab)
    expect marks_on_gauge(tab) == 0 or layers_since_last_mark(tab) > 15.0
  }
}
