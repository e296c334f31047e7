// The questions that come before a touched lake is discarded.
import test_tabs { BrowserTab, css, open_blank_tab, role, wait }
import ./helpers/page {
  hurry_for, layer_after, layer_on_show, open_page, pour_new_lake, small_window,
}
import ./helpers/picture { Sight, sight }
import ./helpers/pointer { Aim, finger, mouse }

with test_tabs

// ## New lake

test "N asks before it discards a lake that's been heated, and doesn't for one that hasn't" {
  set_time_limit(10m)
  tab = open_page("/?seed=7")
  wait(1s)
  mouse.drag(tab, :lake(12, 6), :lake(14, 15), held_for: 200ms)
  tab.click("Hurry")
  tab.key_down("n")
  for _ in 0..3 { tab.key_repeat("n") }
  tab.key_up("n")
  wait(1s)
  expect tab.address() == "/?seed=7" and layer_on_show(tab) == 6
  expect tab.is_visible("Pour a new lake") and tab.is_visible("Keep this one")

  tab.press("escape")
  wait(1s)
  expect tab.address() == "/?seed=7" and layer_on_show(tab) == 21

  tab.press("n")
  tab.press("tab")
  expect tab.is_focused(role(:button, "Pour a new lake"))
  tab.press("enter")
  second = tab.address()
  expect second != "/?seed=7" and layer_on_show(tab) == 0

  wait(1s)
  tab.press("n")
  expect tab.address() != second and not tab.is_visible("Keep this one")
}

type Gesture = click | right_click | tap | held_hand
type Slip = key | key_twice | click | double_click | held_enter

fn slip_on_new_lake(tab: BrowserTab, slip: Slip) {
  match slip {
    :key => tab.press("n")
    :key_twice => for key in ["n", "n", "enter", "n"] { tab.press(key) }
    :click => tab.click("New lake")
    :double_click => tab.double_click("New lake")
    :held_enter => {
      tab.focus("New lake")
      tab.key_down("enter")
      for _ in 0..4 { tab.key_repeat("enter") }
      tab.key_up("enter")
    }
  }
}

test "no slip discards a touched lake, however lately it was touched" {
  set_time_limit(10m)
  (gesture, slip) = each(
    (Gesture.held_hand, Slip.key),
    (:right_click, :key_twice),
    (:tap, :click),
    (:click, :double_click),
    (:click, :held_enter),
  )

  tab = open_page("/?seed=7")
  match gesture {
    :click => mouse.press(tab, :lake(9, 14))
    :right_click => tab.right_click(css("canvas"))
    :tap => finger.press(tab, :lake(9, 14))
    :held_hand => mouse.put_down(tab, :lake(9, 14))
  }

  // The first slip comes before the touch has had a tick in which to land.
  for _ in 0..2 {
    slip_on_new_lake(tab, slip)
    expect tab.address() == "/?seed=7"
    if gesture == :held_hand and layer_on_show(tab) == 0 { mouse.lift(tab) }
    tab.click("Keep this one")
    wait(10s)
  }

  pour_new_lake(tab)
  expect tab.address() != "/?seed=7"
}

type Watching = steady | hurried | paused | looking_back

// Rains, and perhaps is asked about a new lake while the hand goes on moving. It gives what shows
// just after that, and some seconds later.
fn sights_after_rain(way: Watching, is_asked: Bool) -> (Text, Sight) {
  tab = open_page(window: small_window)
  hurry_for(tab, 3s)
  tab.press("r")
  mouse.put_down(tab, :lake(6, 10))
  wait(200ms)
  mouse.move_to(tab, :lake(16, 10))
  match way {
    :steady => {}
    :hurried => tab.press("f")
    :paused => tab.press("p")
    :looking_back => tab.press("b")
  }

  if is_asked {
    tab.press("n")
    tab.point_at(css("dialog"), 300.0, 60.0)
    for key in ["t", "b", "p", "f", "h", "s"] { tab.press(key) }
    wait(2s)
  }

  mouse.lift(tab)
  if is_asked { tab.press("escape") }
  at_once = tab.screen()
  tab.press("escape")
  wait(4s)
  found = (at_once, sight(tab))
  tab.close()
  found
}

test "keeping a lake leaves it, its speed and the layer on show as if nothing had been asked" {
  set_time_limit(20m)
  way = each(Watching.all)
  expect sights_after_rain(way, true) == sights_after_rain(way, false)
}

test "the question lets go of the cliff and of the gauge" {
  set_time_limit(10m)
  (tab, held) = (open_page(), each(Aim.lake(22, 0), :gauge(1.0)))
  mouse.press(tab, :lake(12, 6))
  wait(2s)
  mouse.put_down(tab, held)
  for key in ["n", "escape"] { tab.press(key) }

  // This is further down than the first, and further up than the second.
  mouse.move_to(tab, :gauge(0.5))
  expect layer_after(tab, 1s) == 15
}

// ## Leaving the page

test "the browser asks before a reload of a touched lake, and adds no question to New lake's" {
  set_time_limit(10m)
  tab = open_page("/?seed=13", window: small_window)
  wait(1s)
  tab.reload()
  expect tab.browser_messages() == []

  tab.set_gpu_drawing(false)
  tab.click("Rain")
  mouse.press(tab, :lake(12, 6))
  wait(1s)
  tab.reload()
  expect tab.browser_messages() == ["Leave site?"]

  tab.set_gpu_drawing(false)
  tab.click("Rain")
  mouse.press(tab, :lake(12, 6))
  wait(1s)
  tab.press("n")
  tab.click(role(:button, "Pour a new lake"))
  wait(1s)
  expect tab.address() != "/?seed=13"
  tab.reload()
  expect tab.browser_messages() == ["Leave site?"]
}

table History   | is_touched: Bool {
  only_watched  | false
  just_tapped   | true
  watched_again | true
  kept          | true
  replaced      | false
}

fn live_through(tab: BrowserTab, history: History) {
  tab.set_gpu_drawing(false)
  if history != :only_watched { mouse.press(tab, :lake(12, 6)) }
  if history == :just_tapped { return }
  wait(1s)
  match history {
    :kept => for key in ["n", "escape"] { tab.press(key) }
    :replaced => for key in ["n", "tab", "enter"] { tab.press(key) }
    else => for key in ["s", "t", "w"] { tab.press(key) }
  }

  wait(500ms)
}

// A test's Back never asks, whatever the page does, so it's left out.
test "at a reload or a close, the browser asks just when New lake would" {
  set_time_limit(10m)
  (tab, history) = (open_page("/?seed=13", window: small_window), each(History.all))
  questions: List<Text> = List.filled(if history.is_touched { 1 } else { 0 }, "Leave site?")
  live_through(tab, history)
  tab.reload()
  expect tab.browser_messages() == questions

  live_through(tab, history)
  tab.press("n")
  expect tab.is_visible("Keep this one") == history.is_touched
  tab.close()

  // Tabs share their browser's messages, and a closed one can't be asked for them.
  expect open_blank_tab().browser_messages() == questions + questions
}
