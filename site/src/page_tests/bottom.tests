// A lake that has cooled right through. These take too long for the gate, so slow/bottom.sh runs
// them.
import test_tabs { browser_only, css, wait }
import ./helpers/boxes { expect_apart, expect_header_in_top_third }
import ./helpers/page {
  knob_place, layer_after, layer_on_show, notice, open_page, readings, set_knob, small_phone,
  small_window, watch_again,
}
import ./helpers/picture { sight }
import ./helpers/pointer { finger, mouse }

with test_tabs

// Seed 13 gets showers on the way.
test "at layer 18,000 the page says that the lake has cooled right through, and it stays there" {
  browser_only()
  set_time_limit(2h)
  tab = open_page("/?seed=13", window: small_window)
  tab.press("f")
  wait(1199s)
  expect readings(tab)[0] == "17,985" and notice(tab) == ""
  wait(2s)
  at_bottom = sight(tab)
  expect at_bottom.readings[0] == "18,000" and notice(tab) == "The lake has cooled right through."

  mouse.drag(tab, :lake(8, 8), :lake(35, 14), held_for: 200ms)
  wait(1m)
  expect sight(tab) == at_bottom
  set_knob(tab, 136)
  expect sight(tab) != at_bottom

  tab.press("t")
  wait(500ms)
  expect readings(tab) == ["0", "0", "0", "0"]

  // Neither the showers nor the drag has touched it.
  tab.press("n")
  wait(1s)
  expect tab.address() != "/?seed=13" and 14 <= layer_on_show(tab) <= 15 and notice(tab) == ""
}

test "on a phone, a finger can find a mark in a lake that has cooled right through, and watch it end" {
  browser_only()
  set_time_limit(2h)
  tab = open_page("/?seed=7", window: small_phone, has_touch_screen: true)
  tab.press("f")
  wait(600s)
  finger.press(tab, :pixel(160.0, 300.0))
  wait(601s)
  expect layer_on_show(tab) == 18_000
  expect_header_in_top_third(tab)
  expect_apart(tab)
  mark = tab.bounding_box(css(".mark.heat"))
  expect mark.height >= 4.0 and mark.width >= 10.0

  finger.put_down(tab, :gauge(0.997))
  for (share, number) in [(-0.015, 0), (0.5, 9000), (1.015, 18_000)] {
    finger.move_to(tab, :gauge(share))
    expect (layer_after(tab, 100ms) - number).abs() <= if number == 9000 { 44 } else { 0 }
  }

  finger.lift(tab)
  tab.tap("Look back")
  finger.put_down(tab, :knob(knob_place(tab)))

  // The first is above the floor. The second is where the window's last pixel starts.
  for (goal, place) in [(-60, 0), (997, 997)] {
    finger.move_to(tab, :knob(goal))
    expect (knob_place(tab) - place).abs() <= 1
  }

  finger.lift(tab)
  tab.tap("Earlier mark")
  wait(500ms)
  expect tab.is_visible("Mark 1 of 1: heat, layers 9,001 to 9,001")
  expect_header_in_top_third(tab)
  expect_apart(tab)
  tab.tap("To the surface")
  expect layer_after(tab, 100ms) == 0
  tab.tap("Later mark")
  expect layer_after(tab, 100ms) == 9001
  for label in ["Rain", "Heat", "Pause", "Hurry", "Watch again"] {
    tab.tap(label)
    expect tab.attribute(label, "aria-pressed") == "true"
  }

  for label in ["Showers", "New lake", "Keep this one", "Hurry", "Back to now"] { tab.tap(label) }
  expect not tab.is_checked("Showers")
  for _ in 0..10 { tab.press_in("Depth", "up") }
  watch_again(tab)
  expect layer_after(tab, 1s) == 17_995 and notice(tab) == ""
  expect layer_after(tab, 1s) == 18_000 and notice(tab) == "The lake has cooled right through."
  expect layer_after(tab, 1s) == 18_000 and not tab.is_visible("Back to now")
}
