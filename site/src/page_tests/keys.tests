// What a key does while it's held down.
import test_tabs { wait }
import /site/src/controls { Order }
import ./helpers/page { hurry_for, open_page, readings }

with test_tabs

test "holding P down pauses the lake" {
  tab = open_page(has_gpu: false)
  tab.key_down("p")
  tab.key_repeat("p")
  tab.key_up("p")
  expect tab.attribute("Pause", "aria-pressed") == "true"
}

test "a key that's held down gives its order once" {
  (tab, order) = (open_page(has_gpu: false), each(Order.all))
  tab.key_down(order.keys)
  once = (tab.address(), tab.screen())
  for _ in 0..3 {
    tab.key_repeat(order.keys)
    expect (tab.address(), tab.screen()) == once
  }
}

test "holding B down goes on climbing, and holding D goes on coming down" {
  set_time_limit(10m)
  tab = open_page()
  hurry_for(tab, 4s)
  tab.key_down("b")
  tab.key_repeat("b")
  wait(100ms)
  expect readings(tab)[0] == "10"

  tab.key_up("b")
  tab.press("t")
  tab.key_down("d")
  tab.key_repeat("d")
  wait(100ms)
  expect readings(tab)[0] == "50"
  tab.key_repeat("d")
  wait(100ms)
  expect readings(tab)[0] == "60" and not tab.is_visible("Back to now")
}
