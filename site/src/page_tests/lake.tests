// Which lake the page opens, how fast it cools, and what happens without a GPU.
import test_tabs { css, wait }
import /site/src/helpers { aged, layers }
import /site/src/world { World }
import ./helpers/page { cool_to, open_page, readings, readings_of }

with test_tabs

test "the readings are those of the lake in the address, which can be paused and hurried" {
  set_time_limit(10m)
  tab = open_page("/?seed=7")
  wait(14s)
  expect tab.texts(css(".readings dt")) == ["layer", "fewer sides", "six sides", "more sides"]
  expect readings(tab) == readings_of(aged(World(7), layers(70)))

  tab.click("Pause")
  wait(2s)
  expect readings(tab)[0] == "70"
  tab.press("f")
  wait(2s)
  expect readings(tab) == readings_of(aged(World(7), layers(100)))

  tab.click("New lake")
  wait(1s)
  expect readings(tab)[0] == "15"
  expect not tab.address().ends_with("seed=7")
}

test "any whole number that fits in 32 bits is a seed, and anything else gives lake 1" {
  set_time_limit(10m)
  lake_1 = "100 211 653 228"
  (address, expected) = each(
    ("/?seed=0", "100 213 630 244"),
    ("/?seed=4294967295", "100 205 653 221"),
    ("/", lake_1),
    ("/?seed=4294967296", lake_1),
    ("/?seed=-1", lake_1),
    ("/?seed=abc", lake_1),
  )

  tab = open_page(address)
  cool_to(tab, 100)
  expect readings(tab).join(" ") == expected
}

test "a browser with no GPU is told so" {
  tab = open_page(has_gpu: false)
  expect tab.is_visible("This page needs WebGPU.")
}
