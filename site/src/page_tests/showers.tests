// Showers, and the switch that turns them off.
import shading { vec2 }
import test_tabs { BrowserTab, becomes_true, css, wait }
import /site/src/helpers { aged, layers, run }
import /site/src/world { World }
import ./helpers/gauge { chart }
import ./helpers/page {
  cells_on_show, climb, cool_to, is_watching_again, layer_after, layer_on_show, notice, open_page,
  readings, readings_of, seed_of, small_window, watch_again,
}
import ./helpers/picture { sight }
import ./helpers/pointer { mouse }

with test_tabs

// Lake 13's first shower falls in layer 1,800, round (26.5, 13.5), and its steam rises over these.
const steam_patch = List.filled_by(25, k => vec2(25.5 + F32(k % 5) / 2, 11.5 + F32(k / 5) / 2))

// Whether a paused lake has steam there. A crack may be pale too, but only steam veils most of the
// patch.
fn has_steam(tab: BrowserTab) -> Bool {
  sight(tab, steam_patch).colors.map(color => min(color.r, min(color.g, color.b))).sorted()[12] > 45
}

// Goes on from a pause, and pauses again at this layer.
fn readings_at(tab: BrowserTab, number: Int) -> List<Text> {
  cool_to(tab, number)
  readings(tab)
}

// ## A shower

test "a shower leaves no mark, and falls again with its steam" {
  set_time_limit(1h)
  tab = open_page("/?seed=13", window: small_window)
  cool_to(tab, 1803)
  steaming = sight(tab, steam_patch)
  cool_to(tab, 1823)
  expect tab.count(css(".mark")) == 0

  climb(tab, 1)
  tab.press("w")
  expect becomes_true(2s, () => layer_on_show(tab) == 1803)
  tab.press("p")
  expect sight(tab, steam_patch) == steaming and layer_on_show(tab) == 1803

  // A still has no steam, so this shows that it was among those colors.
  tab.press("w")
  still = sight(tab, steam_patch)
  expect still.colors.sum(color => color.b) + 100 < steaming.colors.sum(color => color.b)

  watch_again(tab)
  tab.press("n")
  expect tab.address() != "/?seed=13" and layer_on_show(tab) == 0 and chart(tab) == "0,0 0,0 0,0"
  expect layer_after(tab, 1s) <= 5 and not tab.is_visible("Watch again") and notice(tab) == ""
}

// ## The switch

test "turned off just after a shower, the steam goes on and fades, and the next doesn't come" {
  set_time_limit(1h)
  tab = open_page("/?seed=13", window: small_window)
  expect tab.is_checked("Showers")
  expect readings_at(tab, 1799) == ["1,799", "14", "1,023", "14"]
  expect readings_at(tab, 1800) == ["1,800", "14", "1,017", "18"]
  cool_to(tab, 1802)
  tab.press("s")
  cool_to(tab, 1803)
  expect has_steam(tab)
  cool_to(tab, 1816)
  expect not has_steam(tab)

  expect readings_at(tab, 1900) == ["1,900", "15", "1,018", "15"]
  expect readings_at(tab, 2099) == ["2,099", "11", "1,026", "11"]
  var twin = aged(World(13), layers(1802))
  run(edit twin, layers(2105 - 1802), has_showers: false)
  expect readings_at(tab, 2105) == readings_of(twin)

  // The past keeps its shower.
  climb(tab, 12)
  for _ in 0..7 { tab.press_in("Depth", "up") }
  watch_again(tab)
  expect becomes_true(2s, () => layer_on_show(tab) == 1803)
  tab.press("p")
  expect has_steam(tab) and not tab.is_checked("Showers")
}

test "turned off while paused just before a shower, it doesn't fall, then or when watched again" {
  set_time_limit(1h)
  tab = open_page("/?seed=13", window: small_window)
  cool_to(tab, 1799)
  tab.press("s")
  expect not tab.is_checked("Showers") and tab.attribute("Pause", "aria-pressed") == "true"
  expect layer_after(tab, 1s) == 1799
  expect readings_at(tab, 1800) == ["1,800", "14", "1,023", "14"]
  cool_to(tab, 1803)
  expect not has_steam(tab)

  cool_to(tab, 1823)
  tab.press("s")
  climb(tab, 1)
  watch_again(tab)
  expect becomes_true(2s, () => layer_on_show(tab) == 1803)
  tab.press("p")
  expect not has_steam(tab) and tab.is_checked("Showers")
}

test "turned off at once and on at layer 2,000, the first shower falls at layer 2,100" {
  set_time_limit(1h)
  tab = open_page("/?seed=13", window: small_window)
  tab.press("s")
  expect readings_at(tab, 1800) == ["1,800", "14", "1,023", "14"]
  cool_to(tab, 2000)
  tab.click("Showers")
  expect readings_at(tab, 2099) == ["2,099", "13", "1,025", "13"]

  // It's the lake's first, so it falls where the one at layer 1,800 would have.
  expect not has_steam(tab)
  cool_to(tab, 2103)
  expect has_steam(tab) and tab.count(css(".mark")) == 0

  // A shower isn't a touch.
  tab.reload()
  expect tab.browser_messages() == []
}

test "the switch isn't meddling, outlasts New lake but not a reload, and spares the viewer's rain" {
  set_time_limit(10m)
  tab = open_page("/?seed=13", window: small_window)
  tab.key_down("s")
  for _ in 0..9 {
    wait(100ms)
    tab.key_repeat("s")
  }

  tab.key_up("s")
  for is_on in [true, false] {
    tab.press("s")
    expect tab.is_checked("Showers") == is_on
  }

  wait(1s)
  expect tab.count(css(".mark")) == 0
  tab.press("n")
  expect tab.address() != "/?seed=13" and not tab.is_checked("Showers")

  seed = seed_of(tab)
  cool_to(tab, 100)
  expect not has_steam(tab)
  tab.click("Rain")
  mouse.press(tab, :lake(26.5, 13.5))
  wait(600ms)
  tab.press("p")
  expect has_steam(tab) and tab.count(css(".mark.rain")) == 1
  cool_to(tab, 110)
  twin = aged(World(seed), layers(110))
  expect cells_on_show(tab) > twin.present.front.floor.network.census.cells() + 10
  expect not tab.is_checked("Showers")

  tab.reload()
  expect tab.is_checked("Showers")
}

test "flipping the switch leaves the speed, the layer on show and a rerun as they are" {
  set_time_limit(10m)
  tab = open_page(window: (500, 400))
  wait(12s)

  // Each key also shows that the others still work while the switch has the focus.
  for (key, layers_a_second) in [("h", 5), ("f", 15), ("p", 0), ("b", 0), ("w", 5), ("p", 0)] {
    tab.press(key)
    before = layer_after(tab, 1s)
    tab.click("Showers")
    expect not tab.is_checked("Showers") and layer_after(tab, 1s) == before + layers_a_second
    tab.press("s")
    expect tab.is_checked("Showers") and layer_after(tab, 1s) == before + 2 * layers_a_second
  }

  expect is_watching_again(tab) and tab.is_focused("Showers") and tab.count(css(".mark")) == 0
}
