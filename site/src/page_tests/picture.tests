// What the canvas shows of a lake that's cooling.
import shading { vec2 }
import test_tabs { BrowserTab, wait }
import /site/src/helpers { aged, layers }
import /site/src/layer { Layer }
import /site/src/layout { Layout }
import /site/src/world { World }
import ./helpers/page {
  first_line, hurry_for, open_page, pour_new_lake, readings, readings_of, seed_of, set_knob,
}
import ./helpers/picture { color_at, draw, expect_cliff, expect_cliff_near, expect_floor }
import ./helpers/pointer { mouse }

with test_tabs

test "the lake begins red hot under the sky, and a dark skin forms on it" {
  set_time_limit(10m)
  tab = open_page()
  draw(tab)
  at_first = List.filled_by(20, k => color_at(tab, vec2(3 + F32(k) * 2, 14)).r)
  sky = color_at(tab, vec2(22, -4))
  wait(3s)
  draw(tab)
  later = List.filled_by(20, k => color_at(tab, vec2(3 + F32(k) * 2, 14)).r)

  // About half of the later points are on a bright crack or beside one.
  expect at_first.sorted()[5] > 100 and later.sorted()[5] < 70
  expect sky.b > sky.r and sky.b > 25
}

// The floor has the cracks that have opened in this layer, and not those that are only planned.
fn expect_first_cracks(tab: BrowserTab, layer: Layer) {
  sides = layer.tiles_between(14, 18).flat_map(tile => tile.sides)
  long = sides.filter(side => 4 < side.from.x < 40 and (side.to - side.from).length() > 1)
  opened = long.filter(side => side.open_to - side.open_from == 1)
  unopened = long.filter(side => side.open_to == 0)
  for side in opened[..4] { expect color_at(tab, side.from.mix(side.to, 0.5)).g > 100 }
  for side in unopened[..4] { expect color_at(tab, side.from.mix(side.to, 0.5)).g < 60 }
}

test "a crack is drawn once it has opened, and not before" {
  set_time_limit(10m)
  (tab, twin) = (open_page(), aged(World(1), layers(17)))
  wait(3200ms)
  draw(tab)
  expect_first_cracks(tab, Layer.of(twin.present.front))
}

test "the floor shows the front, and the cliff shows its past along the dashes, wherever they are" {
  set_time_limit(20m)
  (tab, twin) = (open_page(), aged(World(1), layers(200)))
  wait(40s)
  tab.click("Pause")
  draw(tab)
  expect_floor(tab, Layer.of(twin.present.front))
  expect_cliff(tab, twin.rock.layer(130), 70, first_line)

  dashes = [8.25, 20.25, 32.25].map(x => vec2(F32(x), Layout(1.6).line_at(0.18)))
  undashed = dashes.map(at => color_at(tab, at).b).sum()
  set_knob(tab, 180)
  draw(tab)
  expect dashes.map(at => color_at(tab, at).b).sum() > undashed + 60
  expect_cliff(tab, twin.rock.layer(130), 70, Layout(1.6).line_at(0.18))
}

test "a paused lake is drawn afresh when its window turns from wide to tall, and heat lands true" {
  set_time_limit(20m)
  (tab, twin) = (open_page(), aged(World(1), layers(270)))
  tab.resize(400, 160)
  hurry_for(tab, 18s)
  tab.resize(400, 600)
  draw(tab)
  expect readings(tab) == readings_of(twin)
  expect_floor(tab, Layer.of(twin.present.front))
  expect_cliff_near(tab, twin.rock, 220, 270)

  // Only a tall window's cliff goes back this far.
  expect_cliff_near(tab, twin.rock, 115, 270)

  spots = [vec2(14, 17), vec2(29, 4)]
  expect spots.all(at => color_at(tab, at).r < 220)
  for at in spots { mouse.press(tab, :lake(at.x, at.y)) }
  draw(tab)
  expect spots.all(at => color_at(tab, at).r > 220)
}

test "a new lake is drawn from the seed in its address, with nothing left of the old one" {
  set_time_limit(20m)
  tab = open_page()
  hurry_for(tab, 3s)
  mouse.drag(tab, :lake(4.5, 16), :lake(40, 10))
  wait(1s)
  tab.click("Look back")
  wait(100ms)

  pour_new_lake(tab)
  seed = seed_of(tab)
  expect seed != 1 and not tab.is_visible("This is the floor as it was.")
  wait(3200ms)
  draw(tab)
  expect_first_cracks(tab, Layer.of(aged(World(seed), layers(17)).present.front))

  hurry_for(tab, 12s)
  draw(tab)
  twin = aged(World(seed), layers(197))
  expect readings(tab) == readings_of(twin)
  expect_floor(tab, Layer.of(twin.present.front))
  expect_cliff_near(tab, twin.rock, 125, 197)
}

test "the lake outlasts the loss of its GPU" {
  set_time_limit(10m)
  tab = open_page()
  wait(2s)
  tab.click("Pause")
  tab.lose_gpu(missing_for: 1s)
  wait(3s)
  draw(tab)
  expect readings(tab)[0] == "10"
  expect color_at(tab, vec2(22, Layout(1.6).foot - 0.03)).r > 180
}
