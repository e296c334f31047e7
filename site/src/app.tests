import shading { Vec2, vec2 }
import test_tabs {
  BoundingBox, BrowserTab, TestColor, becomes_true, browser_only, css, open_blank_tab, role, wait,
}
import ./cliff_art
import ./layout { layers_per_pace }
import ./present { Stroke }

with test_tabs

// At this rate, each frame is three ticks.
fn open_lake(address: Str = "/") -> BrowserTab {
  tab = open_blank_tab()
  tab.add_gpu()
  tab.resize(800, 500)
  tab.set_frame_rate(10)
  tab.visit(address)
  tab.set_gpu_drawing(false)
  tab
}

// Drawing is slow in a test, so it's only turned on for a moment before the picture is read.
fn draw(tab: BrowserTab) {
  tab.set_gpu_drawing(true)
  wait(200ms)
  tab.set_gpu_drawing(false)
}

fn window_of(tab: BrowserTab) -> Vec2 {
  box = tab.bounding_box(css("canvas"))
  vec2(F32(box.width), F32(box.height))
}

fn layout_of(tab: BrowserTab) -> Layout {
  window = window_of(tab)
  Layout(window.x / window.y)
}

fn pixel_at(tab: BrowserTab, at: Vec2) -> Vec2 { layout_of(tab).to_window(at) * window_of(tab) }

fn color_at(tab: BrowserTab, at: Vec2) -> TestColor {
  pixel = pixel_at(tab, at).to_f64()
  tab.color_at(css("canvas"), pixel.x, pixel.y)
}

fn point_at(tab: BrowserTab, at: Vec2) {
  pixel = pixel_at(tab, at).to_f64()
  tab.point_at(css("canvas"), pixel.x, pixel.y)
}

fn readings(tab: BrowserTab) -> List<Text> { tab.texts(css(".readings dd")) }

// What the page should say of a world whose cracks have all opened.
fn readings_of(world: World) -> List<Text> {
  census = world.present.front.floor.network.census
  [world.rock.deepest(), census.gold(), census.hexagons(), census.crimson()].map(
    n => n.with_commas()
  )
}

fn world_after(seed: Int, ticks: Int) -> World {
  var world = World(seed)
  for _ in 0..ticks { world.tick() }
  world
}

// The y of a line that's so many layers above the cliff's foot.
fn up_the_cliff(tab: BrowserTab, height: F32) -> F32 {
  layout_of(tab).foot - cliff_art.seam - height / layers_per_pace
}

// Lets the lake cool for three times this long, which is 15 layers for each second, and pauses it.
fn hurry_for(tab: BrowserTab, time: Duration) {
  tab.press("f")
  wait(time)
  tab.press("p")
}

fn knob_place(tab: BrowserTab) -> Int {
  tab.value("Where the rock is cut").to_int() else panic("the knob has no place")
}

fn knob_line(tab: BrowserTab) -> F32 { layout_of(tab).line_at(F32(knob_place(tab)) / 1000) }

fn notice(tab: BrowserTab) -> Text { tab.texts(css(".notice")).join("") }

// The gauge takes presses a little beyond each of its ends.
fn gauge_rim(tab: BrowserTab) -> BoundingBox {
  box = tab.bounding_box("Depth")
  BoundingBox { ..box, y: box.y - 8.0, height: box.height + 16.0 }
}

// The layer's number comes first, and the rest of it may take a few frames.
fn climb(tab: BrowserTab, presses: Int) {
  for _ in 0..presses { tab.press("b") }
  wait(500ms)
}

fn drag_on_floor(tab: BrowserTab, from: Vec2, to: Vec2) {
  point_at(tab, from)
  tab.pointer_down()
  wait(200ms)
  point_at(tab, to)
  tab.pointer_up()
}

fn layer_on_show(tab: BrowserTab) -> Int {
  readings(tab)[0].replace(",", "").to_int() else panic("no layer")
}

// Hurries and then ambles, to pause at exactly this layer.
fn cool_to(tab: BrowserTab, number: Int) {
  hurry_for(tab, 1s * ((number - layer_on_show(tab)) / 15))
  tab.press("p")
  while layer_on_show(tab) < number { wait(100ms) }
  tab.press("p")
}

data Sight { readings: List<Text>, colors: List<TestColor> }

// The readings, and a sample of the sky, the cliff and the floor.
fn sight(tab: BrowserTab) -> Sight {
  draw(tab)
  colors = List.filled_by(60, k => color_at(tab, vec2(3 + F32(k * 23 % 38), F32(k) * 0.41 - 4)))
  Sight { readings: readings(tab), colors }
}

fn open_phone(address: Str) -> BrowserTab {
  tab = open_blank_tab()
  tab.add_touch_screen()
  tab.add_gpu()
  tab.resize(320, 568)
  tab.set_frame_rate(10)
  tab.visit(address)
  tab.set_gpu_drawing(false)
  tab
}

// Nothing lies on anything else, and no button on the cliff. The knob's box is the whole
// of its travel.
fn expect_apart(tab: BrowserTab) {
  parts = ".ways-out button, .bar, input.cut, .notice:not(:empty), .mark-name:not(:empty)"
  boxes = tab.bounding_boxes(css("{parts}, h1, .hint, .readings")) + [gauge_rim(tab)]
  for k, box in boxes { expect boxes[..k].filter(other => other.overlaps(box)) == [] }
  expect not tab.overflows_horizontally(css("header, .bar"))
  foot = F64(window_of(tab).y) * 0.34
  expect tab.bounding_boxes(css(".ways-out button, .bar")).all(box => box.y > foot)
  in_bars = tab.bounding_boxes(css(".bar > *"))
  for k, box in in_bars {
    expect in_bars[..k].filter(other => other.overlaps(box)) == []
  }
}

fn expect_header_in_top_third(tab: BrowserTab) {
  for box in tab.bounding_boxes(css("header, h1, .hint, .readings")) {
    expect box.y + box.height <= 568.0 * 0.34 / 3.0
  }
}

// `share` runs from 0 at the gauge's top to 1 at its foot, and may go beyond either.
fn point_at_gauge(tab: BrowserTab, share: F64) {
  box = tab.bounding_box("Depth")
  tab.point_at(css("html"), box.x + box.width / 2.0, box.y + box.height * share)
}

fn press_gauge(tab: BrowserTab, share: F64) {
  point_at_gauge(tab, share)
  tab.pointer_down()
  tab.pointer_up()
  wait(100ms)
}

// The layers that the top and the foot of something on the gauge stand for.
fn depths_of(tab: BrowserTab, part: BoundingBox, deepest: Int) -> (F64, F64) {
  gauge = tab.bounding_box("Depth")
  layers_per_pixel = F64(deepest) / gauge.height
  ((part.y - gauge.y) * layers_per_pixel, (part.y + part.height - gauge.y) * layers_per_pixel)
}

fn handle_depth(tab: BrowserTab, deepest: Int) -> F64 {
  (top, foot) = depths_of(tab, tab.bounding_box(css(".handle")), deepest)
  (top + foot) / 2.0
}

fn chart(tab: BrowserTab) -> Text { tab.attribute(css(".gauge polygon"), "points") else "" }

fn tap_floor(tab: BrowserTab, tool: Str, at: Vec2) {
  tab.click(tool)
  point_at(tab, at)
  tab.pointer_down()
  tab.pointer_up()
}

// Presses a key, and gives the layer on show and the name of its mark.
fn place_after(tab: BrowserTab, key: Str) -> (Int, Text) {
  tab.press(key)
  wait(100ms)
  (layer_on_show(tab), tab.texts(css(".mark-name")).join(""))
}

fn is_watching_again(tab: BrowserTab) -> Bool {
  tab.is_visible("Watch again") and tab.attribute("Watch again", "aria-pressed") == "true"
}

// Its first frame has three ticks, so it's then half a layer down.
fn watch_again(tab: BrowserTab) {
  tab.press("w")
  expect notice(tab) == "Getting ready to watch again…"
  while notice(tab) != "" { wait(100ms) }
}

// Lets a few seconds pass, and gives the layer that's then on show.
fn layer_after(tab: BrowserTab, time: Duration) -> Int {
  wait(time)
  layer_on_show(tab)
}

test "watching again goes at the lake's pace, until it's stopped or the viewer moves" {
  set_time_limit(20m)
  tab = open_lake("/?seed=7")
  cool_to(tab, 400)
  tab.press("w")
  expect layer_after(tab, 1s) == 400 and tab.attribute("Pause", "aria-pressed") == "true"

  climb(tab, 12)
  watch_again(tab)
  expect is_watching_again(tab) and layer_after(tab, 10s) == 150
  expect readings(tab) == readings_of(world_after(7, 900))
  expect handle_depth(tab, 400).round() == 150.0
  tab.click("Hurry")
  expect layer_after(tab, 10s) == 300
  tab.click("Pause")
  expect layer_after(tab, 2s) == 300 and is_watching_again(tab)
  tab.click("Pause")
  tab.press("w")
  expect layer_after(tab, 2s) == 300 and not is_watching_again(tab)
  tab.press("w")
  tab.press("b")
  expect layer_after(tab, 2s) == 275 and not is_watching_again(tab)

  // Each of these comes once it has gone five layers down.
  for (key, number) in [("b", 255), ("d", 285), ("t", 0)] {
    watch_again(tab)
    wait(1s)
    tab.press(key)
    expect layer_after(tab, 2s) == number and not is_watching_again(tab)
  }

  watch_again(tab)
  press_gauge(tab, 0.5)
  expect layer_after(tab, 2s) == 200 and not is_watching_again(tab)
  watch_again(tab)
  tab.scroll_by(css("canvas"), 0.0, -52.0)
  expect layer_after(tab, 2s) == 190 and not is_watching_again(tab)

  // The knob isn't a move, and nor is the loss of the GPU.
  watch_again(tab)
  tab.type("Where the rock is cut", "136")
  expect layer_after(tab, 2s) == 200
  tab.lose_gpu(missing_for: 1s)
  expect 200 < layer_after(tab, 5s) <= 215 and is_watching_again(tab)

  tab.press("escape")
  expect layer_after(tab, 2s) == 410 and not tab.is_visible("Back to now")
}

// A sample of the floor, and of the cliff just above it. Drawing takes the next two frames.
fn sight_of_stripe(tab: BrowserTab) -> Sight {
  draw(tab)
  along = List.filled_by(25, k => vec2(10 + F32(k), 17))
  up = List.filled_by(15, k => vec2(10 + F32(k % 3), up_the_cliff(tab, F32(2 + k))))
  Sight { readings: readings(tab), colors: (along + up).map(at => color_at(tab, at)) }
}

fn lava_count(seen: Sight) -> Int { seen.colors[..25].count(color => color.r > 220) }

// The readings at each of the next frames.
fn readings_for(tab: BrowserTab, frames: Int) -> List<List<Text>> {
  List.filled_by(frames, _ => {
    wait(100ms)
    readings(tab)
  })
}

test "watching again shows an old stripe being drawn, frame by frame, and each layer's readings" {
  set_time_limit(1h)
  tab = open_lake("/?seed=7")
  cool_to(tab, 200)

  // The cut is where E will put it, so that the pictures can be compared.
  place = (layout_of(tab).share_at(17) * 500).round().to_int_clamped(0, 500) * 2
  tab.type("Where the rock is cut", "{place}")
  line = knob_line(tab)
  point_at(tab, vec2(10, line))
  tab.pointer_down()

  // These are all halfway between two layers.
  wait(100ms)
  var when_live = List<Sight>()
  for k in 1..=5 {
    point_at(tab, vec2(10 + 4 * F32(k), line))
    when_live.push(sight_of_stripe(tab))
  }

  tab.pointer_up()
  tab.press("f")
  live_readings = readings_for(tab, 210)
  tab.press("p")
  tab.type("Where the rock is cut", "420")
  cool_to(tab, 2000)

  expect place_after(tab, "e") == (201, "Mark 1 of 1: heat, layers 201 to 206")
  expect (knob_line(tab) - 17).abs() < 0.05
  tab.press("w")
  tab.press("p")
  wait(1s)
  tab.press("p")
  wait(100ms)
  tab.press("p")
  expect sight_of_stripe(tab) == when_live[0]
  tab.press("p")
  for seen in when_live[1..] { expect sight_of_stripe(tab) == seen }
  expect lava_count(when_live[0]) < 10 and lava_count(when_live[4]) >= 20

  tab.press("f")
  expect readings_for(tab, 210) == live_readings and layer_on_show(tab) > 500
  expect notice(tab) == ""
}

test "the floor moves between one layer and the next of a rerun" {
  set_time_limit(10m)
  tab = open_lake()
  wait(5s)
  tab.press("t")
  for _ in 0..15 { tab.press_in("Depth", "down") }
  still = sight(tab)
  watch_again(tab)
  tab.press("p")
  moved = sight(tab)
  expect moved.readings == still.readings and moved.colors != still.colors

  tab.press("w")
  expect sight(tab) == still
}

test "a rerun waits for the answer about a new lake, and goes with the old one" {
  set_time_limit(10m)
  tab = open_lake("/?seed=7")
  tap_floor(tab, "Heat", vec2(12, 6))
  cool_to(tab, 60)
  tab.press("e")

  // The first question comes before the rerun has started.
  tab.press("w")
  for number in [1, 11] {
    tab.press("n")
    expect layer_after(tab, 2s) == number
    tab.click("Keep this one")
    expect layer_after(tab, 2s) == number + 10 and is_watching_again(tab)
  }

  tab.press("n")
  tab.click(role(:button, "Pour a new lake"))
  seed = tab.address().cut('=').1?.to_int() else panic("no seed")
  expect layer_after(tab, 14s) == 70 and readings(tab) == readings_of(world_after(seed, 420))
  expect not tab.is_visible("Watch again")
}

test "a rerun of a lake that has only its surface catches up at once" {
  set_time_limit(10m)
  tab = open_lake()
  wait(each(0ms, 100ms))
  tab.press("t")
  tab.press("w")
  expect layer_after(tab, 2s) >= 9 and not tab.is_visible("Back to now")
}

test "a tap during a rerun lands now, and the past is as it was" {
  set_time_limit(20m)
  tab = open_lake("/?seed=7")
  tab.resize(400, 250)
  cool_to(tab, 100)
  point_at(tab, vec2(12, 10))
  tab.pointer_down()
  wait(1s)
  tab.pointer_up()
  tab.press("p")
  cool_to(tab, 600)
  chart_before = chart(tab).strip_suffix(" 0,600") else panic("not 600 deep")

  climb(tab, 20)
  for _ in 0..10 { tab.press_in("Depth", "up") }
  watch_again(tab)
  expect layer_after(tab, 1s) == 95
  tap_floor(tab, "Heat", vec2(36, 5))
  expect layer_after(tab, 1s) == 605 and not tab.is_visible("Back to now")
  expect chart(tab).starts_with(chart_before)
  expect place_after(tab, "e") == (601, "Mark 2 of 2: heat, layers 601 to 601")
  expect place_after(tab, "e") == (101, "Mark 1 of 2: heat, layers 101 to 105")

  var twin = world_after(7, 600)
  for _ in 0..30 {
    twin.touch(Stroke { tool: :heat, from: vec2(12, 10), to: vec2(12, 10) })
    twin.tick()
  }

  while twin.ticks() < 3600 { twin.tick() }
  tab.press("l")
  tab.focus("Depth")
  expect place_after(tab, "up") == (600, "") and readings(tab) == readings_of(twin)
}

// Seed 13's first shower falls in layer 1,800, round (26.5, 13.5).
test "a shower leaves no mark, and falls again with its steam" {
  set_time_limit(1h)
  tab = open_lake("/?seed=13")
  tab.resize(400, 250)
  cool_to(tab, 1803)
  spots = List.filled_by(25, k => vec2(25.5 + F32(k % 5) / 2, 11.5 + F32(k / 5) / 2))
  draw(tab)
  steaming = spots.map(at => color_at(tab, at))
  cool_to(tab, 1823)
  expect tab.count(css(".mark")) == 0

  climb(tab, 1)
  tab.press("w")
  expect becomes_true(2s, () => layer_on_show(tab) == 1803)
  tab.press("p")
  draw(tab)
  expect layer_on_show(tab) == 1803 and spots.map(at => color_at(tab, at)) == steaming

  // A still has no steam, so this shows that it was among those colors.
  tab.press("w")
  draw(tab)
  expect spots.sum(at => color_at(tab, at).b) + 100 < steaming.sum(color => color.b)

  watch_again(tab)
  tab.press("n")
  expect tab.address() != "/?seed=13" and layer_on_show(tab) == 0 and chart(tab) == "0,0 0,0 0,0"
  expect layer_after(tab, 1s) <= 5 and not tab.is_visible("Watch again") and notice(tab) == ""
}

fn open_lake_13() -> BrowserTab {
  tab = open_lake("/?seed=13")
  tab.resize(400, 250)
  tab
}

// Goes on from a pause, and pauses again at this layer.
fn readings_at(tab: BrowserTab, number: Int) -> List<Text> {
  cool_to(tab, number)
  readings(tab)
}

// Whether a paused lake has steam where lake 13's first shower falls. A crack may be pale too, but
// only steam veils most of the patch.
fn has_steam(tab: BrowserTab) -> Bool {
  draw(tab)
  spots = List.filled_by(25, k => vec2(25.5 + F32(k % 5) / 2, 11.5 + F32(k / 5) / 2))
  colors = spots.map(at => color_at(tab, at))
  colors.map(color => min(color.r, min(color.g, color.b))).sorted()[12] > 45
}

test "turned off just after a shower, the steam goes on and fades, and the next doesn't come" {
  set_time_limit(1h)
  tab = open_lake_13()
  expect tab.is_checked("Showers")
  expect readings_at(tab, 1799) == ["1,799", "14", "1,023", "14"]
  expect readings_at(tab, 1800) == ["1,800", "14", "1,017", "18"]
  cool_to(tab, 1802)
  tab.press("s")
  cool_to(tab, 1803)
  expect has_steam(tab)
  cool_to(tab, 1816)
  expect not has_steam(tab)

  expect readings_at(tab, 1900) == ["1,900", "15", "1,018", "15"]
  expect readings_at(tab, 2099) == ["2,099", "11", "1,026", "11"]
  var twin = world_after(13, 1802 * 6)
  while twin.ticks() < 2105 * 6 { twin.tick(has_showers: false) }
  expect readings_at(tab, 2105) == readings_of(twin)

  // The past keeps its shower.
  climb(tab, 12)
  for _ in 0..7 { tab.press_in("Depth", "up") }
  watch_again(tab)
  expect becomes_true(2s, () => layer_on_show(tab) == 1803)
  tab.press("p")
  expect has_steam(tab) and not tab.is_checked("Showers")
}

test "turned off while paused just before a shower, it doesn't fall, then or when watched again" {
  set_time_limit(1h)
  tab = open_lake_13()
  cool_to(tab, 1799)
  tab.press("s")
  expect not tab.is_checked("Showers") and tab.attribute("Pause", "aria-pressed") == "true"
  expect layer_after(tab, 1s) == 1799
  expect readings_at(tab, 1800) == ["1,800", "14", "1,023", "14"]
  cool_to(tab, 1803)
  expect not has_steam(tab)

  cool_to(tab, 1823)
  tab.press("s")
  climb(tab, 1)
  watch_again(tab)
  expect becomes_true(2s, () => layer_on_show(tab) == 1803)
  tab.press("p")
  expect not has_steam(tab) and tab.is_checked("Showers")
}

test "turned off at once and on at layer 2,000, the first shower falls at layer 2,100" {
  set_time_limit(1h)
  tab = open_lake_13()
  tab.press("s")
  expect readings_at(tab, 1800) == ["1,800", "14", "1,023", "14"]
  cool_to(tab, 2000)
  tab.click("Showers")
  expect readings_at(tab, 2099) == ["2,099", "13", "1,025", "13"]

  // It's the lake's first, so it falls where the one at layer 1,800 would have.
  expect not has_steam(tab)
  cool_to(tab, 2103)
  expect has_steam(tab) and tab.count(css(".mark")) == 0

  // A shower isn't a touch.
  tab.reload()
  expect tab.browser_messages() == []
}

test "the switch isn't meddling, outlasts New lake but not a reload, and spares the viewer's rain" {
  set_time_limit(10m)
  tab = open_lake_13()
  tab.key_down("s")
  for _ in 0..9 {
    wait(100ms)
    tab.key_repeat("s")
  }

  tab.key_up("s")
  for is_on in [true, false] {
    tab.press("s")
    expect tab.is_checked("Showers") == is_on
  }

  wait(1s)
  expect tab.count(css(".mark")) == 0
  tab.press("n")
  expect tab.address() != "/?seed=13" and not tab.is_checked("Showers")

  seed = tab.address().cut('=').1?.to_int() else panic("no seed")
  cool_to(tab, 100)
  expect not has_steam(tab)
  tap_floor(tab, "Rain", vec2(26.5, 13.5))
  wait(600ms)
  tab.press("p")
  expect has_steam(tab) and tab.count(css(".mark.rain")) == 1
  cool_to(tab, 110)
  cells = readings(tab)[1..].sum(count => count.replace(",", "").to_int() else panic("no count"))
  expect cells > world_after(seed, 660).present.front.floor.network.census.cells() + 10
  expect not tab.is_checked("Showers")

  tab.reload()
  expect tab.is_checked("Showers")
}

test "flipping the switch leaves the pace, the layer on show and a rerun as they are" {
  set_time_limit(10m)
  tab = open_lake()
  tab.resize(500, 400)
  wait(12s)

  // Each key also shows that the others still work while the switch has the focus.
  for (key, layers_a_second) in [("h", 5), ("f", 15), ("p", 0), ("b", 0), ("w", 5), ("p", 0)] {
    tab.press(key)
    before = layer_after(tab, 1s)
    tab.click("Showers")
    expect not tab.is_checked("Showers") and layer_after(tab, 1s) == before + layers_a_second
    tab.press("s")
    expect tab.is_checked("Showers") and layer_after(tab, 1s) == before + 2 * layers_a_second
  }

  expect is_watching_again(tab) and tab.is_focused("Showers") and tab.count(css(".mark")) == 0
}

type Pointer = mouse | finger

type Pixel = (F64, F64)

// What a step has to name to reach a pixel of the window, and where that pixel is within it.
fn target_at(tab: BrowserTab, at: Pixel) -> (Text, F64, F64) {
  if not tab.is_visible(css("dialog")) { return (css("html"), at.0, at.1) }
  box = tab.bounding_box(css("dialog"))
  (css("dialog"), at.0 - box.x, at.1 - box.y)
}

// These press whatever is there.
fn Pointer.put_down(self, tab: BrowserTab, at: Pixel) {
  (target, x, y) = target_at(tab, at)
  if self == :finger {
    tab.finger_down(target, x, y)
  } else {
    tab.point_at(target, x, y)
    tab.pointer_down()
  }
}

fn Pointer.lift(self, tab: BrowserTab) {
  if self == :finger { tab.finger_up() } else { tab.pointer_up() }
}

fn Pointer.press(self, tab: BrowserTab, at: Pixel) {
  @put_down(tab, at)
  @lift(tab)
}

// This takes too long for the gate, so slow/bottom.sh runs it. Seed 13 gets showers on the way.
test "at layer 18,000 the page says that the lake has cooled right through, and it stays there" {
  browser_only()
  set_time_limit(2h)
  tab = open_lake("/?seed=13")
  tab.resize(400, 250)
  tab.press("f")
  wait(1199s)
  expect readings(tab)[0] == "17,985" and notice(tab) == ""
  wait(2s)
  at_bottom = sight(tab)
  expect at_bottom.readings[0] == "18,000" and notice(tab) == "The lake has cooled right through."

  drag_on_floor(tab, vec2(8, 8), vec2(35, 14))
  wait(1m)
  expect sight(tab) == at_bottom
  tab.type("Where the rock is cut", "136")
  expect sight(tab) != at_bottom

  tab.press("t")
  wait(500ms)
  expect readings(tab) == ["0", "0", "0", "0"]

  // Neither the showers nor the drag has touched it.
  tab.press("n")
  wait(1s)
  expect tab.address() != "/?seed=13" and 14 <= layer_on_show(tab) <= 15 and notice(tab) == ""
}

// slow/bottom.sh runs this too.
test "on a phone, a finger can find a mark in a lake that has cooled right through, and watch it end" {
  browser_only()
  set_time_limit(2h)
  tab = open_phone("/?seed=7")
  tab.press("f")
  wait(600s)
  tab.finger_down(css("canvas"), 160.0, 300.0)
  tab.finger_up()
  wait(601s)
  expect layer_on_show(tab) == 18_000
  expect_header_in_top_third(tab)
  expect_apart(tab)
  mark = tab.bounding_box(css(".mark.heat"))
  expect mark.height >= 4.0 and mark.width >= 10.0

  gauge = tab.bounding_box("Depth")
  tab.finger_down("Depth", 15.0, gauge.height - 1.0)
  for (y, number) in [(-6.0, 0), (gauge.height / 2.0, 9000), (gauge.height + 6.0, 18_000)] {
    tab.finger_move("Depth", 15.0, y)
    expect (layer_after(tab, 100ms) - number).abs() <= if number == 9000 { 44 } else { 0 }
  }

  tab.finger_up()
  tab.tap("Look back")
  tab.finger_down(css("html"), 300.0, 568.0 * (0.34 + 0.66 * F64(knob_place(tab)) / 1000.0))

  // The window's last pixel starts at 997 thousandths of the way down.
  for (y, place) in [(170.0, 0), (567.0, 997)] {
    tab.finger_move(css("html"), 300.0, y)
    expect (knob_place(tab) - place).abs() <= 1
  }

  tab.finger_up()
  tab.tap("Earlier mark")
  wait(500ms)
  expect tab.is_visible("Mark 1 of 1: heat, layers 9,001 to 9,001")
  expect_header_in_top_third(tab)
  expect_apart(tab)
  tab.tap("To the surface")
  expect layer_after(tab, 100ms) == 0
  tab.tap("Later mark")
  expect layer_after(tab, 100ms) == 9001
  for label in ["Rain", "Heat", "Pause", "Hurry", "Watch again"] {
    tab.tap(label)
    expect tab.attribute(label, "aria-pressed") == "true"
  }

  for label in ["Showers", "New lake", "Keep this one", "Hurry", "Back to now"] { tab.tap(label) }
  expect not tab.is_checked("Showers")
  for _ in 0..10 { tab.press_in("Depth", "up") }
  watch_again(tab)
  expect layer_after(tab, 1s) == 17_995 and notice(tab) == ""
  expect layer_after(tab, 1s) == 18_000 and notice(tab) == "The lake has cooled right through."
  expect layer_after(tab, 1s) == 18_000 and not tab.is_visible("Back to now")
}
