import shading { Vec2, vec2 }
import test_tabs {
  BoundingBox, BrowserTab, TestColor, becomes_true, browser_only, css, open_blank_tab, role, wait,
}
import ./cliff_art
import ./cut { Column }
import ./layer { Layer }
import ./layout { layers_per_pace }
import ./present { Stroke }
import ./rock { Rock }

with test_tabs

// At this rate, each frame is three ticks.
fn open_lake(address: Str = "/") -> BrowserTab {
  tab = open_blank_tab()
  tab.add_gpu()
  tab.resize(800, 500)
  tab.set_frame_rate(10)
  tab.visit(address)
  tab.set_gpu_drawing(false)
  tab
}

// Drawing is slow in a test, so it's only turned on for a moment before the picture is read.
fn draw(tab: BrowserTab) {
  tab.set_gpu_drawing(true)
  wait(200ms)
  tab.set_gpu_drawing(false)
}

fn window_of(tab: BrowserTab) -> Vec2 {
  box = tab.bounding_box(css("canvas"))
  vec2(F32(box.width), F32(box.height))
}

fn layout_of(tab: BrowserTab) -> Layout {
  window = window_of(tab)
  Layout(window.x / window.y)
}

fn pixel_at(tab: BrowserTab, at: Vec2) -> Vec2 { layout_of(tab).to_window(at) * window_of(tab) }

fn color_at(tab: BrowserTab, at: Vec2) -> TestColor {
  pixel = pixel_at(tab, at).to_f64()
  tab.color_at(css("canvas"), pixel.x, pixel.y)
}

fn point_at(tab: BrowserTab, at: Vec2) {
  pixel = pixel_at(tab, at).to_f64()
  tab.point_at(css("canvas"), pixel.x, pixel.y)
}

fn readings(tab: BrowserTab) -> List<Text> { tab.texts(css(".readings dd")) }

// What the page should say of a world whose cracks have all opened.
fn readings_of(world: World) -> List<Text> {
  census = world.present.front.floor.network.census
  [world.rock.deepest(), census.gold(), census.hexagons(), census.crimson()].map(
    n => n.with_commas()
  )
}

fn world_after(seed: Int, ticks: Int) -> World {
  var world = World(seed)
  for _ in 0..ticks { world.tick() }
  world
}

type Hue = gold | crimson | blue | other

fn hue_at(tab: BrowserTab, at: Vec2) -> Hue {
  color = color_at(tab, at)
  (r, g, b) = (color.r, color.g, color.b)
  if b > r and b < 130 { return :blue }
  if r < 70 or r < 2 * b { return :other }
  if 2 * g > r { :gold } else if 3 * g < r and g < b + 20 { :crimson } else { :other }
}

const hues: [(F32, Hue); 3] = [(-1, :gold), (0, :blue), (1, :crimson)]

// The floor has each kind of cell where this layer does.
fn expect_floor(tab: BrowserTab, layer: Layer) {
  (low, high) = (layout_of(tab).to_lake(vec2(0, 0)), layout_of(tab).to_lake(vec2(1, 1)))
  tiles =
    layer.tiles_between(14, high.y - 2.25).filter(tile => low.x + 1 < tile.heart.x < high.x - 1)
  for (glow, hue) in hues {
    alike = tiles.filter(tile => (tile.glow - glow).abs() < 0.1)
    expect alike[..4].map(tile => hue_at(tab, tile.heart)) == List.filled(4, hue)
  }
}

// Where the rock is cut until the knob is moved.
const first_line: F32 = 10.68

// The columns that are in view, and wide enough to tell their middles from their joints.
fn wide_columns(layout: Layout, layer: Layer, line: F32) -> List<Column> {
  (left, right) = (layout.to_lake(vec2(0, 0)).x, layout.to_lake(vec2(1, 1)).x)
  cut.columns(layer, line)
    .filter(column => left + 1 < column.left.x < right - 2 and column.right.x - column.left.x > 0.7)
}

fn has_glow(column: Column, glow: F32) -> Bool { (column.tile.glow - glow).abs() < 0.1 }

fn middle_of(column: Column, y: F32) -> Vec2 { vec2((column.left.x + column.right.x) / 2, y) }

// The y of a line that's so many layers above the cliff's foot.
fn up_the_cliff(tab: BrowserTab, height: F32) -> F32 {
  layout_of(tab).foot - cliff_art.seam - height / layers_per_pace
}

fn shows_joint(tab: BrowserTab, column: Column, y: F32) -> Bool {
  brightness(tab, vec2(column.left.x, y)) * 4 < brightness(tab, middle_of(column, y)) * 3
}

// The cliff has this layer's columns and joints, so many layers above its foot.
fn expect_cliff(tab: BrowserTab, layer: Layer, height: F32, line: F32) {
  (y, wide) = (up_the_cliff(tab, height), wide_columns(layout_of(tab), layer, line))
  for (glow, hue) in hues {
    column = wide.first_where(one => has_glow(one, glow)) else panic("no such column")
    expect hue_at(tab, middle_of(column, y)) == hue
    expect shows_joint(tab, column, y)
  }

  // A spark may hide a joint.
  expect wide.count(column => not shows_joint(tab, column, y)) <= 1
}

// The same for a layer at or just below this one, which has a column of each color in view.
fn expect_cliff_near(tab: BrowserTab, rock: Rock, number: Int, at_foot: Int) {
  layout = layout_of(tab)
  for below in number..number + 20 {
    wide = wide_columns(layout, rock.layer(below), first_line)
    if hues.all(((glow, _)) => wide.any(column => has_glow(column, glow))) {
      expect_cliff(tab, rock.layer(below), F32(at_foot - below), first_line)
      return
    }
  }

  panic("no such layer")
}

fn brightness(tab: BrowserTab, at: Vec2) -> Int {
  color = color_at(tab, at)
  color.r + color.g + color.b
}

test "climbing the cliff shows the floor as it was, whatever has been done since" {
  set_time_limit(20m)
  (tab, twin) = (open_lake(), world_after(1, 1080))
  wait(38s)
  expect tab.is_visible("Drag heat across the floor. Try your initial.")
  point_at(tab, vec2(4.5, 16))
  tab.pointer_down()
  point_at(tab, vec2(40, 10))
  tab.pointer_up()
  expect tab.is_visible("Now sprinkle some rain.")
  wait(2s)

  point_at(tab, vec2(22, 0))
  tab.pointer_down()
  point_at(tab, vec2(22, 20.5 / layers_per_pace))
  tab.pointer_up()
  draw(tab)
  expect tab.is_visible("This is the floor as it was.")
  expect readings(tab) == readings_of(twin)
  expect_floor(tab, twin.rock.layer(180))
  expect_cliff(tab, twin.rock.layer(130), 50, first_line)

  for _ in 0..9 { tab.click("Look back") }
  wait(1s)
  expect readings(tab)[0] == "0"
  tab.click("Back to now")
  wait(1s)
  expect readings(tab)[0] == "205"
}

// Lets the lake cool for three times this long, which is 15 layers for each second, and pauses it.
fn hurry_for(tab: BrowserTab, time: Duration) {
  tab.press("f")
  wait(time)
  tab.press("p")
}

fn knob_place(tab: BrowserTab) -> Int {
  tab.value("Where the rock is cut").to_int() else panic("the knob has no place")
}

fn knob_line(tab: BrowserTab) -> F32 { layout_of(tab).line_at(F32(knob_place(tab)) / 1000) }

// A press draws frames but lets no time pass, so no worker has answered yet.
fn press_and_draw(tab: BrowserTab, key: Str) {
  tab.set_gpu_drawing(true)
  tab.press(key)
  tab.set_gpu_drawing(false)
}

fn notice(tab: BrowserTab) -> Text { tab.texts(css(".notice")).join("") }

// Nothing else in the picture is a pure gray.
fn is_mist(tab: BrowserTab, at: Vec2) -> Bool {
  color = color_at(tab, at)
  color.r > 50 and (color.r - color.g).abs() <= 2 and (color.r - color.b).abs() <= 2
}

test "beyond 900 layers both views are still true, and the cliff goes on up through the old ones" {
  set_time_limit(30m)
  (tab, twin) = (open_lake(), world_after(1, 6300))
  tab.resize(400, 600)
  hurry_for(tab, 70s)
  draw(tab)
  expect readings(tab) == readings_of(twin) and readings(tab)[0] == "1,050"
  expect_floor(tab, Layer.of(twin.present.front))
  expect_cliff_near(tab, twin.rock, 960, 1050)

  // Layer 151 is the oldest that's at hand, so the top of this cliff has to be waited for.
  for _ in 0..32 { tab.press("b") }
  press_and_draw(tab, "b")
  expect readings(tab) == readings_of(world_after(1, 225 * 6))
  expect notice(tab) == "Bringing back the rock above…"
  expect_cliff_near(tab, twin.rock, 155, 225)
  expect is_mist(tab, vec2(22, up_the_cliff(tab, 140)))

  early = world_after(1, 150 * 6)
  draw(tab)
  expect notice(tab) == "" and not is_mist(tab, vec2(22, up_the_cliff(tab, 140)))
  expect_cliff_near(tab, early.rock, 85, 225)

  for _ in 0..3 { tab.press("b") }
  draw(tab)
  expect readings(tab) == readings_of(early)
  expect_floor(tab, early.rock.layer(150))

  tab.press("escape")
  wait(1s)
  expect readings(tab)[0] == "1,055"
}

// The gauge takes presses a little beyond each of its ends.
fn gauge_rim(tab: BrowserTab) -> BoundingBox {
  box = tab.bounding_box("Depth")
  BoundingBox { ..box, y: box.y - 8.0, height: box.height + 16.0 }
}

// The layer's number comes first, and the rest of it may take a few frames.
fn climb(tab: BrowserTab, presses: Int) {
  for _ in 0..presses { tab.press("b") }
  wait(500ms)
}

test "the surface is still there after 66 seconds in a hurry" {
  set_time_limit(20m)
  tab = open_lake("/?seed=7")
  hurry_for(tab, 66s)
  climb(tab, 40)
  expect readings(tab) == ["0", "0", "0", "0"]

  tab.click("Back to now")
  expect not tab.is_visible("To the surface")
  press_and_draw(tab, "t")
  expect readings(tab) == ["0", "–", "–", "–"] and notice(tab) == "Bringing back layer 0…"
  expect [8, 14, 20].all(y => is_mist(tab, vec2(9, F32(y))))
  draw(tab)
  expect readings(tab) == ["0", "0", "0", "0"] and notice(tab) == ""
  sky = color_at(tab, vec2(22, -4))
  expect sky.b > sky.r and sky.b > 25 and color_at(tab, vec2(9, 14)).r > 100

  // The wheel moves a layer for each 5 pixels.
  point_at(tab, vec2(9, 0))
  tab.scroll_by(css("canvas"), 0.0, 5.0 * 90.5)
  wait(300ms)
  draw(tab)
  expect readings(tab) == ["91", "249", "585", "281"]
  above = wide_columns(layout_of(tab), world_after(7, 91 * 6).rock.layer(45), first_line)
  expect above.count(column => shows_joint(tab, column, up_the_cliff(tab, 46))) > 20
  tab.scroll_by(css("canvas"), 0.0, 5.0 * 10.0)
  wait(300ms)
  expect readings(tab) == ["101", "203", "655", "213"]

  tab.click("To the surface")
  wait(300ms)
  expect readings(tab)[0] == "0"
}

test "T holds the surface, even before a second layer has been laid" {
  set_time_limit(10m)
  tab = open_lake()
  tab.press("t")
  wait(1s)
  expect readings(tab)[0] == "0" and tab.is_visible("This is the floor as it was.")
}

fn drag_on_floor(tab: BrowserTab, from: Vec2, to: Vec2) {
  point_at(tab, from)
  tab.pointer_down()
  wait(200ms)
  point_at(tab, to)
  tab.pointer_up()
}

fn layer_on_show(tab: BrowserTab) -> Int {
  readings(tab)[0].replace(",", "").to_int() else panic("no layer")
}

// Hurries and then ambles, to pause at exactly this layer.
fn cool_to(tab: BrowserTab, number: Int) {
  hurry_for(tab, 1s * ((number - layer_on_show(tab)) / 15))
  tab.press("p")
  while layer_on_show(tab) < number { wait(100ms) }
  tab.press("p")
}

data Sight { readings: List<Text>, colors: List<TestColor> }

// The readings, and a sample of the sky, the cliff and the floor.
fn sight(tab: BrowserTab) -> Sight {
  draw(tab)
  colors = List.filled_by(60, k => color_at(tab, vec2(3 + F32(k * 23 % 38), F32(k) * 0.41 - 4)))
  Sight { readings: readings(tab), colors }
}

// Climbs from layer 225 to the surface, and looks along two cuts on the way.
fn sights_from_225(tab: BrowserTab) -> List<Sight> {
  [1, 1, 1, 1, 1, 4].flat_map(presses => {
    climb(tab, presses)
    ["420", "136"].map(place => {
      tab.type("Where the rock is cut", place)
      sight(tab)
    })
  })
}

test "a layer looks the same along any cut, however much has been laid and done since" {
  set_time_limit(1h)
  tab = open_lake("/?seed=7")
  tab.resize(400, 250)
  cool_to(tab, 100)
  drag_on_floor(tab, vec2(12, 6), vec2(14, 15))
  cool_to(tab, 150)
  tab.click("Rain")
  drag_on_floor(tab, vec2(29, 6), vec2(31, 6))
  cool_to(tab, 225)
  when_new = sights_from_225(tab)
  expect when_new.map(one => one.readings[0]).has("200")

  tab.click("Back to now")
  for (tool, number) in [("Heat", 1100), ("Rain", 2000)] {
    tab.click(tool)
    drag_on_floor(tab, vec2(8, 8), vec2(35, 14))
    cool_to(tab, number)
  }

  climb(tab, (2000 - 225) / 25)
  when_old = sights_from_225(tab)
  for k, one in when_old { expect one == when_new[k] }
}

// Meddles early and late. In between, it may wander through the old rock.
fn lake_at_1500(does_wander: Bool) -> (Sight, Text, List<Text>) {
  tab = open_lake("/?seed=5")
  tab.resize(400, 250)
  cool_to(tab, 30)
  drag_on_floor(tab, vec2(12, 6), vec2(14, 15))
  cool_to(tab, 1200)
  if does_wander {
    tab.press("t")
    wait(500ms)
    tab.type("Where the rock is cut", "136")
    wait(500ms)
    expect readings(tab) == ["0", "0", "0", "0"]
    tab.type("Where the rock is cut", "420")

    // Escape comes while the worker is still making layer 0, which mustn't turn up afterwards.
    tab.press("escape")
    tab.press("t")
    expect notice(tab) == "Bringing back layer 0…"
  }

  tab.press("escape")
  for tenth in 1..=10 {
    wait(100ms)
    expect (layer_on_show(tab), notice(tab)) == (1200 + tenth / 2, "")
  }

  if does_wander { find_and_watch_again(tab) }
  while layer_on_show(tab) < 1210 { wait(100ms) }
  expect not tab.is_visible("Back to now")

  tab.click("Rain")
  drag_on_floor(tab, vec2(29, 6), vec2(20, 12))
  cool_to(tab, 1500)
  found = (sight(tab), chart(tab), ["e", "e"].map(key => place_after(tab, key).1))
  tab.close()
  found
}

// Drags the gauge from end to end and back, visits the mark, and starts a rerun at layer 1,150.
fn find_and_watch_again(tab: BrowserTab) {
  tab.press("p")
  point_at_gauge(tab, 1.0)
  tab.pointer_down()
  for share in [0.6, 0.0, 0.3, 1.0] {
    point_at_gauge(tab, share)
    wait(100ms)
  }

  tab.pointer_up()
  expect place_after(tab, "e") == (31, "Mark 1 of 1: heat, layers 31 to 32")
  tab.type("Where the rock is cut", "420")
  press_gauge(tab, 1.0)
  climb(tab, 2)
  for _ in 0..5 { tab.press("up") }
  watch_again(tab)
  expect layer_on_show(tab) == 1150
}

test "no visit, finished or not, and no rerun changes anything that the lake does next" {
  set_time_limit(1h)
  expect lake_at_1500(true) == lake_at_1500(false)
}

// Holds rain on the floor in a hurry, and sweeps it about for 1.5 layers at a time.
fn scribble_rain(tab: BrowserTab, moves: Int) {
  for k in 0..moves {
    point_at(tab, vec2(22 + 19 * (F32(k) * 0.45).sin(), 12 + 8 * (F32(k) * 0.123).sin()))
    wait(100ms)
  }
}

// At most 1,120 layers are held at once, which leaves 43 MB for the beds. slow/hour.sh adds it all
// up.
test "a layer of the most cells takes under 95 KB of the browser's memory" {
  set_time_limit(20m)
  tab = open_lake()
  tab.resize(400, 250)
  tab.press("r")
  tab.press("f")
  point_at(tab, vec2(22, 12))
  tab.pointer_down()
  scribble_rain(tab, 100)
  before = tab.memory()
  scribble_rain(tab, 60)
  counts = readings(tab)[1..].map(count => count.replace(",", "").to_int() else 0)
  expect layer_on_show(tab) == 240 and counts.sum() > 2300
  expect tab.memory() - before < 90 * 95_000
}

fn open_phone(address: Str) -> BrowserTab {
  tab = open_blank_tab()
  tab.add_touch_screen()
  tab.add_gpu()
  tab.resize(320, 568)
  tab.set_frame_rate(10)
  tab.visit(address)
  tab.set_gpu_drawing(false)
  tab
}

// Nothing lies on anything else, and no button on the cliff. The knob's box is the whole
// of its travel.
fn expect_apart(tab: BrowserTab) {
  parts = ".ways-out button, .bar, input.cut, .notice:not(:empty), .mark-name:not(:empty)"
  boxes = tab.bounding_boxes(css("{parts}, h1, .hint, .readings")) + [gauge_rim(tab)]
  for k, box in boxes { expect boxes[..k].filter(other => other.overlaps(box)) == [] }
  expect not tab.overflows_horizontally(css("header, .bar"))
  foot = F64(window_of(tab).y) * 0.34
  expect tab.bounding_boxes(css(".ways-out button, .bar")).all(box => box.y > foot)
  in_bars = tab.bounding_boxes(css(".bar > *"))
  for k, box in in_bars {
    expect in_bars[..k].filter(other => other.overlaps(box)) == []
  }
}

fn expect_header_in_top_third(tab: BrowserTab) {
  for box in tab.bounding_boxes(css("header, h1, .hint, .readings")) {
    expect box.y + box.height <= 568.0 * 0.34 / 3.0
  }
}

// `share` runs from 0 at the gauge's top to 1 at its foot, and may go beyond either.
fn point_at_gauge(tab: BrowserTab, share: F64) {
  box = tab.bounding_box("Depth")
  tab.point_at(css("html"), box.x + box.width / 2.0, box.y + box.height * share)
}

fn press_gauge(tab: BrowserTab, share: F64) {
  point_at_gauge(tab, share)
  tab.pointer_down()
  tab.pointer_up()
  wait(100ms)
}

// The layers that the top and the foot of something on the gauge stand for.
fn depths_of(tab: BrowserTab, part: BoundingBox, deepest: Int) -> (F64, F64) {
  gauge = tab.bounding_box("Depth")
  layers_per_pixel = F64(deepest) / gauge.height
  ((part.y - gauge.y) * layers_per_pixel, (part.y + part.height - gauge.y) * layers_per_pixel)
}

fn handle_depth(tab: BrowserTab, deepest: Int) -> F64 {
  (top, foot) = depths_of(tab, tab.bounding_box(css(".handle")), deepest)
  (top + foot) / 2.0
}

fn chart(tab: BrowserTab) -> Text { tab.attribute(css(".gauge polygon"), "points") else "" }

test "the gauge charts all the rock, and a press or a key on it goes to any layer" {
  set_time_limit(20m)
  tab = open_lake("/?seed=7")
  cool_to(tab, 1000)
  expect tab.count(css(".mark")) == 0 and handle_depth(tab, 1000).round() == 1000.0
  expect chart(tab).starts_with("0,0 0,0 ") and chart(tab).ends_with(",1000 0,1000")
  expect chart(tab).contains(" 52,91 ") and chart(tab).contains(" 61,101 ")
  expect tab.attribute(css(".gauge svg"), "viewBox") == "0 0 100 1000"
  at_now = tab.screen()
  tab.press("e")
  wait(100ms)
  expect tab.screen() == at_now

  press_gauge(tab, 0.5)
  expect F64((layer_on_show(tab) - 500).abs()) <= 1000.0 / tab.bounding_box("Depth").height
  expect tab.is_focused("Depth")

  for key in ["t", "d", "d", "d", "d"] { tab.press(key) }
  wait(500ms)
  expect layer_on_show(tab) == 100 and handle_depth(tab, 1000).round() == 100.0
  tab.press("down")
  wait(500ms)
  expect readings(tab) == ["101", "203", "655", "213"]
  expect tab.attribute("Depth", "aria-valuetext") == "Layer 101, 61% six-sided"
  for (key, number) in [("right", 102), ("up", 101), ("left", 100)] {
    tab.press(key)
    wait(100ms)
    expect layer_on_show(tab) == number
  }
}

test "dragging the gauge never heats or rains, and its foot is now again" {
  set_time_limit(10m)
  (tab, is_finger) = (open_lake("/?seed=7"), each(false, true))
  wait(8s)
  box = tab.bounding_box("Depth")
  if is_finger {
    tab.finger_down("Depth", 9.0, box.height / 4.0)
  } else {
    point_at_gauge(tab, 0.25)
    tab.pointer_down()
  }

  // The pointer strays over the floor, and beyond both ends.
  for (share, number) in [(0.25, 10), (0.75, 30), (-0.1, 0), (1.1, 45)] {
    if is_finger {
      tab.finger_move("Depth", 300.0, box.height * share)
    } else {
      tab.point_at("Depth", 300.0, box.height * share)
    }

    wait(1s)
    expect layer_on_show(tab) == number
  }

  if is_finger { tab.finger_up() } else { tab.pointer_up() }
  point_at_gauge(tab, 0.5)
  wait(7s)
  expect readings(tab) == readings_of(world_after(7, 480)) and tab.count(css(".mark")) == 0
}

fn tap_floor(tab: BrowserTab, tool: Str, at: Vec2) {
  tab.click(tool)
  point_at(tab, at)
  tab.pointer_down()
  tab.pointer_up()
}

// Heats while the reading is 100, rains at 115 and heats at 131. It ends paused at layer 300.
fn open_lake_with_two_marks() -> BrowserTab {
  tab = open_lake()
  for (reading, tool, y) in [(100, "Heat", 6), (115, "Rain", 12), (131, "Heat", 17)] {
    cool_to(tab, reading)
    tap_floor(tab, tool, vec2(12, F32(y)))
  }

  tab.press("p")
  cool_to(tab, 300)
  tab
}

test "the gauge shows each mark from its first layer to its last, and a new lake has none" {
  set_time_limit(10m)
  tab = open_lake_with_two_marks()
  expect tab.count(css(".mark")) == 2 and tab.count(css(".mark.rain")) == 1

  // A mark is drawn two pixels beyond each end.
  margin = 2.0 * 300.0 / tab.bounding_box("Depth").height
  ends = tab.bounding_boxes(css(".mark.heat")).map(box => depths_of(tab, box, 300))
  expect ends.map(((top, foot)) => ((top + margin).round(), (foot - margin).round()))
    == [(101.0, 116.0), (132.0, 132.0)]

  // A stroke that has yet to land goes with the old lake.
  tap_floor(tab, "Rain", vec2(12, 12))
  tab.click("New lake")
  tab.click(role(:button, "Pour a new lake"))
  expect tab.count(css(".mark")) == 0 and chart(tab) == "0,0 0,0 0,0"
  wait(2s)
  expect tab.count(css(".mark")) == 0 and layer_on_show(tab) == 10
}

// Presses a key, and gives the layer on show and the name of its mark.
fn place_after(tab: BrowserTab, key: Str) -> (Int, Text) {
  tab.press(key)
  wait(100ms)
  (layer_on_show(tab), tab.texts(css(".mark-name")).join(""))
}

test "E and L go to the first layer of the nearest mark, and cut the rock where it began" {
  set_time_limit(10m)
  tab = open_lake_with_two_marks()
  first = "Mark 1 of 2: heat and rain, layers 101 to 116"
  second = "Mark 2 of 2: heat, layers 132 to 132"
  expect place_after(tab, "l") == (300, "") and not tab.is_visible("Earlier mark")
  expect place_after(tab, "e") == (132, second) and (knob_line(tab) - 17).abs() < 0.05
  expect tab.is_enabled("Earlier mark") and tab.is_disabled("Later mark")
  expect place_after(tab, "l") == (132, second)
  expect place_after(tab, "e") == (101, first) and (knob_line(tab) - 6).abs() < 0.05
  expect tab.is_disabled("Earlier mark") and tab.is_enabled("Later mark")

  tab.type("Where the rock is cut", "500")
  expect place_after(tab, "e") == (101, first) and tab.value("Where the rock is cut") == "500"
  for (key, goal) in [("e", (101, first)), ("l", (132, second))] {
    press_gauge(tab, 109.0 / 300.0)
    expect place_after(tab, "down") == (110, first)
    expect place_after(tab, key) == goal
  }

  press_gauge(tab, 119.0 / 300.0)
  expect place_after(tab, "down") == (120, "")

  // The keys still work once the button that has the focus is disabled.
  tab.click("Later mark")
  expect place_after(tab, "l") == (132, second)
  tab.click("Earlier mark")
  expect place_after(tab, "e") == (101, first)
  expect place_after(tab, "l") == (132, second)
}

fn is_watching_again(tab: BrowserTab) -> Bool {
  tab.is_visible("Watch again") and tab.attribute("Watch again", "aria-pressed") == "true"
}

// Its first frame has three ticks, so it's then half a layer down.
fn watch_again(tab: BrowserTab) {
  tab.press("w")
  expect notice(tab) == "Getting ready to watch again…"
  while notice(tab) != "" { wait(100ms) }
}

// Lets a few seconds pass, and gives the layer that's then on show.
fn layer_after(tab: BrowserTab, time: Duration) -> Int {
  wait(time)
  layer_on_show(tab)
}

test "watching again goes at the lake's pace, until it's stopped or the viewer moves" {
  set_time_limit(20m)
  tab = open_lake("/?seed=7")
  cool_to(tab, 400)
  tab.press("w")
  expect layer_after(tab, 1s) == 400 and tab.attribute("Pause", "aria-pressed") == "true"

  climb(tab, 12)
  watch_again(tab)
  expect is_watching_again(tab) and layer_after(tab, 10s) == 150
  expect readings(tab) == readings_of(world_after(7, 900))
  expect handle_depth(tab, 400).round() == 150.0
  tab.click("Hurry")
  expect layer_after(tab, 10s) == 300
  tab.click("Pause")
  expect layer_after(tab, 2s) == 300 and is_watching_again(tab)
  tab.click("Pause")
  tab.press("w")
  expect layer_after(tab, 2s) == 300 and not is_watching_again(tab)
  tab.press("w")
  tab.press("b")
  expect layer_after(tab, 2s) == 275 and not is_watching_again(tab)

  // Each of these comes once it has gone five layers down.
  for (key, number) in [("b", 255), ("d", 285), ("t", 0)] {
    watch_again(tab)
    wait(1s)
    tab.press(key)
    expect layer_after(tab, 2s) == number and not is_watching_again(tab)
  }

  watch_again(tab)
  press_gauge(tab, 0.5)
  expect layer_after(tab, 2s) == 200 and not is_watching_again(tab)
  watch_again(tab)
  tab.scroll_by(css("canvas"), 0.0, -52.0)
  expect layer_after(tab, 2s) == 190 and not is_watching_again(tab)

  // The knob isn't a move, and nor is the loss of the GPU.
  watch_again(tab)
  tab.type("Where the rock is cut", "136")
  expect layer_after(tab, 2s) == 200
  tab.lose_gpu(missing_for: 1s)
  expect 200 < layer_after(tab, 5s) <= 215 and is_watching_again(tab)

  tab.press("escape")
  expect layer_after(tab, 2s) == 410 and not tab.is_visible("Back to now")
}

// A sample of the floor, and of the cliff just above it. Drawing takes the next two frames.
fn sight_of_stripe(tab: BrowserTab) -> Sight {
  draw(tab)
  along = List.filled_by(25, k => vec2(10 + F32(k), 17))
  up = List.filled_by(15, k => vec2(10 + F32(k % 3), up_the_cliff(tab, F32(2 + k))))
  Sight { readings: readings(tab), colors: (along + up).map(at => color_at(tab, at)) }
}

fn lava_count(seen: Sight) -> Int { seen.colors[..25].count(color => color.r > 220) }

// The readings at each of the next frames.
fn readings_for(tab: BrowserTab, frames: Int) -> List<List<Text>> {
  List.filled_by(frames, _ => {
    wait(100ms)
    readings(tab)
  })
}

test "watching again shows an old stripe being drawn, frame by frame, and each layer's readings" {
  set_time_limit(1h)
  tab = open_lake("/?seed=7")
  cool_to(tab, 200)

  // The cut is where E will put it, so that the pictures can be compared.
  place = (layout_of(tab).share_at(17) * 500).round().to_int_clamped(0, 500) * 2
  tab.type("Where the rock is cut", "{place}")
  line = knob_line(tab)
  point_at(tab, vec2(10, line))
  tab.pointer_down()

  // These are all halfway between two layers.
  wait(100ms)
  var when_live = List<Sight>()
  for k in 1..=5 {
    point_at(tab, vec2(10 + 4 * F32(k), line))
    when_live.push(sight_of_stripe(tab))
  }

  tab.pointer_up()
  tab.press("f")
  live_readings = readings_for(tab, 210)
  tab.press("p")
  tab.type("Where the rock is cut", "420")
  cool_to(tab, 2000)

  expect place_after(tab, "e") == (201, "Mark 1 of 1: heat, layers 201 to 206")
  expect (knob_line(tab) - 17).abs() < 0.05
  tab.press("w")
  tab.press("p")
  wait(1s)
  tab.press("p")
  wait(100ms)
  tab.press("p")
  expect sight_of_stripe(tab) == when_live[0]
  tab.press("p")
  for seen in when_live[1..] { expect sight_of_stripe(tab) == seen }
  expect lava_count(when_live[0]) < 10 and lava_count(when_live[4]) >= 20

  tab.press("f")
  expect readings_for(tab, 210) == live_readings and layer_on_show(tab) > 500
  expect notice(tab) == ""
}

test "the floor moves between one layer and the next of a rerun" {
  set_time_limit(10m)
  tab = open_lake()
  wait(5s)
  tab.press("t")
  for _ in 0..15 { tab.press_in("Depth", "down") }
  still = sight(tab)
  watch_again(tab)
  tab.press("p")
  moved = sight(tab)
  expect moved.readings == still.readings and moved.colors != still.colors

  tab.press("w")
  expect sight(tab) == still
}

test "a rerun waits for the answer about a new lake, and goes with the old one" {
  set_time_limit(10m)
  tab = open_lake("/?seed=7")
  tap_floor(tab, "Heat", vec2(12, 6))
  cool_to(tab, 60)
  tab.press("e")

  // The first question comes before the rerun has started.
  tab.press("w")
  for number in [1, 11] {
    tab.press("n")
    expect layer_after(tab, 2s) == number
    tab.click("Keep this one")
    expect layer_after(tab, 2s) == number + 10 and is_watching_again(tab)
  }

  tab.press("n")
  tab.click(role(:button, "Pour a new lake"))
  seed = tab.address().cut('=').1?.to_int() else panic("no seed")
  expect layer_after(tab, 14s) == 70 and readings(tab) == readings_of(world_after(seed, 420))
  expect not tab.is_visible("Watch again")
}

test "a rerun of a lake that has only its surface catches up at once" {
  set_time_limit(10m)
  tab = open_lake()
  wait(each(0ms, 100ms))
  tab.press("t")
  tab.press("w")
  expect layer_after(tab, 2s) >= 9 and not tab.is_visible("Back to now")
}

test "a tap during a rerun lands now, and the past is as it was" {
  set_time_limit(20m)
  tab = open_lake("/?seed=7")
  tab.resize(400, 250)
  cool_to(tab, 100)
  point_at(tab, vec2(12, 10))
  tab.pointer_down()
  wait(1s)
  tab.pointer_up()
  tab.press("p")
  cool_to(tab, 600)
  chart_before = chart(tab).strip_suffix(" 0,600") else panic("not 600 deep")

  climb(tab, 20)
  for _ in 0..10 { tab.press_in("Depth", "up") }
  watch_again(tab)
  expect layer_after(tab, 1s) == 95
  tap_floor(tab, "Heat", vec2(36, 5))
  expect layer_after(tab, 1s) == 605 and not tab.is_visible("Back to now")
  expect chart(tab).starts_with(chart_before)
  expect place_after(tab, "e") == (601, "Mark 2 of 2: heat, layers 601 to 601")
  expect place_after(tab, "e") == (101, "Mark 1 of 2: heat, layers 101 to 105")

  var twin = world_after(7, 600)
  for _ in 0..30 {
    twin.touch(Stroke { tool: :heat, from: vec2(12, 10), to: vec2(12, 10) })
    twin.tick()
  }

  while twin.ticks() < 3600 { twin.tick() }
  tab.press("l")
  tab.focus("Depth")
  expect place_after(tab, "up") == (600, "") and readings(tab) == readings_of(twin)
}

// Seed 13's first shower falls in layer 1,800, round (26.5, 13.5).
test "a shower leaves no mark, and falls again with its steam" {
  set_time_limit(1h)
  tab = open_lake("/?seed=13")
  tab.resize(400, 250)
  cool_to(tab, 1803)
  spots = List.filled_by(25, k => vec2(25.5 + F32(k % 5) / 2, 11.5 + F32(k / 5) / 2))
  draw(tab)
  steaming = spots.map(at => color_at(tab, at))
  cool_to(tab, 1823)
  expect tab.count(css(".mark")) == 0

  climb(tab, 1)
  tab.press("w")
  expect becomes_true(2s, () => layer_on_show(tab) == 1803)
  tab.press("p")
  draw(tab)
  expect layer_on_show(tab) == 1803 and spots.map(at => color_at(tab, at)) == steaming

  // A still has no steam, so this shows that it was among those colors.
  tab.press("w")
  draw(tab)
  expect spots.sum(at => color_at(tab, at).b) + 100 < steaming.sum(color => color.b)

  watch_again(tab)
  tab.press("n")
  expect tab.address() != "/?seed=13" and layer_on_show(tab) == 0 and chart(tab) == "0,0 0,0 0,0"
  expect layer_after(tab, 1s) <= 5 and not tab.is_visible("Watch again") and notice(tab) == ""
}

fn open_lake_13() -> BrowserTab {
  tab = open_lake("/?seed=13")
  tab.resize(400, 250)
  tab
}

// Goes on from a pause, and pauses again at this layer.
fn readings_at(tab: BrowserTab, number: Int) -> List<Text> {
  cool_to(tab, number)
  readings(tab)
}

// Whether a paused lake has steam where lake 13's first shower falls. A crack may be pale too, but
// only steam veils most of the patch.
fn has_steam(tab: BrowserTab) -> Bool {
  draw(tab)
  spots = List.filled_by(25, k => vec2(25.5 + F32(k % 5) / 2, 11.5 + F32(k / 5) / 2))
  colors = spots.map(at => color_at(tab, at))
  colors.map(color => min(color.r, min(color.g, color.b))).sorted()[12] > 45
}

test "turned off just after a shower, the steam goes on and fades, and the next doesn't come" {
  set_time_limit(1h)
  tab = open_lake_13()
  expect tab.is_checked("Showers")
  expect readings_at(tab, 1799) == ["1,799", "14", "1,023", "14"]
  expect readings_at(tab, 1800) == ["1,800", "14", "1,017", "18"]
  cool_to(tab, 1802)
  tab.press("s")
  cool_to(tab, 1803)
  expect has_steam(tab)
  cool_to(tab, 1816)
  expect not has_steam(tab)

  expect readings_at(tab, 1900) == ["1,900", "15", "1,018", "15"]
  expect readings_at(tab, 2099) == ["2,099", "11", "1,026", "11"]
  var twin = world_after(13, 1802 * 6)
  while twin.ticks() < 2105 * 6 { twin.tick(has_showers: false) }
  expect readings_at(tab, 2105) == readings_of(twin)

  // The past keeps its shower.
  climb(tab, 12)
  for _ in 0..7 { tab.press_in("Depth", "up") }
  watch_again(tab)
  expect becomes_true(2s, () => layer_on_show(tab) == 1803)
  tab.press("p")
  expect has_steam(tab) and not tab.is_checked("Showers")
}

test "turned off while paused just before a shower, it doesn't fall, then or when watched again" {
  set_time_limit(1h)
  tab = open_lake_13()
  cool_to(tab, 1799)
  tab.press("s")
  expect not tab.is_checked("Showers") and tab.attribute("Pause", "aria-pressed") == "true"
  expect layer_after(tab, 1s) == 1799
  expect readings_at(tab, 1800) == ["1,800", "14", "1,023", "14"]
  cool_to(tab, 1803)
  expect not has_steam(tab)

  cool_to(tab, 1823)
  tab.press("s")
  climb(tab, 1)
  watch_again(tab)
  expect becomes_true(2s, () => layer_on_show(tab) == 1803)
  tab.press("p")
  expect not has_steam(tab) and tab.is_checked("Showers")
}

test "turned off at once and on at layer 2,000, the first shower falls at layer 2,100" {
  set_time_limit(1h)
  tab = open_lake_13()
  tab.press("s")
  expect readings_at(tab, 1800) == ["1,800", "14", "1,023", "14"]
  cool_to(tab, 2000)
  tab.click("Showers")
  expect readings_at(tab, 2099) == ["2,099", "13", "1,025", "13"]

  // It's the lake's first, so it falls where the one at layer 1,800 would have.
  expect not has_steam(tab)
  cool_to(tab, 2103)
  expect has_steam(tab) and tab.count(css(".mark")) == 0

  // A shower isn't a touch.
  tab.reload()
  expect tab.browser_messages() == []
}

test "the switch isn't meddling, outlasts New lake but not a reload, and spares the viewer's rain" {
  set_time_limit(10m)
  tab = open_lake_13()
  tab.key_down("s")
  for _ in 0..9 {
    wait(100ms)
    tab.key_repeat("s")
  }

  tab.key_up("s")
  for is_on in [true, false] {
    tab.press("s")
    expect tab.is_checked("Showers") == is_on
  }

  wait(1s)
  expect tab.count(css(".mark")) == 0
  tab.press("n")
  expect tab.address() != "/?seed=13" and not tab.is_checked("Showers")

  seed = tab.address().cut('=').1?.to_int() else panic("no seed")
  cool_to(tab, 100)
  expect not has_steam(tab)
  tap_floor(tab, "Rain", vec2(26.5, 13.5))
  wait(600ms)
  tab.press("p")
  expect has_steam(tab) and tab.count(css(".mark.rain")) == 1
  cool_to(tab, 110)
  cells = readings(tab)[1..].sum(count => count.replace(",", "").to_int() else panic("no count"))
  expect cells > world_after(seed, 660).present.front.floor.network.census.cells() + 10
  expect not tab.is_checked("Showers")

  tab.reload()
  expect tab.is_checked("Showers")
}

test "flipping the switch leaves the pace, the layer on show and a rerun as they are" {
  set_time_limit(10m)
  tab = open_lake()
  tab.resize(500, 400)
  wait(12s)

  // Each key also shows that the others still work while the switch has the focus.
  for (key, layers_a_second) in [("h", 5), ("f", 15), ("p", 0), ("b", 0), ("w", 5), ("p", 0)] {
    tab.press(key)
    before = layer_after(tab, 1s)
    tab.click("Showers")
    expect not tab.is_checked("Showers") and layer_after(tab, 1s) == before + layers_a_second
    tab.press("s")
    expect tab.is_checked("Showers") and layer_after(tab, 1s) == before + 2 * layers_a_second
  }

  expect is_watching_again(tab) and tab.is_focused("Showers") and tab.count(css(".mark")) == 0
}

type Pointer = mouse | finger

type Pixel = (F64, F64)

// What a step has to name to reach a pixel of the window, and where that pixel is within it.
fn target_at(tab: BrowserTab, at: Pixel) -> (Text, F64, F64) {
  if not tab.is_visible(css("dialog")) { return (css("html"), at.0, at.1) }
  box = tab.bounding_box(css("dialog"))
  (css("dialog"), at.0 - box.x, at.1 - box.y)
}

// These press whatever is there.
fn Pointer.put_down(self, tab: BrowserTab, at: Pixel) {
  (target, x, y) = target_at(tab, at)
  if self == :finger {
    tab.finger_down(target, x, y)
  } else {
    tab.point_at(target, x, y)
    tab.pointer_down()
  }
}

fn Pointer.lift(self, tab: BrowserTab) {
  if self == :finger { tab.finger_up() } else { tab.pointer_up() }
}

fn Pointer.press(self, tab: BrowserTab, at: Pixel) {
  @put_down(tab, at)
  @lift(tab)
}

// This takes too long for the gate, so slow/bottom.sh runs it. Seed 13 gets showers on the way.
test "at layer 18,000 the page says that the lake has cooled right through, and it stays there" {
  browser_only()
  set_time_limit(2h)
  tab = open_lake("/?seed=13")
  tab.resize(400, 250)
  tab.press("f")
  wait(1199s)
  expect readings(tab)[0] == "17,985" and notice(tab) == ""
  wait(2s)
  at_bottom = sight(tab)
  expect at_bottom.readings[0] == "18,000" and notice(tab) == "The lake has cooled right through."

  drag_on_floor(tab, vec2(8, 8), vec2(35, 14))
  wait(1m)
  expect sight(tab) == at_bottom
  tab.type("Where the rock is cut", "136")
  expect sight(tab) != at_bottom

  tab.press("t")
  wait(500ms)
  expect readings(tab) == ["0", "0", "0", "0"]

  // Neither the showers nor the drag has touched it.
  tab.press("n")
  wait(1s)
  expect tab.address() != "/?seed=13" and 14 <= layer_on_show(tab) <= 15 and notice(tab) == ""
}

// slow/bottom.sh runs this too.
test "on a phone, a finger can find a mark in a lake that has cooled right through, and watch it end" {
  browser_only()
  set_time_limit(2h)
  tab = open_phone("/?seed=7")
  tab.press("f")
  wait(600s)
  tab.finger_down(css("canvas"), 160.0, 300.0)
  tab.finger_up()
  wait(601s)
  expect layer_on_show(tab) == 18_000
  expect_header_in_top_third(tab)
  expect_apart(tab)
  mark = tab.bounding_box(css(".mark.heat"))
  expect mark.height >= 4.0 and mark.width >= 10.0

  gauge = tab.bounding_box("Depth")
  tab.finger_down("Depth", 15.0, gauge.height - 1.0)
  for (y, number) in [(-6.0, 0), (gauge.height / 2.0, 9000), (gauge.height + 6.0, 18_000)] {
    tab.finger_move("Depth", 15.0, y)
    expect (layer_after(tab, 100ms) - number).abs() <= if number == 9000 { 44 } else { 0 }
  }

  tab.finger_up()
  tab.tap("Look back")
  tab.finger_down(css("html"), 300.0, 568.0 * (0.34 + 0.66 * F64(knob_place(tab)) / 1000.0))

  // The window's last pixel starts at 997 thousandths of the way down.
  for (y, place) in [(170.0, 0), (567.0, 997)] {
    tab.finger_move(css("html"), 300.0, y)
    expect (knob_place(tab) - place).abs() <= 1
  }

  tab.finger_up()
  tab.tap("Earlier mark")
  wait(500ms)
  expect tab.is_visible("Mark 1 of 1: heat, layers 9,001 to 9,001")
  expect_header_in_top_third(tab)
  expect_apart(tab)
  tab.tap("To the surface")
  expect layer_after(tab, 100ms) == 0
  tab.tap("Later mark")
  expect layer_after(tab, 100ms) == 9001
  for label in ["Rain", "Heat", "Pause", "Hurry", "Watch again"] {
    tab.tap(label)
    expect tab.attribute(label, "aria-pressed") == "true"
  }

  for label in ["Showers", "New lake", "Keep this one", "Hurry", "Back to now"] { tab.tap(label) }
  expect not tab.is_checked("Showers")
  for _ in 0..10 { tab.press_in("Depth", "up") }
  watch_again(tab)
  expect layer_after(tab, 1s) == 17_995 and notice(tab) == ""
  expect layer_after(tab, 1s) == 18_000 and notice(tab) == "The lake has cooled right through."
  expect layer_after(tab, 1s) == 18_000 and not tab.is_visible("Back to now")
}
