import shading { Vec2, vec2 }
import test_tabs { BrowserTab, TestColor, css, open_blank_tab, wait }
import ./cliff_art
import ./cut
import ./layout { layers_per_pace }

with test_tabs

const window: Vec2 = vec2(800, 500)

// At this rate, each frame is three ticks.
fn open_lake(address: Str = "/") -> BrowserTab {
  tab = open_blank_tab()
  tab.add_gpu()
  tab.resize(800, 500)
  tab.set_frame_rate(10)
  tab.visit(address)
  tab.set_gpu_drawing(false)
  tab
}

// Drawing is slow in a test, so it's only turned on for a moment before the picture is read.
fn draw(tab: BrowserTab) {
  tab.set_gpu_drawing(true)
  wait(200ms)
  tab.set_gpu_drawing(false)
}

fn color_at(tab: BrowserTab, at: Vec2) -> TestColor {
  pixel = (Layout(1.6).to_window(at) * window).to_f64()
  tab.color_at(css("canvas"), pixel.x, pixel.y)
}

test "the lake begins red hot under the sky, and a dark skin forms on it" {
  set_time_limit(5m)
  tab = open_lake()
  draw(tab)
  at_first = List.filled_by(20, k => color_at(tab, vec2(3 + F32(k) * 2, 14)).r)
  sky = color_at(tab, vec2(22, -4))
  wait(3s)
  draw(tab)
  later = List.filled_by(20, k => color_at(tab, vec2(3 + F32(k) * 2, 14)).r)

  // About half of the later points are on a bright crack or beside one.
  expect at_first.sorted()[5] > 100 and later.sorted()[5] < 70
  expect sky.b > sky.r and sky.b > 25
}

test "the cliff rises as layers are laid, with a joint over each crack that the cut crosses" {
  set_time_limit(5m)
  tab = open_lake()
  wait(12s)
  draw(tab)

  var twin = World(1)
  for _ in 0..363 { twin.tick() }
  y = Layout(1.6).foot - cliff_art.seam - (F32(twin.depth()) - 15) / layers_per_pace
  for column in cut.columns(twin.rock.layer(15), Layout(1.6).line_at(0.42)) {
    if not (3 < column.left.x < 40) or column.right.x - column.left.x < 0.8 { continue }
    expect color_at(tab, vec2(column.left.x + 0.4, y)).b > 35
    if column.left.is_open { expect color_at(tab, vec2(column.left.x, y)).b < 35 }
  }
}

fn point_at(tab: BrowserTab, at: Vec2) {
  pixel = (Layout(1.6).to_window(at) * window).to_f64()
  tab.point_at(css("canvas"), pixel.x, pixel.y)
}

test "dragging melts a stripe, and a shower steams" {
  set_time_limit(5m)
  tab = open_lake()
  wait(10s)
  point_at(tab, vec2(6, 8))
  tab.pointer_down()
  point_at(tab, vec2(16, 16))
  tab.pointer_up()
  point_at(tab, vec2(6, 16))

  tab.click("Rain")
  point_at(tab, vec2(34, 5))
  tab.pointer_down()
  wait(1.5s)
  draw(tab)
  is_lava = [8, 11, 14].map(x => color_at(tab, vec2(F32(x), 3.2 + F32(x) * 0.8)).r > 220)
  expect is_lava == [true, true, true]
  expect [7, 9, 11].any(x => color_at(tab, vec2(F32(x), 16)).r < 150)
  expect color_at(tab, vec2(34, 4.5)).b > color_at(tab, vec2(26, 4.5)).b + 40
}

fn readings(tab: BrowserTab) -> List<Text> { tab.texts(css(".readings dd")) }

// What the page should say of a world whose cracks have all opened.
fn readings_of(world: World) -> List<Text> {
  census = world.front.floor.network.census
  [world.rock.deepest(), census.gold(), census.hexagons(), census.crimson()].map(
    n => n.with_commas()
  )
}

fn world_after(seed: Int, ticks: Int) -> World {
  var world = World(seed)
  for _ in 0..ticks { world.tick() }
  world
}

test "the readings are those of the lake in the address, which can be paused and hurried" {
  set_time_limit(5m)
  tab = open_lake("/?seed=7")
  wait(14s)
  expect tab.texts(css(".readings dt")) == ["layer", "fewer sides", "six sides", "more sides"]
  expect readings(tab) == readings_of(world_after(7, 420))

  tab.click("Pause")
  wait(2s)
  expect readings(tab)[0] == "70"
  tab.press("f")
  wait(2s)
  expect readings(tab) == readings_of(world_after(7, 600))

  tab.click("New lake")
  wait(1s)
  expect readings(tab)[0] == "15"
  expect not tab.address().ends_with("seed=7")
}

test "the lake outlasts the loss of its GPU" {
  set_time_limit(5m)
  tab = open_lake()
  wait(2s)
  tab.click("Pause")
  tab.lose_gpu(missing_for: 1s)
  wait(3s)
  draw(tab)
  expect readings(tab)[0] == "10"
  expect color_at(tab, vec2(22, Layout(1.6).foot - 0.03)).r > 180
}

test "a browser with no GPU is told so" {
  tab = open_blank_tab()
  tab.visit("/")
  expect tab.is_visible("This page needs WebGPU.")
}
