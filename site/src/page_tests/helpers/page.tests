// Opens the page, reads its words, and works its keys and buttons.
import shading { Vec2, vec2 }
import test_tabs { BrowserTab, css, open_blank_tab, role, wait }
import /site/src/layout { Layout }
import /site/src/world { World }

// ## Opening

// The GPU is drawn in software, so a test that reads many pictures has a small window.
pub const small_window = (400, 250)
pub const small_phone = (320, 568)
pub const phone = (375, 667)

// Each frame is a tenth of a second, which is three ticks at the steady speed. Nothing is drawn
// until a test asks. The controls need no GPU, and a tab that has none opens much sooner.
pub fn open_page(
  address: Str = "/",
  window: (Int, Int) = (800, 500),
  has_touch_screen: Bool = false,
  has_gpu: Bool = true,
) -> BrowserTab {
  tab = open_blank_tab()
  if has_touch_screen { tab.add_touch_screen() }
  if has_gpu { tab.add_gpu() }
  tab.resize(window.0, window.1)
  tab.set_frame_rate(10)
  tab.visit(address)
  if has_gpu { tab.set_gpu_drawing(false) }
  tab
}

pub fn window_of(tab: BrowserTab) -> Vec2 {
  box = tab.bounding_box(css("canvas"))
  vec2(F32(box.width), F32(box.height))
}

pub fn layout_of(tab: BrowserTab) -> Layout {
  window = window_of(tab)
  Layout(window.x / window.y)
}

// ## Reading

pub fn seed_of(tab: BrowserTab) -> Int { tab.address().cut('=').1?.to_int() else panic("no seed") }

// The layer's number, and its cells that have fewer sides, six sides and more sides.
pub fn readings(tab: BrowserTab) -> List<Text> { tab.texts(css(".readings dd")) }

// What the page should say of a world whose cracks have all opened.
pub fn readings_of(world: World) -> List<Text> {
  census = world.present.front.floor.network.census
  [world.rock.deepest(), census.gold(), census.hexagons(), census.crimson()].map(
    n => n.with_commas()
  )
}

fn number_in(reading: Str) -> Int { reading.replace(",", "").to_int() else panic("not a number") }

pub fn layer_on_show(tab: BrowserTab) -> Int { number_in(readings(tab)[0]) }
pub fn cells_on_show(tab: BrowserTab) -> Int { readings(tab)[1..].sum(count => number_in(count)) }

pub fn notice(tab: BrowserTab) -> Text { tab.texts(css(".notice")).join("") }

// Presses a key, and gives the layer on show and the name of its mark.
pub fn place_after(tab: BrowserTab, key: Str) -> (Int, Text) {
  tab.press(key)
  wait(100ms)
  (layer_on_show(tab), tab.texts(css(".mark-name")).join(""))
}

// ## Letting time pass

// Lets the lake cool for three times this long, which is 15 layers for each second, and pauses it.
pub fn hurry_for(tab: BrowserTab, time: Duration) {
  tab.press("f")
  wait(time)
  tab.press("p")
}

// Hurries and then ambles, to pause at exactly this layer.
pub fn cool_to(tab: BrowserTab, number: Int) {
  hurry_for(tab, 1s * ((number - layer_on_show(tab)) / 15))
  tab.press("p")
  while layer_on_show(tab) < number { wait(100ms) }
  tab.press("p")
}

// Lets a few seconds pass, and gives the layer that's then on show.
pub fn layer_after(tab: BrowserTab, time: Duration) -> Int {
  wait(time)
  layer_on_show(tab)
}

// ## Looking back

// Presses B this many times. The layer's number comes first, and the rest may take a few frames.
pub fn climb(tab: BrowserTab, presses: Int) {
  for _ in 0..presses { tab.press("b") }
  wait(500ms)
}

// Its first frame has three ticks, so it's then half a layer down.
pub fn watch_again(tab: BrowserTab) {
  tab.press("w")
  expect notice(tab) == "Getting ready to watch again…"
  while notice(tab) != "" { wait(100ms) }
}

pub fn is_watching_again(tab: BrowserTab) -> Bool {
  tab.is_visible("Watch again") and tab.attribute("Watch again", "aria-pressed") == "true"
}

// ## New lake

// Asks for one, and says yes to the question.
pub fn pour_new_lake(tab: BrowserTab) {
  tab.click("New lake")
  tab.click(role(:button, "Pour a new lake"))
}

// ## The knob

// The cliff has this share of the window's height, and the knob travels the rest.
pub const cliff_share = 0.34

// Where the rock is cut until the knob is moved, as the knob's place and as a y on the lake.
pub const first_place = 420
pub const first_line: F32 = 10.68

// A place is how far down the floor the knob is, in thousandths.
pub fn knob_place(tab: BrowserTab) -> Int { number_in(tab.value("Where the rock is cut")) }

pub fn set_knob(tab: BrowserTab, place: Int) { tab.type("Where the rock is cut", "{place}") }

pub fn knob_line(tab: BrowserTab) -> F32 { layout_of(tab).line_at(F32(knob_place(tab)) / 1000) }
