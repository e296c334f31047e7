// Reads the canvas, and compares it with a twin of the page's world.
import shading { Vec2, vec2 }
import test_tabs { BrowserTab, TestColor, css, wait }
import /site/src/cliff_art
import /site/src/cut { Column }
import /site/src/layer { Layer }
import /site/src/layout { Layout, layers_per_pace }
import /site/src/rock { Rock }
import ./page { first_line, layout_of, readings }
import ./pointer { pixel_of }

// ## Colors

// Drawing is slow in a test, so it's only turned on for a moment before the picture is read.
pub fn draw(tab: BrowserTab) {
  tab.set_gpu_drawing(true)
  wait(200ms)
  tab.set_gpu_drawing(false)
}

// `at` is in paces, and may be on the cliff.
pub fn color_at(tab: BrowserTab, at: Vec2) -> TestColor {
  (x, y) = pixel_of(tab, :lake(at.x, at.y))
  tab.color_at(css("canvas"), x, y)
}

pub data Sight { readings: List<Text>, colors: List<TestColor> }

// These are spread over the sky, the cliff and the floor.
const all_over = List.filled_by(60, k => vec2(3 + F32(k * 23 % 38), F32(k) * 0.41 - 4))

// The readings, and the colors at some places. Drawing takes the next two frames.
pub fn sight(tab: BrowserTab, places: [Vec2] = all_over) -> Sight {
  draw(tab)
  Sight { readings: readings(tab), colors: places.map(at => color_at(tab, at)) }
}

fn brightness(tab: BrowserTab, at: Vec2) -> Int {
  color = color_at(tab, at)
  color.r + color.g + color.b
}

type Hue = gold | crimson | blue | other

fn hue_at(tab: BrowserTab, at: Vec2) -> Hue {
  color = color_at(tab, at)
  (r, g, b) = (color.r, color.g, color.b)
  if b > r and b < 130 { return :blue }
  if r < 70 or r < 2 * b { return :other }
  if 2 * g > r { :gold } else if 3 * g < r and g < b + 20 { :crimson } else { :other }
}

const hues: [(F32, Hue); 3] = [(-1, :gold), (0, :blue), (1, :crimson)]

// ## The floor

// The floor has each kind of cell where this layer does.
pub fn expect_floor(tab: BrowserTab, layer: Layer) {
  (low, high) = (layout_of(tab).to_lake(vec2(0, 0)), layout_of(tab).to_lake(vec2(1, 1)))
  tiles =
    layer.tiles_between(14, high.y - 2.25).filter(tile => low.x + 1 < tile.heart.x < high.x - 1)
  for (glow, hue) in hues {
    alike = tiles.filter(tile => (tile.glow - glow).abs() < 0.1)
    expect alike[..4].map(tile => hue_at(tab, tile.heart)) == List.filled(4, hue)
  }
}

// ## The cliff

// The y of a line that's so many layers above the cliff's foot.
pub fn up_the_cliff(tab: BrowserTab, height: F32) -> F32 {
  layout_of(tab).foot - cliff_art.seam - height / layers_per_pace
}

// The columns that are in view, and wide enough to tell their middles from their joints.
pub fn wide_columns(layout: Layout, layer: Layer, line: F32) -> List<Column> {
  (left, right) = (layout.to_lake(vec2(0, 0)).x, layout.to_lake(vec2(1, 1)).x)
  cut.columns(layer, line)
    .filter(column => left + 1 < column.left.x < right - 2 and column.right.x - column.left.x > 0.7)
}

fn has_glow(column: Column, glow: F32) -> Bool { (column.tile.glow - glow).abs() < 0.1 }

pub fn middle_of(column: Column, y: F32) -> Vec2 { vec2((column.left.x + column.right.x) / 2, y) }

pub fn shows_joint(tab: BrowserTab, column: Column, y: F32) -> Bool {
  brightness(tab, vec2(column.left.x, y)) * 4 < brightness(tab, middle_of(column, y)) * 3
}

// The cliff has this layer's columns and joints, so many layers above its foot.
pub fn expect_cliff(tab: BrowserTab, layer: Layer, height: F32, line: F32) {
  (y, wide) = (up_the_cliff(tab, height), wide_columns(layout_of(tab), layer, line))
  for (glow, hue) in hues {
    column = wide.first_where(one => has_glow(one, glow)) else panic("no such column")
    expect hue_at(tab, middle_of(column, y)) == hue
    expect shows_joint(tab, column, y)
  }

  // A spark may hide a joint.
  expect wide.count(column => not shows_joint(tab, column, y)) <= 1
}

// The same for a layer at or just below this one, which has a column of each color in view.
pub fn expect_cliff_near(tab: BrowserTab, rock: Rock, number: Int, at_foot: Int) {
  layout = layout_of(tab)
  for below in number..number + 20 {
    wide = wide_columns(layout, rock.layer(below), first_line)
    if hues.all(((glow, _)) => wide.any(column => has_glow(column, glow))) {
      expect_cliff(tab, rock.layer(below), F32(at_foot - below), first_line)
      return
    }
  }

  panic("no such layer")
}
