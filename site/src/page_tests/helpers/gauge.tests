// Reads the gauge, and presses it.
import test_tabs { BoundingBox, BrowserTab, css, wait }
import ./pointer { mouse }

// The gauge takes presses a little beyond each of its ends.
pub fn gauge_rim(tab: BrowserTab) -> BoundingBox {
  box = tab.bounding_box("Depth")
  BoundingBox { ..box, y: box.y - 8.0, height: box.height + 16.0 }
}

// The layers that the top and the foot of something on the gauge stand for.
pub fn depths_of(tab: BrowserTab, part: BoundingBox, deepest: Int) -> (F64, F64) {
  gauge = tab.bounding_box("Depth")
  layers_per_pixel = F64(deepest) / gauge.height
  ((part.y - gauge.y) * layers_per_pixel, (part.y + part.height - gauge.y) * layers_per_pixel)
}

pub fn handle_depth(tab: BrowserTab, deepest: Int) -> F64 {
  (top, foot) = depths_of(tab, tab.bounding_box(css(".handle")), deepest)
  (top + foot) / 2.0
}

pub fn chart(tab: BrowserTab) -> Text { tab.attribute(css(".gauge polygon"), "points") else "" }

// `share` runs from 0 at its top to 1 at its foot. This waits for the frame that shows the layer.
pub fn press_gauge(tab: BrowserTab, share: F64) {
  mouse.press(tab, :gauge(share))
  wait(100ms)
}
