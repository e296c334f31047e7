// Checks where the controls lie in the window.
import test_tabs { BrowserTab, css }
import ./gauge { gauge_rim }
import ./page { cliff_share, window_of }

// Nothing lies on anything else, and no button on the cliff. The knob's box is the whole
// of its travel.
pub fn expect_apart(tab: BrowserTab) {
  parts = ".ways-out button, .bar, input.cut, .notice:not(:empty), .mark-name:not(:empty)"
  boxes = tab.bounding_boxes(css("{parts}, h1, .hint, .readings")) + [gauge_rim(tab)]
  for k, box in boxes { expect boxes[..k].filter(other => other.overlaps(box)) == [] }
  expect not tab.overflows_horizontally(css("header, .bar"))
  foot = F64(window_of(tab).y) * cliff_share
  expect tab.bounding_boxes(css(".ways-out button, .bar")).all(box => box.y > foot)
  in_bars = tab.bounding_boxes(css(".bar > *"))
  for k, box in in_bars {
    expect in_bars[..k].filter(other => other.overlaps(box)) == []
  }
}

pub fn expect_header_in_top_third(tab: BrowserTab) {
  for box in tab.bounding_boxes(css("header, h1, .hint, .readings")) {
    expect box.y + box.height <= F64(window_of(tab).y) * cliff_share / 3.0
  }
}
