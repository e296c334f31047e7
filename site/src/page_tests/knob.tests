// The knob, and the cut that it moves.
import test_tabs { BoundingBox, css }
import /site/src/helpers { aged, layers }
import /site/src/layout { Layout }
import /site/src/world { World }
import ./helpers/gauge { gauge_rim }
import ./helpers/page {
  first_place, hurry_for, knob_line, knob_place, layout_of, open_page, set_knob, small_phone,
}
import ./helpers/picture { draw, expect_cliff, shows_joint, up_the_cliff, wide_columns }
import ./helpers/pointer { finger, mouse, pixel_of }

with test_tabs

// ## Taking hold of it

test "a drag that starts near the floor's right edge heats it, and leaves the cut alone" {
  tab = open_page(has_gpu: false)
  mouse.drag(tab, :pixel(780.0, 450.0), :pixel(600.0, 400.0))
  expect knob_place(tab) == first_place
  expect tab.is_visible("Now sprinkle some rain.")
}

test "on a phone, taking hold of the knob low down doesn't pour a new lake" {
  tab = open_page(window: (360, 700), has_gpu: false)
  set_knob(tab, 912)

  // This is on the knob's left side, which is the one toward the toolbar.
  (x, y) = pixel_of(tab, :knob(912))
  mouse.press(tab, :pixel(x - 6.0, y))
  expect tab.address() == "/"
}

test "wherever the knob is it can be dragged, and all that isn't a control takes the pointer" {
  set_time_limit(5m)
  ((width, height), place) = (each((800, 500), (360, 700), (700, 320)), each(0, 420, 912))
  tab = open_page(window: (width, height), has_gpu: false)
  set_knob(tab, place)
  (right, (x, y)) = (F64(width), pixel_of(tab, :knob(place)))
  knob = BoundingBox { x: x - 15.0, y: y - 15.0, width: 30.0, height: 30.0 }
  shown = [
    knob,
    gauge_rim(tab),
    tab.bounding_box(css(".toolbar")),
    tab.bounding_box(css(".trouble")),
  ]
  for across in [1.0, 3.0, 20.0, 48.0, right / 4.0, right / 2.0, right - 20.0, right - 3.0] {
    for row in 0..12 {
      spot = BoundingBox { x: across, y: F64(height * row / 12 + 9), width: 1.0, height: 1.0 }

      // This panics if the pointer would hit anything else.
      if not shown.any(box => box.overlaps(spot)) { tab.point_at(css("canvas"), spot.x, spot.y) }
    }
  }

  mouse.drag(tab, :knob(place), :knob(700))
  expect 690 < knob_place(tab) < 710
  expect tab.address() == "/" and tab.is_visible("Drag heat across the floor. Try your initial.")
}

test "a finger can slide the knob" {
  tab = open_page(window: (360, 700), has_touch_screen: true, has_gpu: false)
  finger.put_down(tab, :knob(first_place))
  for place in [480, 570, 700] { finger.move_to(tab, :knob(place)) }
  finger.lift(tab)
  expect 690 < knob_place(tab) < 710
}

test "at either end of its travel, the knob is whole and can be dragged" {
  tab = open_page(window: each(small_phone, (800, 500)), has_gpu: false)
  place = each(0, 1000)
  set_knob(tab, place)

  // This is just inside its top. It's 28 pixels across, and at the foot it's lifted by half that.
  (x, y) = pixel_of(tab, :knob(place))
  mouse.drag(tab, :pixel(x, y - if place == 0 { 12.0 } else { 26.0 }), :knob(500))
  expect 450 < knob_place(tab) < 550
}

// ## The cut

test "a wider window leaves the columns as they were" {
  set_time_limit(10m)
  (tab, twin) = (open_page(), aged(World(1), layers(195)))
  set_knob(tab, 180)
  hurry_for(tab, 13s)
  tab.resize(800, 400)
  draw(tab)
  expect_cliff(tab, twin.rock.layer(130), 65, Layout(1.6).line_at(0.18))
}

test "in any window the cliff is cut where the viewer left it, or as near as the window shows" {
  set_time_limit(20m)
  (tab, twin) = (open_page(), aged(World(1), layers(105)))
  set_knob(tab, each(100, 760))
  chosen = knob_line(tab)
  hurry_for(tab, 7s)
  for (width, height) in [(300, 500), (800, 250), (700, 380)] {
    tab.resize(width, height)
    draw(tab)
    layout = layout_of(tab)
    line = chosen.clamp(layout.foot, layout.bottom())
    wide = wide_columns(layout, twin.rock.layer(55), line)
    expect wide.size > 5
    expect wide.count(column => not shows_joint(tab, column, up_the_cliff(tab, 50))) <= 1
    expect (knob_line(tab) - line).abs() < 0.05
  }
}
