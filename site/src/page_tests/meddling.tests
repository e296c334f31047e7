// Heat and rain, from the viewer's hand.
import shading { vec2 }
import test_tabs { css, wait }
import /site/src/air_art
import /site/src/helpers { aged, layers }
import /site/src/present { Stroke }
import /site/src/world { World }
import ./helpers/page {
  cool_to, first_line, hurry_for, layer_after, layout_of, open_page, place_after, readings,
}
import ./helpers/picture { color_at, draw, middle_of, up_the_cliff, wide_columns }
import ./helpers/pointer { mouse }

with test_tabs

// ## What they do

test "dragging melts a stripe, and rain steams" {
  set_time_limit(10m)
  tab = open_page()
  wait(10s)
  mouse.drag(tab, :lake(6, 8), :lake(16, 16))
  mouse.move_to(tab, :lake(6, 16))

  tab.click("Rain")
  mouse.put_down(tab, :lake(34, 5))
  wait(1.5s)
  draw(tab)
  is_lava = [8, 11, 14].map(x => color_at(tab, vec2(F32(x), 3.2 + F32(x) * 0.8)).r > 220)
  expect is_lava == [true, true, true]
  expect [7, 9, 11].any(x => color_at(tab, vec2(F32(x), 16)).r < 150)

  // This point is over the cliff, where nothing but steam is pale.
  steam = color_at(tab, vec2(34.2, 3.4))
  expect min(steam.g, steam.b) > 100
}

test "two fingers melt a stripe each, which throws sparks and scars the columns" {
  set_time_limit(10m)
  tab = open_page()
  wait(6s)
  canvas = css("canvas")
  tab.finger_down(canvas, 70.0, 180.0, finger: 1)
  tab.finger_down(canvas, 100.0, 250.0, finger: 2)
  tab.finger_move(canvas, 740.0, 180.0, finger: 1)
  tab.finger_move(canvas, 100.0, 400.0, finger: 2)
  wait(3800ms)
  draw(tab)
  expect color_at(tab, vec2(30, 4.25)).r > 220 and color_at(tab, vec2(7, 13)).r > 220
  expect color_at(tab, vec2(7, 2.8)).r > color_at(tab, vec2(11, 2.8)).r + 30

  flights = List.filled_by(2400, k => air_art.flight_of(u32(k), 10))
  risen = flights.filter(
    one => 12 < one.start.x < 38 and 3.9 < one.start.y < 4.5 and 0.55 < one.life < 0.7
  )
  sparks = risen[..4].map(flight => flight.quad().center)
  beside = sparks.map(at => color_at(tab, at + vec2(0.2, 0)).g).sum()
  expect sparks.map(at => color_at(tab, at).g).sum() > beside + 100
}

test "heat's scar is a bright orange, which no crimson or gold column comes near" {
  set_time_limit(10m)
  (tab, twin) = (open_page(), aged(World(1), layers(200)))
  hurry_for(tab, 13s)
  tab.press("p")
  wait(1s)
  tab.click("Heat")
  mouse.press(tab, :lake(22, first_line))
  wait(8s)
  draw(tab)

  // The tap's layer is 40 up. The scar is palest there, and still orange 15 layers later.
  for height in [38, 32, 25] {
    scar = color_at(tab, vec2(22, up_the_cliff(tab, F32(height))))
    expect scar.r > 200 and scar.r > scar.g > 100 and scar.g > scar.b
  }

  for number in 170..195 by 4 {
    for column in wide_columns(layout_of(tab), twin.rock.layer(number), first_line) {
      expect color_at(tab, middle_of(column, up_the_cliff(tab, F32(241 - number)))).r < 180
    }
  }
}

test "the right button rains, with a splash, and leaves a blue stain that the wheel can climb past" {
  set_time_limit(10m)
  tab = open_page()
  wait(10s)
  spot = vec2(22, 10.75)
  mouse.move_to(tab, :lake(spot.x, spot.y))
  tab.right_click(css("canvas"))
  draw(tab)

  var twin = World(1)
  twin.touch(Stroke { tool: :rain, from: spot, to: spot, drops: 9 })
  rings = twin.present.drops.map(drop => color_at(tab, drop.at.to_f32() + vec2(0.46, 0)).b)
  expect rings.sorted()[4] > 120

  wait(4800ms)
  draw(tab)
  stain = color_at(tab, vec2(22, up_the_cliff(tab, 23)))
  expect stain.b > 90 and stain.b > stain.r

  mouse.move_to(tab, :lake(22, 0))
  tab.scroll_by(css("canvas"), 0.0, -152.0)
  wait(100ms)
  expect readings(tab)[0] == "46"
}

// ## Which presses land

test "Shift or the right button gives whichever tool isn't chosen" {
  set_time_limit(10m)
  tab = open_page("/?seed=7")
  for tool in ["Heat", "Rain"] {
    wait(4s)
    tab.click(tool)
    tab.key_down("shift")
    mouse.press(tab, :pixel(300.0, 300.0))
    tab.key_up("shift")
  }

  wait(4s)
  tab.right_click(css("canvas"))
  wait(1s)
  expect place_after(tab, "e") == (61, "Mark 3 of 3: heat, layers 61 to 61")
  expect place_after(tab, "e") == (41, "Mark 2 of 3: heat, layers 41 to 41")
  expect place_after(tab, "e") == (21, "Mark 1 of 3: rain, layers 21 to 21")
  expect tab.attribute("Rain", "aria-pressed") == "true"
}

test "a click on the cliff makes no mark, and a drag from the floor onto it doesn't climb" {
  set_time_limit(10m)
  tab = open_page("/?seed=7")
  wait(4s)
  mouse.press(tab, :pixel(400.0, 100.0))
  expect layer_after(tab, 1s) == 25 and tab.count(css(".mark")) == 0

  mouse.put_down(tab, :pixel(400.0, 300.0))
  wait(200ms)
  mouse.move_to(tab, :pixel(400.0, 100.0))
  for number in 27..=31 {
    expect not tab.is_visible("Back to now") and layer_after(tab, 200ms) == number
  }

  mouse.lift(tab)
  expect layer_after(tab, 1s) == 36
  expect place_after(tab, "e") == (26, "Mark 1 of 1: heat, layers 26 to 31")
}

// ## A lake that's waiting

test "a click on the floor lifts a pause, and lands" {
  set_time_limit(10m)
  tab = open_page("/?seed=7")
  cool_to(tab, 50)
  mouse.press(tab, :pixel(300.0, 300.0))
  expect tab.attribute("Pause", "aria-pressed") == "false" and layer_after(tab, 2s) == 60
  expect place_after(tab, "e") == (51, "Mark 1 of 1: heat, layers 51 to 51")
}

test "a drag that goes on after Pause leaves no hidden stripe" {
  set_time_limit(10m)
  tab = open_page()
  wait(3s)
  mouse.put_down(tab, :lake(6, 14))
  wait(100ms)
  tab.press("p")
  mouse.move_to(tab, :lake(36, 14))
  mouse.lift(tab)
  wait(100ms)
  tab.press("p")
  draw(tab)
  expect color_at(tab, vec2(6, 14)).r > 220
  expect List.filled_by(20, k => color_at(tab, vec2(12 + F32(k), 14)).r).sorted()[5] < 70
}

test "a drag that the lake didn't take is no part of a mark" {
  set_time_limit(10m)
  tab = open_page()
  wait(2s)
  mouse.put_down(tab, :lake(12, 6))
  wait(200ms)
  tab.press("p")
  mouse.move_to(tab, :lake(30, 16))
  wait(1s)
  mouse.lift(tab)
  tab.press("p")
  wait(4s)
  expect place_after(tab, "e") == (11, "Mark 1 of 1: heat, layers 11 to 11")
}

type Wait = pause | look_back | wheel | lost_gpu

// Holds a hand on the floor, makes the lake wait, and reads the lake some seconds after that.
fn readings_after(way: Wait, tool: Str, moves_meanwhile: Bool) -> List<Text> {
  tab = open_page()
  tab.click(tool)
  hurry_for(tab, 3s)
  mouse.put_down(tab, :lake(6, 14))
  wait(100ms)
  match way {
    :pause => tab.press("p")
    :look_back => tab.press("b")
    :wheel => tab.scroll_by(css("canvas"), 0.0, -100.0)
    :lost_gpu => tab.lose_gpu(missing_for: 1s)
  }

  wait(200ms)
  if moves_meanwhile { mouse.move_to(tab, :lake(36, 8)) }
  mouse.lift(tab)
  wait(200ms)
  tab.press("escape")
  wait(4s)
  found = readings(tab)
  tab.close()
  found
}

test "however the lake is made to wait, a hand that moves meanwhile changes nothing" {
  set_time_limit(20m)
  (way, tool) = (each(Wait.all), each("Heat", "Rain"))
  still = readings_after(way, tool, false)
  expect readings_after(way, tool, true) == still
  expect (still[0].to_int() else 0) > 50
}
