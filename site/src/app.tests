import test_tabs { css, open_blank_tab, wait }

with test_tabs

test "the lake begins red hot, and a dark skin forms on it" {
  set_time_limit(3m)
  tab = open_blank_tab()
  tab.add_gpu()
  tab.resize(640, 400)
  tab.set_frame_rate(10)
  tab.visit("/")
  wait(200ms)
  at_first = List.filled_by(20, k => tab.color_at(css("canvas"), F64(k) * 30.0, 300.0).r)
  tab.set_gpu_drawing(false)
  wait(3s)
  tab.set_gpu_drawing(true)
  wait(200ms)
  later = List.filled_by(20, k => tab.color_at(css("canvas"), F64(k) * 30.0, 300.0).r)

  // About half of the later points are on a bright crack or beside one.
  expect at_first.sorted()[5] > 100 and later.sorted()[5] < 70
}
