import test_tabs { open_tab }
import ./visits { color_of, draw_frame, open_river }

with test_tabs

test "a browser with no GPU is told so" {
  expect open_tab("/").is_visible("This page needs WebGPU.")
}

test "the first screen has green banks, stone weirs, blue pools and white falls" {
  set_time_limit(3m)
  tab = open_river()
  draw_frame(tab)
  grass = color_of(tab, vec2(17, 12.3))
  expect grass.g > grass.r + 20 and grass.g > grass.b + 40
  stone = color_of(tab, vec2(23.85, 2.4))
  expect stone.r > 130 and stone.r > stone.b + 20
  pool = color_of(tab, vec2(20.6, 5))
  expect pool.b > pool.r + 50 and pool.g > pool.r + 50

  // Foam is mottled, so this looks at several places along the fall.
  falls = [5.0, 5.5, 6.0, 6.5, 7.0].map(y => color_of(tab, vec2(19.2, F32(y))))
  expect falls.count(it => min(it.r, min(it.g, it.b)) > 200) >= 3
}
