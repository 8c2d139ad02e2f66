import test_tabs { open_tab }
import ./visits { color_of, draw_frame, open_river }

with test_tabs

test "a browser with no GPU is told so" {
  expect open_tab("/").is_visible("This page needs WebGPU.")
}

test "the banks are green, and the weirs are built of pale stone" {
  tab = open_river()
  draw_frame(tab)
  grass = color_of(tab, vec2(17, 12.3))
  expect grass.g > grass.r + 20 and grass.g > grass.b + 40
  stone = color_of(tab, vec2(19, 10.2))
  expect stone.r > 130 and stone.r > stone.b + 20
}
