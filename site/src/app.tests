import test_tabs { TestColor, open_tab }
import ./visits { color_of, draw_frame, open_river }

with test_tabs

test "a browser with no GPU is told so" {
  expect open_tab("/").is_visible("This page needs WebGPU.")
}

test "the first screen has green banks, stone weirs, blue pools, white falls and red salmon" {
  set_time_limit(3m)
  tab = open_river()
  draw_frame(tab)
  grass = color_of(tab, vec2(17, 12.3))
  expect grass.g > grass.r + 20 and grass.g > grass.b + 40
  stone = color_of(tab, vec2(23.85, 2.4))
  expect stone.r > 130 and stone.r > stone.b + 20
  pool = color_of(tab, vec2(37.5, 7.5))
  expect pool.b > pool.r + 50 and pool.g > pool.r + 50

  // Foam is mottled, so this looks at several places along the fall.
  falls = [5.0, 5.5, 6.0, 6.5, 7.0].map(y => color_of(tab, vec2(19.2, F32(y))))
  expect falls.count(it => min(it.r, min(it.g, it.b)) > 200) >= 3

  // The page's world begins just as this one does, and its salmon are still resting.
  salmon = World(:brook, Reach.brook.as_found()).run.fish.filter(fish => fish.at.x > 16)
  expect salmon.size >= 5
  for fish in salmon { expect is_red(color_of(tab, fish.at)) }
}

fn is_red(color: TestColor) -> Bool { color.r > color.g + 30 and color.r > color.b + 30 }
