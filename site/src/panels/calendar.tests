import shading { vec2 }
import test_tabs { css, wait }
import ../visits { color_of, draw_frame, open_river }

with test_tabs

test "winter brings snow and low water, and a pause holds the river still" {
  set_time_limit(10m)
  tab = open_river()
  expect tab.texts(css(".season small")) == ["6.0 m³/s", "trickle", "rains", "low water"]

  tab.click("Winter")
  wait(10s)
  draw_frame(tab)
  expect tab.texts(css(".season small")) == ["flood", "trickle", "rains", "1.3 m³/s"]
  snow = color_of(tab, vec2(14, 12.3))
  expect snow.r > 150 and snow.b > snow.r

  tab.press("p")
  wait(500ms)
  ledger = tab.texts(css(".ledger"))
  wait(2s)
  expect tab.texts(css(".ledger")) == ledger
  tab.click("Pause")
  wait(500ms)
  expect tab.texts(css(".ledger")) != ledger
}

// Only the GPU knows where the leaves are, so this trawls the lowest pools for one. The salmon
// there are still pale, and the route's dots are yellower.
test "autumn turns the trees, and drops their leaves on the water" {
  set_time_limit(10m)
  tab = open_river()
  tree = vec2(13.6, 0)
  expect color_of(tab, tree).g > color_of(tab, tree).r

  tab.click("Autumn")
  wait(7s)
  draw_frame(tab)
  expect color_of(tab, tree).r > color_of(tab, tree).g + 20
  expect any k in 0..600 {
    color = color_of(tab, vec2(0.5 + F32(k % 30) * 0.11, 5.2 + F32(k / 30) * 0.25))
    color.r > 150 and color.g < 175 and color.b < 70
  }
}
