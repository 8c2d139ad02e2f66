import shading { vec2 }
import test_tabs { BrowserTab, css, open_blank_tab, wait }
import ../view { View }
import ../visits

test "on a phone the river runs up the screen, and the bars fit and leave it clear" with test_tabs {
  set_time_limit(10m)
  tab = open_blank_tab()
  tab.add_gpu()
  tab.resize(390, 800)
  tab.set_frame_rate(10)
  tab.visit("/")
  wait(200ms)

  view = View { window: vec2(390, 800) }
  (top, bank) = (view.pixel_of(vec2(37.5, 8.6)), view.pixel_of(vec2(14, 12.3)))
  water = tab.color_at(css("canvas"), F64(top.x), F64(top.y))
  grass = tab.color_at(css("canvas"), F64(bank.x), F64(bank.y))
  expect water.b > water.r + 40 and grass.g > grass.b + 30

  for box in tab.bounding_boxes(css(".panel")) {
    expect box.x >= 0 and box.x + box.width <= 390
    expect box.y + box.height < F64(view.pixel_of(vec2(35, 7)).y)
      or box.y > F64(view.pixel_of(vec2(3.5, 7)).y)
  }
}

fn open_blocked(width: Int, height: Int) -> BrowserTab {
  tab = visits.open(is_drawn: false, width: width, height: height)
  tab.type("Reach", "Mill Bend")
  wait(500ms)
  tab
}

test "on a phone that's held sideways, the tools don't cover a blockage's note" with test_tabs {
  set_time_limit(10m)
  tab = open_blocked(740, 360)
  expect not tab.bounding_box(css(".callout")).overlaps(tab.bounding_box(css(".controls")))
}
