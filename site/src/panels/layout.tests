// Where the panels lie, in windows of many sizes.
import shading { vec2 }
import test_tabs { BrowserTab, css, open_blank_tab, wait }
import ../note_layout
import ../view { View }
import ../visits { color_at, covers_building_site }

with test_tabs

test "on a phone the river runs up the screen, and the bars fit and leave it clear" {
  set_time_limit(10m)
  tab = open_blank_tab()
  tab.add_gpu()
  tab.resize(390, 800)
  tab.set_frame_rate(10)
  tab.visit("/")
  wait(200ms)

  view = View { window: vec2(390, 800) }
  water = color_at(tab, view.pixel_of(vec2(37.5, 8.6)))
  grass = color_at(tab, view.pixel_of(vec2(14, 12.3)))
  expect water.b > water.r + 40 and grass.g > grass.b + 30

  for box in tab.bounding_boxes(css(".panel")) {
    expect box.x >= 0 and box.x + box.width <= 390
    expect box.y + box.height < F64(view.pixel_of(vec2(35, 7)).y)
      or box.y > F64(view.pixel_of(vec2(3.5, 7)).y)
  }
}

fn open_blocked(width: Int, height: Int) -> BrowserTab {
  tab = visits.open(is_drawn: false, width: width, height: height)
  tab.type("Reach", "Mill Bend")
  wait(500ms)
  tab
}

test "on a phone that's held sideways, the tools don't cover a blockage's note" {
  set_time_limit(10m)
  tab = open_blocked(740, 360)
  expect not tab.bounding_box(css(".note")).overlaps(tab.bounding_box(css(".controls")))
}

test "the tally isn't cut off where the header is at its tightest" {
  set_time_limit(10m)
  tab = visits.open_unseen()
  for (width, height) in [(801, 560), (860, 520), (1081, 520), (1140, 650)] {
    tab.resize(width, height)
    wait(200ms)
    expect not tab.overflows_horizontally(css(".tally"))
    box = tab.bounding_box(css(".findings"))
    expect box.x + box.width <= F64(width)
    expect not covers_building_site(box, View { window: vec2(F32(width), F32(height)) })
  }
}

test "in windows of many sizes, either way up, no panel covers the channel or another" {
  set_time_limit(10m)
  (long, short) = each(
    (667, 375),
    (740, 360),
    (844, 390),
    (932, 430),
    (800, 500),
    (800, 600),
    (1024, 768),
    (1366, 650),
  )
  (width, height) = each((long, short), (short, long))
  view = View { window: vec2(F32(width), F32(height)) }
  tab = open_blocked(width, height)
  buttons = tab.bounding_boxes(css(".season"))
  for k, name in tab.bounding_boxes(css(".season span")) { expect name.width <= buttons[k].width }
  boxes = tab.bounding_boxes(css(".panel, .note"))
  for k, box in boxes {
    expect 0 <= box.x <= F64(width) - box.width and 0 <= box.y <= F64(height) - box.height
    expect not covers_building_site(box, view)
    expect not boxes[..k].any(other => other.overlaps(box))
  }
}

test "in a wide window, where it's largest, a note is within the size that the layout allows for" {
  set_time_limit(10m)
  tab = visits.open_wide()
  for reach in ["Mill Bend", "Raven Gorge", "Bare Chute"] {
    tab.type("Reach", reach)
    wait(500ms)
    box = tab.bounding_box(css(".note"))
    expect box.width <= F64(note_layout.size.x) and box.height <= F64(note_layout.size.y)
  }
}
