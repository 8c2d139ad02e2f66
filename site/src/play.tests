// Building while the river is paused. Points are pixels in a window of 1280 by 720.
import shading { Vec2, vec2 }
import test_tabs { BrowserTab, TestColor, css, wait }
import ./grid
import ./visits { draw_frame, go_to, push }

with test_tabs

const wide = View { window: vec2(1280, 720) }
const unsurveyed: List<Text> = ["Not surveyed yet", "Resume to see what the water does."]

fn open_wide() -> BrowserTab { visits.open(is_drawn: false, width: 1280, height: 720) }

fn open_paused() -> BrowserTab {
  tab = open_wide()
  push(tab, "Pause")
  tab
}

// The pointer ends up on the bank, so that the next piece's ghost hides nothing.
fn drag(tab: BrowserTab, from: Vec2, to: Vec2) {
  tab.point_at(css("canvas"), F64(from.x), F64(from.y))
  tab.pointer_down()
  tab.point_at(css("canvas"), F64(to.x), F64(to.y))
  tab.pointer_up()
  tab.point_at(css("canvas"), 20, 520)
}

fn click(tab: BrowserTab, pixel: Vec2) { drag(tab, pixel, pixel) }

fn set_wall(tab: BrowserTab, x: F32 = 550.0) {
  tab.click("Boulder")
  for y in 130..=434 by 38 { drag(tab, vec2(x, F32(y)), vec2(x + 35, F32(y))) }
}

fn seen_at(tab: BrowserTab, pixel: Vec2) -> TestColor {
  tab.color_at(css("canvas"), F64(pixel.x), F64(pixel.y))
}

fn panel(tab: BrowserTab) -> List<Text> { tab.texts(css(".verdict, .tally")) }

fn verdict(tab: BrowserTab) -> Text { panel(tab)[0] }

// All that moves with time.
fn clocks(tab: BrowserTab) -> List<Text> { tab.texts(css(".season small, .home, .ledger")) }

// Alder Brook's first route begins with a straight run of eight dots.
fn gold_dots(tab: BrowserTab) -> Int {
  start = grid.center_of(visits.first_survey(:brook).climb.stops[0].cell)
  List
    .filled_by(8, k => seen_at(tab, wide.pixel_of(start + vec2(F32(k) * 0.42, 0))))
    .count(it => it.r > 170 and it.g > 140 and it.b < it.r - 50)
}

// The top of the note's thread is the middle of the cross.
fn cross_at(tab: BrowserTab) -> Vec2 {
  thread = tab.bounding_box(css(".thread"))
  vec2(F32(thread.x), F32(thread.y))
}

// The disk is red between the arms of its white cross.
fn has_cross(tab: BrowserTab, center: Vec2) -> Bool {
  disk = seen_at(tab, center + vec2(10, 0))
  disk.r > 200 and disk.g < 130
}

test "a boulder set while paused takes the survey away, and another reach brings its own" {
  set_time_limit(10m)
  tab = open_paused()
  before = clocks(tab)
  tab.click("Boulder")
  click(tab, vec2(985, 400))
  draw_frame(tab)
  expect panel(tab) == unsurveyed and gold_dots(tab) == 0
  expect clocks(tab) == before

  go_to(tab, "Mill Bend")
  expect verdict(tab) == "The way is blocked" and has_cross(tab, cross_at(tab))
}

test "a wall set while paused has no verdict until the river runs, and then blocks the way" {
  set_time_limit(10m)
  tab = open_paused()
  before = clocks(tab)
  set_wall(tab)
  wait(5s)
  expect panel(tab) == unsurveyed and clocks(tab) == before

  tab.click("Pause")
  wait(3s)
  draw_frame(tab)
  expect verdict(tab) == "The way is blocked" and 400 < cross_at(tab).x < 530
}

test "pausing alone, or a click that builds nothing, leaves the verdict and the route" {
  set_time_limit(10m)
  tab = open_paused()
  click(tab, vec2(985, 400))
  push(tab, "Start over")
  expect panel(tab) == ["The way is open", "16 of 16 pools in reach, by 7 leaps"]
  expect gold_dots(tab) >= 5
}

test "Show me takes the cross away while paused, and Undo doesn't bring it back" {
  set_time_limit(10m)
  tab = open_wide()
  tab.type("Reach", "Bare Chute")
  wait(200ms)
  push(tab, "Pause")
  cross = cross_at(tab)
  expect has_cross(tab, cross) and tab.count(css(".callout")) == 1

  for button in ["Show me", "Undo"] {
    push(tab, button)
    expect panel(tab) == unsurveyed
    expect not has_cross(tab, cross) and tab.count(css(".callout, .thread")) == 0
  }

  tab.click("Pause")
  wait(1s)
  expect verdict(tab) == "The way is blocked" and tab.count(css(".callout")) == 1
}

test "a pause that comes between a change and its survey shows no verdict" {
  set_time_limit(10m)
  tab = open_wide()
  set_wall(tab)
  wait(100ms)
  expect verdict(tab) == "The way is open"
  push(tab, "Pause")
  expect panel(tab) == unsurveyed and gold_dots(tab) == 0
}

test "however soon the pause comes after a wall is set, the way isn't called open" {
  set_time_limit(10m)
  tab = open_wide()
  set_wall(tab)
  wait(100ms * each(2..=5))
  tab.click("Pause")
  wait(100ms)
  expect verdict(tab) == "Not surveyed yet" or verdict(tab) == "The way is blocked"
}

test "a cross that's gliding from the old works' place is at its new one as soon as it's paused" {
  set_time_limit(10m)
  tab = open_wide()
  set_wall(tab)
  wait(3s)
  expect cross_at(tab).x > 400
  set_wall(tab, x: 230)
  expect test_tabs.becomes_true(1s, () => cross_at(tab).x < 300)
  push(tab, "Pause")
  expect has_cross(tab, cross_at(tab))
}
