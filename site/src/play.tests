// Building while the river is paused. Points are pixels in a window of 1280 by 720.
import shading { Vec2, vec2 }
import test_tabs { BrowserTab, TestColor, css, wait }
import ./visits {
  click_at, color_at, drag, draw_frame, go_to, gold_dots, is_stone, is_water, open_paused,
  open_wide, point_at, point_at_bank, push, weir_color, wide,
}
import ./reaches { Reach }
import ./staircases { line_of }

with test_tabs

const unsurveyed: List<Text> = ["Not surveyed yet", "Resume to see what the water does."]

fn set_wall(tab: BrowserTab, x: F32 = 550.0) {
  tab.click("Boulder")
  for y in 130..=434 by 38 { drag(tab, vec2(x, F32(y)), vec2(x + 35, F32(y))) }
  point_at_bank(tab)
}

fn panel(tab: BrowserTab) -> List<Text> { tab.texts(css(".verdict, .tally")) }

fn verdict(tab: BrowserTab) -> Text { panel(tab)[0] }

// All that moves with time.
fn clocks(tab: BrowserTab) -> List<Text> { tab.texts(css(".season small, .home, .ledger")) }

// The top of the note's thread is the middle of the cross.
fn cross_at(tab: BrowserTab) -> Vec2 {
  thread = tab.bounding_box(css(".thread"))
  vec2(F32(thread.x), F32(thread.y))
}

// The disk is red between the arms of its white cross.
fn has_cross(tab: BrowserTab, center: Vec2) -> Bool {
  disk = color_at(tab, center + vec2(10, 0))
  disk.r > 200 and disk.g < 130
}

test "a boulder set while paused takes the survey away, and another reach brings its own" {
  set_time_limit(10m)
  tab = open_paused()
  before = clocks(tab)
  tab.click("Boulder")
  click_at(tab, vec2(985, 400))
  point_at_bank(tab)
  draw_frame(tab)
  expect panel(tab) == unsurveyed and gold_dots(tab, wide) == 0
  expect clocks(tab) == before

  go_to(tab, "Mill Bend")
  expect verdict(tab) == "The way is blocked" and has_cross(tab, cross_at(tab))
}

test "a wall set while paused has no verdict until the river runs, and then blocks the way" {
  set_time_limit(10m)
  tab = open_paused()
  before = clocks(tab)
  set_wall(tab)
  wait(5s)
  expect panel(tab) == unsurveyed and clocks(tab) == before

  tab.click("Pause")
  wait(3s)
  draw_frame(tab)
  expect verdict(tab) == "The way is blocked" and 400 < cross_at(tab).x < 530
}

test "pausing alone, or a click that builds nothing, leaves the verdict and the route" {
  set_time_limit(10m)
  tab = open_paused()
  click_at(tab, vec2(985, 400))
  point_at_bank(tab)
  push(tab, "Start over")
  expect panel(tab) == ["The way is open", "16 of 16 resting places in reach, by 7 leaps"]
  expect gold_dots(tab, wide) >= 5
}

test "Show me takes the cross away while paused, and Undo doesn't bring it back" {
  set_time_limit(10m)
  tab = open_wide()
  tab.type("Reach", "Bare Chute")
  wait(200ms)
  push(tab, "Pause")
  cross = cross_at(tab)
  expect has_cross(tab, cross) and tab.count(css(".note")) == 1

  for button in ["Show me", "Undo"] {
    push(tab, button)
    expect panel(tab) == unsurveyed
    expect not has_cross(tab, cross) and tab.count(css(".note, .thread")) == 0
  }

  tab.click("Pause")
  wait(1s)
  expect verdict(tab) == "The way is blocked" and tab.count(css(".note")) == 1
}

test "a pause that comes between a change and its survey shows no verdict" {
  set_time_limit(10m)
  tab = open_wide()
  set_wall(tab)
  wait(100ms)
  expect verdict(tab) == "The way is open"
  push(tab, "Pause")
  expect panel(tab) == unsurveyed and gold_dots(tab, wide) == 0
}

test "however soon the pause comes after a wall is set, the way isn't called open" {
  set_time_limit(10m)
  tab = open_wide()
  set_wall(tab)
  wait(100ms * each(2..=5))
  tab.click("Pause")
  wait(100ms)
  expect verdict(tab) == "Not surveyed yet" or verdict(tab) == "The way is blocked"
}

test "a cross that's gliding from the old works' place is at its new one as soon as it's paused" {
  set_time_limit(10m)
  tab = open_wide()
  set_wall(tab)
  wait(3s)
  expect cross_at(tab).x > 400
  set_wall(tab, x: 230)
  expect test_tabs.becomes_true(1s, () => cross_at(tab).x < 300)
  push(tab, "Pause")
  expect has_cross(tab, cross_at(tab))
}

// The boulders here are gray or buff. A salmon is much redder, and foam is much brighter.
fn is_boulder(color: TestColor) -> Bool {
  is_stone(color) and color.r < color.g + 22 and color.b < 190
}

// How many of twelve pixels above the section's `surface` are water or salmon.
fn heaped_in_section(tab: BrowserTab, x: F32, surface: F32) -> Int {
  List
    .filled_by(12, k => color_at(tab, vec2(x, surface - 4 - F32(k) * 4)))
    .count(it => (is_water(it) and it.b > 110) or it.r > it.g + 60)
}

test "a boulder set while paused is seen at once, with no water or salmon on it" {
  set_time_limit(10m)
  (tab, place) = (open_paused(), vec2(985, 400))
  expect not is_boulder(color_at(tab, place))
  tab.click("Boulder")
  click_at(tab, place)
  point_at_bank(tab)
  draw_frame(tab)
  for x in [-12.0, -6.0, 0.0, 6.0] {
    for y in [-8.0, 0.0, 8.0] {
      expect is_boulder(color_at(tab, place + vec2(F32(x), F32(y))))
    }
  }

  // A salmon was resting there.
  expect heaped_in_section(tab, 970, surface: 533) == 0

  point_at(tab, place)
  wait(300ms)
  expect tab.texts(css(".probe")) == ["Boulder: click, or drag to size it"]
}

test "a wall is seen from bank to bank with no tower of water, if it's set in a pause or just before" {
  set_time_limit(10m)
  is_set_first = each(false, true)
  tab = if is_set_first { open_wide() } else { open_paused() }
  set_wall(tab)
  if is_set_first {
    wait(100ms)
    tab.click("Pause")
  }

  draw_frame(tab)
  for y in 130..=396 by 19 { expect is_boulder(color_at(tab, vec2(550, F32(y)))) }
  expect is_stone(color_at(tab, vec2(550, 556)))
  expect heaped_in_section(tab, 550, surface: 546) == 0
}

test "a weir drawn while paused is as plain as its neighbors, and has no spike of water" {
  set_time_limit(10m)
  tab = open_paused()
  tab.type("Weir height", each("120", "50"))
  (from, to) = (vec2(700, 110), vec2(700, 470))
  drag(tab, from, to)
  point_at_bank(tab)
  draw_frame(tab)
  found = Reach.brook.as_found()
  neighbors = min(weir_color(tab, line_of(found, 4)).r, weir_color(tab, line_of(found, 5)).r)
  drawn = [wide.place_under(from), wide.place_under(to)]
  expect weir_color(tab, drawn).r >= neighbors - 10
  expect is_stone(color_at(tab, vec2(700, 580)))
  expect heaped_in_section(tab, 700, surface: 554) == 0
}

test "Show me's seven weirs are seen at once in a paused chute, and go with Undo" {
  set_time_limit(10m)
  tab = open_paused()
  go_to(tab, "Bare Chute")
  weirs = List.filled_by(7, k => line_of(Reach.chute.example(), k + 1))
  push(tab, "Show me")
  expect weirs.count(weir => is_stone(weir_color(tab, weir))) == 7
  push(tab, "Undo")
  expect weirs.count(weir => is_stone(weir_color(tab, weir))) == 0
}
