// Helpers for the tests that open the page and look at its picture.
import shading { Vec2, vec2 }
import test_tabs { BrowserTab, TestColor, css, open_blank_tab, wait }
import ./reaches { Reach }
import ./survey { Survey }
import ./view { View }
import ./world { World }

pub const window = View { window: vec2(880, 520) }

// The GPU is drawn in software, so it draws only when a test is about to look.
pub fn open_river() -> BrowserTab { open(is_drawn: true) }

// This is quicker, for a test that reads the panels and never looks at the picture.
pub fn open_unseen() -> BrowserTab { open(is_drawn: false) }

// This is unseen too, in a window of 1280 by 720.
pub fn open_wide() -> BrowserTab { open(is_drawn: false, width: 1280, height: 720) }

pub fn open(is_drawn: Bool = true, width: Int = 880, height: Int = 520) -> BrowserTab {
  tab = open_blank_tab()
  tab.add_gpu()
  tab.add_touch_screen()
  tab.resize(width, height)
  tab.set_frame_rate(10)
  tab.set_gpu_drawing(is_drawn)
  tab.visit("/")
  wait(200ms)
  tab.set_gpu_drawing(false)
  tab
}

// The page's world begins just as this one does.
pub fn first_survey(reach: Reach) -> Survey {
  World(reach, reach.as_found()).survey else panic("a new world is surveyed")
}

pub fn draw_frame(tab: BrowserTab) {
  tab.set_gpu_drawing(true)
  wait(100ms)
  tab.set_gpu_drawing(false)
}

pub fn color_of(tab: BrowserTab, place: Vec2) -> TestColor {
  pixel = window.pixel_of(place)
  tab.color_at(css("canvas"), F64(pixel.x), F64(pixel.y))
}

pub fn is_water(color: TestColor) -> Bool { color.b > color.r + 40 and color.g > color.r + 40 }

pub fn is_stone(color: TestColor) -> Bool { color.r > 70 and color.r >= color.b - 12 }

// For looking at the page by hand, from `stet eval`.
pub fn photograph(tab: BrowserTab, name: Str) {
  tab.set_gpu_drawing(true)
  wait(200ms)
  tab.screenshot(name)
  tab.set_gpu_drawing(false)
}

// Of five places close together, the one that's middling in red. A bubble may be at any one.
pub fn usual_color(tab: BrowserTab, place: Vec2) -> TestColor {
  nudges = [vec2(0, 0), vec2(0.1, 0.15), vec2(-0.1, 0.3), vec2(0.1, -0.3), vec2(-0.1, -0.15)]
  nudges.map(nudge => color_of(tab, place + nudge)).sorted_by(color => color.r)[2]
}

pub fn point_at(tab: BrowserTab, place: Vec2) {
  pixel = window.pixel_of(place)
  tab.point_at(css("canvas"), F64(pixel.x), F64(pixel.y))
}

pub fn let_go(tab: BrowserTab) {
  tab.pointer_up()
  draw_frame(tab)
}

pub fn touch(tab: BrowserTab, place: Vec2) {
  point_at(tab, place)
  tab.pointer_down()
  let_go(tab)
}

pub fn click_pixel(tab: BrowserTab, pixel: Vec2) {
  tab.point_at(css("canvas"), F64(pixel.x), F64(pixel.y))
  tab.pointer_down()
  tab.pointer_up()
}

pub fn push(tab: BrowserTab, button: Str) {
  tab.click(button)
  draw_frame(tab)
}

pub fn go_to(tab: BrowserTab, reach: Str) {
  tab.type("Reach", reach)
  wait(100ms)
  draw_frame(tab)
}
