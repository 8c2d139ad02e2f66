// Helpers for the tests that open the page: to use the pointer, and to look at what it shows.
import shading { Vec2, vec2 }
import test_tabs { BoundingBox, BrowserTab, TestColor, css, open_blank_tab, wait }
import ./grid
import ./reaches { Reach }
import ./report { Report }
import ./seasons { Season }
import ./staircases { as_found }
import ./survey { Survey }
import ./view { View }
import ./works
import ./world { World }

// A "place" is in meters, and a "pixel" is a point of the window. These turn one into the other.
pub const small = View { window: vec2(880, 520) }
pub const wide = View { window: vec2(1280, 720) }

// The GPU is drawn in software, so it draws only when a test is about to look.
pub fn open_river() -> BrowserTab { open(is_drawn: true) }

// This is quicker, for a test that reads the panels and never looks at the picture.
pub fn open_unseen() -> BrowserTab { open(is_drawn: false) }

// This is unseen too, in the `wide` window. The others are in the `small` one.
pub fn open_wide() -> BrowserTab { open(is_drawn: false, width: 1280, height: 720) }

pub fn open_paused() -> BrowserTab {
  tab = open_wide()
  push(tab, "Pause")
  tab
}

pub fn open(is_drawn: Bool = true, width: Int = 880, height: Int = 520) -> BrowserTab {
  tab = open_blank_tab()
  tab.add_gpu()
  tab.add_touch_screen()
  tab.resize(width, height)
  tab.set_frame_rate(10)
  tab.set_gpu_drawing(is_drawn)
  tab.visit("/")
  wait(200ms)
  tab.set_gpu_drawing(false)
  tab
}

pub fn point_at(tab: BrowserTab, pixel: Vec2) {
  tab.point_at(css("canvas"), F64(pixel.x), F64(pixel.y))
}

// In the wide window, this takes the next piece's ghost to where it hides nothing.
pub fn point_at_bank(tab: BrowserTab) { point_at(tab, vec2(20, 520)) }

pub fn click_at(tab: BrowserTab, pixel: Vec2) {
  point_at(tab, pixel)
  tab.pointer_down()
  tab.pointer_up()
}

// The pointer is still pressed after this.
pub fn begin_drag(tab: BrowserTab, from: Vec2, to: Vec2) {
  point_at(tab, from)
  tab.pointer_down()
  point_at(tab, to)
}

pub fn drag(tab: BrowserTab, from: Vec2, to: Vec2) {
  begin_drag(tab, from, to)
  tab.pointer_up()
}

pub fn remove_at(tab: BrowserTab, pixel: Vec2) {
  tab.click("Remove")
  click_at(tab, pixel)
}

pub fn push(tab: BrowserTab, button: Str) {
  tab.click(button)
  draw_frame(tab)
}

pub fn go_to(tab: BrowserTab, reach: Str) {
  tab.type("Reach", reach)
  wait(100ms)
  draw_frame(tab)
}

pub fn draw_frame(tab: BrowserTab) {
  tab.set_gpu_drawing(true)
  wait(100ms)
  tab.set_gpu_drawing(false)
}

// For looking at the page by hand, from `stet eval`.
pub fn photograph(tab: BrowserTab, name: Str) {
  tab.set_gpu_drawing(true)
  wait(200ms)
  tab.screenshot(name)
  tab.set_gpu_drawing(false)
}

pub fn color_at(tab: BrowserTab, pixel: Vec2) -> TestColor {
  tab.color_at(css("canvas"), F64(pixel.x), F64(pixel.y))
}

// This is for the small window.
pub fn color_of(tab: BrowserTab, place: Vec2) -> TestColor { color_at(tab, small.pixel_of(place)) }

// Of five places close together, the one that's middling in red. A bubble may be at any one.
pub fn usual_color(tab: BrowserTab, place: Vec2) -> TestColor {
  nudges = [vec2(0, 0), vec2(0.1, 0.15), vec2(-0.1, 0.3), vec2(0.1, -0.3), vec2(-0.1, -0.15)]
  nudges.map(nudge => color_of(tab, place + nudge)).sorted_by(color => color.r)[2]
}

// Of nine places along a weir's line, in the wide window, the one that's middling in red. Water
// takes the red out of a stone, so that says how plain it is.
pub fn weir_color(tab: BrowserTab, line: [Vec2]) -> TestColor {
  points = works.finely_divided(line).filter(at => 5 < at.y < 9)
  colors = List.filled_by(9, k => color_at(tab, wide.pixel_of(points[k * points.size / 9])))
  colors.sorted_by(it => it.r)[4]
}

pub fn is_water(color: TestColor) -> Bool { color.b > color.r + 40 and color.g > color.r + 40 }

pub fn is_stone(color: TestColor) -> Bool { color.r > 70 and color.r >= color.b - 12 }

// Alder Brook's first route begins with a straight run of eight dots. This counts those that show.
pub fn gold_dots(tab: BrowserTab, view: View) -> Int {
  start = grid.center_of(first_survey(:brook).climb.stops[0].cell)
  List
    .filled_by(8, k => color_at(tab, view.pixel_of(start + vec2(F32(k) * 0.42, 0))))
    .count(it => it.r > 170 and it.g > 140 and it.b < it.r - 50)
}

pub fn result_of(tab: BrowserTab, season: Str) -> Text {
  tab.attribute(css(".season", showing: season), "data-outcome") else ""
}

pub fn record_of(tab: BrowserTab) -> List<Text> { Season.all.map(it => result_of(tab, it.title)) }

// Whether a box lies over any reach's channel, anywhere from the mouth to the top.
pub fn covers_channel(box: BoundingBox, view: View) -> Bool {
  any cell in 0..grid.cell_count { covers_water_at(grid.center_of(cell), box, view) }
}

// The same, for just the part of the channel that can be built on.
pub fn covers_building_site(box: BoundingBox, view: View) -> Bool {
  any cell in 0..grid.cell_count {
    covers_water_at(works.within_site(grid.center_of(cell)), box, view)
  }
}

fn covers_water_at(place: Vec2, box: BoundingBox, view: View) -> Bool {
  pixel = view.pixel_of(place)
  box.x < F64(pixel.x) < box.x + box.width
    and box.y < F64(pixel.y) < box.y + box.height
    and Reach.all.any(reach => reach.valley().inland(place) < 0)
}

// The page's world begins just as this one does.
pub fn first_survey(reach: Reach) -> Survey {
  as_found(reach).survey.shown() else panic("a new world is surveyed")
}

// The same ticks always give the same world. So once a twin has let in as much water as the paused
// page, it knows where everything in the picture should be.
pub fn catch_up(edit twin: World, tab: BrowserTab) {
  ledger = tab.texts(css(".ledger"))[0]
  while Report.of(twin, none).ledger.text() != ledger {
    expect twin.seconds() < 29
    twin.advance()
  }
}
