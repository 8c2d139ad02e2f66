// Where the river lies in the window. It runs from right to left, or in a tall window from top to
// bottom, so that the salmon always climb the long way.
import shading { Camera2d, Vec2, vec2 }
import ./grid

// The meters that a wide window needs from top to bottom, for the river, its section and the bars.
const meters_high: F32 = 21.5

// The pixels that the bars take in a tall window.
const tall_bars: F32 = 250

// Heights are drawn at this scale in the section below the river.
pub const section_scale: F32 = 0.75

// `window` is its size in CSS pixels.
pub data View { window: Vec2 }

pub fn View.is_tall(self) -> Bool { @window.y > @window.x * 1.1 }

pub fn View.pixels_per_meter(self) -> F32 {
  if @is_tall() {
    min(max(@window.y - tall_bars, 100) / (grid.length - 4), @window.x / grid.breadth)
  } else {
    min(@window.x / grid.length, @window.y / meters_high)
  }
}

// The part of the world that shows, before it's turned to suit a tall window.
pub fn View.camera(self) -> Camera2d {
  size = (if @is_tall() { vec2(@window.y, @window.x) } else { @window }) / @pixels_per_meter()
  river_at = if @is_tall() { vec2(0.525, 0.5) } else { vec2(0.5, 0.42) }
  Camera2d { top_left: vec2(grid.length, grid.breadth) / 2 - size * river_at, size }
}

// The y at which the section draws a height of 0: just above the tools, but clear of the river.
pub fn View.section_base(self) -> F32 {
  max(@camera().top_left.y + @camera().size.y - 84 / @pixels_per_meter(), 17.4)
}

// Takes a point of the window to the same point of the camera's picture. Both run from 0 to 1.
pub fn View.unturn(self, uv: Vec2) -> Vec2 {
  if @is_tall() { vec2(1 - uv.y, uv.x) } else { uv }
}

pub fn View.place_under(self, pixel: Vec2) -> Vec2 {
  @camera().top_left + @unturn(pixel / @window) * @camera().size
}

pub fn View.pixel_of(self, place: Vec2) -> Vec2 {
  uv = (place - @camera().top_left) / @camera().size
  (if @is_tall() { vec2(uv.y, 1 - uv.x) } else { uv }) * @window
}

test "the top of the river is on the right of a wide window, and at the top of a tall one" {
  top = vec2(38, 7.2)
  wide = View { window: vec2(1200, 800) }.pixel_of(top)
  expect (wide - vec2(1140, 336)).length() < 0.1
  tall = View { window: vec2(400, 800) }.pixel_of(top)
  expect tall.x.is_near(200, 0.1) and 60 < tall.y < 160
}

test "a place is drawn where a touch finds it" {
  view = View { window: each(vec2(1200, 800), vec2(400, 800), vec2(2000, 500)) }
  expect (view.place_under(view.pixel_of(vec2(12, 3))) - vec2(12, 3)).length() < 0.001
}
