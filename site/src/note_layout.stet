// Where the note that explains a blockage goes, and the thread that it hangs by.
import shading { Vec2, vec2 }
import ./blockage { Blockage }
import ./grid
import ./valley { Valley }
import ./view { View, section_scale }

// No note is larger than this, in rems. The page hands both to style.css, as --note-width and
// --note-height, so that they're given nowhere else.
pub const width_rems = 22.5
pub const height_rems = 4.4

// The same in whole pixels, at a browser's usual size of text.
const pixels_per_rem = 16
pub const size = vec2(width_rems, height_rems).map(rems => (rems * pixels_per_rem).floor())

// A try is seen from this many meters below a cross to this many above it, and its snout gets about
// this high above the channel's floor.
const try_below: F32 = 3
const try_above: F32 = 1
const try_height: F32 = 2.5

// The top of the note, in pixels. It's out on the bank, where it hides no water. A tall window has
// no room there, so it goes over the water behind the dam.
pub fn top_in(view: View) -> F32 {
  if view.is_tall() { 106 } else { view.pixel_of(vec2(0, 12.6)).y }
}

// In pixels. It runs straight down from a mark to its note, if that's lower.
pub data Thread { from: Vec2, length: F32 }

pub fn Thread.of(place: Vec2, view: View) -> Thread {
  from = view.pixel_of(place)
  Thread { from, length: max(top_in(view) - from.y, 0) }
}

// Where a note hangs from its thread. Beside it, it's on an arm of so many pixels.
pub type Hang = centered | upstream(arm: F32) | downstream(arm: F32)

pub fn Hang.of(mark: Blockage, valley: Valley, view: View) -> Hang {
  x = grid.center_of(mark.cell).x
  if mark.reason.is_step() { clear_of_try(x, valley.floor(x), view) } else { :centered }
}

pub fn Hang.arm(self) -> F32 {
  match self {
    :centered => 0
    :upstream(arm) | :downstream(arm) => arm
  }
}

// In a low window, the note has to stand aside for a try to be seen in the section.
fn clear_of_try(x: F32, floor: F32, view: View) -> Hang {
  snout = view.pixel_of(vec2(x, view.section_base() - (floor + try_height) * section_scale))
  if view.is_tall() or snout.y > top_in(view) + size.y { return :centered }

  (above, below) = (try_above * view.pixels_per_meter(), try_below * view.pixels_per_meter())
  if snout.x + above + size.x <= view.window.x { return :upstream(above) }
  if snout.x - below >= size.x { :downstream(below) } else { :centered }
}

expect size == vec2(360, 70)

test "a note stands aside from a try only where it would hide it, and on a side that has room" {
  view = View { window: vec2(1280, 720) }
  expect clear_of_try(9, 0.9, view) == :centered
  expect clear_of_try(23, 2.2, view) == :upstream(32)
  expect clear_of_try(33, 3.1, view) == :downstream(96)
  expect clear_of_try(23, 2.2, View { window: vec2(400, 800) }) == :centered
}
