// Where the forecast's numbers stand in the window. Each is on a short pole, so that it hides
// neither its own place, where the river's cross may be, nor another number. It also keeps clear of
// the thread of the river's note.
import shading { Vec2, vec2 }
import ./grid { Cell }
import ./note_layout { Thread }
import ./view { View }

// In pixels. No number is wider than this.
const spacing: F32 = 26

// In pixels, from the middle of a number to a thread.
const clearance = spacing / 2 + 5

// Both are pixels of the window.
pub data Flag { foot: Vec2, top: Vec2 }

pub fn flags_at(cells: [Cell], view: View, thread: Thread?) -> List<Flag> {
  var flags = List<Flag>()
  for cell in cells {
    place = grid.center_of(cell)

    // A pole leans across the river toward its middle, away from the panels.
    foot = view.pixel_of(place)
    meter = view.pixel_of(place + vec2(0, if place.y < grid.breadth / 2 { 1 } else { -1 })) - foot
    stretch = meter.normalize_or_zero() * spacing / 2
    var top = foot + meter / 2 + stretch
    while flags.any(other => are_crowded(other.top, clear_of(thread, top))) { top += stretch }
    flags.push(Flag { foot, top: clear_of(thread, top) })
  }

  flags
}

// A number that's right on the thread goes upstream, and leaves the pool below the cross in view.
fn clear_of(thread: Thread?, top: Vec2) -> Vec2 {
  Thread { from, length } = thread else return top
  apart = top - from
  is_near = length > 0 and apart.x.abs() < clearance and -clearance < apart.y < length + clearance
  if is_near {
    vec2(from.x + if apart.x < -1 { -clearance } else { clearance }, top.y)
  } else {
    top
  }
}

fn are_crowded(a: Vec2, b: Vec2) -> Bool { max((a.x - b.x).abs(), (a.y - b.y).abs()) < spacing }

test "each flag stands at its cell, and no two numbers overlap, however close their places" (
  nudges: [u8; 30],
) {
  view = View { window: each(vec2(1280, 720), vec2(360, 740), vec2(1, 1)) }
  cells = nudges.map(it => Cell(1640 + Int(it) % 4 + Int(it) / 64 * grid.columns))
  flags = flags_at(cells, view, none)
  for k, flag in flags {
    expect grid.cell_at(view.place_under(flag.foot)) == cells[k]
    expect view.place_under(flag.top).x.is_near(grid.center_of(cells[k]).x, 0.01)
    expect flags[..k].all(other => (other.top - flag.top).length() >= 26)
  }
}

test "wherever the cross is, no number touches its thread or another number, or strays far" (
  nudges: [u8; 8],
  cross: u8,
) {
  view = View { window: each(vec2(1280, 720), vec2(568, 320), vec2(2560, 1440)) }
  cells = nudges.map(it => Cell(1240 + Int(it) % 4 + Int(it) / 16 * grid.columns))
  thread = Thread.of(grid.center_of(1240 + Int(cross) % 4 + Int(cross) / 16 * grid.columns), view)
  flags = flags_at(cells, view, thread)
  for k, flag in flags {
    apart = flag.top - thread.from
    expect apart.x.abs() > 17 or apart.y < -17 or apart.y > thread.length + 17
    expect grid.cell_at(view.place_under(flag.foot)) == cells[k]
    expect (flag.top.x - flag.foot.x).abs() < 20
    expect flags[..k].all(other => (other.top - flag.top).length() >= 26)
  }
}
