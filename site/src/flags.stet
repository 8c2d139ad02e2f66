// Where the forecast's numbers stand in the window. Each is on a short pole, so that it hides
// neither its own place, where the river's cross may be, nor another number.
import shading { Vec2, vec2 }
import ./grid { Cell }
import ./view { View }

// In pixels. No number is wider than this.
const spacing: F32 = 26

// Both are pixels of the window.
pub data Flag { foot: Vec2, top: Vec2 }

pub fn flags_at(cells: [Cell], view: View) -> List<Flag> {
  var flags = List<Flag>()
  for cell in cells {
    place = grid.center_of(cell)

    // A pole leans across the river toward its middle, away from the panels.
    foot = view.pixel_of(place)
    meter = view.pixel_of(place + vec2(0, if place.y < grid.breadth / 2 { 1 } else { -1 })) - foot
    step = meter.normalize_or_zero() * spacing / 2
    var top = foot + meter / 2 + step
    while flags.any(other => are_crowded(other.top, top)) { top += step }
    flags.push(Flag { foot, top })
  }

  flags
}

fn are_crowded(a: Vec2, b: Vec2) -> Bool { max((a.x - b.x).abs(), (a.y - b.y).abs()) < spacing }

test "each flag stands at its cell, and no two numbers overlap, however close their places" (
  nudges: [u8; 30],
) {
  view = View { window: each(vec2(1280, 720), vec2(360, 740), vec2(1, 1)) }
  cells = nudges.map(it => Cell(1640 + Int(it) % 4 + Int(it) / 64 * grid.columns))
  flags = flags_at(cells, view)
  for k, flag in flags {
    expect grid.cell_at(view.place_under(flag.foot)) == cells[k]
    expect view.place_under(flag.top).x.is_near(grid.center_of(cells[k]).x, 0.01)
    expect flags[..k].all(other => (other.top - flag.top).length() >= 26)
  }
}
