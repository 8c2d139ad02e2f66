// What each tool makes of a stroke of the pointer.
import shading { Vec2 }
import ./valley { Valley }
import ./works { Piece, Works, within_site }

pub table Tool | title: Str | shortcut: Str | help: Str {
  weir         | "Weir"     | "1"           | "Drag from bank to bank"
  notch        | "Notch"    | "2"           | "Click on a weir"
  boulder      | "Boulder"  | "3"           | "Click, or drag to size it"
  remove       | "Remove"   | "4"           | "Click on a weir, a notch or a boulder"
}

// Points this far apart follow a curve, and leave out the shaking of a hand.
const point_spacing: F32 = 0.7

// The places that the pointer has passed while it was pressed. The last is where it is now.
pub type Stroke { points: List<Vec2> } where points.size > 0

pub fn Stroke.new(start: Vec2) -> Stroke { Stroke { points: [start] } }

pub fn Stroke.move_to(edit self, place: Vec2) {
  last = @points.size - 1
  if last > 0 and (@points[last] - @points[last - 1]).length() < point_spacing {
    @points[last] = place
  } else {
    @points.push(place)
  }
}

// What would happen if the stroke ended now. A `hint` says why nothing would.
pub type Change = add(Piece) | remove(index: Int) | hint(Text)

// `height` is for a weir, in meters.
pub fn Tool.change(self, stroke: Stroke, built: Works, valley: Valley, height: F32) -> Change {
  (start, end) = (stroke.points[0], stroke.points[stroke.points.size - 1])
  match self {
    :weir => weir_along(stroke.points.map(within_site), valley, height)
    :notch => notch_near(end, built)
    :boulder => boulder_at(start, (end - start).length(), valley)
    :remove =>
      :remove(built.piece_at(end) else return :hint("There's nothing of yours to remove there."))
  }
}

fn weir_along(take line: List<Vec2>, valley: Valley, height: F32) -> Change {
  if not line.any(point => (point - line[0]).length() > point_spacing) {
    return :hint("To draw a weir, drag across the channel below the dam.")
  }

  if not works.finely_divided(line).any(point => valley.inland(point) < 0.5) {
    return :hint("A weir has to reach into the channel.")
  }

  :add(:weir(line, height))
}

fn notch_near(place: Vec2, built: Works) -> Change {
  :add(
    :notch(built.notch_site(place) else return :hint("A notch is cut in a weir, so click on one."))
  )
}

fn boulder_at(place: Vec2, dragged: F32, valley: Valley) -> Change {
  if within_site(place) != place or valley.inland(place) > 1 {
    return :hint("Set boulders in the channel, between the lower river and the dam.")
  }

  :add(:boulder(place, if dragged < 0.2 { 0.7 } else { dragged.clamp(0.45, 1.2) }))
}
