// What the player has built, and what they're doing to it.
import shading { Vec2 }
import extra/undo
import widgets/toasts
import ./reaches { Reach }
import ./tools { Change, Stroke, Tool }
import ./works { Works }

pub var reach = Reach.brook
pub var built = Reach.brook.as_found()
pub var tool = Tool.weir
pub var weir_centimeters = 120

// Where the pointer is, while it's over the river.
pub var pointer: Vec2? = none
var stroke: Stroke? = none
var history = undo.History<Works>.new()

pub live can_undo = @history.can_undo()

pub fn go_to(other: Reach) {
  (@reach, @built, @stroke) = (other, other.as_found(), none)
  @history.clear()
}

pub fn choose(chosen: Tool) { (@tool, @stroke) = (chosen, none) }

pub fn set_weir_height(centimeters: Int) { @weir_centimeters = centimeters }

pub fn press(place: Vec2) { (@pointer, @stroke) = (place, Stroke(place)) }

pub fn move_to(place: Vec2) {
  @pointer = place
  if edit @stroke is some(held) { held.move_to(place) }
}

pub fn cancel() { (@pointer, @stroke) = (none, none) }

pub fn release() {
  change = change_by(@stroke.take() else return)
  match change {
    :add(piece) => @history.change(edit @built, it => it.pieces.push(piece))
    :remove(index) => @history.change(edit @built, it => it.remove(index))
    :hint(text) => toasts.show(text, duration: 3s)
  }
}

// What a release, or else a click, would do now.
pub fn preview() -> Change? { change_by(@stroke else Stroke(try @pointer)) }

fn change_by(held: Stroke) -> Change {
  @tool.change(held, @built, @reach.valley(), F32(@weir_centimeters) / 100)
}

pub fn replace_all(with_these: Works) { @history.change(edit @built, it => it = with_these) }

pub fn undo_last() { @history.undo(edit @built) }

pub fn redo_last() { @history.redo(edit @built) }
