// What the player has built, and what they're doing to it.
import json { Json }
import shading { Vec2 }
import storage
import widgets/toasts
import ./history { History }
import ./reaches { Reach }
import ./shelf { Shelf }
import ./tools { Change, Stroke, Tool }
import ./works { Works }

// The works in each reach that the player has changed, by its name.
data Saved { reaches: Map<Text, Works> = Map() }
Saved is Json

live saved = storage.slot("works", Saved {})

pub var reach = Reach.brook
pub live built = @saved.value.reaches.get(@reach.name) else @reach.as_found()
pub var tool = Tool.weir
pub var weir_centimeters = 120

// Where the pointer is, while it's over the river.
pub var pointer: Vec2? = none
var stroke: Stroke? = none

// Each reach has its own Undo, which all tabs share.
var histories = Shelf()
live other_tabs = storage.watch(shelf.key_prefix, on.outside_change: catch_up())
live history = @histories.history_of(@reach, @built)

pub live is_drawing = @stroke is not none
pub live is_as_found = @built == @reach.as_found()
pub live can_undo = @history.can_undo()
pub live can_redo = @history.can_redo()

pub fn go_to(other: Reach) { (@reach, @stroke) = (other, none) }

pub fn choose(chosen: Tool) { (@tool, @stroke) = (chosen, none) }

pub fn set_weir_height(centimeters: Int) { @weir_centimeters = centimeters }

pub fn press(place: Vec2) { (@pointer, @stroke) = (place, Stroke(place)) }

pub fn move_to(place: Vec2) {
  @pointer = place
  if edit @stroke is some(held) { held.move_to(place) }
}

pub fn cancel() { (@pointer, @stroke) = (none, none) }

pub fn release() {
  catch_up()
  change = change_by(@stroke.take() else return)
  match change {
    :add(piece) => replace_all(Works { pieces: @built.pieces + [piece] })
    :remove(index) => replace_all(@built.without(index))
    :hint(text) => toasts.show(text, duration: 3s)
  }
}

// What a release, or else a click, would do now.
pub fn preview() -> Change? { change_by(@stroke else Stroke(try @pointer)) }

fn change_by(held: Stroke) -> Change {
  @tool.change(held, @built, @reach.valley(), F32(@weir_centimeters) / 100)
}

pub fn replace_all(with_these: Works) { revise(it => it.change_to(with_these)) }

pub fn undo_last() { revise(it => it.undo()) }

pub fn redo_last() { revise(it => it.redo()) }

// A tab that was asleep may not have heard what the others did, so each change begins with this.
fn catch_up() {
  @saved.read_again()
  @histories.read_again()
}

fn revise(alter: fn(edit History)) {
  catch_up()
  var revised = copy @history
  alter(edit revised)
  if revised == @history { return }
  var kept = copy @histories
  kept.put(@reach, revised, () => save(revised.present()))
  @histories = kept
}

fn save(changed: Works) -> Bool {
  name = @reach.name
  @saved.change(it => it.reaches[name] = changed)
  not @saved.has_failed
}
