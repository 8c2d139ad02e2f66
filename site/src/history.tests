import shading { vec2 }

// Works that differ for each number.
pub fn numbered(number: Int) -> Works { Works { pieces: [:boulder(vec2(F32(number), 7), 0.7)] } }

fn after_changes(count: Int) -> History {
  var history = History(numbered(0))
  for number in 1..=count { history.change_to(numbered(number)) }
  history
}

test "a change ends Redo, unless it changes nothing" {
  var history = after_changes(2)
  history.undo()
  history.change_to(numbered(1))
  history.redo()
  expect history.present() == numbered(2)

  history.undo()
  history.change_to(numbered(9))
  history.redo()
  expect history.present() == numbered(9)
  history.undo()
  expect history.present() == numbered(1)
}

test "Undo goes back through the last thousand changes" {
  var history = after_changes(1005)
  while history.can_undo() { history.undo() }
  expect history.present() == numbered(5)
}
