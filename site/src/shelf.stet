// Each reach's history, kept in the browser where every tab can find it. It's apart from the works,
// so that nothing which happens to it can harm them.
import json
import ./history { History }
import ./reaches { Reach }
import ./works { Works }

// Browsers already hold histories under this name, so it has to stay.
pub const key_prefix = "steps/"

// This many of the nearest changes are saved each way. A tab remembers the rest of its own.
const most_saved_changes = 50

// `text` is what the browser held when this tab last read or wrote it.
data Entry { history: History? = none, text: Text? = none, is_unsaved: Bool = false }

pub type Shelf { entries: List<Entry> }

pub fn Shelf.new() -> Shelf {
  var shelf = Shelf { entries: List.filled(Reach.all.size, Entry {}) }
  shelf.read_again()
  shelf
}

fn key_of(reach: Reach) -> Text { "{key_prefix}{reach.name}" }

// Takes in what other tabs have saved. A history that can't be read is dropped.
pub fn Shelf.read_again(edit self) {
  for reach in Reach.all {
    text = Storage.get(:local, key_of(reach))
    if text != @entries[Int(reach)].text {
      @entries[Int(reach)] = Entry { history: decoded(text), text }
    }
  }
}

fn decoded(text: Text?) -> History? {
  json.decode_strict<History>(try text, accepts_non_finite: false) catch _ { return none }
}

// `built` is what stands there. If it was saved with no history, that counts as one more change.
pub fn Shelf.history_of(self, reach: Reach, built: Works) -> History {
  claim result.present() == built or identical(result.present(), built)

  var history = @entries[Int(reach)].history else History(built)
  history.change_to(built)
  history
}

// The works come first. `save_works` saves those that this history ends at, and says if it could.
// Changes that there's no room for are still remembered by this tab.
pub fn Shelf.put(edit self, reach: Reach, take history: History, save_works: fn() -> Bool) {
  @entries[Int(reach)].history = history
  @entries[Int(reach)].is_unsaved = true
  if not (save_works() or @give_way_to(save_works)) { return }
  for it in Reach.all {
    if @entries[Int(it)].is_unsaved and not @write(it, most_saved_changes) {
      return @share_room(reach)
    }
  }
}

// Tries the works again with every reach's history out of the way. If that's no help, they go back.
fn Shelf.give_way_to(edit self, save_works: fn() -> Bool) -> Bool {
  for reach in Reach.all {
    // A browser that refuses even what it already holds would never take it back.
    if @write_again(reach) { _ = Storage.set(:local, key_of(reach), none) }
  }

  if save_works() {
    @remove_all()
    return true
  }

  for reach in Reach.all { _ = @write_again(reach) }
  false
}

// Saves the same number of each reach's nearest changes, and as many as fit. Any room that's left
// takes one more, from the `latest` reach first.
fn Shelf.share_room(edit self, latest: Reach) {
  var enough = 0, too_many = most_saved_changes + 1
  while too_many - enough > 1 {
    changes = (enough + too_many) / 2
    if @write_all(changes) { enough = changes } else { too_many = changes }
  }

  _ = @write_all(enough)
  for reach in Reach.all.sorted_by(it => it != latest) {
    _ = @write(reach, min(enough + 1, most_saved_changes))
  }
}

fn Shelf.write_all(edit self, changes: Size) -> Bool {
  @remove_all()
  Reach.all.all(reach => @write(reach, changes))
}

fn Shelf.remove_all(edit self) {
  for reach in Reach.all {
    _ = @write(reach, 0)
    @entries[Int(reach)].is_unsaved = true
  }
}

// With no changes to save, this removes the key.
fn Shelf.write(edit self, reach: Reach, changes: Size) -> Bool {
  edit entry = @entries[Int(reach)]
  text = if changes == 0 { none } else { entry.history.map(it => json.encode(it.nearest(changes))) }
  if not Storage.set(:local, key_of(reach), text) { return false }
  (entry.text, entry.is_unsaved) = (text, false)
  true
}

fn Shelf.write_again(self, reach: Reach) -> Bool {
  Storage.set(:local, key_of(reach), @entries[Int(reach)].text)
}
