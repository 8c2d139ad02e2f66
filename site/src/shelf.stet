// Each reach's history, kept in the browser where every tab can find it. It's apart from the works,
// so that nothing which happens to it can harm them.
import json
import ./history { History }
import ./reaches { Reach }
import ./works { Works }

pub const key_prefix = "steps/"

// This many of the nearest steps are saved each way. A tab remembers the rest of its own.
const most_saved_steps = 50

// `text` is what the browser held when this tab last read or wrote it.
data Entry { history: History? = none, text: Text? = none }

pub type Shelf { entries: List<Entry> }

pub fn Shelf.new() -> Shelf {
  var shelf = Shelf { entries: List.filled(Reach.all.size, Entry {}) }
  shelf.read_again()
  shelf
}

fn key_of(reach: Reach) -> Text { "{key_prefix}{reach.name}" }

// Takes in what other tabs have saved. Steps that can't be read are dropped.
pub fn Shelf.read_again(edit self) {
  for reach in Reach.all {
    text = Storage.get(:local, key_of(reach))
    if text != @entries[Int(reach)].text {
      @entries[Int(reach)] = Entry { history: decoded(text), text }
    }
  }
}

fn decoded(text: Text?) -> History? {
  json.decode_strict<History>(try text, accepts_non_finite: false) catch _ { return none }
}

// `built` is what stands there. If that was saved without its steps, it counts as one more change.
pub fn Shelf.history_of(self, reach: Reach, built: Works) -> History {
  claim result.present() == built or identical(result.present(), built)

  var history = @entries[Int(reach)].history else History(built)
  history.change_to(built)
  history
}

pub fn Shelf.put(edit self, reach: Reach, take history: History) {
  edit entry = @entries[Int(reach)]
  text = json.encode(history.nearest(most_saved_steps))
  if Storage.set(:local, key_of(reach), text) { entry.text = text }
  entry.history = history
}
