// The works that one reach has held, for Undo and Redo to go through.
import json { Json }
import ./works { Works }

const most_undos = 1000

// The oldest version is first, and the one that stands is at `at`.
pub type History { versions: List<Works>, at: Int } where 0 <= at < versions.size
pub History is Json { is_saved = true }

pub fn History.new(take built: Works) -> History {
  claim identical(result.after(0), some(built))
  claim every changes: Int { changes == 0 or result.after(changes) is none }

  History { versions: [built], at: 0 }
}

// What would stand after this many Redos, or Undos if it's negative. It's none if there aren't that
// many.
pub spec fn History.after(self, changes: Int) -> Works? {
  if 0 <= @at + changes < @versions.size { @versions[@at + changes] } else { none }
}

pub fn History.present(self) -> read Works {
  claim identical(some(result), @after(0))

  @versions[@at]
}

pub fn History.can_undo(self) -> Bool {
  claim result == (@after(-1) is not none)

  @at > 0
}

pub fn History.can_redo(self) -> Bool {
  claim result == (@after(1) is not none)

  @at + 1 < @versions.size
}

pub fn History.change_to(edit self, built: Works) {
  spec is_change = built != old @present()

  // A change adds one version, and it ends Redo.
  claim if is_change { identical(@after(0), some(built)) and @after(1) is none }
  claim if not is_change { identical(self, old self) }

  // What it replaces isn't lost, and nor is anything that one of the 999 before it replaced.
  claim if is_change {
    every undos in 0..1000 { identical(@after(-undos - 1), (old self).after(-undos)) }
  }

  if built == @present() { return }
  @versions.truncate(@at + 1)
  @versions.push(built)
  if @at >= most_undos { @versions.remove(0) } else { @at += 1 }
}

pub fn History.undo(edit self) {
  claim if old @after(-1) is none { identical(self, old self) } else { @has_moved(old self, -1) }

  if @can_undo() { @at -= 1 }
}

pub fn History.redo(edit self) {
  claim if old @after(1) is none { identical(self, old self) } else { @has_moved(old self, 1) }

  if @can_redo() { @at += 1 }
}

// The same history, without what's over this many changes away.
pub fn History.nearest(self, most: Size) -> History {
  claim every changes: Int {
    identical(result.after(changes), if -most <= changes <= most { @after(changes) } else { none })
  }

  (undos, redos) = (min(most, @at), min(most, @versions.size - @at - 1))
  History { versions: @versions[@at - undos..@at + redos + 1], at: undos }
}

// It has gone on by this many changes, and has lost no version and gained none.
spec fn History.has_moved(self, from: History, changes: Int) -> Bool {
  every further: Int { identical(@after(further), from.after(changes + further)) }
}
