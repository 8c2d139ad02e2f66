import page
import random
import ./history { numbered }

// A browser's storage, which holds `room` characters.
type Cramped { room: Int, texts: Map<Text, Text> = Map() }

Cramped is Storage {
  forward set_if_unchanged, keys, get_file, set_file, files

  fn get(self, _area: page.StorageArea, key: Str) -> Text? { @texts.get(key) }

  fn set(edit self, _area: page.StorageArea, key: Str, value: Str?) -> Bool {
    text = value else {
      _ = @texts.swap_remove(key)
      return true
    }

    others = @texts.filter((it, _) => it != key).values().sum(it => it.size)
    if others + text.size > @room { return false }
    @texts[key] = text
    true
  }
}

fn save_works(reach: Reach, built: Works) -> Bool {
  Storage.set(:local, "works/{reach.name}", json.encode(built))
}

fn change(edit shelf: Shelf, reach: Reach, from: Works, to: Works) {
  var history = shelf.history_of(reach, from)
  history.change_to(to)
  shelf.put(reach, history, () => save_works(reach, to))
}

// All that Undo leads back through, with what stands now last.
fn versions_in(shelf: Shelf, reach: Reach, built: Works) -> List<Works> {
  var history = shelf.history_of(reach, built), versions = [built].reversed()
  while history.can_undo() {
    history.undo()
    versions.push(history.present())
  }

  versions.reversed()
}

// What these works take to store, with this many changes behind each and a little to spare.
fn room_for(held: [List<Works>], changes: Int) -> Int {
  held.sum(versions => {
    nearest = versions[max(versions.size - changes - 1, 0)..]
    json.encode(versions[versions.size - 1]).size + nearest.sum(it => json.encode(it).size + 1) + 30
  })
}

test "however little room there is, the works are saved, and then the nearest changes that fit" {
  room = each(2_000, 3_500, 6_000, 20_000, 45_000, 200_000)
  with Storage = Cramped { room } {
    var rng = random.new(room), shelf = Shelf(), fewest_owed = 50
    var held = List.filled(4, [Works {}].reversed())
    for number in 0..240 {
      (reach, size) = (Reach.all[rng.below(4)], 1 + rng.below(12))
      edit versions = held[Int(reach)]
      built = Works { pieces: List.filled(size, numbered(number).pieces[0]) }
      change(edit shelf, reach, versions[versions.size - 1], built)
      versions.push(built)
      expect Storage.get(:local, "works/{reach.name}") == json.encode(built)
      expect versions_in(shelf, reach, built) == versions

      var owed = 50
      while owed > 0 and room_for(held, owed) > room { owed -= 1 }
      fewest_owed = min(fewest_owed, owed)
      reloaded = Shelf()
      for it in Reach.all {
        all = held[Int(it)]
        kept = versions_in(reloaded, it, all[all.size - 1])
        expect kept == all[all.size - kept.size..]
        expect kept.size > min(if it == reach { owed } else { fewest_owed }, all.size - 1)
      }
    }
  }
}

test "works that can't be saved at all cost no history" with Storage = Cramped { room: 2000 } {
  var shelf = Shelf()
  change(edit shelf, :brook, numbered(0), numbered(1))
  change(edit shelf, :mill, numbered(2), numbered(3))
  huge = Works { pieces: List.filled(100, numbered(4).pieces[0]) }
  change(edit shelf, :mill, numbered(3), huge)
  expect versions_in(shelf, :mill, huge) == [numbered(2), numbered(3), huge]
  expect versions_in(Shelf(), :brook, numbered(1)) == [numbered(0), numbered(1)]
  expect versions_in(Shelf(), :mill, numbered(3)) == [numbered(2), numbered(3)]
}

test "a history that can't be read is dropped, in that reach alone"
    with Storage = Cramped { room: 2000 } {
  var shelf = Shelf()
  for reach in [Reach.brook, Reach.mill] { change(edit shelf, reach, numbered(0), numbered(1)) }
  whole = Storage.get(:local, "steps/mill") else panic("it was saved")
  spoiled = each(
    "",
    "null",
    "\{}",
    whole.first_bytes(whole.size - 1),
    whole.replace("pieces", "peaces"),
    whole.replace("boulder", "bridge"),
    whole.replace(`"at":1`, `"at":2`),
    whole.replace(`"at":1`, `"at":-1`),
    whole.replace("0.7", `"NaN"`),
  )
  expect Storage.set(:local, "steps/mill", spoiled)
  expect versions_in(Shelf(), :mill, numbered(1)) == [numbered(1)]
  expect versions_in(Shelf(), :brook, numbered(1)) == [numbered(0), numbered(1)]
}
