import random
import ./flumes { Stretch, flume, midway, one_weir, pool }

fn is_open(waters: Soundings) -> Bool { Search.from(waters, midway(0)).route_to_top() is not none }

// Each cell of this costs 19 of a salmon's 100.
fn rapid(columns: Int) -> Stretch { Stretch { columns, depth: 300, level: 2000, speed: 3000 } }

test "the route over a weir has one leap" {
  waters = one_weir(depth: 800, height: 500)
  stops = Search.from(waters, midway(0)).route_to_top() else panic("it's open")
  expect stops.count(stop => stop.move.is_leap()) == 1
}

test "there's no route from a pool that's too shallow" {
  expect not is_open(one_weir(depth: 600, height: 500))
}

test "a salmon can dash through a short rapid, but not a long one" {
  expect is_open(flume([pool(10), rapid(5), pool(1)]))
  expect not is_open(flume([pool(10), rapid(6), pool(1)]))
}

test "one resting place in the middle makes a long rapid passable" {
  expect is_open(flume([pool(10), rapid(5), pool(1), rapid(5), pool(1)]))
}

// Tries every move from every cell, over and over, until no salmon can get anywhere less tired.
fn plain_fatigues(waters: Soundings, start: Cell) -> List<Int?> {
  var fatigues = List<Int?>.filled(cell_count, none), is_done = false
  fatigues[start] = 0
  while not is_done {
    is_done = true
    for cell in 0..cell_count {
      fatigue = fatigues[cell] else continue
      for move in moves.all {
        next = Stop { cell, move, fatigue }.after(waters, move) else continue
        if next.fatigue < (fatigues[next.cell] else 999) {
          fatigues[next.cell] = next.fatigue
          is_done = false
        }
      }
    }
  }

  fatigues
}

// A narrow, rising stream of pools, rapids and rocks.
fn jumble(seed: u32) -> Soundings {
  var rng = random.new(seed)
  cells = List.filled_by(cell_count, cell => Sounding {
    depth: if 16 <= grid.row_of(cell) <= 20 { rng.below(650) } else { 0 },
    level: grid.column_of(cell) / 6 * 250 + rng.below(100),
    speed: rng.below(3700),
  })

  Soundings { cells }
}

test "the search reaches just the cells that a plain one does, no more tired" (
  seed: u32,
  whim: u8,
) {
  waters = jumble(seed)
  search = Search.from(waters, midway(0), whim: whim)
  fatigues = plain_fatigues(waters, midway(0))
  for cell, fatigue in fatigues { expect search.stop_at(cell)?.fatigue == fatigue }
  reaches_top = any cell in 0..cell_count { is_at_top(cell) and fatigues[cell] is not none }
  expect (search.route_to_top() is not none) == reaches_top
}
