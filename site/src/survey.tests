import ./flumes { Stretch, flume, mark_in, midway, one_weir, pool }
import ./soundings { Sounding }

test "both pools can be reached when the leap between them can be made" {
  survey = Survey.of(one_weir(depth: 800, height: 500))
  expect survey.climb.blockage is none
  expect survey.pools.map(it => it.is_reachable) == [true, true]
  expect survey.pools.map(it => it.cells.size) == [20 * 36, 78 * 36]
}

test "a leap that can't be made is marked at the foot of its weir, and cuts off the pool above" {
  waters = one_weir(depth: 600, height: 500)
  expect grid.column_of(mark_in(waters).cell) == 19
  expect mark_in(waters).reason == :pool_too_shallow(500, 600)
  expect Survey.of(waters).pools.map(it => it.is_reachable) == [true, false]
}

test "of two faults, the lower one is marked" {
  mark = mark_in(flume([
    pool(20),
    Stretch { columns: 20, depth: 1500, level: 2900 },
    Stretch { columns: 1, depth: 1500, level: 4000 },
  ]))

  expect (grid.column_of(mark.cell), mark.reason) == (19, :too_high(900))
}

test "the mark goes to the notch, and not to the dry wall beside it" {
  var waters = one_weir(depth: 600, height: 500, crest: 10)
  for column in 20..22 {
    waters.cells[midway(column)] = Sounding { depth: 300, level: 2500, speed: 1500 }
  }

  expect mark_in(waters).cell == midway(19)
}

// A pool that ends in a riffle at column 39, with a heap of water in it that's too high to leap.
fn with_heap_at(column: Int) -> Soundings {
  var waters = flume([pool(40), Stretch { columns: 1, depth: 60, level: 2000 }])
  waters.cells[midway(column)] = Sounding { depth: 1500, level: 2900, speed: 0 }
  waters
}

test "a heap of water that salmon have left far behind doesn't draw the mark" {
  mark = mark_in(with_heap_at(each(8, 23)))
  expect (grid.column_of(mark.cell), mark.reason) == (39, :too_shallow(60))
}

test "the mark is never on a leap that heads downstream" {
  expect mark_in(with_heap_at(35)).move.heading.x >= 0
}

test "the mark still goes to a notch at the low end of a slanting weir" {
  var waters = flume([pool(1)])
  for cell, edit water in waters.cells {
    past_foot = grid.column_of(cell) - (20 + grid.row_of(cell) / 4)
    crest = if grid.row_of(cell) == 2 { 300 } else { 10 }
    if past_foot >= 0 {
      water = Sounding { depth: if past_foot < 2 { crest } else { 1000 }, level: 2500, speed: 0 }
    }
  }

  expect mark_in(waters).cell == grid.cell_in(19, 2)
  expect mark_in(waters).reason == :pool_too_shallow(500, 600)
}

test "a mound in the trough at a weir's foot doesn't draw the mark, even over a drowned weir" {
  var waters = flume([
    pool(16),
    Stretch { columns: 1, depth: 500, level: 1900 },
    Stretch { columns: 3, depth: 380, level: 1800, is_on_stone: each(false, true) },
    Stretch { columns: 2, depth: 200, level: 2900, is_on_stone: true },
    Stretch { columns: 1, depth: 1400, level: 2900 },
  ])

  waters.cells[midway(19)] = Sounding { depth: 450, level: 1960, speed: 3000 }
  expect mark_in(waters).reason == :too_high(1100)
}

test "the mark goes to the lower of two weirs, however close the next stands above it" {
  mark = mark_in(flume([
    pool(20),
    Stretch { columns: 2, depth: 200, level: 2500, is_on_stone: true },
    Stretch { columns: 1, depth: 1000, level: 2500 },
    Stretch { columns: 2, depth: 200, level: 3400, is_on_stone: true },
    Stretch { columns: 1, depth: 1000, level: 3400 },
  ]))

  expect (grid.column_of(mark.cell), mark.reason) == (19, :pool_too_shallow(500, 600))
}

test "a rapid is marked where a salmon's strength gives out" {
  mark = mark_in(flume([pool(10), Stretch { columns: 1, depth: 300, level: 2000, speed: 3000 }]))
  expect (grid.column_of(mark.cell), mark.reason) == (14, :too_tired)
}

test "a riffle is marked where it gets too shallow" {
  mark = mark_in(flume([pool(10), Stretch { columns: 1, depth: 60, level: 2000 }]))
  expect (grid.column_of(mark.cell), mark.reason) == (9, :too_shallow(60))
}

test "a low step into shallow water is called steep, and not too high to leap" {
  mark = mark_in(flume([pool(10), Stretch { columns: 1, depth: 200, level: 2150 }]))
  expect (grid.column_of(mark.cell), mark.reason) == (9, :too_steep(150))
}

test "a dry channel has no pools, and is marked at its mouth" {
  waters = flume([Stretch { columns: 1, depth: 0, level: 0 }])
  expect Survey.of(waters).pools.is_empty()
  expect grid.column_of(mark_in(waters).cell) == 0
}

test "water that's deep but fast isn't a pool" {
  waters = flume([pool(10), Stretch { columns: 1, depth: 600, level: 2000, speed: 701 }])
  expect Survey.of(waters).pools.map(it => it.cells.size) == [10 * 36]
}

test "any channel is either open or marked" (steps: List<(u8, u8, u8)>) {
  var stretches: List<Stretch> = [pool(3)], level = 2000
  for (depth, rise, speed) in steps {
    level = (level + (Int(rise) - 60) * 3).clamp(0, 900_000)
    stretches.push(Stretch { columns: 3, depth: Int(depth) * 6, level, speed: Int(speed) * 15 })
  }

  climb = Survey.of(flume(stretches)).climb
  expect (climb.blockage is none) == climb.stops.any(stop => is_at_top(stop.cell))
}
