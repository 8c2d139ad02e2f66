import ./flumes { Stretch, flume, mark_in, one_weir, pool }

test "both pools can be reached when the leap between them can be made" {
  survey = Survey.of(one_weir(depth: 800, height: 500))
  expect survey.climb.blockage is none
  expect survey.pools.map(it => it.is_reachable) == [true, true]
  expect survey.pools.map(it => it.cells.size) == [20 * 36, 78 * 36]
}

test "a leap that can't be made is marked at the foot of its weir, and cuts off the pool above" {
  waters = one_weir(depth: 600, height: 500)
  expect grid.column_of(mark_in(waters).cell) == 19
  expect mark_in(waters).reason == :pool_too_shallow(500, 600)
  expect Survey.of(waters).pools.map(it => it.is_reachable) == [true, false]
}

test "a dry channel has no pools, and is marked at its mouth" {
  waters = flume([Stretch { columns: 1, depth: 0, level: 0 }])
  expect Survey.of(waters).pools.is_empty()
  expect grid.column_of(mark_in(waters).cell) == 0
}

test "water that's deep but fast isn't a pool" {
  waters = flume([pool(10), Stretch { columns: 1, depth: 600, level: 2000, speed: 701 }])
  expect Survey.of(waters).pools.map(it => it.cells.size) == [10 * 36]
}

test "any channel is either open or marked" (drawn: List<(u8, u8, u8)>) {
  var stretches: List<Stretch> = [pool(3)], level = 2000
  for (depth, rise, speed) in drawn {
    level = (level + (Int(rise) - 60) * 3).clamp(0, 900_000)
    stretches.push(Stretch { columns: 3, depth: Int(depth) * 6, level, speed: Int(speed) * 15 })
  }

  climb = Survey.of(flume(stretches)).climb
  expect (climb.blockage is none) == climb.stops.any(stop => is_at_top(stop.cell))
}
