import ./reaches { Reach }
import ./staircases { as_found, run_for }
import ./world { World }

test "a season passes as it ends with 20 seconds open, in spite of a moment's block" {
  var record = Record()
  record.count(:summer, true, 19)
  record.count(:summer, false, 1)
  record.count(:summer, true, 1)
  expect record.of(:summer) == :untried
  record.end_season(:summer)
  expect record.of(:summer) == :passed and record.of(:spring) == :untried
}

test "a longer block fails a season at once, and a result stands until the next" {
  var record = Record()
  record.count(:summer, true, 20)
  record.end_season(:summer)
  record.count(:summer, true, 5)
  record.end_season(:summer)
  expect record.of(:summer) == :passed

  record.count(:summer, true, 20)
  record.count(:summer, false, 2)
  expect record.of(:summer) == :failed
  record.count(:summer, true, 19)
  record.end_season(:summer)
  record.count(:summer, true, 20)
  expect record.of(:summer) == :failed
  record.end_season(:summer)
  expect record.of(:summer) == :passed
}

test "time in one season doesn't count toward the next, and a year needs all four" {
  var record = Record()
  for season in Season.all {
    record.count(season, true, 15)
    record.end_season(season)
  }

  expect Season.all.all(season => record.of(season) == :untried)
  for season in Season.all {
    expect not record.is_open_all_year()
    record.count(season, true, 20)
    record.end_season(season)
  }

  expect record.is_open_all_year()
}

test "a year's record shows which seasons fail, and a change to the works wipes it" {
  set_time_limit(2m)
  var world = as_found(:brook)
  run_for(edit world, 68)
  expect world.record.of(:autumn) == :untried
  run_for(edit world, 51)
  expect Season.all.map(it => world.record.of(it)) == [:passed, :failed, :passed, :failed]
  world.rebuild(Reach.brook.example())
  expect world.record.of(:spring) == :untried
}

test "the old works' survey doesn't count toward the new works' 20 seconds" {
  set_time_limit(2m)
  var world = as_found(:brook)
  for _ in 0..15 { world.advance() }
  world.skip_to(:spring)

  // Spring has a little over 20 seconds to go. The first survey of the new works comes with the
  // next tick, or else after half a second.
  (ticks, outcome) = each((599, Outcome.passed), (600, Outcome.untried))
  while world.ticks < ticks { world.advance() }
  world.rebuild(Reach.brook.example())
  run_for(edit world, 21)
  expect world.year.season == :summer and world.record.of(:spring) == outcome
}

test "the tail of a flood doesn't pass the summer, however often it's skipped to" {
  set_time_limit(2m)
  var world = as_found(:brook)
  for _ in 0..4 {
    world.skip_to(:summer)
    run_for(edit world, 10)
    expect world.survey.shown()?.climb.blockage is not none
    world.skip_to(:spring)
    for _ in 0..90 { world.advance() }
  }

  expect world.record.of(:summer) == :untried
}

test "each example stays open as the seasons turn" {
  set_time_limit(3m)
  reach = each(Reach.all)
  var world = World(reach, reach.example())
  run_for(edit world, 149)
  expect world.record.is_open_all_year()
}
