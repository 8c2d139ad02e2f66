import random { Rng }
import shading { Vec2, vec2 }
import ./grid
import ./record { Outcome }
import ./salmon { Salmon }
import ./staircases { anywhere, as_found, changed, midstream, run_for }

test "a year of each example brings just so many salmon home, and so much water in and out" {
  set_time_limit(3m)
  (reach, home, entered, left) = each(
    (Reach.brook, 51, 1_142_989_379, 875_170_694),
    (Reach.mill, 44, 1_105_189_006, 870_347_665),
    (Reach.gorge, 32, 1_846_053_261, 1_638_584_700),
    (Reach.chute, 46, 1_279_680_378, 1_028_724_153),
  )
  var world = World(reach, reach.example())
  run_for(edit world, 120)
  expect world.ticks == 7200 and world.run.home == home
  expect world.river.water.entered == entered and world.river.water.left == left
}

test "salmon get home up each example in both the flood and the trickle" {
  set_time_limit(3m)
  (reach, season) = (each(Reach.all), each(Season.spring, Season.summer))
  var world = World(reach, reach.example())

  // Those that began in the channel are home by the third round, so it counts only newcomers.
  var homes = List<Int>()
  for _ in 0..4 {
    world.skip_to(season)
    run_for(edit world, 28)
    homes.push(world.run.home)
  }

  expect homes[3] - homes[2] >= 6
}

test "a year's record shows which seasons fail, and a change to the works wipes it" {
  set_time_limit(2m)
  var world = as_found(:brook)
  run_for(edit world, 68)
  expect world.record.of(:autumn) == :untried
  run_for(edit world, 51)
  expect Season.all.map(it => world.record.of(it)) == [:passed, :failed, :passed, :failed]
  world.rebuild(Reach.brook.example())
  expect world.record.of(:spring) == :untried
}

test "the old works' survey doesn't count toward the new works' 20 seconds" {
  set_time_limit(2m)
  var world = as_found(:brook)
  for _ in 0..15 { world.step() }
  world.skip_to(:spring)

  // Spring has a little over 20 seconds to go. The first survey of the new works comes with the
  // next step, or else after half a second.
  (ticks, outcome) = each((599, Outcome.passed), (600, Outcome.untried))
  while world.ticks < ticks { world.step() }
  world.rebuild(Reach.brook.example())
  run_for(edit world, 21)
  expect world.year.season == :summer and world.record.of(:spring) == outcome
}

test "the tail of a flood doesn't pass the summer, however often it's skipped to" {
  set_time_limit(2m)
  var world = as_found(:brook)
  for _ in 0..4 {
    world.skip_to(:summer)
    run_for(edit world, 10)
    expect world.survey?.climb.blockage is not none
    world.skip_to(:spring)
    for _ in 0..90 { world.step() }
  }

  expect world.record.of(:summer) == :untried
}

test "each example stays open as the seasons turn" {
  set_time_limit(3m)
  reach = each(Reach.all)
  var world = World(reach, reach.example())
  run_for(edit world, 149)
  expect world.record.is_open_all_year()
}

test "salmon gather below a blockage, and none gets past it" {
  set_time_limit(2m)
  var world = as_found(:mill)
  run_for(edit world, 90)
  expect world.run.home == 0 and world.run.fish.size == run.most_salmon
  mark = grid.center_of((world.survey?.climb.blockage else panic("it's open")).cell)
  expect world.run.fish.count(fish => 0 < mark.x - fish.at.x < 8) > 20
}

test "the salmon that were waiting go on once the way is mended" {
  set_time_limit(2m)
  var world = as_found(:mill)
  run_for(edit world, 40)
  world.rebuild(Reach.mill.example())
  run_for(edit world, 70)
  expect world.run.home >= 15 and world.run.redds.size == min(world.run.home, 40)
}

// Boulders from one place to another, with no gap between them.
fn boulder_wall(from: Vec2, to: Vec2) -> List<works.Piece> {
  List.filled_by(9, k => :boulder(from.mix(to, F32(k) / 8), 0.6))
}

// The example, with a lane along one `side` that leads up from `x` to a wall.
fn with_dead_end(reach: Reach, x: F32, side: F32) -> Works {
  corner = midstream(reach, x + 4.4)
  Works {
    pieces: reach.example().pieces
      + boulder_wall(midstream(reach, x), corner)
      + boulder_wall(corner, midstream(reach, x + 4.4, aside: side * 5)),
  }
}

test "salmon that were waiting up a dead end get home once the way past it is opened" {
  set_time_limit(3m)
  open = with_dead_end(:brook, 19, 1)
  barrier = boulder_wall(midstream(:brook, 19), midstream(:brook, 19, aside: -5))
  var world = World(:brook, Works { pieces: open.pieces + barrier })
  run_for(edit world, 60)
  expect world.run.home == 0 and world.run.fish.count(fish => fish.at.x > 20) > 10

  // No two salmon are just the same length.
  waiting = world.run.fish.map(fish => fish.length)
  world.rebuild(open)
  run_for(edit world, 90)
  expect world.run.fish.count(fish => waiting.has(fish.length)) == 0
  expect world.run.home >= waiting.size
}

// Whether a salmon that's put in a cell spawns within five minutes, if the water stays as it is.
fn gets_home(world: World, cell: Cell, edit rng: Rng) -> Bool {
  var fish = Salmon(cell, edit rng)
  for _ in 0..3000 {
    fish.step(world.river, world.waters, world.heaps, Vec2.zero(), edit rng, 0.1)
    if fish.activity is :spawning { return true }
  }

  false
}

test "whatever is built, if the way is open then a salmon gets home from every pool in reach" {
  set_time_limit(10m)
  reach = each(Reach.all)
  var rng = random.new(Int(reach)), tried = 0
  for _ in 0..6 {
    var built =
      with_dead_end(reach, 6 + F32(rng.float()) * 20, if rng.chance(0.5) { 1 } else { -1 })
    built.pieces.push(:weir([anywhere(edit rng), anywhere(edit rng)], 0.5 + F32(rng.float())))
    var world = World(reach, built)
    world.skip_to(Season.all[rng.below(4)])
    run_for(edit world, 10)
    found = world.survey else panic("it's running")
    if found.climb.blockage is not none { continue }
    for pool in found.pools.filter(it => it.is_reachable) {
      expect gets_home(world, pool.heart, edit rng)
      tried += 1
    }
  }

  expect tried >= 10
}

test "each leap that's seen begins in a deep enough pool, and bodies stay in the water" {
  set_time_limit(2m)
  var world = as_found(:brook), leaps = 0
  for _ in 0..3600 {
    world.step()
    for fish in world.run.fish {
      water = world.waters.at(grid.cell_at(fish.at))
      if fish.activity is :resting { expect water.depth > 0 }
      if fish.activity is :leaping(rise) and fish.progress() == 0 {
        leaps += 1
        expect F32(water.depth) / 1000 >= rise
      }
    }
  }

  expect leaps > 60
}

test "when everything is torn out, the salmon are washed back down and none is left stranded" {
  set_time_limit(2m)
  var world = as_found(:brook)
  world.rebuild(Works {})
  run_for(edit world, 40)
  expect world.run.fish.all(fish => fish.at.x < 14 or fish.at.x > 34)
}

test "in the year after Mill Bend is cleared, no salmon is out of the water for 15 seconds" {
  set_time_limit(5m)
  (found, example) = (Reach.mill.as_found(), Reach.mill.example())
  (is_example, seconds) = each((false, 5), (false, 15), (true, 10), (true, 15))
  var world = World(:mill, if is_example { example } else { found })
  run_for(edit world, seconds)
  world.rebuild(Works {})

  // No two salmon are just the same length, so this is how many steps each has been out.
  var steps_of = Map<Text, Int>()
  for _ in 0..120 * 60 {
    world.step()
    for fish in world.run.fish {
      edit steps = steps_of.get_or_insert("{fish.length}", 0)
      steps = if world.waters.at(grid.cell_at(fish.at)).depth < 120 { steps + 1 } else { 0 }
      expect steps < 15 * 60
    }
  }
}

test "whenever it was paused for a change, the river is surveyed within half a second of resuming" {
  set_time_limit(2m)
  var world = as_found(:brook)
  for _ in 0..each(0, 1, 29) { world.step() }
  world.set_paused(true)
  world.rebuild(Works {})
  world.set_paused(false)
  expect world.survey is none
  for _ in 0..30 { world.step() }
  expect world.survey is not none
}

test "whatever is dropped into a flood, the water stays calm and all accounted for" {
  set_time_limit(3m)
  var rng = random.new(each(0..12)), world = as_found(:gorge), built = Works {}
  for _ in 0..15 {
    at = anywhere(edit rng)
    built.pieces.push(
      if rng.chance(0.4) { :boulder(at, 0.9) } else { :weir([at, anywhere(edit rng)], 1.5) }
    )
    world.rebuild(built)
    run_for(edit world, 1)
    water = world.river.water
    expect water.cells.sum() == water.entered - water.left
    expect world.waters.cells.all(it => it.depth < 4000)
    expect world.run.fish.all(fish => fish.at.is_finite())
  }
}

test "whatever is built while paused, the water is shown where it stood, less what stone displaces" {
  set_time_limit(3m)
  (reach, seed) = (each(Reach.all), each(0..3))
  var rng = random.new(seed * 4 + Int(reach)), world = as_found(reach)
  for _ in 0..3 {
    run_for(edit world, 2)
    stood = copy world.river
    world.set_paused(true)
    for _ in 0..8 {
      world.rebuild(changed(world, edit rng))
      expect world.river.water == stood.water
      for cell in 0..grid.cell_count {
        rise = world.river.beds[cell] - stood.beds[cell]
        expect world.shown_level(cell).is_near(stood.level(cell) + min(rise, 0.0), 0.002)
        expect world.shown_depth(cell).is_near(max(stood.depth(cell) - max(rise, 0.0), 0.0), 0.002)
      }
    }

    world.set_paused(false)
  }
}

test "a pause that catches water running off new stones shows none of it above where it stood" {
  set_time_limit(3m)
  (reach, seed) = (each(Reach.all), each(0..3))
  var rng = random.new(seed * 4 + Int(reach)), world = as_found(reach)
  for _ in 0..6 {
    run_for(edit world, 1)
    stood = copy world.river
    world.rebuild(changed(world, edit rng))
    for _ in 0..rng.below(45) { world.step() }
    for cell in 0..grid.cell_count {
      expect world.shown_level(cell) == world.river.level(cell)
      expect world.shown_depth(cell) == world.river.depth(cell)
    }

    world.set_paused(true)
    for cell in 0..grid.cell_count {
      if world.river.beds[cell] <= stood.beds[cell] { continue }
      expect world.shown_level(cell) <= stood.level(cell) + 0.002
      expect world.shown_depth(cell) <= max(stood.level(cell) - world.river.beds[cell], 0.0) + 0.002
    }

    world.set_paused(false)
  }
}
