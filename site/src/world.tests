// The world as a whole: its ledger, and what a change or a pause does to it.
import random
import ./grid
import ./staircases { anywhere, as_found, changed, run_for }

test "a year of each example brings just so many salmon home, and so much water in and out" {
  set_time_limit(3m)
  (reach, home, entered, left) = each(
    (Reach.brook, 51, 1_142_989_379, 875_170_694),
    (Reach.mill, 44, 1_105_189_006, 870_347_665),
    (Reach.gorge, 32, 1_846_053_261, 1_638_584_700),
    (Reach.chute, 46, 1_279_680_378, 1_028_724_153),
  )
  var world = World(reach, reach.example())
  run_for(edit world, 120)
  expect world.ticks == 7200 and world.run.home == home
  expect world.river.water.entered == entered and world.river.water.left == left
}

test "whenever it was paused for a change, the river is surveyed within half a second of resuming" {
  set_time_limit(2m)
  var world = as_found(:brook)
  for _ in 0..each(0, 1, 29) { world.advance() }
  world.set_paused(true)
  world.rebuild(Works {})
  world.set_paused(false)
  expect world.survey.shown() is none
  for _ in 0..30 { world.advance() }
  expect world.survey.shown() is not none
}

test "whatever is dropped into a flood, the water stays calm and all accounted for" {
  set_time_limit(3m)
  var rng = random.new(each(0..12)), world = as_found(:gorge), built = Works {}
  for _ in 0..15 {
    at = anywhere(edit rng)
    built.pieces.push(
      if rng.chance(0.4) { :boulder(at, 0.9) } else { :weir([at, anywhere(edit rng)], 1.5) }
    )
    world.rebuild(built)
    run_for(edit world, 1)
    water = world.river.water
    expect water.cells.sum() == water.entered - water.left
    expect world.waters.cells.all(it => it.depth < 4000)
    expect world.run.fish.all(fish => fish.at.is_finite())
  }
}

test "whatever is built while paused, the water is shown where it stood, less what stone displaces" {
  set_time_limit(3m)
  (reach, seed) = (each(Reach.all), each(0..3))
  var rng = random.new(seed * 4 + Int(reach)), world = as_found(reach)
  for _ in 0..3 {
    run_for(edit world, 2)
    stood = copy world.river
    world.set_paused(true)
    for _ in 0..8 {
      world.rebuild(changed(world, edit rng))
      expect world.river.water == stood.water
      for cell in 0..grid.cell_count {
        rise = world.river.beds[cell] - stood.beds[cell]
        expect world.shown_level(cell).is_near(stood.level(cell) + min(rise, 0.0), 0.002)
        expect world.shown_depth(cell).is_near(max(stood.depth(cell) - max(rise, 0.0), 0.0), 0.002)
      }
    }

    world.set_paused(false)
  }
}

test "a pause that catches water running off new stones shows none of it above where it stood" {
  set_time_limit(3m)
  (reach, seed) = (each(Reach.all), each(0..3))
  var rng = random.new(seed * 4 + Int(reach)), world = as_found(reach)
  for _ in 0..6 {
    run_for(edit world, 1)
    stood = copy world.river
    world.rebuild(changed(world, edit rng))
    for _ in 0..rng.below(45) { world.advance() }
    for cell in 0..grid.cell_count {
      expect world.shown_level(cell) == world.river.level(cell)
      expect world.shown_depth(cell) == world.river.depth(cell)
    }

    world.set_paused(true)
    for cell in 0..grid.cell_count {
      if world.river.beds[cell] <= stood.beds[cell] { continue }
      expect world.shown_level(cell) <= stood.level(cell) + 0.002
      expect world.shown_depth(cell) <= max(stood.level(cell) - world.river.beds[cell], 0.0) + 0.002
    }

    world.set_paused(false)
  }
}
