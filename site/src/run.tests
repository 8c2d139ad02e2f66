// Whether salmon get home, and where they wait when they can't.
import random
import ./reaches { Reach }
import ./seasons { Season }
import ./staircases { anywhere, as_found, midstream, run_for }
import ./works { Works }
import ./world { World }

test "salmon get home up each example in both the flood and the trickle" {
  set_time_limit(3m)
  (reach, season) = (each(Reach.all), each(Season.spring, Season.summer))
  var world = World(reach, reach.example())

  // Those that began in the channel are home by the third round, so it counts only newcomers.
  var homes = List<Int>()
  for _ in 0..4 {
    world.skip_to(season)
    run_for(edit world, 28)
    homes.push(world.run.home)
  }

  expect homes[3] - homes[2] >= 6
}

test "salmon gather below a blockage, and none gets past it" {
  set_time_limit(2m)
  var world = as_found(:mill)
  run_for(edit world, 90)
  expect world.run.home == 0 and world.run.fish.size == most_salmon
  mark = grid.center_of((world.survey.shown()?.climb.blockage else panic("it's open")).cell)
  expect world.run.fish.count(fish => 0 < mark.x - fish.at.x < 8) > 20
}

test "the salmon that were waiting go on once the way is mended" {
  set_time_limit(2m)
  var world = as_found(:mill)
  run_for(edit world, 40)
  world.rebuild(Reach.mill.example())
  run_for(edit world, 70)
  expect world.run.home >= 15 and world.run.redds.size == min(world.run.home, 40)
}

// Boulders from one place to another, with no gap between them.
fn boulder_wall(from: Vec2, to: Vec2) -> List<works.Piece> {
  List.filled_by(9, k => :boulder(from.mix(to, F32(k) / 8), 0.6))
}

// The example, with a lane along one `side` that leads up from `x` to a wall.
fn with_dead_end(reach: Reach, x: F32, side: F32) -> Works {
  corner = midstream(reach, x + 4.4)
  Works {
    pieces: reach.example().pieces
      + boulder_wall(midstream(reach, x), corner)
      + boulder_wall(corner, midstream(reach, x + 4.4, aside: side * 5)),
  }
}

test "salmon that were waiting up a dead end get home once the way past it is opened" {
  set_time_limit(3m)
  open = with_dead_end(:brook, 19, 1)
  barrier = boulder_wall(midstream(:brook, 19), midstream(:brook, 19, aside: -5))
  var world = World(:brook, Works { pieces: open.pieces + barrier })
  run_for(edit world, 60)
  expect world.run.home == 0 and world.run.fish.count(fish => fish.at.x > 20) > 10

  // No two salmon are just the same length.
  waiting = world.run.fish.map(fish => fish.length)
  world.rebuild(open)
  run_for(edit world, 90)
  expect world.run.fish.count(fish => waiting.has(fish.length)) == 0
  expect world.run.home >= waiting.size
}

// Whether a salmon that's put in a cell spawns within five minutes, if the water stays as it is.
fn gets_home(world: World, cell: Cell, edit rng: Rng) -> Bool {
  var fish = Salmon(cell, edit rng)
  for _ in 0..3000 {
    fish.advance(world.river, world.waters, Heaps(), Vec2.zero(), edit rng, 0.1)
    if fish.activity is :spawning { return true }
  }

  false
}

test "whatever is built, if the way is open then a salmon gets home from every pool in reach" {
  set_time_limit(10m)
  reach = each(Reach.all)
  var rng = random.new(Int(reach)), tried = 0
  for _ in 0..6 {
    var built =
      with_dead_end(reach, 6 + F32(rng.float()) * 20, if rng.chance(0.5) { 1 } else { -1 })
    built.pieces.push(:weir([anywhere(edit rng), anywhere(edit rng)], 0.5 + F32(rng.float())))
    var world = World(reach, built)
    world.skip_to(Season.all[rng.below(4)])
    run_for(edit world, 10)
    found = world.survey.shown() else panic("it's running")
    if found.climb.blockage is not none { continue }
    for pool in found.pools.filter(it => it.is_reachable) {
      expect gets_home(world, pool.heart, edit rng)
      tried += 1
    }
  }

  expect tried >= 10
}

test "when everything is torn out, the salmon are washed back down and none is left stranded" {
  set_time_limit(2m)
  var world = as_found(:brook)
  world.rebuild(Works {})
  run_for(edit world, 40)
  expect world.run.fish.all(fish => fish.at.x < 14 or fish.at.x > 34)
}

test "in the year after Mill Bend is cleared, no salmon is out of the water for 15 seconds" {
  set_time_limit(5m)
  (found, example) = (Reach.mill.as_found(), Reach.mill.example())
  (is_example, seconds) = each((false, 5), (false, 15), (true, 10), (true, 15))
  var world = World(:mill, if is_example { example } else { found })
  run_for(edit world, seconds)
  world.rebuild(Works {})

  // No two salmon are just the same length, so this is how many ticks each has been out.
  var ticks_of = Map<Text, Int>()
  for _ in 0..120 * 60 {
    world.advance()
    for fish in world.run.fish {
      edit ticks = ticks_of.get_or_insert("{fish.length}", 0)
      ticks = if world.waters.at(grid.cell_at(fish.at)).depth < 120 { ticks + 1 } else { 0 }
      expect ticks < 15 * 60
    }
  }
}
