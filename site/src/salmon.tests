// Leaps as the player sees them.
import random
import ./draw/fish { Body }
import ./reaches { Reach }
import ./staircases { as_found, changed }
import ./works { Piece, Works }
import ./world { World }

// Where the body is drawn, and how many millimeters it's going to rise.
data Takeoff { at: Vec2, height: Int }

// The leaps that began in the world's last tick.
fn takeoffs(world: World) -> List<Takeoff> {
  world.run.fish.filter_map(it => match it.activity {
    :leaping(rise) if it.progress() == 0 => Takeoff {
      at: Body.of(it).at,
      height: (rise * 1000).round().to_int_clamped(0, 1_000_000),
    }
    else => none
  })
}

fn is_from_deep_water(leap: Takeoff, world: World) -> Bool {
  depth = world.waters.at(grid.cell_at(leap.at)).depth
  leap.at.x >= 0 and depth >= 400 and depth * 4 >= leap.height * 5
}

test "for six minutes in each example, salmon leap only from deep water, and plenty get home" {
  set_time_limit(10m)
  (reach, fewest_home) =
    each((Reach.gorge, 105), (Reach.brook, 130), (Reach.mill, 130), (Reach.chute, 120))
  var world = World(reach, reach.example()), leaps = 0
  for _ in 0..6 * 60 * 60 {
    world.advance()
    for leap in takeoffs(world) {
      expect is_from_deep_water(leap, world)
      leaps += 1
    }
  }

  expect world.run.home >= fewest_home and leaps > fewest_home * 5
  expect world.record.is_open_all_year()
}

test "whatever is built and changed, salmon leap only from deep water" {
  set_time_limit(10m)
  var leaps = 0
  for seed in 0..8 {
    reach = Reach.all[seed % 4]
    var rng = random.new(seed), world = World(reach, reach.example())
    for _ in 0..45 {
      world.rebuild(if rng.chance(0.3) { reach.example() } else { changed(world, edit rng) })
      for _ in 0..rng.below(300) {
        world.advance()
        for leap in takeoffs(world) {
          expect is_from_deep_water(leap, world)
          leaps += 1
        }
      }
    }
  }

  expect leaps > 800
}

test "a salmon swims to its leap without a jump, and doesn't wait there" {
  set_time_limit(10m)
  reach = each(Reach.all)
  var world = World(reach, reach.example()), run_ups = 0

  // No two salmon are just the same length, so this is how many ticks each has been running up.
  var ticks_of = Map<Text, Int>()
  for _ in 0..40 * 60 {
    earlier = copy world.run.fish
    world.advance()
    for now in world.run.fish {
      before = earlier.first_where(it => it.length == now.length) else continue
      edit ticks = ticks_of.get_or_insert("{now.length}", 0)
      ticks = if now.activity is :running_up | :lining_up { ticks + 1 } else { 0 }
      expect ticks < 60
      if ticks == 1 { run_ups += 1 }

      // That's no faster than its burst of 3.5 m/s.
      if now.activity is :running_up | :lining_up
          or (now.activity is :leaping(_) and now.progress() == 0) {
        expect (Body.of(now).at - before.at).length() < 3.5 / 60
      }
    }
  }

  expect run_ups > 50
}

// Sets a piece, and gives the leaps that begin in the next `ticks` from where it raised the bed.
fn leaps_from_new_stone(take world: World, piece: Piece, ticks: Int) -> List<Takeoff> {
  beds = copy world.river.beds
  world.rebuild(Works { pieces: world.built.pieces + [piece] })
  var leaps = List<Takeoff>()
  for _ in 0..ticks {
    world.advance()
    leaps.append(takeoffs(world))
  }

  leaps.filter(leap => world.river.beds[grid.cell_at(leap.at)] > beds[grid.cell_at(leap.at)])
}

test "a salmon that's about to leap doesn't leap from a boulder that's set on it" {
  set_time_limit(10m)
  (ahead, radius) = each((F32(0), F32(0.7)), (F32(1), F32(1.2)))
  var world = World(:gorge, Reach.gorge.example()), tried = 0
  while tried < 30 {
    before = copy world
    world.advance()
    for leap in takeoffs(world) {
      boulder = Piece.boulder(leap.at + vec2(ahead, 0), radius)
      expect leaps_from_new_stone(before, boulder, 120).is_empty()
      tried += 1
    }
  }
}

test "whatever is set beside a salmon, and whenever, none leaps from the water that it lifts" {
  set_time_limit(10m)
  reach = each(Reach.all)
  var rng = random.new(Int(reach)), world = World(reach, reach.example()), tried = 0
  while tried < 100 {
    world.advance()
    for it in world.run.fish {
      if it.activity is not :running_up | :lining_up or rng.chance(0.6) { continue }
      along = shading.direction(between(edit rng, -1.5, 1.5))
      piece: Piece = if rng.chance(0.5) {
        :boulder(it.at + along * between(edit rng, 0, 1.2), between(edit rng, 0.45, 1.2))
      } else {
        :weir([it.at - along, it.at + along * 3], between(edit rng, 0.5, 1.5))
      }

      // After a second, a true pool may lie over a low weir.
      expect leaps_from_new_stone(world, piece, 59).is_empty()
      tried += 1
    }
  }
}

test "each leap that's seen begins in a deep enough pool, and bodies stay in the water" {
  set_time_limit(2m)
  var world = as_found(:brook), leaps = 0
  for _ in 0..3600 {
    world.advance()
    for fish in world.run.fish {
      water = world.waters.at(grid.cell_at(fish.at))
      if fish.activity is :resting { expect water.depth > 0 }
      if fish.activity is :leaping(rise) and fish.progress() == 0 {
        leaps += 1
        expect F32(water.depth) / 1000 >= rise
      }
    }
  }

  expect leaps > 60
}
