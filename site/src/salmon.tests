// Leaps as the player sees them.
import random
import ./draw/fish { Body }
import ./reaches { Reach }
import ./world { World, changed }

// Where the body is drawn, and how many millimeters it's going to rise.
data Takeoff { at: Vec2, height: Int }

// The leaps that began in the world's last step.
fn takeoffs(world: World) -> List<Takeoff> {
  world.run.fish.filter_map(it => match it.activity {
    :leaping(rise) if it.progress() == 0 => Takeoff {
      at: Body.of(it).at,
      height: (rise * 1000).round().to_int_clamped(0, 1_000_000),
    }
    else => none
  })
}

fn is_from_deep_water(leap: Takeoff, world: World) -> Bool {
  depth = world.waters.at(grid.cell_at(leap.at)).depth
  leap.at.x >= 0 and depth >= 400 and depth * 4 >= leap.height * 5
}

test "for six minutes in each example, salmon leap only from deep water, and plenty get home" {
  set_time_limit(10m)
  (reach, fewest_home) =
    each((Reach.gorge, 105), (Reach.brook, 130), (Reach.mill, 130), (Reach.chute, 120))
  var world = World(reach, reach.example()), leaps = 0
  for _ in 0..6 * 60 * 60 {
    world.step()
    for leap in takeoffs(world) {
      expect is_from_deep_water(leap, world)
      leaps += 1
    }
  }

  expect world.run.home >= fewest_home and leaps > fewest_home * 5
  expect world.record.is_open_all_year()
}

test "whatever is built and changed, salmon leap only from deep water" {
  set_time_limit(10m)
  (reach, seed) = (each(Reach.all), each(0..2))
  var rng = random.new(seed * 4 + Int(reach)), world = World(reach, reach.example()), leaps = 0
  for _ in 0..30 {
    world.rebuild(if rng.chance(0.3) { reach.example() } else { changed(world, edit rng) })
    for _ in 0..rng.below(300) {
      world.step()
      for leap in takeoffs(world) {
        expect is_from_deep_water(leap, world)
        leaps += 1
      }
    }
  }

  expect leaps > 40
}
