// Where the mark goes, and what it says: first in made-up water, and then in the reaches.
import random { Rng }
import ./ascent { Ascent }
import ./flumes { Stretch, flume, mark_in, midway, one_weir, pool }
import ./reaches { Reach }
import ./seasons { Season }
import ./soundings { Sounding }
import ./staircases { midstream, spring_without }
import ./survey { Survey }
import ./works { Works, weir_across }
import ./world { World }

test "of two faults, the lower one is marked" {
  mark = mark_in(flume([
    pool(20),
    Stretch { columns: 20, depth: 1500, level: 2900 },
    Stretch { columns: 1, depth: 1500, level: 4000 },
  ]))

  expect (grid.column_of(mark.cell), mark.reason) == (19, :too_high(900))
}

test "the mark goes to the notch, and not to the dry wall beside it" {
  var waters = one_weir(depth: 600, height: 500, crest: 10)
  for column in 20..22 {
    waters.cells[midway(column)] = Sounding { depth: 300, level: 2500, speed: 1500 }
  }

  expect mark_in(waters).cell == midway(19)
}

// A pool that ends in a riffle at column 39, with a heap of water in it that's too high to leap.
fn with_heap_at(column: Int) -> Soundings {
  var waters = flume([pool(40), Stretch { columns: 1, depth: 60, level: 2000 }])
  waters.cells[midway(column)] = Sounding { depth: 1500, level: 2900, speed: 0 }
  waters
}

test "a heap of water that salmon have left far behind doesn't draw the mark" {
  mark = mark_in(with_heap_at(each(8, 23)))
  expect (grid.column_of(mark.cell), mark.reason) == (39, :too_shallow(60))
}

test "the mark is never on a leap that heads downstream" {
  expect mark_in(with_heap_at(35)).move.heading.x >= 0
}

test "the mark still goes to a notch at the low end of a slanting weir" {
  var waters = flume([pool(1)])
  for cell, edit water in waters.cells {
    past_foot = grid.column_of(cell) - (20 + grid.row_of(cell) / 4)
    crest = if grid.row_of(cell) == 2 { 300 } else { 10 }
    if past_foot >= 0 {
      water = Sounding { depth: if past_foot < 2 { crest } else { 1000 }, level: 2500, speed: 0 }
    }
  }

  expect mark_in(waters).cell == grid.cell_in(19, 2)
  expect mark_in(waters).reason == :pool_too_shallow(500, 600)
}

test "a mound in the trough at a weir's foot doesn't draw the mark, even over a drowned weir" {
  var waters = flume([
    pool(16),
    Stretch { columns: 1, depth: 500, level: 1900 },
    Stretch { columns: 3, depth: 380, level: 1800, is_on_stone: each(false, true) },
    Stretch { columns: 2, depth: 200, level: 2900, is_on_stone: true },
    Stretch { columns: 1, depth: 1400, level: 2900 },
  ])

  waters.cells[midway(19)] = Sounding { depth: 450, level: 1960, speed: 3000 }
  expect mark_in(waters).reason == :too_high(1100)
}

test "the mark goes to the lower of two weirs, however close the next stands above it" {
  mark = mark_in(flume([
    pool(20),
    Stretch { columns: 2, depth: 200, level: 2500, is_on_stone: true },
    Stretch { columns: 1, depth: 1000, level: 2500 },
    Stretch { columns: 2, depth: 200, level: 3400, is_on_stone: true },
    Stretch { columns: 1, depth: 1000, level: 3400 },
  ]))

  expect (grid.column_of(mark.cell), mark.reason) == (19, :pool_too_shallow(500, 600))
}

test "a rapid is marked where a salmon's strength gives out" {
  mark = mark_in(flume([pool(10), Stretch { columns: 1, depth: 300, level: 2000, speed: 3000 }]))
  expect (grid.column_of(mark.cell), mark.reason) == (14, :too_tired)
}

test "a riffle is marked where it gets too shallow" {
  mark = mark_in(flume([pool(10), Stretch { columns: 1, depth: 60, level: 2000 }]))
  expect (grid.column_of(mark.cell), mark.reason) == (9, :too_shallow(60))
}

test "a low step into shallow water is called steep, and not too high to leap" {
  mark = mark_in(flume([pool(10), Stretch { columns: 1, depth: 200, level: 2150 }]))
  expect (grid.column_of(mark.cell), mark.reason) == (9, :too_steep(150))
}

// The height that the note gives, in millimeters.
fn marked_height(world: World) -> Int {
  match (world.survey.shown()?.climb.blockage else panic("it's open")).reason {
    :too_high(height) | :pool_too_shallow(height, _) => height
    else => panic("it gives none")
  }
}

test "where an example has lost two weirs, the flood's note gives the whole step that's left" {
  set_time_limit(5m)
  (reach, lower, upper) =
    each((Reach.brook, 1, 3), (Reach.brook, 2, 4), (Reach.brook, 4, 6), (Reach.chute, 1, 3))
  var world = spring_without(reach, lower, upper)
  for tick in 0..29 * 60 {
    world.advance()
    if tick >= 15 * 60 { expect marked_height(world) > 700 }
  }
}

test "in the surge after all the works are swapped, the mark stays near the furthest cell reached" {
  set_time_limit(3m)
  (reach, other) = each((Reach.chute, Reach.brook), (Reach.brook, Reach.mill))
  var world = World(reach, reach.example()), marks = 0
  for built in [other.as_found(), Works {}, other.example(), reach.as_found()] {
    world.rebuild(built)
    for tick in 0..121 {
      world.advance()
      if tick % 10 != 0 { continue }
      mark = Survey.of(world.waters).climb.blockage else continue
      found = Search.from(world.waters, survey.mouth(world.waters))
      marks += 1
      expect mark.move.heading.x >= 0
      expect every cell in 0..grid.cell_count {
        found.stop_at(cell) is none or grid.center_of(cell).x - grid.center_of(mark.cell).x < 5
      }
    }
  }

  expect marks > 20
}

// The example with some pieces gone, or else weirs of any height, bow and spacing.
fn drawn_staircase(reach: Reach, edit rng: Rng) -> Works {
  if rng.chance(0.5) {
    var built = reach.example()
    for _ in 0..=rng.below(4) { built = built.without(rng.below(built.pieces.size)) }
    return built
  }

  var built = Works {}, x = 5 + F32(rng.float()) * 3
  while x < 32 {
    (height, bow) = (0.5 + F32(rng.float()), F32(rng.float()) * 3 - 1)
    built.pieces.push(weir_across(reach.valley(), x, height, bow: bow))
    if built.notch_site(midstream(reach, x, aside: F32(rng.float()) * 4 - 2)) is some(at) {
      built.pieces.push(:notch(at))
    }

    x += 3 + F32(rng.float()) * 7
  }

  built
}

// How many meters a cell is below each weir's stones. It's negative if it's on or above them.
fn meters_below_weirs(built: Works, cell: Cell) -> List<F32> {
  at = grid.center_of(cell)
  built.pieces.filter_map(piece => {
    :weir(line, _) = piece else return none
    crest = try works.finely_divided(line).min_by(it => (it - at).length())
    (crest - at).length() * (if crest.x > at.x { 1 } else { -1 }) - works.wall_radius - 0.01
  })
}

test "whatever is built, a marked leap that ends near a weir's foot has got over another weir" {
  set_time_limit(10m)
  reach = each(Reach.all)
  var rng = random.new(Int(reach)), leaps = 0
  for _ in 0..15 {
    built = drawn_staircase(reach, edit rng)
    with_dam = Works { pieces: reach.dam().pieces + built.pieces }
    var river = reach.flooded(built)
    for season in [Season.spring, :autumn] {
      for _ in 0..600 { river.advance(reach.inflow(season.wetness)) }
      for waypoint in Ascent.of(Soundings.of(river)).waypoints {
        if waypoint is not :blockage(mark) or not mark.move.is_leap() { continue }
        end = mark.move.end(mark.cell) else panic("it lands somewhere")
        (from, to) = (meters_below_weirs(with_dam, mark.cell), meters_below_weirs(with_dam, end))
        gets_over = any k in 0..to.size { from[k] > -2 * works.wall_radius and to[k] < 0 }
        expect gets_over or not to.any(it => 0 < it < 2)
        leaps += 1
      }
    }
  }

  expect leaps >= 20
}
