import random
import ./flumes { Stretch, flume, midway, one_weir }
import ./search { Search }
import ./soundings { Sounding }

fn setting_out(waters: Soundings) -> Climber {
  var climber = Climber(midway(0))
  climber.follow(Search.from(waters, midway(0)).route_to_top() else panic("it's open"))
  climber
}

fn strides(edit climber: Climber, waters: Soundings) -> List<Stride> {
  var made = List<Stride>()
  while climber.go_on(waters) is some(stride) { made.push(stride) }
  made
}

test "a salmon follows its route over a weir to the top" {
  waters = one_weir(depth: 800, height: 500)
  var climber = setting_out(waters)
  expect strides(edit climber, waters).count(it => it == :leap) == 1
  expect search.is_at_top(climber.stop.cell)
}

test "a salmon doesn't leap from a pool that has drained since it set out" {
  var climber = setting_out(one_weir(depth: 800, height: 500))
  expect not strides(edit climber, one_weir(depth: 600, height: 500)).has(:leap)
  expect 15 <= grid.column_of(climber.stop.cell) <= 19
}

test "a salmon that's left on a dry crest slides down to the pool below, and recovers there" {
  waters = one_weir(depth: 800, height: 500, crest: 0)
  var climber = Climber(midway(21))
  expect not climber.recover(waters)
  climber.retreat(waters)
  expect strides(edit climber, waters) == [:slide, :slide]
  expect grid.column_of(climber.stop.cell) == 19 and climber.recover(waters)
}

test "with no pool anywhere, a salmon drops back to the lower river" {
  waters = flume([Stretch { columns: 1, depth: 200, level: 2000, speed: 2000 }])
  var climber = Climber(midway(30))
  climber.retreat(waters)
  expect strides(edit climber, waters).size == 30 and climber.recover(waters)
}

test "a salmon that's stranded behind a wall slides upstream, if that's where the water is" {
  waters = flume([
    Stretch { columns: 10, depth: 600, level: 2000 },
    Stretch { columns: 2, depth: 0, level: 3000 },
    Stretch { columns: 3, depth: 0, level: 2200 },
    Stretch { columns: 1, depth: 200, level: 2250 },
  ])

  var climber = Climber(midway(12))
  climber.retreat(waters)
  expect strides(edit climber, waters).size == 3 and climber.stop.cell == midway(15)
}

// Rough ground by the mouth, between high walls, with puddles of every depth and speed.
fn foreshore(seed: u32) -> Soundings {
  var rng = random.new(seed)
  cells = List.filled_by(cell_count, cell => {
    if grid.column_of(cell) >= 8 or grid.row_of(cell) >= 8 {
      return Sounding { depth: 0, level: 9000, speed: 0 }
    }

    depth = if rng.chance(0.15) { rng.below(600) } else { 0 }
    Sounding { depth, level: 2000 + rng.below(600), speed: rng.below(1400) }
  })

  Soundings { cells }
}

// The cells that have water, and all from which some chain of slides leads to one.
fn with_way_back(waters: Soundings, cells: [Cell]) -> List<Cell> {
  var found = cells.filter(cell => waters.at(cell).depth >= 120)
  loop {
    more = cells.filter(
      cell => not found.has(cell) and grid.headings.any(heading => {
        grid.beside(cell, heading) is some(next)
          and found.has(next)
          and waters.at(next).level <= waters.at(cell).level + 120
      })
    )

    if more.is_empty() { return found }
    found.append(more)
  }
}

test "wherever a salmon is left, it ends in water if it has any way to some, or else lies still" (
  seed: u32,
) {
  waters = foreshore(seed)
  cells = List<Cell>.filled_by(64, k => k / 8 * grid.columns + k % 8)
  hopeful = with_way_back(waters, cells)
  for cell in cells {
    var climber = Climber(cell)
    if not climber.recover(waters) {
      climber.retreat(waters)
      expect strides(edit climber, waters).all(it => it == :slide)
    }

    if hopeful.has(cell) {
      expect waters.at(climber.stop.cell).depth >= 120
    } else {
      expect climber.stop.cell == cell and not climber.recover(waters)
    }
  }
}
