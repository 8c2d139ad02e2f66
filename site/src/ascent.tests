import ./flumes { Stretch, flume }
import ./soundings { Sounding }
import ./survey { Survey }
import ./words

fn pool_at(level: Int, depth: Int = 1000) -> Stretch { Stretch { columns: 10, depth, level } }

fn riffle_at(level: Int) -> Stretch { Stretch { columns: 10, depth: 60, level } }

// Each leap's height and depth, and each blockage's column and reason.
fn outline(waters: Soundings) -> List<Text> {
  ascent = Ascent.of(waters)
  lines = ascent.waypoints.map(waypoint => match waypoint {
    :leap(leap) => "{leap.height} from {leap.depth}"
    :blockage(mark) => "{grid.column_of(mark.cell)}: {words.advice_on(mark.reason).fault}"
  })

  if ascent.is_past_dam { lines } else { lines + ["unjudged"] }
}

test "level water has no waypoints, and a dry channel is blocked at its mouth" {
  expect outline(flume([pool_at(2000)])) == []
  expect outline(flume([riffle_at(2000)])) == ["0: Too shallow to swim", "unjudged"]
}

test "a leap's height is that of the crest, where that stands above the pool beyond" {
  crest = Stretch { columns: 2, depth: 200, level: 2600 }
  expect outline(flume([pool_at(2000, depth: 900), crest, pool_at(2500)])) == ["600 from 900"]
}

test "the list goes on above each blockage, from the mouth up" {
  waters =
    flume([pool_at(2000), pool_at(2400), pool_at(3400, depth: 500), pool_at(3900), pool_at(4200)])
  expect outline(waters)
    == ["400 from 1000", "19: Too high to leap", "29: Pool too shallow", "300 from 1000"]
  expect Ascent.of(waters).blockages() == 2
}

test "the next pool has to be over 12 cm above the water at the mark" {
  expect outline(flume([pool_at(2000), riffle_at(2000), pool_at(2120)]))
    == ["9: Too shallow to swim", "unjudged"]
  expect outline(flume([pool_at(2000), riffle_at(2000), pool_at(2121)]))
    == ["9: Too shallow to swim"]
}

test "the next pool is the lowest, even if a higher one is nearer" {
  waters = flume([
    pool_at(2000), riffle_at(2000), pool_at(2900), riffle_at(2900), pool_at(2500), pool_at(2800),
  ])
  expect outline(waters) == ["9: Too shallow to swim", "300 from 1000"]
}

test "of two pools at one level, the next is the one nearer the mouth" {
  var waters =
    flume([pool_at(2000), riffle_at(2000), pool_at(2500), riffle_at(2500), pool_at(2500)])

  // Pools are found row by row, so this puts the further one first.
  for column in 20..30 {
    waters.cells[column] = Sounding { depth: 0, level: 2500, speed: 0 }
  }

  expect outline(waters) == ["9: Too shallow to swim", "29: Too shallow to swim", "unjudged"]
}

test "a pool that an earlier route has reached isn't the next, however high it is" {
  var waters = flume([
    pool_at(2000), pool_at(2000), riffle_at(2000), pool_at(2200), riffle_at(2200), pool_at(3000),
  ])

  // A salmon can leap into this from the first pool, and it leads nowhere.
  for row in 10..14 {
    for column in 5..9 {
      waters.cells[row * grid.columns + column] = Sounding { depth: 1000, level: 2500, speed: 0 }
    }
  }

  expect outline(waters) == ["19: Too shallow to swim", "39: Too shallow to swim"]
}

test "a salmon that's carried past a rapid is rested" {
  rapid = Stretch { columns: 10, depth: 300, level: 2100, speed: 3000 }
  waters = flume([pool_at(2000), rapid, pool_at(2221), pool_at(2700)])
  expect outline(waters) == ["14: Nowhere to rest", "479 from 1000"]
}

test "in any channel, the list begins as the survey does, and ends past the dam or at a blockage" (
  drawn: List<(u8, u8, u8)>,
) {
  var stretches: List<Stretch> = [pool_at(2000)], level = 2000
  for (depth, rise, speed) in drawn {
    level = (level + (Int(rise) - 60) * 5).clamp(0, 900_000)
    stretches.push(Stretch { columns: 6, depth: Int(depth) * 6, level, speed: Int(speed) * 4 })
  }

  waters = flume(stretches)
  (ascent, climb) = (Ascent.of(waters), Survey.of(waters).climb)
  leaps = climb.stops.count(stop => stop.move.is_leap())
  expect ascent.waypoints[..leaps].all(waypoint => waypoint is :leap(_))
  expect ascent.waypoints.get(leaps) == climb.blockage.map(mark => Waypoint.blockage(mark))
  expect ascent.is_past_dam or ascent.waypoints.last() is some(:blockage(_))
}
