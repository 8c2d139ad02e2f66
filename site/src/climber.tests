import ./flumes { Stretch, flume, midway, one_weir }
import ./search { Search }

fn setting_out(waters: Soundings) -> Climber {
  var climber = Climber(midway(0))
  climber.follow(Search.from(waters, midway(0)).route_to_top() else panic("it's open"))
  climber
}

fn strides(edit climber: Climber, waters: Soundings) -> List<Stride> {
  var made = List<Stride>()
  while climber.go_on(waters) is some(stride) { made.push(stride) }
  made
}

test "a salmon follows its route over a weir to the top" {
  waters = one_weir(depth: 800, height: 500)
  var climber = setting_out(waters)
  expect strides(edit climber, waters).count(it => it == :leap) == 1
  expect search.is_at_top(climber.stop.cell)
}

test "a salmon doesn't leap from a pool that has drained since it set out" {
  var climber = setting_out(one_weir(depth: 800, height: 500))
  expect not strides(edit climber, one_weir(depth: 600, height: 500)).has(:leap)
  expect 15 <= grid.column_of(climber.stop.cell) <= 19
}

test "a salmon that's left on a dry crest slides down to the pool below, and recovers there" {
  waters = one_weir(depth: 800, height: 500, crest: 0)
  var climber = Climber(midway(21))
  expect not climber.recover(waters)
  climber.retreat(waters)
  expect strides(edit climber, waters) == [:slide, :slide]
  expect grid.column_of(climber.stop.cell) == 19 and climber.recover(waters)
}

test "with no pool anywhere, a salmon drops back to the lower river" {
  waters = flume([Stretch { columns: 1, depth: 200, level: 2000, speed: 2000 }])
  var climber = Climber(midway(30))
  climber.retreat(waters)
  expect strides(edit climber, waters).size == 30 and climber.recover(waters)
}
