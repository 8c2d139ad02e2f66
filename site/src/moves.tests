import ./flumes { Stretch, flume, midway, one_weir }

const upstream = Heading { x: 1, y: 0 }

fn leap_at(waters: Soundings) -> Refusal? {
  refusal(waters, midway(19), Move { heading: upstream, span: 3 })
}

fn swim_into(depth: Int, rise: Int, speed: Int) -> Refusal? {
  waters = flume([
    Stretch { columns: 20, depth: 500, level: 2000 },
    Stretch { columns: 1, depth, level: 2000 + rise, speed },
  ])

  refusal(waters, midway(19), Move { heading: upstream, span: 1 })
}

test "a leap needs a pool that's a quarter deeper than the leap is high" {
  expect leap_at(one_weir(depth: 750, height: 600)) is none
  expect leap_at(one_weir(depth: 749, height: 600)) == :pool_too_shallow(600, 749)
}

test "even a low leap needs a pool" {
  expect leap_at(one_weir(depth: 400, height: 150)) is none
  expect leap_at(one_weir(depth: 399, height: 150)) == :pool_too_shallow(150, 399)
}

test "no pool is deep enough for more than 80 cm" {
  expect leap_at(one_weir(depth: 3000, height: 800)) is none
  expect leap_at(one_weir(depth: 3000, height: 801)) == :too_high(801)
}

test "a salmon won't leap a crest that's almost dry" {
  expect leap_at(one_weir(depth: 900, height: 500, crest: 120)) is none
  expect leap_at(one_weir(depth: 900, height: 500, crest: 119)) == :crest_too_thin(119)
}

test "a leap is as high as what it has to clear, and not just where it lands" {
  waters = flume([
    Stretch { columns: 20, depth: 500, level: 2000 },
    Stretch { columns: 1, depth: 200, level: 2700 },
    Stretch { columns: 1, depth: 500, level: 2200 },
  ])

  expect leap_at(waters) == :pool_too_shallow(700, 500)
}

test "a leap has to land in a pool" {
  waters = flume([
    Stretch { columns: 20, depth: 900, level: 2000 },
    Stretch { columns: 1, depth: 399, level: 2500 },
  ])

  expect leap_at(waters) == :too_shallow(399)
}

test "swimming needs depth, a gentle rise and a current that isn't too strong" {
  expect swim_into(120, 120, 3500) is none
  expect swim_into(119, 0, 0) == :too_shallow(119)
  expect swim_into(500, 121, 0) == :too_steep(121)
  expect swim_into(500, 0, 3501) == :too_fast(3501)
}

test "a slanting move needs water on one hand or the other" {
  (one, other) = each((midway(19), midway(18) + 100), (midway(18) + 100, midway(19)))
  slant = Heading { x: 1, y: 1 }
  (swim, leap) = (Move { heading: slant, span: 1 }, Move { heading: slant, span: 4 })
  var waters = one_weir(depth: 900, height: 500)
  waters.cells[one].depth = 0
  waters.cells[other].depth = 120
  expect refusal(waters, midway(18), swim) is none and refusal(waters, midway(18), leap) is none
  waters.cells[other].depth = 119
  expect refusal(waters, midway(18), swim) == :too_shallow(119)
  expect refusal(waters, midway(18), leap) == :crest_too_thin(119)
}

test "no move leaves the grid" {
  waters = one_weir(depth: 900, height: 500)
  expect refusal(waters, midway(99), Move { heading: upstream, span: 1 }) == :no_water_ahead
}
