import ./works { Works }

const brook = Valley { slope: 0.1, half_width: 3.6, meander: 1, seed: 1 }

fn flowing(inflow: F64, seconds: Int) -> River {
  var river = River(brook, Works {}.beds(brook))
  for _ in 0..seconds * 25 { river.advance(inflow) }
  river
}

fn midstream(x: F32) -> Cell { grid.cell_at(vec2(x, brook.middle(x))) }

test "with nothing flowing in, the lower river lies level and still" {
  river = flowing(0, 4)
  for x in [0.2, 3.0, 8.0] {
    expect river.level(midstream(F32(x))).is_near(F64(brook.tailwater()), 0.001)
    expect river.velocity(midstream(F32(x))).length() < 0.01
  }

  expect river.depth(midstream(20)) == 0
}

test "once it has settled, as much leaves in a second as enters" {
  inflow = each(0.5, 7.0)
  var river = flowing(inflow, 90)
  (entered, left) = (river.water.entered, river.water.left)
  for _ in 0..250 { river.advance(inflow) }
  expect F64(river.water.entered - entered).is_near(inflow * 1e7, inflow * 1e4)
  expect F64(river.water.left - left).is_near(inflow * 1e7, inflow * 2e5)
}

test "a flood races down the bare slope, and stays between the banks" {
  river = flowing(7, 30)
  expect -4 < river.velocity(midstream(20)).x < -2.5
  expect 0.2 < river.depth(midstream(20)) < 0.6
  for column in 0..columns {
    expect river.depth(columns + column) == 0
      and river.depth(cell_count - columns - 1 - column) == 0
  }
}

test "momentum carries the flood on into the lower river, as a jet between slower sides" {
  river = flowing(7, 30)
  side = grid.cell_at(vec2(8, brook.middle(8) + 3))
  expect river.velocity(midstream(8)).x < river.velocity(side).x - 0.5
}
