import ./reaches { Reach }
import ./works { Works }

test "the surface is always on the scale that the levels are proved for" {
  set_time_limit(2m)
  reach = each(Reach.all)
  var river = reach.flooded(each(Works {}, reach.example()))
  for _ in 0..3 {
    expect every cell in 0..cell_count { 0 < river.level(cell) < 20 }
    for _ in 0..300 { river.advance(reach.trickle) }
  }
}

test "the depths and speeds across a bare slope add up to the flood that comes down it" {
  waters = Soundings.of(Reach.chute.flooded(Works {}))
  column = each(40, 50, 60, 70)
  across = List.filled_by(grid.rows, row => waters.at(row * grid.columns + column))
  flow = F64(across.sum(it => it.depth * it.speed)) / 1e6 * grid.cell_meters
  expect flow.is_near(Reach.chute.flood, Reach.chute.flood * 0.05)
}
