import ./flumes { Stretch, flume, mark_in, midway, one_weir }

// The cell that's so many columns below the cross.
fn below(mark: Blockage, columns: Int) -> Cell { mark.cell - columns }

fn height_tried(depth: Int, height: Int, crest: Int) -> Int? {
  waters = one_weir(depth, height, crest: crest)
  mark = mark_in(waters)
  Try.from(below(mark, 3), waters, mark)?.height
}

// A try is as high as the pool allows, whatever the step's own height.
test height_tried {
  700, 450, 70   => 560
  600, 600, 200  => 480
  1500, 900, 200 => 800
  400, 500, 200  => 320
  399, 500, 200  => none
}

test "a step isn't tried from its very foot, from above it, from afar or under another note" {
  waters = one_weir(depth: 700, height: 450, crest: 70)
  mark = Blockage { ..mark_in(waters), cell: midway(19) }
  columns = List.filled_by(grid.columns, column => column)
  expect columns.filter(it => Try.from(midway(it), waters, mark) is not none) == [13, 14, 15, 16]

  reason =
    each(Refusal.too_tired, :too_fast(3600), :too_shallow(100), :too_steep(200), :no_water_ahead)
  expect Try.from(midway(16), waters, Blockage { ..mark, reason }) is none
}

test "only a salmon in the pool below the step has a way to try it, which ends near the cross" {
  waters = flume([
    Stretch { columns: 10, depth: 800, level: 1600 },
    Stretch { columns: 10, depth: 700, level: 2000 },
    Stretch { columns: 2, depth: 70, level: 2450 },
    Stretch { columns: 1, depth: 1000, level: 2450 },
  ])

  mark = Blockage { ..mark_in(waters), cell: midway(19) }
  stops = approach(waters, midway(11), mark) else panic("it's in that pool")
  expect (grid.center_of(stops[stops.size - 1].cell) - grid.center_of(mark.cell)).length() < 1.5
  expect approach(waters, midway(9), mark) is none
  expect approach(waters, midway(23), mark) is none

  // This one would have to swim away from the cross.
  expect approach(waters, midway(18), mark) is none
}
