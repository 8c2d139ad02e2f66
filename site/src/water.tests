test "a cell can't give more water than it has" {
  var water = Water(List.filled(cell_count, 0))
  water.pour_in(99, 500)
  for cell in reverse 1..100 { expect water.trade(cell, cell - 1, 800) == 500 }
  water.let_out(0, 200)
  water.let_out(100, 200)
  expect (water.entered, water.left, water.held()) == (500, 200, 300)
}
