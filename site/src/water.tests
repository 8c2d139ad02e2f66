test "a cell can't give more water than it has" {
  var water = Water()
  water.pour_in(7, 500)
  expect water.trade(7, 8, 800) == 500
  water.let_out(8, 200)
  water.let_out(7, 200)
  expect (water.entered, water.left, water.held()) == (500, 200, 300)
}
