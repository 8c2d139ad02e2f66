// The water in the channel, counted in whole milliliters. Other modules can only move it by these
// methods, so no rounding or mistake of theirs can make or lose a drop. Each caller has to prove
// that water enters at the top, leaves at the mouth, and in between goes only from cell to cell.
import ./grid { Cell, cell_count }

// A cell is 40 cm on a side, so this much water makes it a millimeter deeper.
pub const milliliters_per_millimeter = 160

pub type Water {
  pub readonly cells: List<Size>,
  pub readonly entered: Size = 0,
  pub readonly left: Size = 0,
} where cells.size == cell_count
  // The water in the channel always equals what entered minus what left.
  claim @cells.sum() == @entered - @left

// The water that's in the channel to begin with counts as having entered.
pub fn Water.new(take cells: List<Size>) -> Water {
  require cells.size == cell_count
  claim result.cells == cells and result.left == 0

  Water { entered: cells.sum(), cells }
}

pub fn Water.held(self) -> Int {
  claim result == @entered - @left

  @cells.sum()
}

pub fn Water.pour_in(edit self, cell: Cell, amount: Size) {
  proved require grid.column_of(cell) == grid.columns - 1
  claim @cells[cell] == old @cells[cell] + amount
  claim @left == old @left
  claim every other in 0..cell_count { other == cell or @cells[other] == (old @cells)[other] }

  @cells[cell] += amount
  @entered += amount
}

// Lets out as much of `wanted` as the cell has.
pub fn Water.let_out(edit self, cell: Cell, wanted: Size) {
  proved require grid.column_of(cell) == 0
  claim @cells[cell] == max(old @cells[cell] - wanted, 0)
  claim @entered == old @entered
  claim every other in 0..cell_count { other == cell or @cells[other] == (old @cells)[other] }

  amount = min(wanted, @cells[cell])
  @cells[cell] -= amount
  @left += amount
}

// Moves as much of `wanted` as `from` has, and returns how much that was.
pub fn Water.trade(edit self, from: Cell, to: Cell, wanted: Size) -> Size {
  require from != to
  proved require grid.are_neighbors(from, to)
  claim result == min(wanted, old @cells[from])
  claim @cells[from] == old @cells[from] - result and @cells[to] == old @cells[to] + result
  claim @entered == old @entered and @left == old @left
  claim every other in 0..cell_count {
    other == from or other == to or @cells[other] == (old @cells)[other]
  }

  amount = min(wanted, @cells[from])
  @cells[from] -= amount
  @cells[to] += amount
  amount
}
