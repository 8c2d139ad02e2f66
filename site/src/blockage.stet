// Where a climb fails. Countless moves are refused along every bank, so this picks the one that
// tells the player most: the leap that came nearest to working, or else the furthest stroke.
import ./grid { Cell, Heading, cell_count }
import ./moves { Move, Refusal }
import ./search { Search, top_column }
import ./soundings { Soundings }

// A salmon can get to `cell`, and there it can't make `move`.
pub data Blockage { cell: Cell, move: Move, reason: Refusal }

const straight_on = Move { heading: Heading { x: 1, y: 0 }, span: 1 }

// The notch of a slanting weir may be this far below the furthest cell in reach. Anything further
// back is taken for a wave or a heap of water that salmon have got round.
const columns_behind = 12

// A leap that ends this near below a weir, and hasn't got over another, is only a hop.
const columns_ahead = 12

pub spec fn is_met_in(blockage: Blockage, search: Search) -> Bool {
  search.stop_at(blockage.cell) is some(stop)
    and stop.obstacle(search.waters, blockage.move) == blockage.reason
}

// The move doesn't head downstream, and leads to a cell that's out of reach. No salmon gets more
// than 12 columns, which is 4.8 m, further upstream than where it starts.
pub spec fn is_at_the_front(blockage: Blockage, search: Search) -> Bool {
  blockage.move.heading.x >= 0
    and blockage.move.end(blockage.cell) is some(end)
    and search.stop_at(end) is none
    and reaches_no_further(search, grid.column_of(blockage.cell) + 12)
}

pub spec fn reaches_no_further(search: Search, column: Int) -> Bool {
  every cell in 0..cell_count {
    search.stop_at(cell) is none or grid.column_of(cell) <= column
  }
}

// It's a leap up into deep water that's out of reach.
pub spec fn is_missed_leap(search: Search, from: Cell, move: Move) -> Bool {
  move.is_natural()
    and move.is_leap()
    and move.end(from) is some(end)
    and search.stop_at(end) is none
    and search.waters.at(end).depth >= 400
    and search.waters.at(end).level > search.waters.at(from).level + 120
}

// This is for a search that didn't get to the top.
pub fn find(search: Search) -> Blockage {
  proved require search.is_complete() and reaches_no_further(search, top_column - 1)
  claim is_met_in(result, search) and is_at_the_front(result, search)

  // Only a leap is marked anywhere short of the furthest column.
  claim is_missed_leap(search, result.cell, result.move)
    or reaches_no_further(search, grid.column_of(result.cell))

  front = furthest_cell(search)
  (cell, move) = nearest_miss(search, front) else (front, straight_on)
  stop = search.stop_at(cell) else never

  // The move is refused, or the search would have made it.
  prove stop.obstacle(search.waters, move) is not none
  reason = stop.obstacle(search.waters, move) else never
  Blockage { cell, move, reason }
}

// Of the reachable cells that are furthest upstream, the deepest.
fn furthest_cell(search: Search) -> Cell {
  proved require search.is_complete()
  claim search.stop_at(result) is not none and reaches_no_further(search, grid.column_of(result))

  var furthest = search.start().cell
  for cell in 0..cell_count {
    if search.stop_at(cell) is none { continue }
    if progress(search.waters, cell) > progress(search.waters, furthest) { furthest = cell }
  }

  furthest
}

fn progress(waters: Soundings, cell: Cell) -> (Int, Int) {
  (grid.column_of(cell), waters.at(cell).depth)
}

// The most promising leap into deep water that's out of reach and higher than the `front`.
fn nearest_miss(search: Search, front: Cell) -> (Cell, Move)? {
  claim if result is some((cell, move)) {
    search.stop_at(cell) is not none
      and is_missed_leap(search, cell, move)
      and move.heading.x >= 0
      and grid.column_of(front) <= grid.column_of(cell) + columns_behind
  }

  highest = highest_level(search)
  var nearest: (Cell, Move)? = none, least = Int.max_value()
  for cell in 0..cell_count {
    if search.stop_at(cell) is none { continue }
    if grid.column_of(cell) < grid.column_of(front) - columns_behind { continue }
    above = max(search.waters.at(front).level, search.waters.at(cell).level) + moves.swim_rise
    for move in moves.leaps {
      if move.heading.x < 0 { continue }
      end = move.end(cell) else continue
      landing = search.waters.at(end)
      if landing.level <= above or landing.depth < moves.rest_depth { continue }
      if search.stop_at(end) is not none { continue }
      missed_by = shortfall(search.waters, cell, move)
      if missed_by < least and not is_hop(search.waters, cell, move, end, highest) {
        (nearest, least) = ((cell, move), missed_by)
      }
    }
  }

  nearest
}

fn highest_level(search: Search) -> Int {
  var highest = 0
  for cell in 0..cell_count {
    if search.stop_at(cell) is not none { highest = max(highest, search.waters.at(cell).level) }
  }

  highest
}

// A flood churns the water at a weir's foot into troughs and mounds. A leap from one to another is
// often the nearest to working, but it would leave a salmon still below the weir. So would one over
// a drowned weir, to water that's no higher than the `highest` in reach.
fn is_hop(waters: Soundings, from: Cell, leap: Move, end: Cell, highest: Int) -> Bool {
  landing = waters.at(end)
  if landing.level > highest and crosses_stone(waters, from, leap) { return false }
  for columns in 1..=columns_ahead {
    ahead = waters.at(grid.cell_in(grid.column_of(end) + columns, grid.row_of(end)) else break)
    if ahead.is_on_stone and ahead.level > landing.level + moves.swim_rise { return true }
  }

  false
}

fn crosses_stone(waters: Soundings, from: Cell, leap: Move) -> Bool {
  for cells in 1..=leap.span {
    if leap.along(from, cells) is some(under) and waters.at(under).is_on_stone { return true }
  }

  waters.at(from).is_on_stone
}

// Roughly how many millimeters of water a leap is short of. A crest that's nearly dry counts for
// more, so that the mark goes to a notch if there is one. A tie goes to a short, straight leap from
// the very foot of the fall.
fn shortfall(waters: Soundings, from: Cell, leap: Move) -> Int {
  over = moves.hurdle(waters, from, leap)
  max(over.height - moves.highest_leap, 0)
    + max(moves.depth_to_leap(over.height) - waters.at(from).depth, 0)
    + max(moves.swim_depth - over.thinnest, 0) * 4
    + (leap.span + leap.heading.y.abs() * 2) * 5
    - grid.column_of(from)
}
