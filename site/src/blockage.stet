// Where a climb fails. Countless moves are refused along every bank, so this picks the one that
// tells the player most: the leap that came nearest to working, or else the furthest stroke.
import ./grid { Cell, Heading, cell_count }
import ./moves { Move, Refusal }
import ./search { Search }
import ./soundings { Soundings }

// A salmon can get to `cell`, and there it can't make `move`.
pub data Blockage { cell: Cell, move: Move, reason: Refusal }

const straight_on = Move { heading: Heading { x: 1, y: 0 }, span: 1 }

pub spec fn is_met_in(blockage: Blockage, search: Search) -> Bool {
  search.stop_at(blockage.cell) is some(stop)
    and stop.obstacle(search.waters, blockage.move) == blockage.reason
}

// This is for a search that didn't get to the top.
pub fn find(search: Search) -> Blockage {
  claim is_met_in(result, search)

  front = furthest_cell(search)
  (cell, move) = nearest_miss(search, front) else (front, straight_on)
  stop = search.stop_at(cell) else panic("both are cells that the search reached")
  reason = stop.obstacle(search.waters, move) else panic("the search would have gone on")
  Blockage { cell, move, reason }
}

// Of the reachable cells that are furthest upstream, the deepest.
fn furthest_cell(search: Search) -> Cell {
  var furthest = search.start().cell
  for cell in 0..cell_count {
    if search.stop_at(cell) is none { continue }
    if progress(search.waters, cell) > progress(search.waters, furthest) { furthest = cell }
  }

  furthest
}

fn progress(waters: Soundings, cell: Cell) -> (Int, Int) {
  (grid.column_of(cell), waters.at(cell).depth)
}

// The most promising leap into deep water that's out of reach and higher than the `front`.
fn nearest_miss(search: Search, front: Cell) -> (Cell, Move)? {
  var nearest: (Cell, Move)? = none, least = Int.max_value()
  for cell in 0..cell_count {
    if search.stop_at(cell) is none { continue }
    above = max(search.waters.at(front).level, search.waters.at(cell).level) + moves.swim_rise
    for move in moves.leaps {
      end = move.end(cell) else continue
      landing = search.waters.at(end)
      if landing.level <= above or landing.depth < moves.rest_depth { continue }
      if search.stop_at(end) is not none { continue }
      missed_by = shortfall(search.waters, cell, move)
      if missed_by < least { (nearest, least) = ((cell, move), missed_by) }
    }
  }

  nearest
}

// Roughly how many millimeters of water a leap is short of. A crest that's nearly dry counts for
// more, so that the mark goes to a notch if there is one. A tie goes to a short, straight leap from
// the very foot of the fall.
fn shortfall(waters: Soundings, from: Cell, leap: Move) -> Int {
  over = moves.hurdle(waters, from, leap)
  max(over.height - moves.highest_leap, 0)
    + max(moves.depth_to_leap(over.height) - waters.at(from).depth, 0)
    + max(moves.swim_depth - over.thinnest, 0) * 4
    + (leap.span + leap.heading.y.abs() * 2) * 5
    - grid.column_of(from)
}
