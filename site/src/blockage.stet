// Where a climb fails. Countless moves are refused along every bank, so this picks the one that
// tells the player most: the leap that came nearest to working, or else the furthest stroke.
import ./grid { Cell, Heading, cell_count }
import ./moves { Move, Refusal }
import ./search { Search, top_column }
import ./soundings { Soundings }

// A salmon can get to `cell`, and there it can't make `move`.
pub data Blockage { cell: Cell, move: Move, reason: Refusal }

// How far the salmon get. `cell` is the deepest of those in reach that are furthest upstream, and
// `highest_level` is that of any water in reach.
data Front { cell: Cell, highest_level: Int }

// A leap from a cell that's in reach, which may be what stops the salmon.
data Miss { from: Cell, leap: Move, end: Cell }

// The mark is never on a leap that heads downstream.
const onward_leaps = moves.leaps.filter(leap => leap.heading.x >= 0)

const straight_on = Move { heading: Heading { x: 1, y: 0 }, span: 1 }

// The notch of a slanting weir may be this far below the furthest cell in reach. Anything further
// back is taken for a wave or a heap of water that salmon have got round.
const columns_behind = 12

// Water that's this near below a weir or a boulder is at its foot, and isn't open water.
const columns_ahead = 12

pub spec fn is_met_in(blockage: Blockage, search: Search) -> Bool {
  search.stop_at(blockage.cell) is some(stop)
    and stop.obstacle(search.waters, blockage.move) == blockage.reason
}

// The move doesn't head downstream, and leads to a cell that's out of reach. No salmon gets more
// than 12 columns, which is 4.8 m, further upstream than where it starts.
pub spec fn is_at_the_front(blockage: Blockage, search: Search) -> Bool {
  blockage.move.heading.x >= 0
    and blockage.move.end(blockage.cell) is some(end)
    and search.stop_at(end) is none
    and reaches_no_further(search, grid.column_of(blockage.cell) + 12)
}

pub spec fn reaches_no_further(search: Search, column: Int) -> Bool {
  every cell in 0..cell_count {
    search.stop_at(cell) is none or grid.column_of(cell) <= column
  }
}

// It's a leap up into deep water that's out of reach.
pub spec fn is_missed_leap(search: Search, from: Cell, move: Move) -> Bool {
  move.is_natural()
    and move.is_leap()
    and move.end(from) is some(end)
    and search.stop_at(end) is none
    and search.waters.at(end).depth >= 400
    and search.waters.at(end).level > search.waters.at(from).level + 120
}

spec fn Miss.is_near_front(self, search: Search, front: Front) -> Bool {
  search.stop_at(@from) is not none
    and is_missed_leap(search, @from, @leap)
    and @leap.heading.x >= 0
    and grid.column_of(front.cell) <= grid.column_of(@from) + columns_behind
}

// This is for a search that didn't get to the top.
pub fn find(search: Search) -> Blockage {
  proved require search.is_complete() and reaches_no_further(search, top_column - 1)
  claim is_met_in(result, search) and is_at_the_front(result, search)

  // Only a leap is marked anywhere short of the furthest column.
  claim is_missed_leap(search, result.cell, result.move)
    or reaches_no_further(search, grid.column_of(result.cell))

  front = Front.of(search)
  (cell, move) =
    nearest_miss(search, front).map(it => (it.from, it.leap)) else (front.cell, straight_on)
  stop = search.stop_at(cell) else never

  // The move is refused, or the search would have made it.
  prove stop.obstacle(search.waters, move) is not none
  reason = stop.obstacle(search.waters, move) else never
  Blockage { cell, move, reason }
}

fn Front.of(search: Search) -> Front {
  proved require search.is_complete()
  claim search.stop_at(result.cell) is not none
  claim reaches_no_further(search, grid.column_of(result.cell))

  var furthest = search.start().cell, highest_level = 0
  for cell in 0..cell_count {
    if search.stop_at(cell) is none { continue }
    if progress(search.waters, cell) > progress(search.waters, furthest) { furthest = cell }
    highest_level = max(highest_level, search.waters.at(cell).level)
  }

  Front { cell: furthest, highest_level }
}

fn progress(waters: Soundings, cell: Cell) -> (Int, Int) {
  (grid.column_of(cell), waters.at(cell).depth)
}

// Of the leaps that may be marked, the one that came nearest to working. In a tie, it's the first.
fn nearest_miss(search: Search, front: Front) -> Miss? {
  claim if result is some(it) { it.is_near_front(search, front) }

  var misses = List<Miss>()
  for from in 0..cell_count {
    invariant every it in misses { it.is_near_front(search, front) }

    if not is_takeoff(from, search, front) { continue }
    for leap in onward_leaps {
      invariant every it in misses { it.is_near_front(search, front) }

      miss = Miss { from, leap, end: leap.end(from) else continue }
      if miss.may_be_marked(search, front) { misses.push(miss) }
    }
  }

  misses.min_by(miss => miss.demerits(search.waters))
}

// A marked leap starts in reach, at the front or not far behind it.
fn is_takeoff(cell: Cell, search: Search, front: Front) -> Bool {
  grid.column_of(cell) >= grid.column_of(front.cell) - columns_behind
    and search.stop_at(cell) is not none
}

fn Miss.may_be_marked(self, search: Search, front: Front) -> Bool {
  @ends_in_higher_pool(search.waters, front)
    and search.stop_at(@end) is none
    and (@gets_over_stone(search.waters, front) or @ends_in_open_water(search.waters))
}

// It's deep enough to land in, and a step up from both the takeoff and the front.
fn Miss.ends_in_higher_pool(self, waters: Soundings, front: Front) -> Bool {
  landing = waters.at(@end)
  landing.depth >= moves.rest_depth
    and landing.level > max(waters.at(@from).level, waters.at(front.cell).level) + moves.swim_rise
}

// A drowned weir doesn't count, so the leap has to end higher than any water that's in reach.
fn Miss.gets_over_stone(self, waters: Soundings, front: Front) -> Bool {
  if waters.at(@end).level <= front.highest_level { return false }
  for cells in 1..=@leap.span {
    if @leap.along(@from, cells) is some(under) and waters.at(under).is_on_stone { return true }
  }

  waters.at(@from).is_on_stone
}

// A flood churns the water at a weir's foot into troughs and mounds. A hop from one to another is
// often the nearest to working, but it would leave a salmon still below the weir.
fn Miss.ends_in_open_water(self, waters: Soundings) -> Bool {
  landing = waters.at(@end)
  for columns in 1..=columns_ahead {
    ahead = waters.at(grid.cell_in(grid.column_of(@end) + columns, grid.row_of(@end)) else break)
    if ahead.is_on_stone and ahead.level > landing.level + moves.swim_rise { return false }
  }

  true
}

// This is a score, and the lowest wins. It's mostly the shortfall, but between leaps that miss by
// about as much, it favors a short, straight one from the very foot of the fall.
fn Miss.demerits(self, waters: Soundings) -> Int {
  awkwardness = (@leap.span + @leap.heading.y.abs() * 2) * 5
  columns_from_top = grid.columns - grid.column_of(@from)
  @shortfall(waters) + awkwardness + columns_from_top
}

// The millimeters by which the leap is too high, its pool too shallow and its crest too thin. The
// crest's count four times over, so that the mark goes to a notch if there is one.
fn Miss.shortfall(self, waters: Soundings) -> Int {
  over = moves.hurdle(waters, @from, @leap)
  max(over.height - moves.highest_leap, 0)
    + max(moves.depth_to_leap(over.height) - waters.at(@from).depth, 0)
    + max(moves.swim_depth - over.thinnest, 0) * 4
}
