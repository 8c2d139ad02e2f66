// What a salmon can do: where it can rest, swim and leap. Lengths are in millimeters, and speeds
// in millimeters a second.
import ./grid { Cell, Heading }
import ./river { River }
import ./soundings { Millimeters, Sounding, Soundings }

pub const swim_depth = 120
pub const rest_depth = 400
pub const rest_speed = 700
pub const burst_speed = 3500

// A greater step in the surface than this has to be leaped.
pub const swim_rise = 120
pub const highest_leap = 800

// A move of one cell is swum, and a longer one is leaped.
pub type Span = Int where 1 <= it <= 5
pub data Move { heading: Heading, span: Span }

pub const swims = with_spans([1])

// A leap is at least as long as the fish.
pub const leaps = with_spans([3, 4, 5])
pub const all = swims + leaps

fn with_spans(spans: [Span]) -> List<Move> {
  spans.flat_map(span => grid.headings.map(heading => Move { heading, span }))
}

// It goes one of the eight ways, and is a swim of one cell or a leap of three to five.
pub spec fn Move.is_natural(self) -> Bool { @span != 2 and (@heading.x != 0 or @heading.y != 0) }

// The lists that the search goes through leave out no move, and add none.
pub proof fn lists_have(move: Move) {
  claim all.has(move) == move.is_natural()
  claim swims.has(move) == (move.is_natural() and move.span == 1)
  claim leaps.has(move) == (move.is_natural() and move.span > 1)
}

pub type Refusal =
  | no_water_ahead
  | too_shallow(depth: Int)
  | too_fast(speed: Int)
  | too_steep(step: Int)
  | too_high(height: Int)
  | pool_too_shallow(height: Int, depth: Int)
  | crest_too_thin(depth: Int)
  | nothing_to_leap
  | too_tired

// A leap is refused here, though there's a pool to land in. Salmon try such a step all the same.
pub table Refusal.is_step(self) -> Bool {
  :too_high(_) or :pool_too_shallow(_, _) or :crest_too_thin(_) => true
  else => false
}

pub fn Move.is_leap(self) -> Bool { @span > 1 }

// Where a move has come to after `cells` of its span. It's none beyond the grid.
pub fn Move.along(self, from: Cell, cells: Span) -> Cell? {
  spec column = grid.column_of(from) + @heading.x * cells
  spec row = grid.row_of(from) + @heading.y * cells

  claim (result is not none) == (0 <= column < grid.columns and 0 <= row < grid.rows)
  claim if result is some(cell) { grid.column_of(cell) == column and grid.row_of(cell) == row }

  grid.cell_in(grid.column_of(from) + @heading.x * cells, grid.row_of(from) + @heading.y * cells)
}

pub fn Move.end(self, from: Cell) -> Cell? { @along(from, @span) }

pub fn is_restful(water: Sounding) -> Bool {
  claim result == (water.depth >= 400 and water.speed <= 700)

  water.depth >= rest_depth and water.speed <= rest_speed
}

// A salmon gathers speed from the bottom of a pool, which has to be a quarter deeper than the leap
// is high. River engineers know this as Stuart's rule.
pub fn depth_to_leap(height: Int) -> Int {
  require 0 <= height <= 1_000_000

  max(rest_depth, (height * 5 + 3) / 4)
}

// The depth of the way into a cell. On a slant, that's by the deeper of the two cells on either
// hand, since stones that meet at a corner leave no gap.
pub fn depth_into(waters: Soundings, cell: Cell, heading: Heading) -> Millimeters {
  claim result <= waters.at(cell).depth
  claim (result >= 120) == has_way_in(waters, cell, heading)

  if heading.x == 0 or heading.y == 0 { return waters.at(cell).depth }
  one = grid.beside(cell, Heading { x: -heading.x, y: 0 }).map(it => waters.at(it).depth) else 0
  other = grid.beside(cell, Heading { x: 0, y: -heading.y }).map(it => waters.at(it).depth) else 0
  min(waters.at(cell).depth, max(one, other))
}

// The highest water that a move passes over, measured from where it starts, and the shallowest.
pub data Hurdle { height: Millimeters, thinnest: Millimeters }

pub fn hurdle(waters: Soundings, from: Cell, move: Move) -> Hurdle {
  claim every cells in 1..=move.span {
    if move.along(from, cells) is some(under) {
      waters.at(under).level - waters.at(from).level <= result.height
        and depth_into(waters, under, move.heading) >= result.thinnest
    }
  }

  // It makes the hurdle out to be no worse than it is.
  claim result.height == 0 or any cells in 1..=move.span {
    move.along(from, cells) is some(under)
      and waters.at(under).level - waters.at(from).level == result.height
  }

  claim result.thinnest == 1_000_000 or any cells in 1..=move.span {
    move.along(from, cells) is some(under)
      and depth_into(waters, under, move.heading) == result.thinnest
  }

  var found = Hurdle { height: 0, thinnest: 1_000_000 }
  for cells in 1..=move.span {
    under = move.along(from, cells) else continue
    found.height = max(found.height, waters.at(under).level - waters.at(from).level)
    found.thinnest = min(found.thinnest, depth_into(waters, under, move.heading))
  }

  found
}

// Why a rested salmon can't make this move, or none if it can.
pub fn refusal(waters: Soundings, from: Cell, move: Move) -> Refusal? {
  claim (result is none) == is_allowed(waters, from, move)
  claim if result is some(reason) { is_truly_told(reason, waters, from, move) }
  claim if result is none and move.is_leap() { is_deep_enough(waters, from, move) }

  // No move strands a salmon, or puts it in water that it can't swim against.
  claim if result is none {
    move.end(from) is some(to) and waters.at(to).depth >= 120 and waters.at(to).speed <= 3500
  }

  // Nor does one take it through a wall.
  claim if result is none { keeps_to_water(waters, from, move) }

  // A salmon can't get round the rule for leaps by swimming up a fall.
  claim if result is none and not move.is_leap() {
    move.end(from) is some(to) and waters.at(to).level - waters.at(from).level <= 120
  }

  to = move.end(from) else return :no_water_ahead
  (here, there) = (waters.at(from), waters.at(to))
  if move.is_leap() {
    if there.depth < rest_depth { return :too_shallow(there.depth) }
    if there.level - here.level <= swim_rise { return :nothing_to_leap }
    if leap_refusal(here, hurdle(waters, from, move)) is some(reason) { return reason }
  } else {
    (depth, step) = (depth_into(waters, to, move.heading), (there.level - here.level).abs())
    if depth < swim_depth { return :too_shallow(depth) }
    if step > swim_rise { return :too_steep(step) }
  }

  if there.speed > burst_speed { :too_fast(there.speed) } else { none }
}

fn leap_refusal(pool: Sounding, over: Hurdle) -> Refusal? {
  claim (result is none)
    == (over.height <= 800
      and pool.depth >= 400
      and pool.depth * 4 >= over.height * 5
      and over.thinnest >= 120)

  if over.height > highest_leap { return :too_high(over.height) }
  if pool.depth < depth_to_leap(over.height) { return :pool_too_shallow(over.height, pool.depth) }

  // Salmon leap at falling water, and won't throw themselves at bare stone.
  if over.thinnest < swim_depth { :crest_too_thin(over.thinnest) } else { none }
}

// README.md's table of what a salmon needs to swim and to leap, apart from the code that applies
// it.
pub spec fn is_allowed(waters: Soundings, from: Cell, move: Move) -> Bool {
  to = move.end(from) else return false
  (there, rise) = (waters.at(to), waters.at(to).level - waters.at(from).level)
  there.speed <= 3500
    and keeps_to_water(waters, from, move)
    and if move.span == 1 {
      there.depth >= 120 and -120 <= rise <= 120
    } else {
      there.depth >= 400 and rise > 120 and is_deep_enough(waters, from, move)
    }
}

// A refusal's figures are the water's own, and do break the limit that it names.
pub spec fn is_truly_told(reason: Refusal, waters: Soundings, from: Cell, move: Move) -> Bool {
  to = move.end(from) else return reason == :no_water_ahead
  (here, there, over) = (waters.at(from), waters.at(to), hurdle(waters, from, move))
  match reason {
    :too_shallow(depth) if move.span == 1 =>
      depth == depth_into(waters, to, move.heading) and depth < 120
    :too_shallow(depth) => depth == there.depth and depth < 400
    :too_fast(speed) => speed == there.speed and speed > 3500
    :too_steep(step) => move.span == 1 and step == (there.level - here.level).abs() and step > 120
    :too_high(height) => move.span > 1 and height == over.height and height > 800
    :pool_too_shallow(height, depth) => move.span > 1
      and height == over.height
      and depth == here.depth
      and (depth < 400 or depth * 4 < height * 5)
    :crest_too_thin(depth) => move.span > 1 and depth == over.thinnest and depth < 120
    :nothing_to_leap => move.span > 1 and there.level - here.level <= 120
    :no_water_ahead | :too_tired => false
  }
}

// The rule for leaps, apart from the code that applies it. The pool is at least 40 cm deep, and a
// quarter deeper than the height of anything that the leap has to clear, which is 80 cm at most.
pub spec fn is_deep_enough(waters: Soundings, from: Cell, leap: Move) -> Bool {
  pool = waters.at(from)
  pool.depth >= 400 and every cells in 1..=leap.span {
    if leap.along(from, cells) is some(under) {
      height = waters.at(under).level - pool.level
      height <= 800 and pool.depth * 4 >= height * 5
    }
  }
}

// The limits on height, in the river itself. This goes by the beds and the ledger alone, and allows
// 2 mm for rounding. 64 liters make a cell 40 cm deep.
pub spec fn is_fair_climb(river: River, from: Cell, to: Cell, is_leap: Bool) -> Bool {
  if soundings.is_on_scale(river, from) and soundings.is_on_scale(river, to) {
    rise = soundings.surface(river, to) - soundings.surface(river, from)
    pool = river.water.cells[from]
    if is_leap {
      pool >= 64_000 and rise <= 802 and (rise - 2) * 1.25 <= F64(pool) / 160
    } else {
      rise <= 122
    }
  }
}

pub spec fn keeps_to_water(waters: Soundings, from: Cell, move: Move) -> Bool {
  every cells in 1..=move.span {
    if move.along(from, cells) is some(under) { has_way_in(waters, under, move.heading) }
  }
}

// Water passes only between cells that share a side. This cell is joined in that way to the one
// behind it, directly or through a third, by water that's 12 cm deep.
pub spec fn has_way_in(waters: Soundings, cell: Cell, heading: Heading) -> Bool {
  (column, row) = (grid.column_of(cell), grid.row_of(cell))
  is_awash(waters, column, row)
    and (is_awash(waters, column - heading.x, row) or is_awash(waters, column, row - heading.y))
}

spec fn is_awash(waters: Soundings, column: Int, row: Int) -> Bool {
  0 <= column < grid.columns
    and 0 <= row < grid.rows
    and waters.cells[row * grid.columns + column].depth >= 120
}
