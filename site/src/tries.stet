// A try is a jump at a step that can't be passed. This says where one may be made, and how high.
import shading { Vec2 }
import ./blockage { Blockage }
import ./grid { Cell, cell_count }
import ./moves
import ./route { Stop }
import ./search { Search }
import ./soundings { Sounding, Soundings }

// In meters: how far from the cross a salmon may take off, and how far forward it gets in the air.
// Any nearer, and the cross would hide it.
const nearest_takeoff: F32 = 1
const furthest_takeoff: F32 = 2.4
pub const lunge: F32 = 0.45

// `pool` is the water as it was at the takeoff, and `height` is in millimeters above that.
pub data Try { pool: Sounding, height: Int, toward: Vec2 }

// The try that a salmon in this cell could make at the marked step.
pub fn Try.from(cell: Cell, waters: Soundings, mark: Blockage) -> Try? {
  claim if result is some(it) { it.is_fair(cell, waters, mark) }

  (pool, place, above) = (waters.at(cell), grid.center_of(cell), try mark.move.end(mark.cell))
  if not mark.reason.is_step() or pool.depth < moves.rest_depth { return none }
  if not (nearest_takeoff <= distance(cell, mark.cell) <= furthest_takeoff) { return none }
  if not is_level(pool, waters.at(mark.cell)) { return none }
  if waters.at(above).level - pool.level <= moves.swim_rise { return none }

  // It stays over its own pool, and has room there for its snout as well as its middle.
  toward = try (grid.center_of(above) - place).normalize()
  for meters in [lunge, 0.85, 1.1] {
    ahead = waters.at(grid.cell_at(place + toward * meters))
    if ahead.depth < moves.swim_depth or not is_level(pool, ahead) { return none }
  }

  Try { pool, height: min(pool.depth * 4 / 5, moves.highest_leap), toward }
}

// It's made at a step, from the water below it. That's deep enough for a leap of its height, and
// wouldn't be for a millimeter more.
pub spec fn Try.is_fair(self, cell: Cell, waters: Soundings, mark: Blockage) -> Bool {
  mark.reason is :too_high(_) | :pool_too_shallow(_, _) | :crest_too_thin(_)
    and @pool == waters.at(cell)
    and mark.move.end(mark.cell) is some(above)
    and waters.at(above).level > @pool.level + 120
    and allows(@pool.depth, @height)
    and not allows(@pool.depth, @height + 1)
}

spec fn allows(depth: Int, height: Int) -> Bool {
  depth >= 400 and height <= 800 and depth * 4 >= height * 5
}

fn is_level(a: Sounding, b: Sounding) -> Bool { (a.level - b.level).abs() <= moves.swim_rise }

pub fn distance(a: Cell, b: Cell) -> F32 { (grid.center_of(a) - grid.center_of(b)).length() }

// A swim toward the cross, to a place that's close to the step, beside the cross rather than behind
// it, and not far out of the way. A salmon that would have to leap to get there isn't waiting below
// that step.
pub fn approach(waters: Soundings, from: Cell, mark: Blockage) -> List<Stop>? {
  above = try mark.move.end(mark.cell)
  takeoffs = List<Cell>.filled_by(cell_count, cell => cell).filter(cell => {
    Try.from(cell, waters, mark) is not none
      and distance(cell, mark.cell) < distance(from, mark.cell)
  })

  if takeoffs.is_empty() { return none }
  search = Search.from(waters, from)
  takeoffs
    .sorted_by(
      cell => distance(cell, above) * 3 - distance(cell, mark.cell) * 2 + distance(cell, from)
    )
    .filter_map(cell => search.route_to(cell))
    .first_where(stops => not stops.any(stop => stop.move.is_leap()))
}
