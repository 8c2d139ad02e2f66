// A try is a jump at a step that can't be passed. This says where one may be made, and how high.
import random { Rng }
import shading { Vec2 }
import ./blockage { Blockage }
import ./grid { Cell, cell_count }
import ./moves { Refusal }
import ./route { Stop }
import ./search { Search }
import ./soundings { Sounding, Soundings }

// In meters: how far from the cross a salmon may take off, and how far forward it gets in the air.
const furthest_takeoff: F32 = 2.4
pub const lunge: F32 = 0.5

// `pool` is the water as it was at the takeoff, and `height` is in millimeters above that.
pub data Try { pool: Sounding, height: Int, toward: Vec2 }

pub table is_step(reason: Refusal) -> Bool {
  :too_high(_) or :pool_too_shallow(_, _) or :crest_too_thin(_) => true
  else => false
}

// The try that a salmon in this cell could make at the marked step.
pub fn Try.from(cell: Cell, waters: Soundings, mark: Blockage) -> Try? {
  claim if result is some(it) { it.is_fair(cell, waters, mark) }

  (pool, place, above) = (waters.at(cell), grid.center_of(cell), try mark.move.end(mark.cell))
  if not is_step(mark.reason) or pool.depth < moves.rest_depth { return none }
  if (place - grid.center_of(mark.cell)).length() > furthest_takeoff { return none }
  if not is_level(pool, waters.at(mark.cell)) { return none }
  if waters.at(above).level - pool.level <= moves.swim_rise { return none }

  // There has to be water for its snout to come down in, as well as its middle.
  toward = try (grid.center_of(above) - place).normalize()
  for meters in [lunge, 0.85] {
    ahead = waters.at(grid.cell_at(place + toward * meters))
    if ahead.depth < moves.swim_depth or not is_level(pool, ahead) { return none }
  }

  Try { pool, height: min(pool.depth * 4 / 5, moves.highest_leap), toward }
}

// It's made at a step, from the water below it. That's deep enough for a leap of its height, and
// wouldn't be for a millimeter more.
pub spec fn Try.is_fair(self, cell: Cell, waters: Soundings, mark: Blockage) -> Bool {
  mark.reason is :too_high(_) | :pool_too_shallow(_, _) | :crest_too_thin(_)
    and @pool == waters.at(cell)
    and mark.move.end(mark.cell) is some(above)
    and waters.at(above).level > @pool.level + 120
    and allows(@pool.depth, @height)
    and not allows(@pool.depth, @height + 1)
}

spec fn allows(depth: Int, height: Int) -> Bool {
  depth >= 400 and height <= 800 and depth * 4 >= height * 5
}

fn is_level(a: Sounding, b: Sounding) -> Bool { (a.level - b.level).abs() <= moves.swim_rise }

// A swim to one of the nearest places to the step that it can be tried from. A salmon that would
// have to leap on the way isn't waiting below that step.
pub fn approach(waters: Soundings, from: Cell, mark: Blockage, edit rng: Rng) -> List<Stop>? {
  claim if result is some(stops) { stops.size > 0 }

  cells = List<Cell>.filled_by(cell_count, cell => cell)
  takeoffs = cells.filter(cell => Try.from(cell, waters, mark) is not none)
  if takeoffs.is_empty() { return none }

  search = Search.from(waters, from)
  swims = takeoffs
    .filter_map(cell => search.route_to(cell))
    .filter(it => not it.any(stop => stop.move.is_leap()))
  above = grid.center_of(try mark.move.end(mark.cell))
  nearest = swims.sorted_by(it => (grid.center_of(it[it.size - 1].cell) - above).length())
  rng.choice(nearest[..min(nearest.size, 4)])
}
