// Every leap and blockage from the mouth to the dam, in the water of one moment. A survey stops at
// the first blockage, and this carries a rested salmon past each one to judge what lies above.
import ./blockage { Blockage }
import ./grid { Cell }
import ./moves { Move }
import ./pools
import ./route { Stop, is_route }
import ./search { Search }
import ./soundings { Millimeters, Soundings }
import ./survey { Climb, Survey, is_true_of, stops_all }

// `height` is what the leap has to clear, and `depth` is the water in the cell that it's made from.
pub data Leap { cell: Cell, move: Move, height: Millimeters, depth: Millimeters }

// One line of the forecast, which also has a number at its place on the river.
pub type Waypoint = leap(Leap) | blockage(Blockage)

// It ends at a blockage if there was no pool to go on from.
pub data Ascent { waypoints: List<Waypoint>, is_past_dam: Bool }

pub fn Ascent.of(waters: Soundings) -> Ascent {
  claim every waypoint in result.waypoints { waypoint.is_true_of(waters) }

  // It lists a blockage just when the survey finds one.
  claim (result.blockages() == 0) == (Survey.of(waters).climb.blockage is none)

  var ascent = Ascent { waypoints: [], is_past_dam: false }
  climbs = climbs_in(waters)
  for done, climb in climbs {
    invariant (ascent.blockages() == 0) == (done == 0 or climbs[0].blockage is none)

    ascent.waypoints.append(leaps_of(climb.stops, waters))
    if climb.blockage is some(mark) { ascent.waypoints.push(:blockage(mark)) }
    ascent.is_past_dam = climb.blockage is none
  }

  ascent
}

// Where the salmon is when it leaps, or is refused.
pub fn Waypoint.cell(self) -> Cell {
  match self {
    :leap(leap) => leap.cell
    :blockage(mark) => mark.cell
  }
}

pub fn Ascent.blockages(self) -> Int { @waypoints.count(waypoint => waypoint is :blockage(_)) }

// A salmon may make a leap, and its figures are the water's own. A blockage ends a route that a
// salmon could take, and there it's refused for the reason that's given.
pub spec fn Waypoint.is_true_of(self, waters: Soundings) -> Bool {
  match self {
    :leap(leap) => leap.is_true_of(waters)
    :blockage(mark) => any climb: Climb { climb.blockage == mark and is_fair(climb, waters) }
  }
}

// The salmon sets out rested, and isn't called blocked if there's any way round from there.
spec fn is_fair(climb: Climb, waters: Soundings) -> Bool {
  is_true_of(climb, waters)
    and climb.stops[0].fatigue == 0
    and if climb.blockage is some(mark) { stops_all(mark, waters, climb.stops[0]) }
}

spec fn Leap.is_true_of(self, waters: Soundings) -> Bool {
  @move.span > 1
    and moves.is_allowed(waters, @cell, @move)
    and @height == moves.hurdle(waters, @cell, @move).height
    and @depth == waters.at(@cell).depth
}

fn leaps_of(stops: [Stop], waters: Soundings) -> List<Waypoint> {
  proved require is_route(waters, stops)
  claim every waypoint in result { waypoint is :leap(leap) and leap.is_true_of(waters) }

  var leaps = List<Waypoint>()
  for k in 1..stops.size {
    (cell, move) = (stops[k - 1].cell, stops[k].move)
    if not move.is_leap() { continue }
    height = moves.hurdle(waters, cell, move).height
    leaps.push(:leap(Leap { cell, move, height, depth: waters.at(cell).depth }))
  }

  leaps
}

// The survey's own climb, and then one from the next pool above each blockage.
fn climbs_in(waters: Soundings) -> List<Climb> {
  claim every climb in result { is_fair(climb, waters) }
  claim result.size > 0 and result[0] == Survey.of(waters).climb
  claim if result[0].blockage is none { result.size == 1 }

  var found = Search.from(waters, survey.mouth(waters)), climbs = List<Climb>()
  var out_of_reach = pools.find(found).map(pool => pool.heart)
  loop {
    climb = Climb.of(found)
    climbs.push(climb)
    mark = climb.blockage else return climbs

    // A search reaches its own start, so each round takes at least one pool off the list.
    out_of_reach.retain(heart => found.stop_at(heart) is none)
    found = Search.from(waters, next_pool(out_of_reach, mark, waters) else return climbs)
  }
}

// Pools are given by their hearts.
fn next_pool(hearts: [Cell], mark: Blockage, waters: Soundings) -> Cell? {
  spec lowest_level = waters.at(mark.cell).level + 121

  // It's the lowest that's over 12 cm above the water at the mark, or in a tie the nearer the
  // mouth.
  claim (result is none) == every heart in hearts { waters.at(heart).level < lowest_level }
  claim if result is some(next) {
    level = waters.at(next).level
    hearts.has(next) and level >= lowest_level and every other in hearts {
      waters.at(other).level < lowest_level
        or waters.at(other).level > level
        or (waters.at(other).level == level and grid.column_of(other) >= grid.column_of(next))
    }
  }

  hearts
    .filter(heart => waters.at(heart).level > waters.at(mark.cell).level + moves.swim_rise)
    .min_by(heart => (waters.at(heart).level, grid.column_of(heart)))
}
