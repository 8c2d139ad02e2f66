// What the river offers a salmon at one moment: which pools it can reach, and how far it can climb.
import ./blockage { Blockage }
import ./grid { Cell, columns }
import ./pools { Pool }
import ./route { Stop, is_route, is_route_from }
import ./search { Search, is_at_top, misses_no_route }
import ./soundings { Soundings }

// A route that goes to the top, or else to its blockage.
pub data Climb { stops: List<Stop>, blockage: Blockage? }

pub data Survey { climb: Climb, pools: List<Pool> }

pub fn Survey.of(waters: Soundings) -> Survey {
  claim is_true_of(result.climb, waters)
  claim grid.column_of(result.climb.stops[0].cell) == 0

  // The way is never called blocked if a salmon could get past the dam, by any route at all.
  claim if result.climb.blockage is not none {
    every stops: List<Stop> {
      if is_route_from(waters, Stop.rested(mouth(waters)), stops) {
        not is_at_top(stops[stops.size - 1].cell)
      }
    }
  }

  search = Search.from(waters, mouth(waters))
  Survey { climb: Climb.of(search), pools: pools.find(search) }
}

pub fn Climb.of(search: Search) -> Climb {
  proved require search.is_complete()
  claim is_true_of(result, search.waters) and result.stops[0] == search.start()
  claim if result.blockage is not none {
    every stops: List<Stop> {
      if is_route_from(search.waters, search.start(), stops) {
        not is_at_top(stops[stops.size - 1].cell)
      }
    }
  }

  prove every stops: List<Stop> {
    if is_route_from(search.waters, search.start(), stops) { search.covers(stops[stops.size - 1]) }
  } by {
    misses_no_route(search, stops)
  }

  if search.route_to_top() is some(stops) { return Climb { stops, blockage: none } }
  found = blockage.find(search)
  Climb { stops: search.route_to(found.cell) else never, blockage: found }
}

// A salmon can make every move of the route. It ends at the top, or else just where it's marked as
// blocked, and the marked move is refused there for the reason that's given.
pub spec fn is_true_of(climb: Climb, waters: Soundings) -> Bool {
  is_route(waters, climb.stops) and climb.stops.last() is some(last) and match climb.blockage {
    none => is_at_top(last.cell)
    some(mark) => mark.cell == last.cell and last.obstacle(waters, mark.move) == mark.reason
  }
}

// Salmon come in from the lower river where it's deepest.
pub fn mouth(waters: Soundings) -> Cell {
  claim grid.column_of(result) == 0
  claim every row in 0..grid.rows { waters.at(row * columns).depth <= waters.at(result).depth }

  var deepest: Cell = 0
  for row in 0..grid.rows {
    if waters.at(row * columns).depth > waters.at(deepest).depth { deepest = row * columns }
  }

  deepest
}
