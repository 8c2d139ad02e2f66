// What the river offers a salmon at one moment: which pools it can reach, and how far it can climb.
import ./blockage { Blockage }
import ./grid { Cell, columns }
import ./moves
import ./pools { Pool }
import ./route { Stop, is_route, is_route_from }
import ./search { Search, is_at_top, misses_no_route }
import ./soundings { Soundings }

// That's twice a second.
pub const ticks_between_surveys = 30

// A route that goes to the top, or else to its blockage.
pub data Climb { stops: List<Stop>, blockage: Blockage? }

pub data Survey { climb: Climb, pools: List<Pool> }

pub fn Survey.of(waters: Soundings) -> Survey {
  claim is_true_of(result.climb, waters)
  claim result.climb.stops[0] == Stop.rested(mouth(waters))
  claim grid.column_of(result.climb.stops[0].cell) == 0
  claim if result.climb.blockage is some(mark) { stops_all(mark, waters, result.climb.stops[0]) }
  claim every pool in result.pools {
    every cell in pool.cells { moves.is_restful(waters.at(cell)) }
  }

  // A pool is in reach just if there's a route to its heart.
  claim every pool in result.pools {
    if pool.is_reachable { leads_to(waters, result.climb.stops[0], pool.heart) }
  }

  claim every pool in result.pools {
    every stops: List<Stop> {
      if is_route_from(waters, result.climb.stops[0], stops)
          and stops[stops.size - 1].cell == pool.heart {
        pool.is_reachable
      }
    }
  }

  search = Search.from(waters, mouth(waters))
  prove every stops: List<Stop> {
    if is_route_from(waters, search.start(), stops) { search.covers(stops[stops.size - 1]) }
  } by {
    misses_no_route(search, stops)
  }

  prove every cell in 0..grid.cell_count {
    if search.stop_at(cell) is not none { leads_to(waters, search.start(), cell) }
  } by {
    prove search.route_to(cell) is some(stops) and stops[stops.size - 1].cell == cell
  }

  Survey { climb: Climb.of(search), pools: pools.find(search) }
}

pub fn Climb.of(search: Search) -> Climb {
  proved require search.is_complete()
  claim is_true_of(result, search.waters) and result.stops[0] == search.start()
  claim if result.blockage is some(mark) { stops_all(mark, search.waters, search.start()) }

  prove every stops: List<Stop> {
    if is_route_from(search.waters, search.start(), stops) { search.covers(stops[stops.size - 1]) }
  } by {
    misses_no_route(search, stops)
  }

  if search.route_to_top() is some(stops) { return Climb { stops, blockage: none } }
  found = blockage.find(search)
  Climb { stops: search.route_to(found.cell) else never, blockage: found }
}

// A salmon can make every move of the route. It ends at the top, or else just where it's marked as
// blocked, and the marked move is refused there for the reason that's given.
pub spec fn is_true_of(climb: Climb, waters: Soundings) -> Bool {
  is_route(waters, climb.stops) and climb.stops.last() is some(last) and match climb.blockage {
    none => is_at_top(last.cell)
    some(mark) => mark.cell == last.cell and last.obstacle(waters, mark.move) == mark.reason
  }
}

// No route at all gets past the dam, or to where the marked move leads, or more than 12 columns
// (4.8 m) upstream of the mark. The marked move doesn't head downstream.
pub spec fn stops_all(mark: Blockage, waters: Soundings, start: Stop) -> Bool {
  mark.move.heading.x >= 0 and every stops: List<Stop> {
    if is_route_from(waters, start, stops) {
      end = stops[stops.size - 1].cell
      not is_at_top(end)
        and mark.move.end(mark.cell) != some(end)
        and grid.column_of(end) <= grid.column_of(mark.cell) + 12
    }
  }
}

pub spec fn leads_to(waters: Soundings, start: Stop, cell: Cell) -> Bool {
  any stops: List<Stop> {
    is_route(waters, stops) and stops[0] == start and stops[stops.size - 1].cell == cell
  }
}

// Salmon come in from the lower river where it's deepest.
pub fn mouth(waters: Soundings) -> Cell {
  claim grid.column_of(result) == 0
  claim every row in 0..grid.rows { waters.at(row * columns).depth <= waters.at(result).depth }

  var deepest: Cell = 0
  for row in 0..grid.rows {
    if waters.at(row * columns).depth > waters.at(deepest).depth { deepest = row * columns }
  }

  deepest
}
