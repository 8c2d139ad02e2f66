// Where a rested salmon sets out for.
import random { Rng }
import ./blockage
import ./grid { Cell, cell_count }
import ./moves
import ./route { Stop }
import ./search { Search, is_at_top, top_column }
import ./soundings { Soundings }
import ./survey

// The gravel where salmon spawn, in columns.
const first_redd_column = 92
const last_redd_column = 97

// How near to a blockage a salmon waits, in meters.
const waiting_distance: F32 = 2.6

// A route to the spawning gravel, or if that's out of reach, to somewhere to wait.
pub fn plan(waters: Soundings, from: Cell, edit rng: Rng) -> List<Stop> {
  claim result.size > 0

  search = Search.from(waters, from, whim: rng.between(1, 1_000_000))
  places = if search.route_to_top() is not none { gravel(search) } else { waiting_places(search) }
  search.route_to(rng.choice(places) else from) else [Stop.rested(from)]
}

// The places on the route from the mouth to the top where a salmon is rested, if there's a route.
pub fn rests_on_open_route(waters: Soundings) -> List<Cell>? {
  stops = try Search.from(waters, survey.mouth(waters)).route_to_top()
  stops.filter(stop => stop.fatigue == 0).map(stop => stop.cell)
}

fn reached(search: Search) -> List<Cell> {
  List<Cell>.filled_by(cell_count, cell => cell).filter(cell => search.stop_at(cell) is not none)
}

fn gravel(search: Search) -> List<Cell> {
  top = reached(search).filter(is_at_top)
  best = top.filter(cell => {
    first_redd_column <= grid.column_of(cell) <= last_redd_column
      and search.waters.at(cell).depth >= moves.rest_depth
  })

  if best.is_empty() { top } else { best }
}

// The resting places that are about as near to the blockage as any.
fn waiting_places(search: Search) -> List<Cell> {
  proved require search.is_complete() and blockage.reaches_no_further(search, top_column - 1)

  mark = grid.center_of(blockage.find(search).cell)
  restful = reached(search).filter(cell => moves.is_restful(search.waters.at(cell)))
  nearest = restful.map(cell => (grid.center_of(cell) - mark).length()).min() else return []
  restful.filter(cell => (grid.center_of(cell) - mark).length() < nearest + waiting_distance)
}
