// Finds every cell that a salmon can reach from a start, and the most inviting route to each.
// It's Dijkstra's search, except that a cell is visited again if a salmon can get there less tired.
import shading
import ./grid { Cell, cell_count }
import ./moves { Move }
import ./route { Stop, follows, is_route, is_route_from }
import ./soundings { Sounding, Soundings }

part proofs/search

// A salmon that gets to this column is past the dam.
pub const top_column = 91

// `parent` is the index of the visit that this one came from.
data Visit { stop: Stop, parent: Size, cost: Int }

// `freshest` has the index of each cell's least tired visit, and `arrival` of the first at the top.
pub type Search {
  pub readonly waters: read Soundings,
  visits: List<Visit>,
  freshest: List<Size?>,
  arrival: Size? = none,
} where freshest.size == cell_count and visits.size > 0
  claim every k in 1..@visits.size {
    @visits[k].parent < k and follows(@waters, @visits[@visits[k].parent].stop, @visits[k].stop)
  }
  claim every cell, it in @freshest {
    if it is some(k) { k < @visits.size and @visits[k].stop.cell == cell }
  }
  claim if @arrival is some(k) { k < @visits.size and is_at_top(@visits[k].stop.cell) }
  claim every cell, it in @freshest {
    if it is not none and is_at_top(cell) { @arrival is not none }
  }

pub fn is_at_top(cell: Cell) -> Bool {
  // That's over 2 m past the dam, which stands in column 85.
  claim result == (grid.column_of(cell) >= 91)

  grid.column_of(cell) >= top_column
}

// Salmon with different `whim`s like slightly different routes. It doesn't change what they reach.
pub fn Search.from(waters: Soundings, start: Cell, whim: Int = 0) -> Search {
  claim identical(result.waters, waters) and result.start() == Stop.rested(start)
  claim result.is_complete()

  var search = Search {
    waters,
    visits: [Visit { stop: Stop.rested(start), parent: 0, cost: 0 }],
    freshest: List.filled(cell_count, none),
  }

  var waiting = Heap<(Int, Size)>(), offers = List<Visit?>.filled(cell_count, none)
  waiting.push((0, 0), is_cheaper)
  while waiting.pop(is_cheaper) is some((_, index)) {
    invariant search.has_waiting(waiting.items()) and search.has_offers(offers)
    invariant every cell in 0..cell_count { search.has_left(cell) }

    if not search.settle(index) { continue }
    onward = search.visits_after(index, whim)
    spec here = search.visits[index].stop
    for done, visit in onward {
      invariant search.has_waiting(waiting.items()) and search.has_offers(offers)
      invariant search.stop_at(here.cell) == here
      invariant every cell in 0..cell_count { cell == here.cell or search.has_left(cell) }
      invariant every it in onward[..done] { has_visit(search.visits, it.stop) }

      if offers[visit.stop.cell] is some(offer) and offer.is_as_good_as(visit) { continue }
      offers[visit.stop.cell] = visit
      waiting.push((visit.cost, search.visits.size), is_cheaper)
      search.visits.push(visit)
    }
  }

  search
}

// It has a way to this stop's cell that leaves a salmon no more tired.
pub spec fn Search.covers(self, stop: Stop) -> Bool {
  @stop_at(stop.cell) is some(found) and found.fatigue <= stop.fatigue
}

// No move from a cell that it has reached leads anywhere new, or anywhere less tired.
pub spec fn Search.is_complete(self) -> Bool {
  @covers(@start()) and every cell in 0..cell_count {
    every move: Move {
      if move.is_natural()
          and @stop_at(cell) is some(stop)
          and stop.after(@waters, move) is some(next) {
        @covers(next)
      }
    }
  }
}

// Wherever a salmon could go from the start, by any route at all, a complete search has been.
pub proof fn misses_no_route(search: Search, stops: [Stop]) {
  require search.is_complete() and is_route_from(search.waters, search.start(), stops)
  claim search.covers(stops[stops.size - 1])

  if stops.size > 1 { misses_no_route(search, stops[..stops.size - 1]) }
}

pub fn Search.start(self) -> Stop { @visits[0].stop }

// The least tired that a salmon can be in this cell. It's none if it can't get there.
pub fn Search.stop_at(self, cell: Cell) -> Stop? { @visits[try @freshest[cell]].stop }

pub fn Search.route_to_top(self) -> List<Stop>? {
  claim if result is none {
    every cell in 0..cell_count { @stop_at(cell) is none or not is_at_top(cell) }
  }

  claim if result is some(stops) {
    is_route(@waters, stops) and stops[0] == @start() and is_at_top(stops[stops.size - 1].cell)
  }

  @route_of(try @arrival)
}

pub fn Search.route_to(self, cell: Cell) -> List<Stop>? {
  claim (result is none) == (@stop_at(cell) is none)
  claim if result is some(stops) {
    is_route(@waters, stops) and stops[0] == @start() and @stop_at(cell) == stops[stops.size - 1]
  }

  @route_of(try @freshest[cell])
}

fn Search.route_of(self, last: Size) -> List<Stop> {
  require last < @visits.size
  claim is_route(@waters, result)
  claim result[0] == @start() and result[result.size - 1] == @visits[last].stop

  var stops: List<Stop> = [@visits[last].stop], index = last
  while index > 0 {
    invariant stops[0] == @visits[index].stop and stops[stops.size - 1] == @visits[last].stop

    index = @visits[index].parent
    stops.insert(0, @visits[index].stop)
  }

  stops
}

// Returns false if a salmon has already got to this visit's cell no more tired.
fn Search.settle(edit self, index: Size) -> Bool {
  stop = @visits[index].stop
  if @stop_at(stop.cell) is some(earlier) and earlier.fatigue <= stop.fatigue { return false }
  @freshest[stop.cell] = index
  if @arrival is none and is_at_top(stop.cell) { @arrival = index }
  true
}

fn Search.visits_after(self, index: Size, whim: Int) -> List<Visit> {
  require index < @visits.size
  claim every visit in result {
    visit.parent == index and follows(@waters, @visits[index].stop, visit.stop)
  }

  claim every move: Move {
    if move.is_natural() and @visits[index].stop.after(@waters, move) is some(next) {
      any visit in result { visit.stop == next }
    }
  }

  from = @visits[index]
  can_leap = @waters.at(from.stop.cell).depth >= moves.rest_depth
  var found = List<Visit>()
  tried = if can_leap { moves.all[..] } else { moves.swims[..] }

  // Skipping the leaps from shallow water loses nothing, since they'd all be refused.
  prove every move: Move {
    if move.is_natural() and from.stop.after(@waters, move) is not none { tried.has(move) }
  }

  for move in tried {
    stop = from.stop.after(@waters, move) else continue
    cost = from.cost + distaste(move, @waters.at(stop.cell)) + fancy(stop.cell, whim)
    found.push(Visit { stop, parent: index, cost })
  }

  found
}

fn Visit.is_as_good_as(self, other: Visit) -> Bool {
  @cost <= other.cost and @stop.fatigue <= other.stop.fatigue
}

fn is_cheaper(a: (Int, Size), b: (Int, Size)) -> Bool { a.0 < b.0 }

// Salmon like short routes through deep, slow water.
fn distaste(move: Move, into: Sounding) -> Int {
  distance = move.span * (if move.heading.x != 0 and move.heading.y != 0 { 14 } else { 10 })
  distance + route.effort(move, into) * 3 + max(900 - into.depth, 0) / 60
}

// A liking for some patches of water over others, each three cells on a side.
fn fancy(cell: Cell, whim: Int) -> Int {
  if whim == 0 { return 0 }
  patch = grid.row_of(cell) / 3 * grid.columns + grid.column_of(cell) / 3
  (shading.random(whim +% patch) * 24).to_int_clamped(0, 24)
}
