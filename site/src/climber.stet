// Where one salmon is, and the moves that it means to make. Only these methods can move it, and
// they go by the water as it is now, which may have changed since the plan was made.
import ./grid { Cell, cell_count }
import ./moves { Move, is_deep_enough, swim_rise }
import ./route { Stop }
import ./soundings { Soundings }

// A salmon that's tired, stranded or up a dead end slides back down with the water.
pub type Stride = swim | leap | slide

// These are the ways that it slides, unless that would leave it out of the water.
const downstream = moves.swims.filter(move => move.heading.x <= 0)

// What a plan is for: to get on upstream, to slide back, or to reach the takeoff for a try.
pub type Errand = climb | retreat | try_step

// The next move of `plan` is its last.
pub type Climber {
  pub readonly stop: Stop,
  plan: List<Move> = [],
  pub readonly errand: Errand = :climb,
}

pub fn Climber.new(cell: Cell) -> Climber { Climber { stop: Stop.rested(cell) } }

pub fn Climber.follow(edit self, stops: [Stop], errand: Errand = :climb) {
  require stops.size > 0
  claim @stop == old @stop

  (@plan, @errand) = (stops[1..].map(stop => stop.move).reversed(), errand)
}

// It still swims the rest of its plan.
pub fn Climber.drop_try(edit self) {
  if @errand == :try_step { @errand = :climb }
}

pub spec fn Climber.is_same_but_for_try(self, before: Climber) -> Bool {
  identical(self, before)
    or (before.errand == :try_step and identical(self, Climber { ..before, errand: :climb }))
}

// Whether the plan's next move is a leap that it could make now.
pub fn Climber.is_about_to_leap(self, waters: Soundings) -> Bool {
  move = @plan.last() else return false
  move.is_leap() and @stop.after(waters, move) is not none
}

// Makes the plan's next move. If there's none, or it can't be made, the plan is dropped.
pub fn Climber.go_on(edit self, waters: Soundings) -> Stride? {
  spec pool = waters.at(old @stop.cell)

  // A salmon attempts a leap only from a pool that's deep enough for that height.
  claim if result == :leap { is_deep_enough(waters, old @stop.cell, @stop.move) }
  claim if result == :leap or result == :swim { route.follows(waters, old @stop, @stop) }
  claim if result is none { @stop == old @stop }

  // A slide gives it no strength back.
  claim if result == :slide { @stop.fatigue == old @stop.fatigue }

  // However it moves, it never gets up a step of over 12 cm except by such a leap.
  claim if waters.at(@stop.cell).level > pool.level + 120 {
    result == :leap and pool.depth * 4 >= (waters.at(@stop.cell).level - pool.level) * 5
  }

  move = try @plan.pop()
  next = if @errand == :retreat { slid(@stop, waters, move) } else { @stop.after(waters, move) }
  @stop = next else {
    @plan.clear()
    return none
  }

  if @errand == :retreat { :slide } else if move.is_leap() { :leap } else { :swim }
}

// Gets its strength back, if it's somewhere that it can.
pub fn Climber.recover(edit self, waters: Soundings) -> Bool {
  spec here = waters.at(old @stop.cell)

  claim @stop.cell == old @stop.cell
  claim result
    == (moves.is_restful(here) or (grid.column_of(@stop.cell) == 0 and here.depth >= 120))
  claim @stop.fatigue == if result { 0 } else { old @stop.fatigue }

  if not is_refuge(waters, @stop.cell) { return false }
  @stop.fatigue = 0
  true
}

// Plans to drop back to the nearest place where it can recover. If there's none, any water will do,
// whichever way it lies. A salmon that can't get to any stays where it is.
pub fn Climber.retreat(edit self, waters: Soundings) {
  claim @stop == old @stop

  var way = slide_to(waters, @stop, downstream, cell => is_refuge(waters, cell))
  if way.is_empty() {
    way = slide_to(waters, @stop, moves.swims, cell => has_water(waters, cell))
  }

  (@plan, @errand) = (way, :retreat)
}

// Plans to drop back to the nearest of these cells. If it can't get to any, it keeps its plan.
pub fn Climber.drop_back_to(edit self, cells: [Cell], waters: Soundings) {
  claim @stop == old @stop

  way = slide_to(waters, @stop, downstream, cell => cells.has(cell))
  if not way.is_empty() { (@plan, @errand) = (way, :retreat) }
}

fn slid(from: Stop, waters: Soundings, move: Move) -> Stop? {
  cell = try move.end(from.cell)
  if waters.at(cell).level - waters.at(from.cell).level > swim_rise { return none }
  Stop { cell, move, fatigue: from.fatigue }
}

// Below the water at the mouth there's always the lower river.
fn is_refuge(waters: Soundings, cell: Cell) -> Bool {
  moves.is_restful(waters.at(cell)) or (grid.column_of(cell) == 0 and has_water(waters, cell))
}

fn has_water(waters: Soundings, cell: Cell) -> Bool { waters.at(cell).depth >= moves.swim_depth }

// A search outward by breadth, by these `ways` alone, which gives its moves last first.
fn slide_to(waters: Soundings, start: Stop, ways: [Move], is_goal: fn(Cell) -> Bool) -> List<Move> {
  var came_by = List<(Cell, Move)?>.filled(cell_count, none), edge = Deque<Stop>()
  edge.push_back(start)
  while edge.pop_front() is some(stop) {
    if is_goal(stop.cell) { return traced_back(came_by, stop.cell) }
    for move in ways {
      next = slid(stop, waters, move) else continue
      if next.cell == start.cell or came_by[next.cell] is not none { continue }
      came_by[next.cell] = (stop.cell, move)
      edge.push_back(next)
    }
  }

  []
}

fn traced_back(came_by: [(Cell, Move)?], end: Cell) -> List<Move> {
  var way = List<Move>(), cell = end
  while came_by[cell] is some((from, move)) {
    way.push(move)
    cell = from
  }

  way
}
