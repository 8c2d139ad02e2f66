// A route is a chain of moves that a salmon has the strength to make, one after another.
import ./grid { Cell }
import ./moves { Move, Refusal }
import ./soundings { Sounding, Soundings }

pub const stamina = 100
const leap_effort = 45

// The effort that a salmon has spent since it last rested.
pub type Fatigue = Int where 0 <= it <= stamina

// A place on a route, and the move that led to it.
pub data Stop { cell: Cell, move: Move, fatigue: Fatigue }

pub fn Stop.rested(cell: Cell) -> Stop {
  Stop { cell, move: Move { heading: grid.Heading { x: 0, y: 0 }, span: 1 }, fatigue: 0 }
}

// Drag grows with the square of the current's speed. A salmon can cross 13 m of water that runs at
// 1 m/s, but only 2 m at 3 m/s.
pub fn effort(move: Move, into: Sounding) -> Int {
  claim result >= 1

  1 + into.speed * into.speed / 500_000 + (if move.is_leap() { leap_effort } else { 0 })
}

// Why a salmon that has come this far can't make the move, or none if it can.
pub fn Stop.obstacle(self, waters: Soundings, move: Move) -> Refusal? {
  claim (result is none) == (@after(waters, move) is not none)
  claim if result is some(reason) {
    reason == (moves.refusal(waters, @cell, move) else :too_tired)
  }

  if moves.refusal(waters, @cell, move) is some(reason) { return reason }
  if @after(waters, move) is none { :too_tired } else { none }
}

pub fn Stop.after(self, waters: Soundings, move: Move) -> Stop? {
  claim if result is some(next) { follows(waters, self, next) and next.move == move }

  // Nothing else stops a salmon, and wherever it can rest, it gets all its strength back.
  claim (result is not none)
    == (moves.is_allowed(waters, @cell, move)
      and move.end(@cell) is some(to)
      and @fatigue + effort(move, waters.at(to)) <= stamina)
  claim if result is some(next) and moves.is_restful(waters.at(next.cell)) { next.fatigue == 0 }

  if moves.refusal(waters, @cell, move) is not none { return none }
  cell = try move.end(@cell)
  fatigue = try Fatigue.of(@fatigue + effort(move, waters.at(cell)))
  Stop { cell, move, fatigue: if moves.is_restful(waters.at(cell)) { 0 } else { fatigue } }
}

// The move is allowed, the salmon has the strength for it, and only a rest gives that back.
pub spec fn follows(waters: Soundings, from: Stop, to: Stop) -> Bool {
  spent = from.fatigue + effort(to.move, waters.at(to.cell))
  to.move.end(from.cell) == some(to.cell)
    and moves.refusal(waters, from.cell, to.move) is none
    and spent <= stamina
    and (to.fatigue == spent or moves.is_restful(waters.at(to.cell)))
}

pub spec fn is_route(waters: Soundings, stops: [Stop]) -> Bool {
  stops.size > 0 and every k in 1..stops.size { follows(waters, stops[k - 1], stops[k]) }
}

pub spec fn is_route_from(waters: Soundings, start: Stop, stops: [Stop]) -> Bool {
  is_route(waters, stops)
    and stops[0] == start
    and every k in 1..stops.size { stops[k].move.is_natural() }
}
