// A try is a jump at a step that can't be passed. The salmon take turns: one is called, sets out
// for a place near the cross, lines up there, and takes off.
part of salmon

// That's 2 seconds.
const ticks_between_tries = 120

// In meters: how far from the cross a salmon may take off, and how far forward it gets in the air.
// Any nearer, and the cross would hide it.
const nearest_takeoff: F32 = 1
const furthest_takeoff: F32 = 2.4
pub const lunge: F32 = 0.45

// `pool` is the water as it was at the takeoff, and `height` is in millimeters above that.
pub data Try { pool: Sounding, height: Int, toward: Vec2 }

// `lull` counts the ticks since the last try began, or since there has been a step to try.
pub type Turns { lull: Size = 0 }

pub fn Turns.new() -> Turns { Turns {} }

// This is called once a tick. If a salmon takes off, it returns the place.
pub fn Turns.advance(
  edit self,
  edit fish: List<Salmon>,
  waters: Soundings,
  heaps: Heaps,
  blocked: Blockage?,
  edit rng: Rng,
) -> Vec2? {
  if blocked is not some(mark) or not mark.reason.is_step() {
    for edit it in fish { it.climber.drop_try() }
    @lull = 0
    return none
  }

  @lull += 1
  if @lull < ticks_between_tries { return none }
  called = fish.find_where(it => it.climber.errand == :try_step) else {
    if next_to_try(fish, waters, mark, edit rng) is some(k) { fish[k].set_out_to_try(waters, mark) }
    return none
  }

  if not fish[called].take_off(waters, heaps, mark) { return none }
  @lull = 0
  fish[called].at
}

// The likeliest to go next is a salmon that's near the cross, but has room for a run at it.
fn next_to_try(fish: [Salmon], waters: Soundings, mark: Blockage, edit rng: Rng) -> Size? {
  // Finding its way takes a search, which is too slow for every tick.
  if not rng.chance(0.1) { return none }

  var next: Size? = none, least = F32.infinity()
  for k, it in fish {
    cell = it.climber.stop.cell
    is_above = waters.at(cell).level > waters.at(mark.cell).level + moves.swim_rise
    if it.activity is not :resting or is_above { continue }
    reluctance = (distance(cell, mark.cell) - 2.2).abs() + F32(rng.float()) * 2
    if reluctance < least { (next, least) = (k, reluctance) }
  }

  next
}

// Breaks off its rest to go and try the marked step, if it's waiting below it.
fn Salmon.set_out_to_try(edit self, waters: Soundings, mark: Blockage) {
  proved require @activity is :resting
  claim @is_placed_as(old self) and @activity is :resting

  @climber.follow(approach(waters, @climber.stop.cell, mark) else return, errand: :try_step)
  @cut_rest_short()
}

// A salmon looks at its plan only when an activity ends, and the others would be left waiting for
// their turns if it rested first.
fn Salmon.cut_rest_short(edit self) { (@elapsed, @wants_rest) = (@duration, false) }

// A swim toward the cross, to a place that's close to the step, beside the cross rather than behind
// it, and not far out of the way. A salmon that would have to leap to get there isn't waiting below
// that step.
fn approach(waters: Soundings, from: Cell, mark: Blockage) -> List<Stop>? {
  above = try mark.move.end(mark.cell)
  takeoffs = List<Cell>.filled_by(cell_count, cell => cell).filter(cell => {
    Try.from(cell, waters, mark) is not none
      and distance(cell, mark.cell) < distance(from, mark.cell)
  })

  if takeoffs.is_empty() { return none }
  found = Search.from(waters, from)
  takeoffs
    .sorted_by(
      cell => distance(cell, above) * 3 - distance(cell, mark.cell) * 2 + distance(cell, from)
    )
    .filter_map(cell => found.route_to(cell))
    .first_where(stops => not stops.any(stop => stop.move.is_leap()))
}

// Jumps at the marked step, once it has swum to its place. The water or the mark may have changed
// on the way, so the try is judged only now.
fn Salmon.take_off(edit self, waters: Soundings, heaps: Heaps, mark: Blockage) -> Bool {
  claim @is_placed_as(old self)
  claim if result {
    @has_tried_since(old self) and @is_trying_fairly(waters, heaps, mark)
  } else {
    identical(self, Salmon { ..old self, climber: @climber })
      and @climber.is_same_but_for_try(old @climber)
  }

  cell = @climber.stop.cell
  if @activity is not :lining_up or @at != grid.center_of(cell) { return false }

  // It gets one chance, and then the turn passes, whether or not it jumps.
  @climber.drop_try()
  if heaps.has(cell) { return false }
  attempt = Try.from(cell, waters, mark) else return false
  (@activity, @duration, @elapsed) = (:trying(attempt), 1, 0)
  true
}

// The try that a salmon in this cell could make at the marked step.
fn Try.from(cell: Cell, waters: Soundings, mark: Blockage) -> Try? {
  claim if result is some(it) { it.is_fair(cell, waters, mark) }

  (pool, place, above) = (waters.at(cell), grid.center_of(cell), try mark.move.end(mark.cell))
  if not mark.reason.is_step() or pool.depth < moves.rest_depth { return none }
  if not (nearest_takeoff <= distance(cell, mark.cell) <= furthest_takeoff) { return none }
  if not is_level(pool, waters.at(mark.cell)) { return none }
  if waters.at(above).level - pool.level <= moves.swim_rise { return none }

  // It stays over its own pool, and has room there for its snout as well as its middle.
  toward = try (grid.center_of(above) - place).normalize()
  for meters in [lunge, 0.85, 1.1] {
    ahead = waters.at(grid.cell_at(place + toward * meters))
    if ahead.depth < moves.swim_depth or not is_level(pool, ahead) { return none }
  }

  Try { pool, height: min(pool.depth * 4 / 5, moves.highest_leap), toward }
}

fn is_level(a: Sounding, b: Sounding) -> Bool { (a.level - b.level).abs() <= moves.swim_rise }

fn distance(a: Cell, b: Cell) -> F32 { (grid.center_of(a) - grid.center_of(b)).length() }

// No salmon has been moved, and nothing has been done to a try that's in the air.
pub spec fn are_left_alone(fish: [Salmon], before: [Salmon]) -> Bool {
  fish.size == before.size
    and every k, it in fish { it.is_placed_as(before[k]) and it.keeps_try_of(before[k]) }
}

// A try has begun only at the marked step, alone, and 120 ticks or more after the last.
pub spec fn Turns.are_fair(
  self,
  earlier: Turns,
  fish: [Salmon],
  before: [Salmon],
  waters: Soundings,
  heaps: Heaps,
  blocked: Blockage?,
) -> Bool {
  @lull <= earlier.lull + 1 and fish.size == before.size and every k, it in fish {
    if it.has_tried_since(before[k]) {
      blocked is some(mark)
        and it.is_trying_fairly(waters, heaps, mark)
        and earlier.lull + 1 >= 120
        and @lull == 0
        and every j, other in fish { j == k or not other.has_tried_since(before[j]) }
    }
  }
}

spec fn Salmon.has_tried_since(self, before: Salmon) -> Bool {
  @activity is :trying(_) and before.activity is not :trying(_)
}

// Nothing has changed how high it is in a try, or how long it has to go.
spec fn Salmon.keeps_try_of(self, before: Salmon) -> Bool {
  if before.activity is :trying(_) {
    identical((@activity, @elapsed, @duration), (before.activity, before.elapsed, before.duration))
  }
}

// As for a leap, its body is over the middle of the water that counts, which no new stone has
// lifted.
spec fn Salmon.is_trying_fairly(self, waters: Soundings, heaps: Heaps, mark: Blockage) -> Bool {
  cell = @climber.stop.cell
  @activity is :trying(it)
    and it.is_fair(cell, waters, mark)
    and @at == grid.center_of(cell)
    and not heaps.has(cell)
}

// It's made at a step, from the water below it. That's deep enough for a leap of its height, and
// wouldn't be for a millimeter more.
spec fn Try.is_fair(self, cell: Cell, waters: Soundings, mark: Blockage) -> Bool {
  mark.reason is :too_high(_) | :pool_too_shallow(_, _) | :crest_too_thin(_)
    and @pool == waters.at(cell)
    and mark.move.end(mark.cell) is some(above)
    and waters.at(above).level > @pool.level + 120
    and allows(@pool.depth, @height)
    and not allows(@pool.depth, @height + 1)
}

spec fn allows(depth: Int, height: Int) -> Bool {
  depth >= 400 and height <= 800 and depth * 4 >= height * 5
}
