// One salmon, and how it chooses what to do next.
import math
import random { Rng }
import shading { Vec2, mix, saturate, vec2 }
import ./blockage { Blockage }
import ./climber { Climber }
import ./grid { Cell, cell_count }
import ./heaps { Heaps }
import ./moves
import ./outing
import ./river { River }
import ./route { Stop }
import ./search { Search }
import ./soundings { Sounding, Soundings }

part motion, tries, proofs/salmon

// In seconds. It's less than a tick, so the salmon chooses again at the very next.
const instant: F32 = 0.01

// Before a leap it's `running_up`, and before a try it's `lining_up`. Either takes its body to the
// middle of its cell. `rise` is in meters.
pub type Activity =
  | resting
  | swimming
  | running_up
  | leaping(rise: F32)
  | lining_up
  | trying(Try)
  | sliding
  | spawning
  | leaving
  | gone

// `at` is the middle of its body. The activity began at `from`, and lasts `duration` seconds.
pub type Salmon {
  pub readonly climber: Climber,
  pub readonly activity: Activity = :resting,
  pub readonly at: Vec2,
  pub readonly pose: Pose = Pose {},
  pub readonly length: F32,
  from: Vec2,
  elapsed: F32 = 0,
  duration: F32,
  wants_rest: Bool = false,
}
  // No salmon spawns, or leaves the channel, short of the top.
  claim if @activity is :spawning | :leaving | :gone { search.is_at_top(@climber.stop.cell) }

pub fn Salmon.new(cell: Cell, edit rng: Rng, pause: F32 = instant) -> Salmon {
  // A newcomer swims in from beyond the edge.
  at = grid.center_of(cell) - vec2(if grid.column_of(cell) == 0 { 1.2 } else { 0 }, 0)
  Salmon {
    climber: Climber(cell),
    at,
    from: at,
    length: between(edit rng, 1.3, 1.7),
    duration: pause,
  }
}

// How much of its activity is done, from 0 to 1.
pub fn Salmon.progress(self) -> F32 { saturate(@elapsed / @duration) }

pub fn Salmon.is_in_air(self) -> Bool { @activity is :leaping(_) | :trying(_) }

// `room` is the way that it would rather be, to keep clear of its neighbors.
pub fn Salmon.advance(
  edit self,
  river: River,
  waters: Soundings,
  heaps: Heaps,
  room: Vec2,
  edit rng: Rng,
  seconds: F32,
) {
  // Measurements that are even a tick old won't do.
  proved require waters.are_true_of(river)

  spec from = old @climber.stop.cell

  // Each leap that the viewer sees is one that the water allowed at the moment it began.
  claim if @has_leaped_since(old self) {
    moves.is_deep_enough(waters, from, @climber.stop.move)
      and @climber.stop.move.end(from) == some(@climber.stop.cell)
  }

  // It begins with the middle of the body over the middle of that water, where it already was.
  claim if @has_leaped_since(old self) { old @at == grid.center_of(from) }
  claim if @has_leaped_since(old self) { @at == old @at }

  // Water that a new stone has lifted is no pool, however deep it measures.
  claim if @has_leaped_since(old self) { not heaps.has(from) }

  // Whatever was measured, no salmon gains height in the river itself that its pool doesn't allow.
  claim moves.is_fair_climb(river, from, @climber.stop.cell, @has_leaped_since(old self))

  // Its strength comes back only in water: where it can rest, or in 12 cm or more at the mouth.
  claim if @climber.stop.fatigue < old @climber.stop.fatigue {
    here = waters.at(@climber.stop.cell)
    here.depth >= 120 and (moves.is_restful(here) or grid.column_of(@climber.stop.cell) == 0)
  }

  // A try gets it nowhere, and ends in a rest when its time is up, whatever the water has done.
  claim if old @activity is :trying(_) {
    @is_placed_as(old self)
      and if old @elapsed + seconds >= old @duration {
        @activity is :resting
      } else {
        identical(@activity, old @activity) and identical(@duration, old @duration)
      }
  }

  // Only take_off begins one.
  claim if @activity is :trying(_) { old @activity is :trying(_) }

  was_trying = @activity is :trying(_)
  @elapsed += seconds
  if @elapsed >= @duration {
    (activity, duration) = @choose(waters, heaps, edit rng)
    (@activity, @duration, @elapsed, @from) = (activity, duration, 0, @at)
  }

  // None of a leap is done at its first tick, so the body stays where it was.
  prove is_near_channel(grid.center_of(from))
  prove if @has_leaped_since(old self) { @progress() == 0 }
  prove if @has_leaped_since(old self) { @from == grid.center_of(from) }
  before = @at
  if not was_trying { @at = @next_place(waters, room, seconds) }
  @pose.turn(@activity, (@at - before) / seconds, river.velocity(@climber.stop.cell), seconds)
  proof measured_climb_is_fair(river, waters, from, @climber.stop.cell, @has_leaped_since(old self))
}

pub spec fn Salmon.is_placed_as(self, before: Salmon) -> Bool {
  @climber.stop == before.climber.stop and identical(@at, before.at)
}

pub spec fn Salmon.has_leaped_since(self, before: Salmon) -> Bool {
  @activity is :leaping(_)
    and (before.activity is not :leaping(_) or @climber.stop != before.climber.stop)
}

// The next activity, and how long it will last.
fn Salmon.choose(edit self, waters: Soundings, heaps: Heaps, edit rng: Rng) -> (Activity, F32) {
  if @activity is :spawning { return (:leaving, 2.5) }
  if @activity is :leaving | :gone { return (:gone, 1) }
  if @activity is :trying(_) { return (:resting, 0.5) }

  here = waters.at(@climber.stop.cell)
  if @wants_rest and moves.is_restful(here) {
    @wants_rest = false
    return (:resting, between(edit rng, 1, 4))
  }

  // A leap waits for the body to catch up, and for any heap to run off. The run-up is so brief that
  // the leap is judged afresh at each tick.
  is_ready = @at == grid.center_of(@climber.stop.cell) and not heaps.has(@climber.stop.cell)
  if not is_ready and @climber.is_about_to_leap(waters) { return (:running_up, instant) }

  stride = @climber.go_on(waters) else {
    // It waits at the takeoff for its try, which only take_off can begin.
    if @climber.errand == :try_step { return (:lining_up, instant) }
    return @think(waters, edit rng)
  }

  move = @climber.stop.move
  meters = vec2(F32(move.heading.x), F32(move.heading.y)).length() * grid.cell_meters
  if @climber.stop.fatigue > 30 or stride is :leap { @wants_rest = true }
  match stride {
    :swim => (:swimming, meters / (1.3 + F32(here.speed) / 2000))
    :slide => (:sliding, meters / 2)
    :leap => (:leaping(F32(waters.at(@climber.stop.cell).level - here.level) / 1000), 0.85)
  }
}

// Its plan has run out, or has met something that it can't pass.
fn Salmon.think(edit self, waters: Soundings, edit rng: Rng) -> (Activity, F32) {
  cell = @climber.stop.cell
  if search.is_at_top(cell) { return (:spawning, 4) }
  if not @climber.recover(waters) {
    @climber.retreat(waters)
    return (:sliding, 0.5)
  }

  stops = outing.plan(waters, cell, edit rng)
  @climber.follow(stops)

  // No route goes down a fall, so a salmon that's up a dead end has to slide back to the open way.
  if not search.is_at_top(stops[stops.size - 1].cell)
      and outing.rests_on_open_route(waters) is some(rests) {
    @climber.drop_back_to(rests, waters)
  }

  (:resting, if grid.column_of(cell) == 0 { 0.3 } else { between(edit rng, 0.8, 4) })
}

fn between(edit rng: Rng, low: F32, high: F32) -> F32 { mix(low, high, F32(rng.float())) }
