// The salmon run: fish come in at the mouth, climb, and spawn in the gravel above the dam.
import random { Rng }
import shading { Vec2, vec2 }
import ./blockage { Blockage }
import ./grid { Cell }
import ./heaps { Heaps }
import ./moves
import ./river { River }
import ./salmon { Salmon, Turns }
import ./search
import ./soundings { Soundings }
import ./survey { Survey }

// Once the channel has this many, the rest wait in the lower river.
pub const most_salmon = 28
const seconds_between_arrivals = 2.0
const most_redds = 40
pub const splash_seconds: F32 = 1.1

pub data Splash { at: Vec2, age: F32 = 0 }

// A redd is the nest of eggs that a salmon leaves. `home` counts those that have spawned.
pub type Run {
  pub readonly fish: List<Salmon> = [],
  pub readonly home: Size = 0,
  pub readonly redds: List<Vec2> = [],
  pub readonly splashes: List<Splash> = [],
  turns: Turns = Turns(),
  rng: Rng,
}

// The run has already begun, so there are salmon in the pools that they can reach.
pub fn Run.new(found: Survey) -> Run {
  var run = Run { rng: random.new(7) }
  for pool in found.pools {
    if not pool.is_reachable { continue }
    for cell in run.rng.sample(pool.cells, min((pool.cells.size + 35) / 55, 3)) {
      if search.is_at_top(cell) or run.fish.size >= most_salmon { continue }
      run.fish.push(Salmon(cell, edit run.rng, pause: F32(run.fish.size + 1) * 0.03))
    }
  }

  run
}

pub fn Run.advance(edit self, river: River, waters: Soundings, heaps: Heaps, seconds: F32) {
  proved require waters.are_true_of(river)
  claim before Salmon.advance(_, swum_in, _, lifted, _, _, _) {
    identical(swum_in, river) and identical(lifted, heaps)
  }

  // Once the run has begun, no salmon appears anywhere but at the mouth.
  claim before Salmon.new(cell, _, _) { grid.column_of(cell) == 0 }
  claim @turns == old @turns

  if @rng.chance(F64(seconds) / seconds_between_arrivals) { @admit(waters) }
  for edit splash in @splashes { splash.age += seconds }
  @splashes.retain(splash => splash.age < splash_seconds)

  places = @fish.map(fish => fish.at)
  for edit fish in @fish {
    (before, was_in_air) = (fish.activity, fish.is_in_air())
    fish.advance(river, waters, heaps, room_among(places, fish.at), edit @rng, seconds)
    if fish.activity == before { continue }
    if was_in_air or fish.is_in_air() { @splashes.push(Splash { at: fish.at }) }

    if fish.activity is :leaving {
      @home += 1
      @redds.push(fish.at)
    }
  }

  @fish.retain(fish => fish.activity is not :gone)
  if @redds.size > most_redds { @redds.remove_range(0, @redds.size - most_redds) }
}

// Once a tick, this lets the salmon take turns at the place where the way is blocked.
pub fn Run.take_turns(edit self, waters: Soundings, heaps: Heaps, blocked: Blockage?) {
  claim @home == old @home and salmon.are_left_alone(@fish, old @fish)
  claim @turns.are_fair(old @turns, @fish, old @fish, waters, heaps, blocked)

  takeoff = @turns.advance(edit @fish, waters, heaps, blocked, edit @rng) else return
  @splashes.push(Splash { at: takeoff })
}

fn Run.admit(edit self, waters: Soundings) {
  if @fish.size >= most_salmon { return }
  mouth = List<Cell>.filled_by(grid.rows, row => row * grid.columns)
  cell = @rng.choice(mouth.filter(it => waters.at(it).depth >= moves.rest_depth)) else return
  @fish.push(Salmon(cell, edit @rng))
}

// A fish is long and thin, so it needs less room beside it than ahead.
fn room_among(places: [Vec2], own: Vec2) -> Vec2 {
  var push = Vec2.zero()
  for other in places {
    apart = (own - other) / vec2(1.4, 0.65)
    push += apart.normalize_or_zero() * max(1 - apart.length(), 0)
  }

  push.normalize_or_zero() * min(push.length() * 1.8, 0.7)
}
