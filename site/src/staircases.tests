// Helpers for the tests that build in a reach, and let its river run with no page.
import random { Rng }
import shading { Vec2, vec2 }
import ./blockage { Blockage }
import ./grid
import ./reaches { Reach }
import ./seasons { Season }
import ./soundings { Soundings }
import ./survey { Survey }
import ./works { Works }
import ./world { World }

// What the note says at a weir that has no notch, or too many.
pub const thin = "Too little water on the crest"

pub fn line_of(built: Works, weir: Int) -> List<Vec2> {
  :weir(line, _) = built.pieces[built.index_of_weir(weir)] else panic("it's a weir")
  line
}

pub fn notch_of(built: Works, weir: Int) -> Vec2 {
  :notch(at) = built.pieces[built.index_of_notch(weir)] else panic("it's a notch")
  at
}

pub fn as_found(reach: Reach) -> World { World(reach, reach.as_found()) }

pub fn run_for(edit world: World, seconds: Int) {
  for _ in 0..seconds * 60 { world.advance() }
}

pub fn anywhere(edit rng: Rng) -> Vec2 {
  works.within_site(vec2(F32(rng.float()) * grid.length, F32(rng.float()) * grid.breadth))
}

// What any tool or button might make of the works.
pub fn changed(world: World, edit rng: Rng) -> Works {
  (at, pieces) = (anywhere(edit rng), world.built.pieces)
  piece: works.Piece = match rng.below(8) {
    0 | 1 => :boulder(at, 0.45 + F32(rng.float()) * 0.75)
    2 | 3 => :weir([at, anywhere(edit rng)], 0.5 + F32(rng.float()))
    4 => :notch(world.built.notch_site(at) else at)
    5 if pieces.size > 0 => return world.built.without(rng.below(pieces.size))
    6 => return Works {}
    else => return world.reach.example()
  }

  Works { pieces: pieces + [piece] }
}

// What stops the salmon once the river has settled from its flood to a season's flow.
pub fn settled_mark(reach: Reach, built: Works, season: Season) -> Blockage? {
  var river = reach.flooded(built)
  for _ in 0..1500 { river.advance(reach.inflow(season.wetness)) }
  Survey.of(Soundings.of(river)).climb.blockage
}

// Show me is clicked, two weirs are removed, counted from the mouth, and Spring is clicked.
pub fn spring_without(reach: Reach, lower: Int, upper: Int) -> World {
  var world = as_found(reach)
  world.rebuild(reach.example().without_weir(upper).without_weir(lower))
  world.skip_to(:spring)
  world
}

// A place that's `aside` meters from the middle of the channel.
pub fn midstream(reach: Reach, x: F32, aside: F32 = 0.0) -> Vec2 {
  vec2(x, reach.valley().middle(x) + aside)
}
