// The shape of the land before anything is built. The water and the shaders both ask here, so the
// river runs where its bed is drawn.
import shading { Vec2, noise, sin, smoothstep }
import ./grid

// How far upstream the slope begins to rise out of the lower river, and where the dam stands.
pub const foot_x: F32 = 4.5
pub const dam_x: F32 = 34.2

// `half_width` and `meander` are in meters. `seed` picks where the bends and the lumps fall.
pub data Valley { slope: F32, half_width: F32, meander: F32, seed: F32 }

// The height of the middle of the bed. It's level behind the dam, where gravel has settled.
pub fn Valley.floor(self, x: F32) -> F32 { @slope * x.clamp(0, dam_x) }

// The level of the lower river, which the channel empties into.
pub fn Valley.tailwater(self) -> F32 { @floor(foot_x) + 0.8 }

// A wide window sees past the ends of the grid, where the river runs straight on.
pub fn Valley.middle(self, x: F32) -> F32 {
  grid.breadth / 2 + sin(x.clamp(0, grid.length) * 0.2 + @seed) * @meander
}

// How far a place is beyond the foot of the nearer bank. It's negative in the channel.
pub fn Valley.inland(self, place: Vec2) -> F32 {
  bays = noise(place * 0.3 + @seed * 7) - 0.5
  (place.y - @middle(place.x)).abs() - @half_width + bays * 1.1
}

pub fn Valley.height(self, place: Vec2) -> F32 {
  inland = @inland(place)
  dish = smoothstep(-@half_width, 0.5, inland) * 0.22

  // The banks never level off, or puddles would stand on them.
  bank = smoothstep(-0.6, 2, inland) * 2.2 + max(inland, 0) * 0.3
  lumps = (noise(place * 0.9 + @seed) - 0.5) * 0.12
  shoal = smoothstep(dam_x + 1, dam_x + 4, place.x) * smoothstep(0.5, -2, inland) * 0.45
  @floor(place.x) + dish + bank + lumps + shoal
}
