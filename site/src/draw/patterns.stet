// Small formulas that several shaders share.
import graphics
import shading { Vec2, Vec3, floor, fract, noise, saturate, smoothstep, vec2, vec3 }

// For a texture that has one pixel for each of the picture's.
pub const flat = graphics.Sampler { repeats: false, mipmaps: false }

// The sun stands upstream, so each step throws its shadow on the pool below.
pub const to_sun = vec3(0.5, -0.45, 0.74)

// How far a shadow falls from something that's a meter high.
pub const shadow_per_meter = vec2(-0.5, 0.45)

// Two numbers from 0 to 1 that look random, and are always the same for the same seed.
pub fn scatter(seed: Vec2) -> Vec2 {
  mixed = (vec3(seed.x, seed.y, seed.x) * vec3(0.1031, 0.103, 0.0973)).map(fract)
  stirred = mixed + mixed.dot(vec3(mixed.y, mixed.z, mixed.x) + 33.33)
  vec2((stirred.x + stirred.y) * stirred.z, (stirred.x + stirred.z) * stirred.y).map(fract)
}

// Noise at three scales, each turned so that no grid shows.
pub fn rough(at: Vec2) -> F32 {
  noise(at) * 0.55
    + noise(at.rotate(vec2(1.7, 1.3))) * 0.3
    + noise(at.rotate(vec2(-2.1, 4.3))) * 0.15
}

// The nearest of many points that are scattered about 1 apart. `offset` leads from it, `gap` is how
// much further the next nearest is, and `luck` is two random numbers of its own.
pub data Tile { offset: Vec2, gap: F32, luck: Vec2 }

pub fn tile_at(at: Vec2) -> Tile {
  var nearest = Tile { offset: vec2(9, 9), gap: 9, luck: Vec2.zero() }
  for k in 0..9 {
    corner = at.map(floor) + vec2(F32(k % 3) - 1, F32(k / 3) - 1)
    offset = at - corner - scatter(corner)
    further = offset.length() - nearest.offset.length()
    if further < 0 {
      nearest = Tile { offset, gap: -further, luck: scatter(corner + 71) }
    } else {
      nearest.gap = min(nearest.gap, further)
    }
  }

  nearest
}

// How brightly the sun and the sky light a surface that falls away toward `downhill`.
pub fn daylight(downhill: Vec2) -> F32 {
  0.35 + saturate(Vec3.of(downhill, 1).normalize_or_zero().dot(to_sun)) * 0.9
}

// How much of a pixel a shape covers, given how far outside its edge the pixel is.
pub fn coverage(outside: F32, pixel_size: F32) -> F32 {
  smoothstep(pixel_size, -pixel_size, outside)
}
