// The water: the bed seen through it, the light on its ripples, and its foam.
import gpu
import graphics as g
import shading {
  Rgb, Rgba, Vec2, Vec3, exp, fract, mix, noise, rgb, rgba, saturate, smoothstep, vec2,
}
import ./ground { Ground, Relief }
import ./palette { Palette }
import ./patterns { to_sun }
import ../grid { cell_count, columns, rows }
import ../world { World }

// What a shader knows of the water at one place. `wet` falls from 1 to 0 toward a dry cell.
// `newly_set` is 1 on a stone that a pause has kept the water from settling around.
pub data Patch { level: F32, depth: F32, wet: F32, newly_set: F32, velocity: Vec2, foam: F32 }

// The grid's cells as textures, so that the GPU blends between them.
pub data Surface { heights: g.Texture, motion: g.Texture }

pub fn Surface.new() -> Surface {
  Surface {
    heights: g.create_writable_texture(columns, rows),
    motion: g.create_writable_texture(columns, rows),
  }
}

pub fn Surface.update(self, world: World) {
  patches = gpu.Buffer.of(List.filled_by(cell_count, cell => Patch {
    level: F32(world.shown_level(cell)),
    depth: F32(world.shown_depth(cell)),
    wet: smoothstep(0.004, 0.02, F32(world.shown_depth(cell))),
    newly_set: if world.is_newly_set(cell) { 1 } else { 0 },
    velocity: world.river.velocity(cell),
    foam: world.foam.cover[cell],
  }))

  // A dry cell has no level, so the blend is weighted to leave it out.
  @heights.fill((x, y) => {
    patch = try patches.items().get(y *% columns +% x)
    rgba(patch.level * patch.wet, patch.wet, patch.depth, patch.newly_set)
  })

  @motion.fill((x, y) => {
    patch = try patches.items().get(y *% columns +% x)
    rgba(patch.velocity.x, patch.velocity.y, patch.foam, 0)
  })
}

pub fn Surface.at(self, place: Vec2) -> Patch {
  uv = place / vec2(grid.length, grid.breadth)
  (heights, motion) = (@heights.sample(uv), @motion.sample(uv))
  Patch {
    level: heights.r / max(heights.g, 0.001),
    depth: heights.b,
    wet: heights.g,
    newly_set: saturate(heights.a * 4),
    velocity: motion.rg(),
    foam: motion.b,
  }
}

// The ground is drawn more finely than the grid, so its own height says where the shore is.
pub fn Patch.depth_over(self, relief: Relief) -> F32 {
  over_ground = min(@level - relief.height, @depth * 2.5 + 0.03)

  // The level plunges across a weir, but its stones stay covered to their lower edge.
  over_stone = max(over_ground, min(@depth, 0.1) * smoothstep(0.9, 0.6, relief.height - @level))
  max(mix(over_ground, over_stone, relief.crest * (1 - @newly_set)), 0)
    * smoothstep(0.05, 0.4, @wet)
}

// A pattern can't be dragged along for ever without smearing. So there are two copies, and each
// starts over while it's faded out.
data Drift { first: Vec2, second: Vec2, share: F32 }

fn drift(place: Vec2, velocity: Vec2, time: F32) -> Drift {
  phase = fract(time * 1.1 + noise(place * 0.6))
  Drift {
    first: place - velocity * ((phase - 0.5) / 1.1),
    second: place - velocity * ((fract(phase + 0.5) - 0.5) / 1.1) + 17,
    share: (phase * 2 - 1).abs(),
  }
}

// Noise that moves with the water. The blend is stretched, or it would go flat halfway.
fn Drift.noise(self, scale: Vec2, shift: Vec2) -> F32 {
  (a, b) = (noise(@first * scale + shift) - 0.5, noise(@second * scale + shift) - 0.5)
  0.5 + mix(a, b, @share) / vec2(@share, 1 - @share).length()
}

pub fn Surface.color_at(
  self,
  land: Ground,
  uv: Vec2,
  place: Vec2,
  colors: Palette,
  time: F32,
) -> Rgb {
  (patch, relief) = (@at(place), land.relief_at(uv))

  // A low weir that's newly set is seen as if through shallow water, however deep its pool is.
  over = patch.depth_over(relief)
  depth = mix(over, min(over, 0.1), patch.newly_set * relief.stone)
  dry = land.dry_color(uv, place, colors)
  damp = dry * (
    1 - smoothstep(0.05, 0.6, patch.wet) * smoothstep(0.3, 0, relief.height - patch.level) * 0.35
  )
  if depth <= 0 { return damp }

  moving = drift(place, patch.velocity, time)
  ripple = vec2(
    moving.noise(vec2(1.9, 2.6), vec2(time * 0.5, 0)),
    moving.noise(vec2(2.6, 1.9), vec2(31, time * -0.6)),
  ) - 0.5
  tilt = ripple * (0.4 + min(patch.velocity.length(), 1.5) * 0.4)
  bed = land.colors.sample(uv + tilt * (min(depth, 0.8) * 0.008)).rgb()
  caustics = saturate(1 - (ripple.x - ripple.y).abs() * 2.2).powi(6) * smoothstep(0.05, 0.4, depth)
  seen = through_water(bed * (0.8 + caustics * 0.9 - relief.stone * 0.2), depth, colors)

  // Bubbles under the surface turn it a milky green.
  bubbly = seen.mix(rgb(0.2, 0.55, 0.55), patch.foam * 0.6 * (1 - relief.stone))
  damp.mix(bubbly + sky_light(tilt, place, time), smoothstep(0, 0.03, depth))
}

// Water takes the red out of light first, and its own color hides what's deep.
pub fn through_water(color: Rgb, depth: F32, colors: Palette) -> Rgb {
  tinted = color * (rgb(-2.6, -0.42, -0.3) * depth).map(exp)
  colors.deep.mix(tinted, exp(-depth * depth * (0.6 + colors.silt * 0.1)))
}

// Ripples that lean toward the sun shine, and the steepest of them sparkle.
fn sky_light(tilt: Vec2, place: Vec2, time: F32) -> Rgb {
  sunward = tilt.dot(to_sun.xy())
  sparkle = smoothstep(0.2, 0.3, sunward) * smoothstep(0.8, 0.95, noise(place * 15 + time * 2))
  rgb(0.2, 0.42, 0.55) * (0.02 + smoothstep(-0.1, 0.35, sunward) * 0.11)
    + shading.gray(sparkle * 0.7)
}

pub fn Surface.foam_at(self, land: Ground, uv: Vec2, place: Vec2, time: F32) -> Rgba {
  (patch, relief) = (@at(place), land.relief_at(uv))
  depth = patch.depth_over(relief)
  if depth <= 0 or patch.foam + relief.stone < 0.02 { return shading.transparent }

  white = froth(drift(place, patch.velocity * 0.7, time), patch.foam, time)
  sheet = rgba(0.8, 0.93, 0.97, streaks(place, patch, time))
  white.mix(sheet, relief.crest) * rgba(1, 1, 1, smoothstep(0, 0.03, depth))
}

// Thin foam is a lace of lines, which thicken and run together as there's more of it.
fn froth(moving: Drift, amount: F32, time: F32) -> Rgba {
  coarse = moving.noise(vec2(2, 2.8), vec2(0, time * 0.4))
  middling = moving.noise(vec2(5.5, 7), vec2(time, 5))
  fine = moving.noise(vec2(14, 17), vec2(9, time * 2))
  lace = saturate(1 - (coarse * 0.6 + middling * 0.3 + fine * 0.1 - 0.5).abs() * (11 - amount * 8))
  billows =
    smoothstep(0.1, 0.85, amount * 1.2 + (coarse + middling * 0.8 + fine * 0.6 - 1.2) * 0.6 - 0.25)
  white = rgb(0.6, 0.82, 0.86)
    .mix(rgb(1, 1, 1), saturate(billows * 0.5 + middling * 0.5 + fine * 0.5 - 0.35))
  white.with_alpha(
    max(billows * 0.95, lace * lace * smoothstep(0.02, 0.5, amount) * (0.3 + fine * 0.6))
  )
}

// Water slides over a crest in smooth streaks, and only breaks below it.
fn streaks(place: Vec2, patch: Patch, time: F32) -> F32 {
  lines = noise(vec2(place.x * 1.2 + time * 3, place.y * 12))
    * noise(vec2(place.x + time * 2, place.y * 5))
  saturate(
    lines * lines * 1.5 * smoothstep(0.2, 1.6, patch.velocity.length()) * (0.35 + patch.foam)
  )
}
