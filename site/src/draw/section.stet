// The staircase from the side, as if the near bank were cut away along the middle of the channel.
// Each part of it is straight below the same part of the river.
import gpu
import graphics as g
import math
import shading { Rgb, Rgba, Vec2, fract, noise, rgb, saturate, smoothstep, vec2 }
import ./fish { Body }
import ./palette { Palette }
import ./patterns { coverage }
import ./stage { Stage }
import ./stones
import ../grid
import ../salmon { Salmon, Try }
import ../valley { Valley }
import ../view { section_scale }
import ../world { World }

const haze_height: F32 = 4.4

// `base` is the y at which a height of 0 is drawn.
pub data Section { valley: Valley, base: F32, stage: Stage }

// The stonework hides a salmon that's beside it, unless that one is trying it.
pub fn Section.draw(self, edit pass: g.RenderPass, world: World) {
  @stage.confine(edit pass, @base - (@valley.floor(grid.length) + haze_height) * section_scale, 1e6)
  pass.fill_with_alpha(:alpha, pixel => @water_at(pixel.position_2d()))
  others = world.run.fish.filter(it => it.activity is not :trying(_))
  @draw_bodies(edit pass, others.map(it => @body_of(it, world)))
  pass.fill_with_alpha(:alpha, pixel => @solid_at(pixel.position_2d()))
  @draw_bodies(edit pass, world.run.fish.filter_map(it => @body_in_try(it)))
  @stage.release(edit pass)
}

fn Section.draw_bodies(self, edit pass: g.RenderPass, bodies: [Body]) {
  pass.draw_quads(
    gpu.Buffer.of(bodies),
    :alpha,
    it => it.quad(),
    (pixel, it) => it.color_at(pixel.uv, @stage.pixel_size),
  )
}

fn Section.height_of(self, place: Vec2) -> F32 { (@base - place.y) / section_scale }

// The place in the channel that this part of the section passes through.
fn Section.above(self, place: Vec2) -> Vec2 { vec2(place.x, @valley.middle(place.x)) }

// A dark haze behind the water sets the section off from the woods.
fn Section.water_at(self, place: Vec2) -> Rgba {
  height = @height_of(place)
  haze = smoothstep(haze_height, 1.4, height - @valley.floor(place.x)) * 0.93
  if haze == 0 { return shading.transparent }

  (relief, patch) = (@stage.relief_at(@above(place)), @stage.water.at(@above(place)))
  depth = relief.height + patch.depth_over(relief) - height
  wet = water_color(vec2(place.x, height), depth, patch.foam, @stage.colors, @stage.time)
  in_water = coverage(-depth, @stage.pixel_size) * smoothstep(0.05, 0.4, patch.wet)
  rgb(0.008, 0.022, 0.028).mix(wet, in_water).with_alpha(max(haze, in_water))
}

fn Section.solid_at(self, place: Vec2) -> Rgba {
  height = @height_of(place)
  in_solid = coverage(height - @stage.relief_at(@above(place)).height, @stage.pixel_size)
  if in_solid == 0 { return shading.transparent }

  buried = @valley.height(@above(place)) - height
  masonry(place.x, height)
    .mix(earth(place, buried), coverage(-buried, @stage.pixel_size))
    .with_alpha(in_solid)
}

// Bubbles are driven down below each fall.
fn water_color(at: Vec2, depth: F32, foam: F32, colors: Palette, time: F32) -> Rgb {
  clear = rgb(0.04, 0.42, 0.48).mix(colors.deep, smoothstep(0, 1.3, depth))
  bubbles = noise(at * 9 + vec2(time * 7, time * -2)) * 0.6 + noise(at * 4 + time * 3) * 0.4
  white =
    smoothstep(0.3, 0.9, foam * (0.5 + bubbles) - depth * 0.6) + smoothstep(0.07, 0.02, depth) * 0.5
  clear.mix(rgb(0.85, 0.95, 0.97), saturate(white))
}

fn masonry(x: F32, height: F32) -> Rgb {
  joint = smoothstep(0.4, 0.5, (fract(height * 3) - 0.5).abs())
  stones.sandstone * ((0.6 + noise(vec2(x * 0.5, (height * 3).floor())) * 0.3) * (1 - joint * 0.5))
}

// Gravel lies over layers of soil.
fn earth(place: Vec2, depth: F32) -> Rgb {
  layers = noise(vec2(place.x * 0.25, depth * 2.6 + noise(place * 0.7)))
  grit = noise(place * 9)
  soil = rgb(0.045, 0.03, 0.02)
    * ((0.7 + layers * 0.6 + smoothstep(0.6, 0.9, grit) * 0.3) / (1 + max(depth, 0) * 0.4))
  soil.mix(
    rgb(0.24, 0.18, 0.12) * (0.4 + grit),
    smoothstep(0.26, 0.18, depth + (grit - 0.5) * 0.15),
  )
}

// A salmon swims at half the water's depth, and noses up and then down through a leap.
fn Section.body_of(self, fish: Salmon, world: World) -> Body {
  cell = fish.climber.stop.cell
  (rise, pitch) = if fish.activity is :leaping(it) {
    (it, 1.1 - fish.progress() * 1.8)
  } else {
    (F32(0), F32(0))
  }

  level = F32(world.shown_level(if rise > 0 { cell } else { grid.cell_at(fish.at) }))
  keel = keel_of(fish, F32(world.river.depth(cell)))
  height = level
    - rise
    + fish.height()
    - keel * (1 - shading.sin(fish.progress() * math.pi) * saturate(rise * 9))
  Body {
    ..Body.of(fish),
    at: vec2(fish.at.x, @base - height * section_scale),
    along: shading.direction(-pitch) * vec2(fish.pose.facing.x.sign(), 1) * (fish.length * 0.33),
    bend: saturate(rise * 9) * 0.8,
    vigor: fish.pose.vigor * 0.4,
    lift: 0,
  }
}

// In a try it never noses down. It goes by the pool as it was, whatever has been built there since.
fn Section.body_in_try(self, fish: Salmon) -> Body? {
  :trying(Try { pool, .. }) = fish.activity else return none
  (body, arc) = (Body.of(fish), fish.arc())
  keel = keel_of(fish, F32(pool.depth) / 1000)
  height = F32(pool.level) / 1000 + fish.height() - keel * (1 - arc).powi(2)
  Body {
    ..body,
    at: vec2(body.at.x, @base - height * section_scale),
    along: shading.direction(-1.1 * arc.sqrt()) * (fish.length * 0.33),
    lift: 0,
  }
}

// How far under the surface a salmon swims, in water of this depth.
fn keel_of(fish: Salmon, depth: F32) -> F32 { min(depth / 2, (fish.length - 1) * 0.8) }
