// The woods on both banks. They're drawn once, without color, and each frame colors them for the
// season and sways them.
import gpu
import graphics as g
import math
import shading {
  Camera2d, Quad, Rgb, Rgba, Vec2, direction, fract, noise, rgb, rgba, saturate, sin, smoothstep,
  vec2,
}
import ./palette { Palette }
import ./patterns { coverage, daylight, scatter, shadow_per_meter }
import ../valley { Valley }

const tree_spacing: F32 = 2.5
const golden_angle: F32 = 2.4

// A clump of leaves, or one tier of a fir. `hue` is the same for all of a tree.
data Bough { at: Vec2, radius: F32, light: F32, hue: F32, is_fir: Bool }

// The canopy's red is how brightly it's lit, its green is the hue, and its blue marks a fir.
pub data Woods { canopy: g.Texture }

pub fn Woods.new(valley: Valley, camera: Camera2d, width: g.Extent, height: g.Extent) -> Woods {
  boughs = gpu.Buffer.of(planted(valley, camera))
  pixel_size = camera.size.x / F32(width)
  canopy = g.create_texture_by_drawing(
    width,
    height,
    shading.transparent,
    sampler: patterns.flat,
    (edit pass) => {
      pass.camera = camera
      pass.draw_quads(
        boughs,
        :alpha,
        it => Quad.square(it.at, it.radius * 1.25),
        (pixel, it) => it.color_at(pixel.position_2d(), pixel_size),
      )
    },
  )

  Woods { canopy }
}

// Trees stand on a jumbled grid. They're mere bushes at the water's edge, and leave some glades.
fn planted(valley: Valley, camera: Camera2d) -> List<Bough> {
  (first, count) =
    ((camera.top_left / tree_spacing).map(shading.floor) - 1, camera.size / tree_spacing + 3)
  var trees = List<(Vec2, F32)>()
  for row in 0..count.y.to_int_clamped(0, 60) {
    for column in 0..count.x.to_int_clamped(0, 60) {
      plot = first + vec2(F32(column), F32(row))
      at = (plot + scatter(plot + valley.seed)) * tree_spacing
      radius = min(valley.inland(at) - 1.5, 1.1 + scatter(plot + 40).x * 1.2)
      if radius > 0.45 and noise(at * 0.17 + valley.seed) > 0.24 { trees.push((at, radius)) }
    }
  }

  trees.sorted_by(tree => tree.1).flat_map(((at, radius)) => {
    luck = scatter(at * 50)
    if luck.x < 0.36 and radius > 1 {
      fir(at, radius, luck.y)
    } else {
      broadleaf(at, radius, luck.y)
    }
  })
}

fn fir(at: Vec2, radius: F32, hue: F32) -> List<Bough> {
  List.filled_by(6, tier => Bough {
    at,
    radius: radius * (1 - F32(tier) / 6.6),
    light: 0.6 + F32(tier) * 0.13,
    hue,
    is_fir: true,
  })
}

// The clumps spiral inward and upward, over a dome.
fn broadleaf(at: Vec2, radius: F32, hue: F32) -> List<Bough> {
  count = (radius * 26).to_int_clamped(1, 99)
  List.filled_by(count, k => {
    luck = scatter(at * 30 + F32(k))
    outward = direction(F32(k) * golden_angle + hue * 9) * (1 - F32(k + 1) / F32(count)).sqrt()
    Bough {
      at: at + outward * (radius * (0.72 + luck.x * 0.2)),
      radius: 0.2 + radius * 0.1 + luck.y * 0.16,
      light: daylight(outward * 1.1) * (0.95 - outward.length() * 0.25 + luck.x * 0.15),
      hue,
      is_fir: false,
    }
  })
}

fn Bough.color_at(self, place: Vec2, pixel_size: F32) -> Rgba {
  offset = (place - @at) / @radius
  turn = offset.y.atan2(offset.x + 1e-6) / math.tau
  spikes =
    (fract(turn * (9 + @radius * 8).round() + @radius * 7 + noise(place * 3) * 0.7) - 0.5).abs() * 2
  leaves = noise(place * 11 + @at * 5)
  edge = if @is_fir { 0.68 + spikes * 0.26 + leaves * 0.24 } else { 0.72 + leaves * 0.45 }
  shade = if @is_fir {
    0.45 + offset.length() * 0.35 + spikes * 0.16 + leaves * 0.14
  } else {
    0.75 + leaves * 0.3
  }

  light = @light * shade * daylight(offset * 0.8)
  rgba(
    light,
    @hue,
    if @is_fir { 1 } else { 0 },
    coverage((offset.length() - edge) * @radius, pixel_size),
  )
}

// The trees and their shadows, to lay over the picture. `camera` is the one they were drawn for.
pub fn Woods.color_at(self, place: Vec2, camera: Camera2d, colors: Palette, time: F32) -> Rgba {
  sway =
    vec2(sin(time * 1.1 + place.x * 0.45), sin(time * 0.8 + place.y * 0.6 + place.x * 0.2)) * 0.035
  uv = (place + sway - camera.top_left) / camera.size
  var shadow: F32 = 0
  jitter = noise(place * 14)
  for k in 0..4 {
    cast =
      shadow_per_meter * (0.3 + (F32(k) + jitter) * 0.4) + direction(F32(k) * golden_angle) * 0.08
    shadow += @canopy.sample(uv - cast / camera.size).a * 0.15
  }

  texel = @canopy.sample(uv)
  leaf = foliage(texel.rgb() / max(texel.a, 0.001), colors)
  rgba(0, 0.008, 0.025, 1) * (shadow * (1 - texel.a)) + leaf.opaque() * texel.a
}

fn foliage(texel: Rgb, colors: Palette) -> Rgb {
  (light, hue, is_fir) = (texel.r, texel.g, texel.b)
  broad = colors.leaves.mix(colors.other_leaves, smoothstep(0.55, 0.95, hue))
    * (0.75 + fract(hue * 3) * 0.35)
  green = broad.mix(rgb(0.025, 0.115, 0.06) * (0.8 + hue * 0.6), is_fir)
  lit = green * rgb(light * light, light.abs().pow(1.6), light)
  lit.mix(rgb(0.85, 0.87, 0.88) * saturate(light), colors.snow * smoothstep(0.5, 0.8, light))
}
