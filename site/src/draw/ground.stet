// The land, with no water on it. It takes long to work out and seldom changes, so it's kept in
// two textures.
import gpu
import graphics as g
import shading { Camera2d, Rgb, Rgba, Vec2, noise, rgb, rgba, smoothstep, vec2 }
import ./palette { Palette }
import ./patterns { Tile, daylight, flat, rough, tile_at }
import ./stones { Stone }
import ../valley { Valley }

// Each frame tints the grass in `colors` for the season. `relief` holds a Relief.
pub data Ground { colors: g.Texture, relief: g.Texture }

// All but `height` say how much of the pixel something covers. A `crest` is a stone of a weir. In
// the texture, green is 1 for one of those and 2 for a boulder.
pub data Relief { height: F32, stone: F32, crest: F32, grass: F32, petals: F32 }

pub fn Ground.new(
  valley: Valley,
  laid: List<Stone>,
  camera: Camera2d,
  width: g.Extent,
  height: g.Extent,
) -> Ground {
  all = gpu.Buffer.of(stones.along_banks(valley) + laid)
  pixel_size = camera.size.x / F32(width)
  colors = g.create_texture_by_drawing(
    width,
    height,
    shading.transparent,
    sampler: flat,
    (edit pass) => {
      pass.camera = camera
      pass.fill(pixel => color_at(valley, pixel.position_2d()))
      pass.draw_quads(
        all,
        :multiply,
        it => it.quad(),
        (pixel, it) => it.shadow_at(pixel.position_2d()).opaque(),
      )
      pass.draw_quads(
        all,
        :alpha,
        it => it.quad(),
        (pixel, it) => it.color_at(pixel.position_2d(), pixel_size),
      )
    },
  )

  relief = g.create_texture_by_drawing(
    width,
    height,
    shading.transparent,
    sampler: flat,
    (edit pass) => {
      pass.camera = camera
      pass.fill_with_alpha(:replace, pixel => relief_of_land(valley, pixel.position_2d()))
      pass.draw_quads(
        all,
        :max,
        it => it.quad(),
        (pixel, it) => rgba(try it.height_at(pixel.position_2d()), 2 - it.square, 0, 0),
      )
    },
  )

  Ground { colors, relief }
}

pub fn Ground.relief_at(self, uv: Vec2) -> Relief {
  texel = @relief.sample(uv)
  stone = min(texel.g, 1)
  Relief {
    height: texel.r,
    stone,
    crest: stone - max(texel.g - 1, 0),
    grass: texel.b * (1 - stone),
    petals: texel.a * (1 - stone),
  }
}

fn relief_of_land(valley: Valley, place: Vec2) -> Rgba {
  grass = grassiness(valley, place)
  bump = (0.45 - pebble_at(valley, place).offset.length()) * 0.09
  bloom = tile_at(place * 3.8)
  is_in_patch = smoothstep(0.62, 0.7, noise(place * 0.6 + 30) * 0.7 + bloom.luck.x * 0.3)
  petals = smoothstep(0.2, 0.1, bloom.offset.length() + bloom.luck.y * 0.07) * is_in_patch * grass
  rgba(valley.height(place) + bump, 0, grass, petals)
}

fn grassiness(valley: Valley, place: Vec2) -> F32 {
  smoothstep(1.15, 1.35, valley.inland(place) + (rough(place * 1.6) - 0.5) * 1.1)
}

// The gravel is finer behind the dam, where the salmon spawn.
fn pebble_at(land: Valley, place: Vec2) -> Tile {
  bent = place + vec2(noise(place * 2), noise(place * 2 + 40)) * 0.12
  is_fine = place.x > valley.dam_x or noise(place * 0.7 + land.seed) > 0.62
  tile_at(bent * (if is_fine { F32(6.5) } else { F32(3.6) }))
}

fn color_at(valley: Valley, place: Vec2) -> Rgb {
  height = valley.height(place)
  downhill = vec2(
    height - valley.height(place + vec2(0.1, 0)),
    height - valley.height(place + vec2(0, 0.1)),
  ) / 0.1
  gravel = gravel_color(pebble_at(valley, place))
  gravel.mix(rgb(0.1, 0.2, 0.04) * turf(place), grassiness(valley, place))
    * daylight(downhill * 0.45)
}

fn gravel_color(pebble: Tile) -> Rgb {
  rock =
    rgb(0.36, 0.35, 0.34).mix(rgb(0.52, 0.4, 0.25), pebble.luck.x) * (0.7 + pebble.luck.y * 0.5)
  is_rock = smoothstep(0.02, 0.16, pebble.gap) * smoothstep(0.72, 0.6, pebble.offset.length())
  rgb(0.24, 0.19, 0.13).mix(rock * daylight(pebble.offset * 1.3), is_rock)
}

fn turf(place: Vec2) -> F32 {
  blades = noise(place.rotate(vec2(0.8, 0.6)) * vec2(22, 7) + noise(place * 1.5) * 9)
  0.45 + rough(place * 0.4) * 0.6 + noise(place * 3.5) * 0.16 + blades * 0.24
}

// How the land looks in this season, where no water covers it.
pub fn Ground.dry_color(self, uv: Vec2, place: Vec2, colors: Palette) -> Rgb {
  (plain, relief) = (@colors.sample(uv).rgb(), @relief_at(uv))
  summery = plain.mix(plain * colors.grass, relief.grass).mix(colors.petals, relief.petals)

  // Snow covers the grass, and settles on the tops of stones, which are their brightest parts.
  drift = colors.snow * (relief.grass * 0.8 + plain.g * 0.8) - noise(place * 0.8) * 0.25
  summery.mix(
    rgb(0.5, 0.58, 0.7).mix(rgb(0.86, 0.86, 0.86), smoothstep(0.05, 0.34, plain.g)),
    smoothstep(0.04, 0.12, drift),
  )
}
