// The stones of weirs, the boulders, and the rocks that lie along the banks.
import shading { Quad, Rgb, Rgba, Vec2, noise, random, rgb, saturate, smoothstep, vec2 }
import ./patterns { coverage, daylight, rough, shadow_per_meter }
import ../grid
import ../valley { Valley }
import ../works { Works }

const block_meters: F32 = 0.62

// `along` is a unit vector, and `half` is half of the stone's size along it and across it. `top` is
// a height. A `square` of 1 is a dressed block, and of 0 a round boulder.
pub data Stone { at: Vec2, along: Vec2, half: Vec2, top: F32, tall: F32, square: F32, color: Rgb }

pub const sandstone = rgb(0.56, 0.46, 0.33)
pub const concrete = rgb(0.46, 0.48, 0.48)
const granite = rgb(0.33, 0.33, 0.35)

pub fn of_works(built: Works, valley: Valley, color: Rgb) -> List<Stone> {
  var stones = List<Stone>()
  for piece in built.pieces {
    if piece is :weir(line, height) { stones.append(blocks(line, height, built, valley, color)) }
  }

  stones.sort_by(stone => stone.top)
  for piece in built.pieces {
    if piece is :boulder(at, radius) {
      stones.push(boulder(at, radius, valley.floor(at.x) + works.boulder_height))
    }
  }

  stones
}

// These are only scenery, so they keep above the water.
pub fn along_banks(valley: Valley) -> List<Stone> {
  var stones = List<Stone>()
  for k in 0..1500 {
    at = vec2(random(k * 3) * 70 - 15, random(k * 3 + 1) * grid.breadth)
    if not 1.0 < valley.inland(at) < 1.8 or noise(at * 0.35) < 0.45 { continue }
    radius = 0.13 + random(k * 3 + 2).powi(3) * 0.42
    stones.push(boulder(at, radius, valley.height(at) + radius))
  }

  stones
}

fn boulder(at: Vec2, radius: F32, top: F32) -> Stone {
  luck = patterns.scatter(at * 100)
  Stone {
    at,
    along: shading.direction(luck.x * 6),
    half: vec2(1.1, 0.98) * radius,
    top,
    tall: radius,
    square: 0,
    color: granite.mix(sandstone, luck.y * 0.4),
  }
}

// Lays blocks along a weir, so that there's a joint at each edge of a notch.
fn blocks(line: [Vec2], height: F32, built: Works, valley: Valley, color: Rgb) -> List<Stone> {
  points = works.finely_divided(line)
  var stones = List<Stone>(), start = 0
  for k in 1..points.size {
    (from, to) = (points[start], points[k])
    is_notch = built.is_notched(from)
    is_long_enough = (to - from).length() > block_meters * (0.8 + random(start) * 0.5)
    is_cut = is_notch != built.is_notched(to) or k == points.size - 1
    if not is_cut and (is_notch or not is_long_enough) { continue }
    start = k

    at = from.mix(to, 0.5)
    tall = height - (if is_notch { works.notch_depth } else { 0 })
    if valley.height(at) > valley.floor(at.x) + tall + 0.8 { continue }
    stones.push(Stone {
      at,
      along: (to - from).normalize() else vec2(0, 1),
      half: vec2((to - from).length() / 2 + 0.035, works.wall_radius + 0.03 + random(k) * 0.05),
      top: valley.floor(at.x) + tall,
      tall: if is_notch { 0.1 } else { tall * 0.5 },
      square: 1,
      color: color * (if is_notch { 0.4 } else { 0.8 + patterns.scatter(at * 100).x * 0.35 }),
    })
  }

  stones
}

pub fn Stone.quad(self) -> Quad { Quad.square(@at, @half.length() + @tall + 0.3) }

// How far a place is outside the stone's outline.
fn Stone.outside(self, place: Vec2) -> F32 {
  local = vec2((place - @at).dot(@along), (place - @at).cross(@along))
  corner = min(@half.x, @half.y) * (1 - @square * 0.62)
  beyond = local.abs() - @half + corner
  chips = (noise(place * (2.2 + @square * 3) + @at) - 0.5) * @half.y * (0.4 - @square * 0.25)
  beyond.max(Vec2.zero()).length() + min(max(beyond.x, beyond.y), 0) - corner + chips
}

// How far the stone's face has fallen from its top, at its rounded edge.
fn Stone.fall(self, place: Vec2) -> F32 {
  shoulder = @half.y * (0.9 - @square * 0.55)
  saturate(1 + @outside(place) / shoulder).powi(2) * shoulder * 0.8 + rough(place * 3 + @at) * 0.07
}

pub fn Stone.shadow_at(self, place: Vec2) -> Rgb {
  cast = shadow_per_meter * @tall
  outside = min(@outside(place - cast * 0.4), @outside(place - cast))
  shading.white.mix(rgb(0.42, 0.48, 0.6), smoothstep(0.14, -0.14, outside))
}

pub fn Stone.color_at(self, place: Vec2, pixel_size: F32) -> Rgba? {
  outside = @outside(place)
  if outside > pixel_size { return none }

  fall = @fall(place)
  downhill = vec2(@fall(place + vec2(0.02, 0)) - fall, @fall(place + vec2(0, 0.02)) - fall) / 0.02
  moss = smoothstep(0.56, 0.7, rough(place * 1.7 + 9)) * 0.6
  grain = 0.85 + noise(place * 26) * 0.3
  rim = 1 - smoothstep(-0.05, 0, outside) * 0.45
  lit = @color.mix(rgb(0.17, 0.23, 0.06), moss) * (grain * rim * daylight(downhill))
  lit.with_alpha(coverage(outside, pixel_size))
}

// A block counts as flat right out to its joints, so that no water shows between two of them.
pub fn Stone.height_at(self, place: Vec2) -> F32? {
  if @outside(place) > 0.01 { return none }
  @top - @fall(place) * (1 - @square) * 0.7
}
