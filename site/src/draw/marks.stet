// What the survey found, drawn over the water: the pools, the route, and the place where it fails.
import gpu
import graphics as g
import shading { Quad, Rgba, Vec2, fract, mix, rgb, rgba, saturate, sin, smoothstep, vec2 }
import ./patterns { coverage }
import ../grid { cell_count, columns, rows }
import ../pools { Pool }
import ../route { Stop }
import ../survey { Survey }

pub const gold = rgb(1, 0.72, 0.12)
pub const alarm = rgb(0.95, 0.04, 0.12)
const dot_spacing: F32 = 0.42

// `order` counts up from the mouth.
data Dot { at: Vec2, order: F32 }

// Each survey differs a little from the last, so the marks glide from one to the next. `cover`
// says how much of each cell is a pool (x), and a pool that's in reach (y).
pub type Marks {
  dots: List<Dot> = [],
  blockage: Vec2? = none,
  cover: List<Vec2>,
  texture: g.Texture,
}

pub fn Marks.new() -> Marks {
  Marks {
    cover: List.filled(cell_count, Vec2.zero()),
    texture: g.create_writable_texture(columns, rows),
  }
}

// They don't glide while it's paused, since the last survey may have been of other works.
pub fn Marks.follow(edit self, found: Survey?, seconds: F32, is_paused: Bool) {
  share = if is_paused or @dots.is_empty() { 1 } else { saturate(seconds * 4) }
  var dots = dots_along(found?.climb.stops else [])
  for k, edit dot in dots {
    if @dots.get(k) is some(before) { dot.at = before.at.mix(dot.at, share) }
  }

  @dots = dots
  goal = (found?.climb.blockage).map(mark => grid.center_of(mark.cell))
  @blockage = goal.map(place => (@blockage else place).mix(place, share))
  @cover_pools(found?.pools else [], share)
}

fn Marks.cover_pools(edit self, found: [Pool], share: F32) {
  for edit cover in @cover { cover *= 1 - share }
  for pool in found {
    for cell in pool.cells {
      @cover[cell] += vec2(share, if pool.is_reachable { share } else { 0 })
    }
  }

  covers = gpu.Buffer.of(@cover)
  @texture.fill((x, y) => covers.items().get(y *% columns +% x).map(it => rgba(it.x, it.y, 0, 0)))
}

fn dots_along(stops: [Stop]) -> List<Dot> {
  line = smoothed(stops.map(stop => grid.center_of(stop.cell)))
  var dots = List<Dot>(), next: F32 = 0
  for k in 1..line.size {
    length = (line[k] - line[k - 1]).length()
    while next < length {
      dots.push(Dot { at: line[k - 1].mix(line[k], next / length), order: F32(dots.size) })
      next += dot_spacing
    }

    next -= length
  }

  dots
}

fn smoothed(line: [Vec2]) -> List<Vec2> {
  List.filled_by(line.size, k => {
    if k == 0 or k == line.size - 1 {
      line[k]
    } else {
      (line[k - 1] + line[k + 1]) / 4 + line[k] / 2
    }
  })
}

pub fn Marks.draw_pools(self, edit pass: g.RenderPass) {
  texture = @texture
  pass.fill_with_alpha(:alpha, pixel => pool_color(texture, pixel.position_2d()))
}

pub fn Marks.draw_route(self, edit pass: g.RenderPass, time: F32, pixel_size: F32) {
  pass.draw_quads(
    gpu.Buffer.of(@dots),
    :alpha,
    dot => Quad.square(dot.at, 0.25),
    (pixel, dot) => dot.color_at(pixel.position_2d(), time, pixel_size),
  )
}

// A pool in reach is bright, and has a pale rim. One that's cut off is dulled.
fn pool_color(texture: g.Texture, place: Vec2) -> Rgba {
  var cover = Vec2.zero()
  for k in 0..6 {
    nearby = place + shading.direction(F32(k) * 1.047) * 0.3
    cover += texture.sample(nearby / vec2(grid.length, grid.breadth)).rg() / 6
  }

  in_reach = cover.y / max(cover.x, 0.01)
  rim = smoothstep(0.04, 0.01, (cover.x - 0.6).abs())
  inside = smoothstep(0.45, 0.8, cover.x)
  lit = rgb(0.05, 0.6, 0.55).mix(rgb(0.7, 1, 0.85), rim).with_alpha(max(inside * 0.03, rim * 0.2))
  dulled = rgb(0.02, 0.035, 0.08).with_alpha(inside * 0.5)
  dulled.mix(lit, in_reach)
}

// A swell runs up the line of dots, the way that the salmon go.
fn Dot.color_at(self, place: Vec2, time: F32, pixel_size: F32) -> Rgba {
  outside = (place - @at).length() - 0.06 - fract(@order / 12 - time * 0.6).powi(3) * 0.04
  fill = rgb(0.1, 0.05, 0).mix(gold, coverage(outside, pixel_size))
  fill.with_alpha(max(coverage(outside, pixel_size), coverage(outside - 0.035, pixel_size) * 0.45))
}

pub fn Marks.draw_blockage(self, edit pass: g.RenderPass, time: F32, pixel_size: F32) {
  at = @blockage else return
  pass.draw_quads(
    gpu.Buffer.of([at]),
    :alpha,
    center => Quad.square(center, 1.7),
    (pixel, center) => blockage_color(pixel.position_2d() - center, time, pixel_size),
  )
}

// A white cross on a red disk, which sends out rings.
fn blockage_color(offset: Vec2, time: F32, pixel_size: F32) -> Rgba {
  (distance, age) = (offset.length(), fract(time * 0.7))
  ring = smoothstep(0.07, 0.02, (distance - mix(0.5, 1.55, age)).abs()) * (1 - age)
  arms = offset.rotate(vec2(0.7071, 0.7071)).abs()
  cross = coverage(max(min(arms.x, arms.y) - 0.05, distance - 0.26), pixel_size)
  disk = coverage(distance - 0.5, pixel_size)
  white = max(cross, disk * coverage(0.43 - distance, pixel_size))
  alarm.mix(shading.white, white).with_alpha(max(disk, ring))
}
