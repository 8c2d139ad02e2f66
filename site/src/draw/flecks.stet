// Bubbles and leaves that ride on the current, and show where it runs and where it eddies. They
// live on the GPU, and move at the water's true speed.
import gpu
import graphics as g
import shading { Quad, Rgba, Vec2, direction, fract, rgb, saturate, smoothstep, vec2 }
import ./palette { Palette }
import ./patterns { coverage, scatter }
import ./surface { Surface }
import ../grid

const count = 3000

// `life` runs from 0 to 1, and then the fleck starts again somewhere else.
data Fleck { at: Vec2, velocity: Vec2, life: F32, luck: Vec2 }

pub type Flecks { all: gpu.Buffer<Fleck> }

pub fn Flecks.new() -> Flecks {
  Flecks {
    all: gpu.Buffer.filled_by(count, k => {
      luck = scatter(vec2(F32(k), 3))
      Fleck { at: somewhere(luck * 900), velocity: Vec2.zero(), life: luck.y, luck }
    }),
  }
}

fn somewhere(seed: Vec2) -> Vec2 { scatter(seed) * vec2(grid.length, grid.breadth) }

pub fn Flecks.advance(edit self, water: Surface, seconds: F32, time: F32) {
  @all.each((_, edit fleck) => {
    fleck.velocity = water.at(fleck.at).velocity
    fleck.at += fleck.velocity * seconds
    fleck.life += seconds / (if fleck.is_leaf() { 16 } else { 2 + fleck.luck.y * 3 })
    if fleck.life >= 1 {
      (fleck.at, fleck.life) = (somewhere(fleck.luck * 900 + time), 0)
    }
  })
}

pub fn Flecks.draw(
  self,
  edit pass: g.RenderPass,
  water: Surface,
  colors: Palette,
  pixel_size: F32,
) {
  pass.draw_quads(
    @all,
    :alpha,
    it => it.quad(),
    (pixel, it) => {
      afloat = smoothstep(0.03, 0.1, water.at(pixel.position_2d()).depth)
      color = it.color_at(pixel.uv * 2 - 1, colors, pixel_size)
      color.rgb().with_alpha(color.a * afloat * saturate(it.life * 8) * saturate((1 - it.life) * 5))
    },
  )
}

fn Fleck.is_leaf(self) -> Bool { @luck.x < 0.06 }

// A bubble is drawn out into a streak by its speed.
fn Fleck.quad(self) -> Quad {
  if @is_leaf() {
    along = direction(@luck.y * 40 + @life * 9 + @at.x) * 0.15
    return Quad { center: @at, across: along, down: along.perpendicular() * 0.6 }
  }

  along = @velocity.normalize() else vec2(1, 0)
  Quad {
    center: @at,
    across: along * (0.04 + @velocity.length() * 0.16),
    down: along.perpendicular() * 0.035,
  }
}

// `point` runs from -1 to 1 across the quad.
fn Fleck.color_at(self, point: Vec2, colors: Palette, pixel_size: F32) -> Rgba {
  if not @is_leaf() {
    strength = 0.15 + smoothstep(0.1, 1, @velocity.length()) * 0.45
    return rgb(0.85, 0.97, 1).with_alpha(smoothstep(1, 0.2, point.length()) * strength)
  }

  // Only a few leaves are afloat until autumn brings down the rest.
  has_fallen = smoothstep(0, 0.1, colors.leaf_fall - @luck.y)
  shape = coverage(point.y.abs() - (1 - point.x * point.x) * 0.8 + 0.1, pixel_size * 8)
  colors.leaves.mix(colors.other_leaves, fract(@luck.y * 13)).with_alpha(shape * has_fallen)
}
