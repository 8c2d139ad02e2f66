// Salmon as they look from above. They come in silver, and turn red as they climb.
import math
import shading { Quad, Rgb, Rgba, Vec2, noise, rgb, saturate, sin, smoothstep, vec2 }
import ./patterns { coverage, shadow_per_meter }
import ../salmon { Salmon, Try }

// `along` reaches from the middle to the snout. `lift` is its height above the water.
pub data Body {
  at: Vec2,
  along: Vec2,
  bend: F32,
  tail: F32,
  vigor: F32,
  lift: F32,
  redness: F32,
  opacity: F32,
}

pub fn Body.of(fish: Salmon) -> Body {
  body = Body.going_along(fish)
  if fish.activity is :trying(it) { body.rearing(it, fish.progress(), fish.arc()) } else { body }
}

fn Body.going_along(fish: Salmon) -> Body {
  lift = if fish.activity is :leaping(rise) { fish.height() - rise * fish.progress() } else { 0 }

  // It looks larger as it comes nearer, and shorter while it points steeply up or down.
  pitch = if fish.activity is :leaping(_) { (fish.progress() * 2 - 1).powi(2) * 0.15 } else { 0 }
  Body {
    at: fish.at - vec2(0, lift * 0.35),
    along: fish.pose.facing * (fish.length / 2 * (1 + lift * 0.55 - pitch)),
    bend: fish.pose.bend + lift * 0.7 * (if fish.pose.facing.y > 0 { 1 } else { -1 }),
    tail: fish.pose.tail,
    vigor: fish.pose.vigor,
    lift,
    redness: 0.35 + smoothstep(0, 16, fish.at.x) * 0.65,
    opacity: if fish.activity is :leaving {
      smoothstep(1, 0.3, fish.progress())
    } else {
      smoothstep(-1, -0.2, fish.at.x)
    },
  }
}

// A leap arcs over, head first. In a try the salmon lunges, rears up on its tail and thrashes, and
// then slips back tail first.
fn Body.rearing(self, attempt: Try, progress: F32, arc: F32) -> Body {
  Body {
    ..self,
    at: @at + attempt.toward * (salmon.lunge * arc),
    along: @along * (1 + arc * 0.15),
    bend: @bend + sin(progress * math.tau * 2) * 1.5 * arc.sqrt(),
    lift: F32(attempt.height) / 1000 * arc,
  }
}

pub fn Body.quad(self) -> Quad {
  Quad { center: @at, across: @along * 1.1, down: @along.perpendicular() * 0.8 }
}

pub fn Body.shadow_quad(self) -> Quad {
  Quad { ..@quad(), center: @at + shadow_per_meter * (0.3 + @lift * 1.3) }
}

// Straightens the body out. x runs from -1 at the tail to 1 at the snout, and y from the spine.
fn Body.straightened(self, uv: Vec2) -> Vec2 {
  point = (uv * 2 - 1) * vec2(1.1, 0.8)
  behind = saturate((0.7 - point.x) / 1.7)
  wave = sin(@tail + point.x * 2.8) * (0.015 + behind * behind * (0.09 + @vigor * 0.17))
  vec2(point.x, point.y - wave - @bend * (point.x * point.x - 0.3) * 0.3)
}

fn girth(x: F32) -> F32 {
  saturate((1 - x) / 0.7).pow(0.62) * (0.045 + smoothstep(-0.85, 0.25, x) * 0.165)
}

fn outside_trunk(point: Vec2) -> F32 {
  max(point.y.abs() - girth(point.x), max(point.x - 0.99, -0.78 - point.x))
}

fn outside_fins(point: Vec2) -> F32 {
  side = point.y.abs()
  tail = max(side - (-0.55 - point.x) * 0.5, max(-0.93 - side * 0.6 - point.x, -1.06 - point.x))
  min(
    tail,
    min(
      outside_fin(vec2(point.x - 0.46, side - 0.16), 0.3),
      outside_fin(vec2(point.x + 0.16, side - 0.12), 0.19),
    ),
  )
}

// A leaf shape that sweeps back from its root.
fn outside_fin(from_root: Vec2, length: F32) -> F32 {
  local = from_root.rotate(vec2(-0.72, -0.69))
  along = local.x / length
  local.y.abs() - along * (1 - along * along) * length * 0.55 + max(-along, 0) * 2
}

pub fn Body.color_at(self, uv: Vec2, pixel_size: F32) -> Rgba? {
  (point, edge) = (@straightened(uv), pixel_size / @along.length())
  (trunk, fins) = (coverage(outside_trunk(point), edge), coverage(outside_fins(point), edge))
  if trunk + fins == 0 { return none }

  fin = rgb(0.16, 0.2, 0.09).mix(rgb(0.5, 0.08, 0.04), smoothstep(-0.9, -0.4, point.x) * @redness)
  fin.mix(@skin(point), trunk).with_alpha(max(trunk, fins * 0.9) * @opacity)
}

fn Body.skin(self, point: Vec2) -> Rgb {
  across = saturate(point.y.abs() / max(girth(point.x), 0.01))
  flank = rgb(0.62, 0.62, 0.66).mix(rgb(0.92, 0.075, 0.035), @redness)
  back = flank * (0.5 + smoothstep(0, 0.5, across) * 0.5)
  head = rgb(0.3, 0.36, 0.32).mix(rgb(0.2, 0.3, 0.07), @redness)
  spots = smoothstep(0.7, 0.85, noise(point * 22)) * (1 - across) * 0.6
  eye = smoothstep(0.036, 0.02, (vec2(point.x, point.y.abs()) - vec2(0.76, 0.075)).length())
  color = back.mix(head, smoothstep(0.5, 0.6, point.x + across * across * 0.07))
  gleam = smoothstep(0.06, 0, (point.y + girth(point.x) * 0.45).abs()) * (0.05 + @lift * 0.3)
  color * ((1.1 - across.powi(4) * 0.55) * (1 - max(spots, eye))) + shading.gray(gleam)
}

pub fn Body.shadow_at(self, uv: Vec2) -> Rgb {
  point = @straightened(uv)
  shade = smoothstep(0.09, -0.09, min(outside_trunk(point), outside_fins(point))) * @opacity
  shading.white.mix(rgb(0.4, 0.48, 0.58), shade)
}
