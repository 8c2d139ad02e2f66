// The rings and drops that a leap throws up, and the eggs in the gravel.
import gpu
import graphics as g
import shading { Quad, Rgba, Vec2, noise, rgb, saturate, smoothstep }
import ./patterns { tile_at }
import ../run { Splash, splash_seconds }

pub fn draw(edit pass: g.RenderPass, splashes: [Splash]) {
  pass.draw_quads(
    gpu.Buffer.of(splashes),
    :alpha,
    it => Quad.square(it.at, 1.5),
    (pixel, it) => splash_color(it, pixel.position_2d()),
  )
}

pub fn radius_of(splash: Splash) -> F32 {
  0.15 + saturate(splash.age / splash_seconds).sqrt() * 0.95
}

fn splash_color(splash: Splash, place: Vec2) -> Rgba {
  (offset, age) = (place - splash.at, saturate(splash.age / splash_seconds))
  radius = radius_of(splash)
  ragged = offset.length() + (noise(place * 7) - 0.5) * 0.14
  ring = smoothstep(0.08, 0, (ragged - radius).abs())
    + smoothstep(0.05, 0, (ragged - radius * 0.6).abs()) * 0.6
  boil = smoothstep(0.5, 0.1, ragged) * saturate(0.6 - age * 1.5)

  // The drops are a pattern that grows with the ring, so they fly outward.
  spray = tile_at(offset / radius * 4 + splash.at * 9)
  drops =
    smoothstep(0.24, 0.12, spray.offset.length()) * smoothstep(1.35, 1, offset.length() / radius)
  shading.white.with_alpha(saturate(ring * 0.45 + boil + drops * (1 - age) * 1.5) * (1 - age))
}

pub fn draw_redds(edit pass: g.RenderPass, redds: [Vec2]) {
  pass.draw_quads(
    gpu.Buffer.of(redds),
    :alpha,
    at => Quad.square(at, 0.5),
    (pixel, at) => redd_color(at, pixel.position_2d()),
  )
}

// A salmon sweeps the gravel clean before she lays in it.
fn redd_color(at: Vec2, place: Vec2) -> Rgba {
  distance = (place - at).length()
  egg = tile_at(place * 11)
  is_egg = smoothstep(0.45, 0.3, egg.offset.length())
    * smoothstep(0.24, 0.2, (place - egg.offset / 11 - at).length())
  rgb(0.3, 0.5, 0.42)
    .mix(rgb(1, 0.36, 0.06), is_egg)
    .with_alpha(max(smoothstep(0.5, 0.15, distance) * 0.4, is_egg * 0.9))
}
