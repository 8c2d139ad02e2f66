// The layers of one frame, from the bed up.
import gpu
import graphics as g
import shading { Camera2d, Vec2, mix, smoothstep }
import ./fish { Body }
import ./flecks { Flecks }
import ./ground { Ground, Relief }
import ./marks { Marks }
import ./palette { Palette }
import ./splashes
import ./surface { Surface }
import ./woods { Woods }
import ../grid
import ../run { Run }

// What the layers' shaders share. `pixel_size` is in meters.
pub data Stage {
  land: Ground,
  trees: Woods,
  camera: Camera2d,
  water: Surface,
  colors: Palette,
  time: F32,
  pixel_size: F32,
  width: g.Extent,
  height: g.Extent,
}

// Swimmers are drawn again faintly over the foam, so that they're never quite lost in it.
pub fn Stage.draw_river(self, edit pass: g.RenderPass, run: Run, guide: Marks, drifting: Flecks) {
  bodies = run.fish.map(Body.of)
  (swimmers, leapers) = (bodies.filter(it => it.lift == 0), bodies.filter(it => it.lift > 0))
  pass.fill(pixel => @water.color_at(@land, pixel.uv, pixel.position_2d(), @colors, @time))
  @confine(edit pass, 0, grid.breadth)
  splashes.draw_redds(edit pass, run.redds)
  guide.draw_pools(edit pass)
  @draw_shadows(edit pass, swimmers)
  @draw_bodies(edit pass, swimmers)

  pass.fill_with_alpha(:alpha, pixel => @water.foam_at(@land, pixel.uv, pixel.position_2d(), @time))
  drifting.draw(edit pass, @water, @colors, @pixel_size)
  guide.draw_route(edit pass, @time, @pixel_size)
  @draw_bodies(edit pass, swimmers, strength: 0.6)
  splashes.draw(edit pass, run.splashes)
  @draw_shadows(edit pass, leapers)
  @draw_bodies(edit pass, leapers)
  @release(edit pass)
}

pub fn Stage.draw_woods(self, edit pass: g.RenderPass) {
  pass.fill_with_alpha(
    :premultiplied,
    pixel => @trees.color_at(pixel.position_2d(), @camera, @colors, @time),
  )
}

// Keeps later draws between two y's, so that their shaders aren't run for the whole picture.
pub fn Stage.confine(self, edit pass: g.RenderPass, top: F32, bottom: F32) {
  first = ((top - @camera.top_left.y) / @pixel_size).to_int_clamped(0, @height)
  last = ((bottom - @camera.top_left.y) / @pixel_size).ceil().to_int_clamped(first, @height)
  pass.set_scissor(0, first, @width, last - first)
}

pub fn Stage.release(self, edit pass: g.RenderPass) { pass.set_scissor(0, 0, @width, @height) }

pub fn Stage.relief_at(self, place: Vec2) -> Relief {
  @land.relief_at((place - @camera.top_left) / @camera.size)
}

// How much of a swimmer here is hidden by a stone that stands up to the surface. In a pause it
// can't swim out from under a new one, so that hides it altogether.
fn Stage.overhang(self, place: Vec2) -> F32 {
  (relief, patch) = (@relief_at(place), @water.at(place))
  relief.stone * smoothstep(0.45, 0.25, patch.level - relief.height) * mix(0.85, 1, patch.newly_set)
}

fn Stage.draw_shadows(self, edit pass: g.RenderPass, bodies: [Body]) {
  pass.draw_quads(
    gpu.Buffer.of(bodies),
    :multiply,
    it => it.shadow_quad(),
    (pixel, it) => {
      place = pixel.position_2d()
      hidden = if it.lift > 0 { 0 } else { @overhang(place) * @water.at(place).newly_set }
      it.shadow_at(pixel.uv).mix(shading.white, hidden).opaque()
    },
  )
}

fn Stage.draw_bodies(self, edit pass: g.RenderPass, bodies: [Body], strength: F32 = 1.0) {
  pass.draw_quads(
    gpu.Buffer.of(bodies),
    :alpha,
    it => it.quad(),
    (pixel, it) => {
      color = try it.color_at(pixel.uv, @pixel_size)
      if it.lift > 0 { return color }
      showing = strength * (1 - @overhang(pixel.position_2d()))
      surface.through_water(color.rgb(), 0.1, @colors).with_alpha(color.a * showing)
    },
  )
}
