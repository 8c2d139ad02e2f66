// The layers of one frame, from the bed up.
import gpu
import graphics as g
import shading { Camera2d }
import ./fish { Body }
import ./ground { Ground }
import ./marks { Marks }
import ./palette { Palette }
import ./splashes
import ./surface { Surface }
import ./woods { Woods }
import ../run { Run }

// What the layers' shaders share. `pixel_size` is in meters.
pub data Stage {
  land: Ground,
  trees: Woods,
  camera: Camera2d,
  water: Surface,
  colors: Palette,
  time: F32,
  pixel_size: F32,
}

pub fn Stage.draw_river(self, edit pass: g.RenderPass, run: Run, guide: read Marks?) {
  bodies = run.fish.map(Body.of)
  (under, above) = (bodies.filter(it => it.lift == 0), bodies.filter(it => it.lift > 0))
  pass.fill(pixel => @water.color_at(@land, pixel.uv, pixel.position_2d(), @colors, @time))
  pass.draw_quads(
    gpu.Buffer.of(run.redds),
    :alpha,
    at => splashes.redd_quad(at),
    (pixel, at) => splashes.redd_color(at, pixel.position_2d()),
  )
  if guide is some(shown) { shown.draw_pools(edit pass) }
  @draw_fish(edit pass, under)
  pass.fill_with_alpha(:alpha, pixel => @water.foam_at(@land, pixel.uv, pixel.position_2d(), @time))
  pass.draw_quads(
    gpu.Buffer.of(run.splashes),
    :alpha,
    it => splashes.splash_quad(it),
    (pixel, it) => splashes.splash_color(it, pixel.position_2d()),
  )
  if guide is some(shown) { shown.draw_route(edit pass, @time, @pixel_size) }
  @draw_fish(edit pass, above)
}

pub fn Stage.draw_woods(self, edit pass: g.RenderPass) {
  pass.fill_with_alpha(
    :premultiplied,
    pixel => @trees.color_at(pixel.position_2d(), @camera, @colors, @time),
  )
}

fn Stage.draw_fish(self, edit pass: g.RenderPass, bodies: [Body]) {
  all = gpu.Buffer.of(bodies)
  pass.draw_quads(
    all,
    :multiply,
    it => it.shadow_quad(),
    (pixel, it) => it.shadow_at(pixel.uv).opaque(),
  )
  pass.draw_quads(
    all,
    :alpha,
    it => it.quad(),
    (pixel, it) => {
      color = try it.color_at(pixel.uv, @pixel_size)
      surface.through_water(color.rgb(), if it.lift > 0 { 0 } else { 0.1 }, @colors)
        .with_alpha(color.a)
    },
  )
}
