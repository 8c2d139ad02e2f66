// A ghost of what the pointer is about to build or remove.
import gpu
import graphics as g
import shading { Quad, Rgb, Vec2, rgb }
import ./marks
import ./patterns { coverage }
import ./stones
import ../tools { Change }
import ../valley { Valley }
import ../works { Piece, Works }

pub fn draw(
  edit pass: g.RenderPass,
  change: Change,
  built: Works,
  valley: Valley,
  pixel_size: F32,
) {
  (piece, tint) = match change {
    :add(added) => (added, rgb(1, 0.9, 0.6))
    :remove(index) => (built.pieces.get(index) else return, marks.alarm)
    :hint(_) => return
  }

  if piece is :notch(at) { return draw_ring(edit pass, at, tint, pixel_size) }
  ghosts = gpu.Buffer.of(stones.of_works(Works { pieces: [piece] }, valley, stones.sandstone))
  pass.draw_quads(
    ghosts,
    :alpha,
    it => it.quad(),
    (pixel, it) => {
      color = try it.color_at(pixel.position_2d(), pixel_size)
      color.rgb().mix(tint, 0.35).with_alpha(color.a * 0.8)
    },
  )
}

fn draw_ring(edit pass: g.RenderPass, at: Vec2, tint: Rgb, pixel_size: F32) {
  pass.draw_quads(
    gpu.Buffer.of([at]),
    :alpha,
    center => Quad.square(center, 1),
    (pixel, center) => {
      outside = (pixel.position_2d() - center).length() - works.notch_radius
      tint.with_alpha(
        max(coverage(outside.abs() - 0.04, pixel_size), coverage(outside, pixel_size) * 0.3)
      )
    },
  )
}
