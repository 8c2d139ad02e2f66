// A GPU may skip a draw and report nothing. That matters for a picture that's drawn once and kept,
// so a single white pixel is drawn along with it, and read back.
import graphics as g
import shading
import ./patterns

pub type Witness { pixel: g.Texture }

pub fn Witness.new() -> Witness {
  Witness {
    pixel: g.create_texture_by_drawing(
      1,
      1,
      shading.transparent,
      sampler: patterns.flat,
      (edit pass) => pass.fill(_ => shading.white),
    ),
  }
}

pub fn Witness.was_drawn(self) -> Bool { (await @pixel.read()).any(it => it != 0) }
