// Draws the world, from the bed up.
import browser
import graphics as g
import shading { Rgb, Vec2, rgb, smoothstep, vec2 }
import ./ground { Ground }
import ./palette { Palette }
import ./stage { Stage }
import ./stones
import ./surface { Surface }
import ../view { View }
import ../works { Works }
import ../world { World }

// What the ground was last drawn for.
data Plan { built: Works, view: View, width: g.Extent, height: g.Extent }

// What's kept on the GPU from one frame to the next.
pub type Scene { water: Surface, land: (Plan, Ground)? = none }

pub fn Scene.new() -> Scene { Scene { water: Surface() } }

pub fn Scene.draw(edit self, canvas: HTMLCanvasElement, world: World, view: View) {
  var frame = g.Frame.new(canvas)
  (width, height) = if view.is_tall() {
    (frame.height, frame.width)
  } else {
    (frame.width, frame.height)
  }

  land = @ground_for(world, Plan { built: world.built, view, width, height })
  @water.update(world)
  stage = Stage {
    land,
    water: @water,
    colors: Palette.of(world.year),
    time: F32(world.seconds() % 600),
    pixel_size: view.camera().size.x / F32(width),
  }

  picture = frame.render_to_texture(width, height, shading.transparent, (edit pass) => {
    pass.camera = view.camera()
    stage.draw_river(edit pass, world.run)
  })

  frame.render_to_screen(shading.black, (edit pass) => pass.fill(pixel => {
    vignette = 1.06 - (pixel.uv - vec2(0.5, 0.45)).length_squared() * 0.55
    pixel.sample(picture, view.unturn(pixel.uv)).rgb() * stage.colors.sun * vignette
  }))
}

fn Scene.ground_for(edit self, world: World, take plan: Plan) -> Ground {
  if @land is some((drawn, land)) and drawn == plan { return land }
  valley = world.reach.valley()
  laid = stones.of_works(world.reach.dam(), valley, stones.concrete)
    + stones.of_works(world.built, valley, stones.sandstone)
  land = Ground(valley, laid, plan.view.camera(), plan.width, plan.height)
  @land = (plan, land)
  land
}
