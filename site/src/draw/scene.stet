// Draws a frame, and keeps what the GPU needs from one frame to the next.
import browser
import graphics as g
import shading { vec2 }
import ./flecks { Flecks }
import ./ground { Ground }
import ./marks { Marks }
import ./palette { Palette }
import ./section { Section }
import ./sketch
import ./stage { Stage }
import ./stones
import ./surface { Surface }
import ./witness { Witness }
import ./woods { Woods }
import ../tools { Change }
import ../view { View }
import ../works { Works }
import ../world { World }

// What the ground and the woods were last drawn for.
data Plan { built: Works, view: View, width: g.Extent, height: g.Extent }

pub type Scene {
  water: Surface,
  guide: Marks,
  drifting: Flecks,
  land: (Plan, Ground, Woods)? = none,
  witness: Witness? = none,
  was_skipped: Bool = false,
}

pub fn Scene.new() -> Scene {
  Scene { water: Surface(), guide: Marks(), drifting: Flecks() }
}

// If the GPU skipped the scenery, this has it drawn again as soon as the GPU is drawing.
pub fn Scene.check_scenery(edit self) {
  if @witness.take() is some(witness) { @was_skipped = not await witness.was_drawn() }
  if @was_skipped and await Witness().was_drawn() { (@land, @was_skipped) = (none, false) }
}

// `seconds` have passed since the last frame, and the world has gone `pace` times as fast.
pub fn Scene.follow(edit self, world: World, seconds: F32, pace: F32) {
  @water.update(world)
  @drifting.advance(@water, seconds * pace, clock_of(world))
  @guide.follow(world.survey.shown(), seconds, world.is_paused)
}

// The picture is drawn with the river running across it, and then turned to suit the window.
pub fn Scene.draw(edit self, canvas: HTMLCanvasElement, world: World, view: View, change: Change?) {
  var frame = g.Frame.new(canvas)
  stage = @stage_for(frame, world, view)
  valley = world.reach.valley()
  section = Section { valley, base: view.section_base(), stage }
  picture = frame.render_to_texture(stage.width, stage.height, shading.transparent, (edit pass) => {
    pass.camera = stage.camera
    stage.draw_river(edit pass, world.run, @guide, @drifting)
    stage.draw_woods(edit pass)
    if not view.is_tall() { section.draw(edit pass, world) }
    if change is some(it) {
      sketch.draw(edit pass, it, world.built, valley, stage.pixel_size)
    }

    @guide.draw_blockage(edit pass, stage.time, stage.pixel_size)
  })

  frame.render_to_screen(shading.black, (edit pass) => pass.fill(pixel => {
    vignette = 1.06 - (pixel.uv - vec2(0.5, 0.45)).length_squared() * 0.55
    pixel.sample(picture, view.unturn(pixel.uv)).rgb() * stage.colors.sun * vignette
  }))
}

fn Scene.stage_for(edit self, frame: g.Frame, world: World, view: View) -> Stage {
  width = if view.is_tall() { frame.height } else { frame.width }
  height = if view.is_tall() { frame.width } else { frame.height }
  (land, trees) = @scenery(world, Plan { built: world.built, view, width, height })
  Stage {
    land,
    trees,
    camera: view.camera(),
    water: @water,
    colors: Palette.of(world.year),
    time: clock_of(world),
    pixel_size: view.camera().size.x / F32(width),
    width,
    height,
  }
}

// An F32 gets coarse as it grows, so the shaders' clock starts again every 20 minutes.
fn clock_of(world: World) -> F32 { F32(world.seconds() % 1200) }

fn Scene.scenery(edit self, world: World, take plan: Plan) -> (Ground, Woods) {
  if @land is some((drawn, land, trees)) and drawn == plan { return (land, trees) }
  valley = world.reach.valley()
  laid = stones.of_works(world.reach.dam(), valley, stones.concrete)
    + stones.of_works(world.built, valley, stones.sandstone)
  land = Ground(valley, laid, plan.view.camera(), plan.width, plan.height)
  trees = Woods(valley, plan.view.camera(), plan.width, plan.height)
  (@land, @witness) = ((plan, land, trees), Witness())
  (land, trees)
}
