// The page: it steps the world 60 times a second, and draws it on each frame.
import browser
import gpu
import graphics
import shading { vec2 }
import ./draw/scene { Scene }
import ./reaches { Reach }
import ./view { View }
import ./world { World, tick_seconds }

var screen: HTMLCanvasElement? = none
var has_gpu: Bool? = none

// A browser may take its GPU away, as after a long sleep, and then have none for a while.
task find_gpu {
  loop {
    @has_gpu = await gpu.start()
    if @has_gpu == true {
      await gpu.lost()
      @has_gpu = none
    }

    await sleep(2s)
  }
}

task play {
  run while @has_gpu == true and @screen is some(canvas)

  var world = World(:brook, Reach.brook.as_found()), scene = Scene()
  var last_frame = await Window.next_frame(), unspent = tick_seconds / 4.0
  loop {
    now = await Window.next_frame()

    // Steps are all the same length. A hidden tab gets no frames, so the gap is limited.
    unspent += min((now - last_frame) / 1000.0, 0.1)
    last_frame = now
    while unspent >= tick_seconds {
      world.step()
      unspent -= tick_seconds
    }

    graphics.resize_to_display(canvas)
    (width, height) = Window.size()
    scene.draw(canvas, world, View { window: vec2(F32(max(width, 1)), F32(max(height, 1))) })
  }
}

view Page() {
  <main>
    <canvas
      role="img"
      aria-label="A steep river seen from above, where salmon leap from pool to pool."
      on.mount={@screen = element}
    ></canvas>
    if @has_gpu == false { <p>"This page needs WebGPU."</p> }
  </main>
}
