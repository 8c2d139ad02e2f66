// Advances the world 60 times a second, draws it on each frame, and reports on it to the page.
import browser
import gpu
import graphics
import shading { vec2 }
import widgets/toasts
import ./draw/scene { Scene }
import ./report { Report }
import ./seasons { Season, tick_seconds }
import ./view { View }
import ./workshop
import ./world { World }

pub table Pace | times: F64 {
  paused       | 0.0
  normal       | 1.0
  hurried      | 3.0
}

const longest_gap = 0.1
const report_milliseconds = 200.0

var screen: HTMLCanvasElement? = none
pub var has_gpu: Bool? = none
pub var view = View { window: vec2(1, 1) }
pub var report: Report? = none
pub var pace = Pace.normal
var wanted_season: Season? = none

// This is kept outside the task that runs it, so that it outlasts the loss of a GPU.
var kept_world: World? = none

pub fn toggle(other: Pace) {
  @pace = if @pace == other { :normal } else { other }
}

pub fn skip_to(season: Season) { @wanted_season = season }

pub fn draw_on(canvas: HTMLCanvasElement) { @screen = canvas }

// A browser may take its GPU away, as after a long sleep, and then have none for a while.
task find_gpu {
  loop {
    @has_gpu = await gpu.start()
    if @has_gpu == true {
      await gpu.lost()
      @has_gpu = none
    }

    await sleep(2s)
  }
}

task run_river {
  run while @has_gpu == true and @screen is some(canvas)
  restart on workshop.reach

  if @kept_world?.reach != workshop.reach { @kept_world = World(workshop.reach, workshop.built) }
  var scene = Scene()
  var last_frame = await Window.next_frame(), last_report = -report_milliseconds
  var unspent = tick_seconds / 4.0
  loop {
    now = await Window.next_frame()
    await scene.check_scenery()
    edit world = @kept_world else panic("it was made above")

    // Ticks are all the same length. A hidden tab gets no frames, so the gap is limited.
    seconds = min((now - last_frame) / 1000.0, longest_gap)
    last_frame = now
    world.set_paused(@pace == :paused)
    if world.built != workshop.built { world.rebuild(workshop.built) }
    if @wanted_season.take() is some(season) { world.skip_to(season) }

    // A slow machine hurries less, so that its frames don't get longer and longer.
    unspent += min(seconds * @pace.times, longest_gap)
    while unspent >= tick_seconds {
      world.advance()
      unspent -= tick_seconds
    }

    fit_window(canvas)
    scene.follow(world, F32(seconds), F32(@pace.times))
    scene.draw(canvas, world, @view, workshop.preview())

    // While it's paused, the panels mustn't lag behind the picture.
    if world.is_paused or now - last_report >= report_milliseconds {
      (@report, last_report) = (Report.of(world, workshop.pointer), now)
    }
  }
}

// Only a toast that has a button goes when this stops, as it must once the works change.
task congratulate {
  run while @report?.record.is_open_all_year() == true

  news = "{workshop.reach.title} is open in all four seasons."
  next = workshop.reach.next() else {
    _ = await toasts.show_with_button(news, "OK", kind: :success, duration: 5s)
    return
  }

  if await toasts.show_with_button(news, "On to {next.title}", kind: :success, duration: 30s) {
    workshop.go_to(next)
  }
}

fn fit_window(canvas: HTMLCanvasElement) {
  graphics.resize_to_display(canvas)
  (width, height) = Window.size()
  fitted = View { window: vec2(F32(max(width, 1)), F32(max(height, 1))) }
  if fitted != @view { @view = fitted }
}
