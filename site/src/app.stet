// The page: a canvas that fills the window, with panels over it.
import browser
import shading { Vec2, vec2 }
import widgets/toasts
import widgets/tooltips
import ./panels/findings { Callout, Status }
import ./panels/toolbar { Edits, Tools }
import ./play
import ./workshop

fn place_of(event: PointerEvent) -> Vec2 { play.view.place_under(vec2(F32(event.x), F32(event.y))) }

view Page() {
  <main class="dark">
    <canvas
      role="img"
      aria-label="A steep river seen from above, where salmon leap from pool to pool."
      on.mount={play.draw_on(element)}
      on.pointerdown={if event.button == 0 { workshop.press(place_of(event)) }}
      on.pointermove={workshop.move_to(place_of(event))}
      on.pointerup={workshop.release()}
      on.pointerleave={workshop.cancel()}
      on.pointercancel={workshop.cancel()}
    ></canvas>
    if play.has_gpu == false { <p class="panel apology">"This page needs WebGPU."</p> }
    if play.report is some(report) {
      <header>
        <section class="panel reach"><h1>"A Staircase for Salmon"</h1></section>
        <Status report={report}/>
      </header>
      if report.blockage is some(mark) { <Callout mark={mark}/> }
      <footer>
        <div class="controls"><Tools/><Edits/></div>
        <p class="ledger">{report.ledger.text()}</p>
      </footer>
    }
    <toasts.ToastList/>
    <tooltips.Tooltips/>
  </main>
}
