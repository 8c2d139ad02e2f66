// The page: a canvas that fills the window, with panels over it.
import browser
import shading { Vec2, vec2 }
import site
import widgets/shortcuts
import widgets/toasts
import widgets/tooltips
import ./forecaster
import ./grid
import ./hotkeys
import ./note_layout { Thread }
import ./panels/calendar { Clock, Seasons }
import ./panels/findings { Readings, Status }
import ./panels/note { Note, NoteThread }
import ./panels/outlook { Flags, ForecastPanel }
import ./panels/title { Title }
import ./panels/toolbar { Edits, Tools, WeirHeight }
import ./play
import ./workshop

const config = site.Config { wasm: ["site/src/trial"] }

fn place_of(event: PointerEvent) -> Vec2 { play.view.place_under(vec2(F32(event.x), F32(event.y))) }

// A stroke belongs to the pointer that began it, so a second finger can't drag it about.
var drawing_pointer = 0

fn is_followed(event: PointerEvent) -> Bool {
  not workshop.is_drawing or event.id == @drawing_pointer
}

fn press(event: PointerEvent) {
  if event.button != 0 or not is_followed(event) { return }
  @drawing_pointer = event.id
  workshop.press(place_of(event))
}

view Page() {
  var listener = shortcuts.Listener()

  // The list of reaches counts as a text field, but has no use for any of these keys.
  fn hear(event: KeyEvent) {
    key = KeyEvent { ..event, in_text_field: false }
    if @listener.press(key, hotkeys.commands) is some(order) { hotkeys.obey(order) }
  }

  <main
    class="dark"
    style.--note-top="{note_layout.top_in(play.view).round()}px"
    style.--note-width="{note_layout.width_rems}rem"
    style.--note-height="{note_layout.height_rems}rem"
    on.keydown={hear(event)}
  >
    <canvas
      role="img"
      aria-label="A steep river seen from above, where salmon leap from pool to pool."
      on.mount={play.draw_on(element)}
      on.pointerdown={press(event)}
      on.pointermove={if is_followed(event) { workshop.move_to(place_of(event)) }}
      on.pointerup={if is_followed(event) { workshop.release() }}
      on.pointerleave={if is_followed(event) { workshop.cancel() }}
      on.pointercancel={if is_followed(event) { workshop.cancel() }}
    ></canvas>
    if play.has_gpu == false { <p class="panel apology">"This page needs WebGPU."</p> }
    if play.report is some(report) {
      thread = (report.findings?.blockage).map(it => Thread.of(grid.center_of(it.cell), play.view))

      // The thread comes first, so that it passes behind the flags when it glides to a new place.
      if thread is some(it) { <NoteThread thread={it}/> }
      if forecaster.is_open and forecaster.current is some(found) {
        <Flags found={found} thread={thread}/>
      }
      <header>
        <Title/>
        <Seasons report={report}/>
        <Status report={report}/>
      </header>
      if report.findings?.blockage is some(mark) and thread is some(it) {
        <Note mark={mark} thread={it}/>
      }
      if forecaster.is_open { <ForecastPanel/> }
      <footer>
        <div class="controls"><Tools/><WeirHeight/><Edits/><Clock/></div>
        <Readings report={report}/>
      </footer>
    }
    <toasts.ToastList/>
    <tooltips.Tooltips/>
  </main>
}
