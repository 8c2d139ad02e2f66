// The page: a canvas that fills the window, with panels over it.
import browser
import ./panels/findings { Callout, Status }
import ./play

view Page() {
  <main class="dark">
    <canvas
      role="img"
      aria-label="A steep river seen from above, where salmon leap from pool to pool."
      on.mount={play.draw_on(element)}
    ></canvas>
    if play.has_gpu == false { <p class="panel apology">"This page needs WebGPU."</p> }
    if play.report is some(report) {
      <header>
        <section class="panel reach"><h1>"A Staircase for Salmon"</h1></section>
        <Status report={report}/>
      </header>
      if report.blockage is some(mark) { <Callout mark={mark}/> }
      <footer><p class="ledger">{report.ledger.text()}</p></footer>
    }
  </main>
}
