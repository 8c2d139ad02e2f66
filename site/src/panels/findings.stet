// What the survey says, in words.
import shading { vec2 }
import ../blockage { Blockage }
import ../grid
import ../play
import ../report { Report }
import ../words

pub view Status(report: Report) {
  <section class="panel findings" aria-label="Survey">
    <p class="verdict" class.blocked={report.blockage is not none} role="status">
      if report.blockage is not none {
        "The way is blocked"
      } else if report.record.is_open_all_year() {
        "Open all year round"
      } else {
        "The way is open"
      }
    </p>
    <p class="tally">
      "{report.pools_in_reach} of {report.pools.with_noun("pool", "pools")} in reach, by {report.leaps.with_noun("leap", "leaps")}"
    </p>
    <p class="home"><strong>"{report.home}"</strong> " home"</p>
  </section>
}

// The note hangs from its mark by a thread, so that it's out on the bank and hides no water.
pub view Callout(mark: Blockage) {
  advice = words.advice_on(mark.reason)
  place = grid.center_of(mark.cell)
  pixel = play.view.pixel_of(place)
  below = if play.view.is_tall() { pixel.y + 50 } else { play.view.pixel_of(vec2(place.x, 12.6)).y }

  <div
    class="thread"
    style.left="{pixel.x.round()}px"
    style.top="{pixel.y.round()}px"
    style.height="{(below - pixel.y).round()}px"
  ></div>
  <aside
    class="callout"
    style.left="clamp(11.5rem, {pixel.x.round()}px, 100vw - 11.5rem)"
    style.top="{below.round()}px"
  >
    <p><strong>{advice.fault}</strong></p>
    <p>{advice.detail}</p>
    <p><em>{advice.remedy}</em></p>
  </aside>
}
