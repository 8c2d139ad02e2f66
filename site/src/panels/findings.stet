// What the survey says, in words.
import ../blockage { Blockage }
import ../grid
import ../play
import ../report { Report }
import ../tries
import ../view { Hang, Thread }
import ../words
import ../workshop

pub view Status(report: Report) {
  is_blocked = report.findings?.blockage is not none

  <section class="panel findings" aria-label="Survey">
    <p
      class="verdict"
      class.blocked={is_blocked}
      class.unsurveyed={report.findings is none}
      role="status"
    >
      if report.findings is none {
        "Not surveyed yet"
      } else if is_blocked {
        "The way is blocked"
      } else if report.record.is_open_all_year() {
        "Open all year round"
      } else {
        "The way is open"
      }
    </p>
    <p class="tally">
      if report.findings is some(found) {
        "{found.pools_in_reach} of {found.pools.with_noun("resting place", "resting places")} in reach, by {found.leaps.with_noun("leap", "leaps")}"
      } else {
        "Resume to see what the water does."
      }
    </p>
    <p class="home"><strong>"{report.home}"</strong> " home"</p>
  </section>
}

// Over dry land there's nothing to measure, so the line tells how to use the tool.
pub view Readings(report: Report) {
  <div class="readings">
    <p class="probe">
      if report.under_pointer is some(water) and water.depth >= 10 {
        {words.describe(water)}
      } else {
        "{workshop.tool.title}: {workshop.tool.help.lower_ascii()}"
      }
    </p>
    <p class="ledger">{report.ledger.text()}</p>
  </div>
}

// The note hangs from its mark by a thread.
pub view Hanger(thread: Thread) {
  <div
    class="thread"
    style.left="{thread.from.x.round()}px"
    style.top="{thread.from.y.round()}px"
    style.height="{thread.length.round()}px"
  ></div>
}

pub view Callout(mark: Blockage) {
  advice = words.advice_on(mark.reason)
  place = grid.center_of(mark.cell)
  pixel = play.view.pixel_of(place)
  top = play.view.note_top()
  hang: Hang = if tries.is_step(mark.reason) {
    play.view.hang_clear_of_try(place.x, workshop.reach.valley().floor(place.x))
  } else {
    :centered
  }

  // This is the margin that keeps a centered note in the window, and the arm of any other.
  (margin, arm) = match hang {
    :centered => (11.5, F32(0))
    :upstream(it) | :downstream(it) => (0.0, it)
  }

  <aside
    class="callout"
    class.upstream={hang is :upstream(_)}
    class.downstream={hang is :downstream(_)}
    style.--arm="{arm.round()}px"
    style.left="clamp({margin}rem, {pixel.x.round()}px, 100vw - {margin}rem)"
    style.top="{top.round()}px"
  >
    <p><strong>{advice.fault}</strong></p>
    <p>{advice.detail}</p>
    <p><em>{advice.remedy}</em></p>
  </aside>
}
