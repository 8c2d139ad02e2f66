// What the survey says, in words.
import ../report { Report }
import ../words
import ../workshop

pub view Status(report: Report) {
  is_blocked = report.findings?.blockage is not none

  <section class="panel findings" aria-label="Survey">
    <p
      class="verdict"
      class.blocked={is_blocked}
      class.unsurveyed={report.findings is none}
      role="status"
    >
      if report.findings is none {
        "Not surveyed yet"
      } else if is_blocked {
        "The way is blocked"
      } else if report.record.is_open_all_year() {
        "Open all year round"
      } else {
        "The way is open"
      }
    </p>
    <p class="tally">
      if report.findings is some(found) {
        "{found.pools_in_reach} of {found.pools.with_noun("resting place", "resting places")} in reach, by {found.leaps.with_noun("leap", "leaps")}"
      } else {
        "Resume to see what the water does."
      }
    </p>
    <p class="home"><strong>"{report.home}"</strong> " home"</p>
  </section>
}

// Over dry land there's nothing to measure, so the line tells how to use the tool.
pub view Readings(report: Report) {
  <div class="readings">
    <p class="probe">
      if report.under_pointer is some(water) and water.depth >= 10 {
        {words.describe(water)}
      } else {
        "{workshop.tool.title}: {workshop.tool.help.lower_ascii()}"
      }
    </p>
    <p class="ledger">{report.ledger.text()}</p>
  </div>
}
