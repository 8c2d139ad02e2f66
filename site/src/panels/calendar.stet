// The four seasons, each with how the staircase did in it, and the controls for time.
import icons { Icon }
import ../forecaster
import ../play
import ../record { Outcome }
import ../report { Report }
import ../seasons { Season, season_seconds }

pub view Seasons(report: Report) {
  <div class="panel bar seasons" role="group" aria-label="Seasons">
    for season in Season.all {
      is_now = season == report.year.season
      percent = if is_now { (report.year.seconds / season_seconds * 100).round() } else { 0.0 }
      <button
        class="ghost season"
        aria-label={season.title}
        aria-current={is_now}
        data-outcome={report.record.of(season).name}
        data-tip="Skip to the {season.name} {season.water}"
        on.click={play.skip_to(season)}
      >
        <span>{season.title} <Badge outcome={report.record.of(season)}/></span>
        <small>
          if is_now { "{report.inflow.to_fixed(1)} m³/s" } else { {season.water} }
        </small>
        <i style.width="{percent}%"></i>
      </button>
    }
  </div>
}

view Badge(outcome: Outcome) {
  match outcome {
    :passed => <Icon name={icons.circle_check} class="passed"/>
    :failed => <Icon name={icons.circle_x} class="failed"/>
    :untried => <Icon name={icons.circle_dashed} class="untried"/>
  }
}

pub view Clock() {
  <div class="panel bar" role="group" aria-label="Time">
    <button
      class="ghost icon"
      aria-label="Pause"
      aria-pressed={play.pace == :paused}
      data-tip="Pause"
      data-tip-keys="P"
      on.click={play.toggle(:paused)}
    >
      <Icon name={icons.pause}/>
    </button>
    <button
      class="ghost icon"
      aria-label="Hurry"
      aria-pressed={play.pace == :hurried}
      data-tip="Three times as fast"
      data-tip-keys="F"
      on.click={play.toggle(:hurried)}
    >
      <Icon name={icons.fast_forward}/>
    </button>
    <button
      class="ghost foresee"
      aria-label="Forecast"
      aria-pressed={forecaster.is_open}
      data-tip="Forecast the whole year"
      data-tip-keys="Y"
      on.click={forecaster.toggle()}
    >
      <Icon name={icons.calendar_search}/>
      <span>"Forecast"</span>
    </button>
  </div>
}
