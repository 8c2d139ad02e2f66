// Keeps a forecast of the standing works while the player has it open. A worker makes it, from a
// copy of the works, so the real river neither waits for it nor is touched by it.
import worker
import ./forecast { Forecast }
import ./seasons { Season }
import ./trial
import ./workshop

pub var is_open = false
pub var chosen: Season? = none
var latest: Forecast? = none

// The browser couldn't start a worker, as when the page has gone offline.
pub var has_failed = false

pub live current = forecast.if_still_of(@latest, workshop.reach, workshop.built)

pub fn toggle() { @is_open = not @is_open }

pub fn choose(season: Season) { @chosen = season }

// Starting again stops the worker that was busy with the last works.
task keep_forecast {
  restart on @is_open, workshop.reach, workshop.built

  // Once a forecast is withdrawn, it doesn't come back, even if its works do.
  (@latest, @has_failed) = (@current, false)
  if not @is_open or @latest is not none { return }
  (reach, built) = (workshop.reach, workshop.built)
  @latest = await worker.run(() => trial.forecast_for(reach, built))
  @has_failed = @latest is none
}
