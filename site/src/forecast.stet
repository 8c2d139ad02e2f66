// How each season would go for some works, and the waypoints that a salmon would meet in it.
import ./ascent { Ascent }
import ./reaches { Reach }
import ./record { Outcome }
import ./seasons { Season }
import ./works { Works }

pub data Outlook { outcome: Outcome, ascent: Ascent }

pub data Forecast { reach: Reach, built: Works, outlooks: List<Outlook> } where outlooks.size == 4

pub fn Forecast.of(self, season: Season) -> read Outlook { @outlooks[Int(season)] }

// The season whose waypoints are listed, given the one that the player last chose.
pub fn Forecast.listed(self, chosen: Season?) -> Season {
  chosen else Season.all.first_where(season => @of(season).outcome != :passed) else :spring
}

// A forecast is shown only with the reach and the works that it was made for.
pub fn if_still_of(made: Forecast?, reach: Reach, built: Works) -> Forecast? {
  claim if result is some(it) { it.reach == reach and it.built == built }
  claim if made is some(it) and it.reach == reach and it.built == built { identical(result, made) }

  if made is some(it) and it.reach == reach and it.built == built { it } else { none }
}
