// Tries some works for a year, in a river of their own. It's a World without the salmon, the foam
// or the soundings between surveys, which take time and make no difference to the record.
import ./ascent { Ascent }
import ./forecast { Forecast, Outlook }
import ./reaches { Reach }
import ./record { Record }
import ./river { River }
import ./seasons { Season, Year }
import ./soundings { Soundings }
import ./survey { Survey, ticks_between_surveys }
import ./works { Works }
import ./world { World }

part proofs/trial

// The water of a season's last open survey, and of its last blocked one.
data Surveys { open: Soundings? = none, blocked: Soundings? = none }

pub type Trial {
  reach: Reach,
  river: River,
  is_open: Bool,
  year: Year = Year(),
  record: Record = Record(),
  ticks: Size = 0,
  last: List<Surveys> = List.filled(4, Surveys {}),
} where last.size == 4
  claim 0 <= @record.open_seconds <= @year.seconds
  claim every it in @last { it.are_sorted() }

spec fn Surveys.are_sorted(self) -> Bool {
  (if @open is some(waters) { is_way_open(waters) })
    and (if @blocked is some(waters) { not is_way_open(waters) })
}

// The page runs this as Wasm, where it takes a third of the time.
export fn forecast_for(reach: Reach, built: Works) -> Forecast {
  claim result.reach == reach and identical(result.built, built)

  // No season is said to pass over a blockage, or not to pass without one to show for it.
  claim every it in result.outlooks { (it.outcome == :passed) == (it.ascent.blockages() == 0) }

  var trial = Trial(reach, built)
  for season in Season.all {
    while trial.year.season == season { trial.advance() }
  }

  Forecast { reach, built, outlooks: Season.all.map(season => trial.outlook(season)) }
}

fn Trial.new(reach: Reach, built: Works) -> Trial {
  river = reach.flooded(built)
  Trial { reach, is_open: is_way_open(Soundings.of(river)), river }
}

fn Trial.advance(edit self) {
  @ticks += 1
  @river.advance(@reach.inflow(@year.wetness))
  if @ticks % ticks_between_surveys == 0 {
    waters = Soundings.of(@river)
    @is_open = is_way_open(waters)
    edit last = @last[Int(@year.season)]
    if @is_open { last.open = waters } else { last.blocked = waters }
  }

  @record.advance(edit @year, @is_open)
}

fn is_way_open(waters: Soundings) -> Bool { Survey.of(waters).climb.blockage is none }

fn Trial.outlook(self, season: Season) -> Outlook {
  claim result.outcome == @record.of(season)
  claim (result.outcome == :passed) == (result.ascent.blockages() == 0)

  (outcome, last) = (@record.of(season), @last[Int(season)])
  waters = if outcome == :passed {
    last.open else panic("a season passes only after 20 seconds open")
  } else {
    last.blocked else panic("a season that's never blocked passes")
  }

  Outlook { outcome, ascent: Ascent.of(waters) }
}
