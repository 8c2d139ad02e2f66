// How the staircase has done in each season, since it was last changed.
import ./seasons { Season, Year, changing_seconds, tick_seconds }

// A season's flow takes a while to arrive, so it needs a long spell of being open.
const seconds_to_pass = 20.0

// A wave may close the way for a moment, and that does no harm.
const seconds_to_fail = 2.0

pub type Outcome = untried | passed | failed

// The counts of seconds are for the season that's under way.
pub type Record {
  outcomes: [Outcome; 4] = [:untried; 4],
  pub readonly open_seconds: F64 = 0.0,
  blocked_seconds: F64 = 0.0,
}

pub fn Record.new() -> Record { Record {} }

pub spec fn Record.is_blank(self) -> Bool {
  @open_seconds == 0 and @blocked_seconds == 0 and every season: Season { @of(season) == :untried }
}

pub fn Record.of(self, season: Season) -> Outcome { @outcomes[Int(season)] }

pub fn Record.is_open_all_year(self) -> Bool {
  claim result == every season: Season { @of(season) == :passed }

  @outcomes.all(it => it == :passed)
}

// Moves the year on by a tick, and enters that tick in the record. The `verdict` is whether the way
// is open, and is none while the works haven't been surveyed.
pub fn Record.advance(edit self, edit year: Year, verdict: Bool?) {
  proved require 0 <= @open_seconds <= year.seconds
  claim 0 <= @open_seconds <= year.seconds
  claim every season: Season {
    if @of(season) == :passed and (old self).of(season) != :passed {
      season == old year.season and old year.seconds + tick_seconds >= 30
    }
  }

  if year.advance(tick_seconds) is some(ended) { return @end_season(ended) }

  // A season isn't blamed for a blockage that's left over from the one before.
  is_open = verdict else return
  if is_open or year.seconds > changing_seconds { @count(year.season, is_open, tick_seconds) }
}

pub fn Record.begin_season(edit self) {
  claim @open_seconds == 0 and @blocked_seconds == 0
  claim every season: Season { @of(season) == (old self).of(season) }

  (@open_seconds, @blocked_seconds) = (0.0, 0.0)
}

// This is for a season that has run its whole length, and nothing else passes one.
fn Record.end_season(edit self, season: Season) {
  claim @of(season) == if old @open_seconds >= 20 { :passed } else { (old self).of(season) }
  claim every other: Season { other == season or @of(other) == (old self).of(other) }
  claim @open_seconds == 0 and @blocked_seconds == 0

  if @open_seconds >= seconds_to_pass { @outcomes[Int(season)] = :passed }
  @begin_season()
}

pub fn Record.count(edit self, season: Season, is_open: Bool, seconds: F64) {
  spec open_for = old @open_seconds + seconds
  spec blocked_for = old @blocked_seconds + seconds

  // A block of 2 seconds fails a season, and starts the count of open water again.
  claim @of(season)
    == if not is_open and blocked_for >= 2 { :failed } else { (old self).of(season) }
  claim if is_open { identical(@open_seconds, open_for) and @blocked_seconds == 0 }
  claim if not is_open { identical(@blocked_seconds, blocked_for) }
  claim if not is_open and blocked_for >= 2 { @open_seconds == 0 }
  claim every other: Season { other == season or @of(other) == (old self).of(other) }

  if is_open {
    (@open_seconds, @blocked_seconds) = (@open_seconds + seconds, 0.0)
  } else {
    @blocked_seconds += seconds
    if @blocked_seconds >= seconds_to_fail {
      (@outcomes[Int(season)], @open_seconds) = (:failed, 0.0)
    }
  }
}
