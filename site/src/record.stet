// How the staircase has done in each season, since it was last changed.
import ./seasons { Season }

// A season's flow takes a while to arrive, so it's passed only after a long spell of being open.
const seconds_to_pass = 20.0

// A wave may close the way for a moment, and that does no harm.
const seconds_to_fail = 2.0

pub type Outcome = untried | passed | failed

pub type Record {
  outcomes: [Outcome; 4] = [:untried; 4],
  season: Season = :spring,
  open_seconds: F64 = 0.0,
  blocked_seconds: F64 = 0.0,
}

pub fn Record.new() -> Record { Record {} }

pub fn Record.of(self, season: Season) -> Outcome { @outcomes[Int(season)] }

pub fn Record.is_open_all_year(self) -> Bool { @outcomes.all(it => it == :passed) }

pub fn Record.note(edit self, season: Season, is_open: Bool, seconds: F64) {
  if season != @season {
    (@season, @open_seconds, @blocked_seconds) = (season, 0.0, 0.0)
  }

  if is_open {
    (@open_seconds, @blocked_seconds) = (@open_seconds + seconds, 0.0)
    if @open_seconds >= seconds_to_pass { @outcomes[Int(season)] = :passed }
  } else {
    @blocked_seconds += seconds
    if @blocked_seconds >= seconds_to_fail {
      (@outcomes[Int(season)], @open_seconds) = (:failed, 0.0)
    }
  }
}

test "a season passes after 20 seconds open, survives a moment's block, and fails at a longer one" {
  var record = Record()
  record.note(:summer, true, 19)
  expect record.of(:summer) == :untried
  record.note(:summer, false, 1)
  record.note(:summer, true, 1)
  expect record.of(:summer) == :passed and record.of(:spring) == :untried
  record.note(:summer, false, 2)
  record.note(:summer, true, 19)
  expect record.of(:summer) == :failed
}

test "time in one season doesn't count toward the next, and a year needs all four" {
  var record = Record()
  for season in Season.all { record.note(season, true, 15) }
  expect Season.all.all(season => record.of(season) == :untried)
  for season in Season.all {
    expect not record.is_open_all_year()
    record.note(season, true, 20)
  }

  expect record.is_open_all_year()
}
