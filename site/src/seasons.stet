// The turning year.
pub const season_seconds = 30.0

// How long a season's flow takes to arrive, all the way down the channel.
pub const changing_seconds = 9.0

// `wetness` runs from 0.0 for the least flow of the year to 1.0 for the most.
pub table Season | title: Str | water: Str  | wetness: F64 {
  spring         | "Spring"   | "flood"     | 1.0
  summer         | "Summer"   | "trickle"   | 0.0
  autumn         | "Autumn"   | "rains"     | 0.45
  winter         | "Winter"   | "low water" | 0.15
}

pub fn Season.next(self) -> Season { Season.all[(Int(self) + 1) % 4] }

// `seconds` is how long this season has lasted. `wetness` follows the season's own, a little late.
pub type Year {
  pub readonly season: Season = :spring,
  pub readonly previous: Season = :spring,
  pub readonly seconds: F64 = 0.0,
  pub readonly wetness: F64 = 1.0,
}

pub fn Year.new() -> Year { Year {} }

pub fn Year.advance(edit self, seconds: F64) {
  @seconds += seconds
  if @seconds >= season_seconds { @skip_to(@season.next()) }
  @wetness += (@season.wetness - @wetness) * seconds * 0.6
}

pub fn Year.has_just_turned(self) -> Bool { @seconds == 0 }

pub fn Year.skip_to(edit self, season: Season) {
  (@previous, @season, @seconds) = (@season, season, 0.0)
}

test "the flood eases to a trickle in summer, and comes again after winter" {
  var year = Year()
  for _ in 0..310 { year.advance(0.1) }
  expect year.season == :summer and 0.3 < year.wetness < 0.8
  for _ in 0..100 { year.advance(0.1) }
  expect year.wetness < 0.01
  for _ in 0..900 { year.advance(0.1) }
  expect year.season == :spring and year.wetness > 0.99
}
