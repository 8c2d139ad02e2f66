// The turning year, which is the world's clock.

// The time that passes for the viewer in one tick. The water runs a little faster than life, so
// that a new pool fills while someone is still watching.
pub const tick_seconds = 1.0 / 60.0

pub const season_seconds = 30.0

// How long a season's flow takes to arrive, all the way down the channel.
pub const changing_seconds = 9.0

// `wetness` runs from 0.0 for the least flow of the year to 1.0 for the most.
pub table Season | title: Str | water: Str  | wetness: F64 {
  spring         | "Spring"   | "flood"     | 1.0
  summer         | "Summer"   | "trickle"   | 0.0
  autumn         | "Autumn"   | "rains"     | 0.45
  winter         | "Winter"   | "low water" | 0.15
}

pub fn Season.next(self) -> Season { Season.all[(Int(self) + 1) % 4] }

// `seconds` is how long this season has lasted. `wetness` follows the season's own, a little late.
// The land's colors are `fading_from` those of the season that it last left, or was skipped from.
pub type Year {
  pub readonly season: Season = :spring,
  pub readonly fading_from: Season = :spring,
  pub readonly seconds: F64 = 0.0,
  pub readonly wetness: F64 = 1.0,
}

pub fn Year.new() -> Year { Year {} }

// Returns the season that has just run its whole length, if one has.
pub fn Year.advance(edit self, seconds: F64) -> Season? {
  @seconds += seconds
  ended = if @seconds >= season_seconds { some(@season) } else { none }
  if ended is not none { @skip_to(@season.next()) }
  @wetness += (@season.wetness - @wetness) * seconds * 0.6
  ended
}

pub fn Year.skip_to(edit self, season: Season) {
  (@fading_from, @season, @seconds) = (@season, season, 0.0)
}

test "the flood eases to a trickle in summer, and comes again after winter" {
  var year = Year()
  for _ in 0..310 { _ = year.advance(0.1) }
  expect year.season == :summer and 0.3 < year.wetness < 0.8
  for _ in 0..100 { _ = year.advance(0.1) }
  expect year.wetness < 0.01
  for _ in 0..900 { _ = year.advance(0.1) }
  expect year.season == :spring and year.wetness > 0.99
}
