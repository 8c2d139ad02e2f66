import random
import ./ascent { Waypoint }
import ./grid
import ./record { Outcome }
import ./staircases { changed, notch_of, thin }
import ./words
import ./world { World }

fn outcomes(found: Forecast) -> List<Outcome> { found.outlooks.map(it => it.outcome) }

fn outline(found: Forecast, season: Season) -> List<Text> {
  found.of(season).ascent.waypoints.map(waypoint => match waypoint {
    :leap(_) => "leap"
    :blockage(mark) => words.advice_on(mark.reason).fault
  })
}

// Whether a waypoint is a blockage within a leap of one of Alder Brook's weirs, counted from the
// mouth.
fn is_at_weir(waypoint: Waypoint, number: Int) -> Bool {
  notch = notch_of(Reach.brook.example(), number)
  waypoint is :blockage(mark) and 0 < notch.x - grid.center_of(mark.cell).x < 2
}

test "Alder Brook as found fails in summer and winter, at its fourth weir alone" {
  set_time_limit(3m)
  found = forecast_for(:brook, Reach.brook.as_found())
  expect outcomes(found) == [:passed, :failed, :passed, :failed]
  expect outline(found, :spring) == List.filled(7, "leap")
  expect outline(found, :summer) == ["leap", "leap", "leap", thin, "leap", "leap", "leap"]

  waypoints = found.of(:summer).ascent.waypoints
  expect waypoints[0] is :leap(leap) and 430 < leap.height <= 440 and 870 <= leap.depth < 880
  expect waypoints[3] is :blockage(mark) and mark.reason is :crest_too_thin(70..=79)
  expect is_at_weir(waypoints[3], 4)
}

test "without its second notch too, Alder Brook lists both blockages" {
  set_time_limit(3m)
  found = forecast_for(:brook, Reach.brook.as_found().without_notch(weir: 2))
  expect outcomes(found) == [:passed, :failed, :passed, :failed]
  for season in [Season.summer, Season.winter] {
    expect outline(found, season) == ["leap", thin, "leap", thin, "leap", "leap", "leap"]
    waypoints = found.of(season).ascent.waypoints
    expect is_at_weir(waypoints[1], 2) and is_at_weir(waypoints[3], 4)
  }
}

test "Raven Gorge as found fails in spring, with nowhere to rest" {
  set_time_limit(3m)
  found = forecast_for(:gorge, Reach.gorge.as_found())
  expect outcomes(found) == [:failed, :passed, :passed, :passed]
  expect outline(found, :spring)
    == ["leap", "leap", "leap", "leap", "leap", "Nowhere to rest", "leap", "leap"]
  expect found.of(:spring).ascent.is_past_dam
}

test "a cleared gorge fails all year, and its flood has no pool to go on from" {
  set_time_limit(3m)
  found = forecast_for(:gorge, Works {})
  expect outcomes(found) == [:failed, :failed, :failed, :failed]
  expect outline(found, :spring).last() == "Too fast to swim"
  expect not found.of(:spring).ascent.is_past_dam
}

test "each example passes all four seasons, with no blockages" {
  set_time_limit(3m)
  reach = each(Reach.all)
  for it in forecast_for(reach, reach.example()).outlooks {
    expect it.outcome == :passed and it.ascent.blockages() == 0 and it.ascent.is_past_dam
  }
}

// The slow way to a forecast: open the reach, watch it for two minutes, and note every survey.
fn watched(reach: Reach, built: Works) -> Forecast {
  var real = World(reach, built), seen = List<(Season, Bool, Soundings)>()
  for tick in 1..=120 * 60 + 10 {
    real.advance()
    if tick % 30 != 0 { continue }
    seen.push((real.year.season, real.survey.shown()?.climb.blockage is none, real.waters))
  }

  Forecast {
    reach,
    built,
    outlooks: Season.all.map(season => {
      outcome = real.record.of(season)
      (_, _, waters) = seen.last_where(it => it.0 == season and it.1 == (outcome == :passed))
        else panic("it had such a survey")
      Outlook { outcome, ascent: Ascent.of(waters) }
    }),
  }
}

test "without its first notch, Alder Brook's example leaves autumn neither passed nor failed" {
  set_time_limit(3m)
  built = Reach.brook.example().without_notch(weir: 1)
  found = forecast_for(:brook, built)
  expect outcomes(found) == [:passed, :failed, :untried, :passed]
  expect found == watched(:brook, built)
}

test "whatever is built, the forecast is what a year of watching the river finds" {
  set_time_limit(5m)
  (reach, seed) = (each(Reach.all), each(0..2))
  var rng = random.new(seed * 4 + Int(reach)), real = World(reach, reach.example())
  for _ in 0..3 { real.rebuild(changed(real, edit rng)) }
  expect forecast_for(reach, real.built) == watched(reach, real.built)
}
