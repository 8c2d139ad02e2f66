fn with_outcomes(outcomes: [Outcome]) -> Forecast {
  ascent = Ascent { waypoints: [], is_past_dam: true }
  outlooks = outcomes.map(outcome => Outlook { outcome, ascent })
  Forecast { reach: :brook, built: Works {}, outlooks }
}

test "the season listed is the one chosen, or else the first that doesn't pass, or else spring" {
  close = with_outcomes([:passed, :passed, :untried, :failed])
  expect close.listed(none) == :autumn and close.listed(:summer) == :summer
  expect with_outcomes([:passed, :passed, :passed, :passed]).listed(none) == :spring
}
