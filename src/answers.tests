import ./helpers { pass_weeks, season_with }

test "the prompt warns of the last chance to lay" {
  var season = season_with([:rain])
  expect prompt(season) == "Week 1 forecast: steady rain. 6 clutches to lay by week 8."
  pass_weeks(edit season, 7)
  expect prompt(season) == "Week 8 forecast: steady rain. 6 clutches to lay now or never!"
  season.pass_week()
  expect prompt(season) == "Week 9 forecast: steady rain."
}

test "the prompt warns of the flood that the forecast would bring" {
  var season = season_with([:storm], eggs: 0)
  for expected in [
    "1 forecast: a storm.",
    "2 forecast: a storm (flood).",
    "3 forecast: a storm (high flood).",
  ] {
    expect prompt(season) == "Week {expected}"
    season.pass_week()
  }
}
