import ./helpers { pass_weeks, season_with }

test "the ledger lists the living and the lost, and leaves out what hasn't happened" {
  var season = season_with([:dry])
  season.lay(:hoofprint, 1)
  pass_weeks(edit season, 2)
  season.lay(:lily, 2)
  season.pass_week()
  season.lay(:sedge, 1)
  expect of_season(season) == [
    "",
    "Of this year's 240 eggs:",
    "    80  not yet laid",
    "    40  in foam nests",
    "    80  swimming as tadpoles",
    "    40  stranded in a dried pool",
  ]
}
