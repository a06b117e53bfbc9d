import ./helpers { pass_weeks, season_with }

test "each pool's row adds up its broods, and an unused pool has none" {
  var season = season_with([:dry])
  season.lay(:hoofprint, 1)
  season.lay(:lily, 1)
  season.lay(:lily, 1)
  pass_weeks(edit season, 16)
  frogs_mg = season.broods[1].frogs_mg + season.broods[2].frogs_mg
  mean_mg = frogs_mg.sum() / frogs_mg.size
  eggs = frogs_mg.sum(weight_mg => 1 + (weight_mg - 200) / 150)
  expect pool_results(season).lines().map(line => line.words().list().join(" ")) == [
    "Pool Eggs Frogs Mean size Next year's eggs",
    "Hoofprint 40 0 - 0",
    "Lily 80 {frogs_mg.size} {mean_mg} mg {eggs}",
  ]
}

test "each ending has its own verdict" {
  expect verdict(:won, 3).ends_with("You win, in year 3!")
  expect verdict(:out_of_years, 7).contains("short of the 40 clutches")
  expect verdict(:died_out, 2).ends_with("The marsh is silent.")
}
