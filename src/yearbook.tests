import ./helpers { deal_clutches, pass_weeks, season_with }

test "each pool's row adds up its broods, and an unused pool has none" {
  var season = season_with([:dry])
  season.lay(:hoofprint, 1)
  season.lay(:lily, 1)
  season.lay(:lily, 1)
  pass_weeks(edit season, 16)
  frogs_mg = season.broods[1].frogs_mg + season.broods[2].frogs_mg
  mean_mg = frogs_mg.sum() / frogs_mg.size
  eggs = frogs_mg.sum(weight_mg => 1 + (weight_mg - 200) / 150)
  expect pool_results(season).lines().map(line => line.words().list().join(" ")) == [
    "Pool Eggs Frogs Mean size Next year's eggs",
    "Hoofprint 40 0 - 0",
    "Lily 80 {frogs_mg.size} {mean_mg} mg {eggs}",
  ]
}

test "each ending has its own verdict" {
  expect verdict(:won, 3).ends_with("You win, in year 3!")
  expect verdict(:out_of_years, 7).contains("short of the 40 clutches")
  expect verdict(:died_out, 2).ends_with("The marsh is silent.")
}

// Deals the clutches around five pools, and plays the season out.
fn play_season(edit game: Game) {
  deal_clutches(edit game, [:rut, :claypan, :wallow, :sedge, :lily])
  while not game.season.is_over() { game.pass_week() }
}

test "a year's opening names just the pools that have fish" {
  var game = Game(each(0..10), 4)
  while not game.is_over() {
    if game.season.is_over() { game.start_next_year() }
    news = year_opening(game).join(" ")
    expect Site.all.all(
      site => news.contains(site.title) == (game.season.marsh.pool(site).fish > 0)
    )
    play_season(edit game)
  }
}

test "the history gives each year's eggs and frogs, and the clutches that the next began with" {
  var game = Game(each(0..10), 7), expected = List<Text>()
  for year in 1..=3 {
    eggs = game.season.eggs_in_hand
    play_season(edit game)
    frogs = game.season.broods.sum(brood => brood.frogs_mg.size)
    row = "{year}, {game.season.outlook().words} {eggs} {frogs}"
    if game.is_over() { break }
    game.start_next_year()
    expected.push("{row} {game.season.clutches_in_hand()}")
    rows = history(game.results())[1].lines()[1..].map(line => line.words().list().join(" "))
    expect rows == expected
  }

  expect not expected.is_empty()
}
