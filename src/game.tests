import random
import ./helpers { deal_clutches }
import ./tadpole { Tadpole }
import ./weather { Sky }

test eggs_from_frog {
  200 => 1
  349 => 1
  350 => 2
  500 => 3
}

// Plays out the season, and returns each week's sky.
fn finish_season(edit game: Game) -> List<Sky?> {
  var skies = List<Sky?>()
  while not game.season.is_over() {
    game.pass_week()
    skies.push(game.season.last_sky())
  }

  skies
}

const all_but_oxbow: List<Site> = [:hoofprint, :rut, :claypan, :wallow, :sedge, :lily]

test "a year without frogs ends the game" {
  var game = Game(1, 7)
  _ = finish_season(edit game)
  expect game.ending() == :died_out
  expect game.results() == [YearResult { outlook: :ordinary, eggs: 240, frogs: 0, next_eggs: 0 }]
}

test "the frogs' weights set next year's eggs, and the game ends with its last year" {
  var game = Game(1, 2), expected = 0
  deal_clutches(edit game, all_but_oxbow)
  _ = finish_season(edit game)
  for brood in game.season.broods {
    for weight_mg in brood.frogs_mg { expected += 1 + (weight_mg - 200) / 150 }
  }

  game.start_next_year()
  expect game.year() == 2 and game.season.ledger().eggs == expected
  deal_clutches(edit game, all_but_oxbow)
  _ = finish_season(edit game)
  expect game.ending() == :out_of_years
  expect game.results().map(year => year.eggs) == [240, expected]
}

test "what the player lays doesn't change the weather" (seed: Int) {
  var idle = Game(seed, 1), busy = Game(seed, 1)
  deal_clutches(edit busy, all_but_oxbow)
  expect finish_season(edit idle) == finish_season(edit busy)
}

// Plays four years, laying this many clutches a week, and returns what each week brought.
fn weeks_seen(seed: Int, clutches_a_week: Int) -> List<(Outlook, Sky?, Sky?)> {
  var game = Game(seed, 4), seen = List<(Outlook, Sky?, Sky?)>()
  while not game.is_over() {
    if game.season.is_over() { game.start_next_year() }
    for _ in 0..min(clutches_a_week, game.season.clutches_in_hand()) {
      game.lay(Site.all[1 + game.season.broods.size % 5], 1)
    }

    forecast = game.season.forecast()
    game.pass_week()
    seen.push((game.season.outlook(), forecast, game.season.last_sky()))
  }

  seen
}

test "every year shows its seed's outlook, forecasts and skies, however the clutches are laid" {
  seed = each(1..=6)
  var expected = List<(Outlook, Sky?, Sky?)>()
  for year in 1..=4 {
    rains = weather.for_year(seed, year)
    for week in rains.weeks { expected.push((rains.outlook, week.forecast, week.sky)) }
  }

  expect weeks_seen(seed, each(2, 40)) == expected
}

// Lays a clutch as the season opens, and returns its tadpoles a week later.
fn first_hatchlings(take season: Season) -> List<Tadpole> {
  season.lay(:sedge, 1)
  season.pass_week()
  season.broods[0].tadpoles
}

test "each year's tadpoles draw on that year's luck, and not on the weather's numbers" {
  (seed, year) = (each(5, -1), each(1, 2, 7))
  rains = weather.for_year(seed, year)
  tadpoles = first_hatchlings(open_season(seed, year, Marsh(), 40))
  expect tadpoles != first_hatchlings(Season(rains, random.stream(seed, year), Marsh(), 40))
  expect tadpoles == first_hatchlings(Season(rains, streams.open(seed, :luck(year)), Marsh(), 40))
}
