// What's said as a year opens and closes, and at the end of the game.
import unicode
import ./game { Ending, Game, YearResult, eggs_from_broods, goal_clutches }
import ./ledger
import ./marsh { Site }
import ./prose
import ./season { Season, clutches_of }

pub fn year_opening(game: Game) -> List<Text> {
  season = game.season
  var news = "The frogs have {in_clutches(season.eggs_given)} to lay. "
  news.add("The signs point to {season.outlook().words}.")
  with_fish = Site.all.filter(site => season.marsh.pool(site).fish > 0).map(site => "{site.title}")
  news.add(
    if with_fish.is_empty() {
      " The only fish are in the creek."
    } else {
      " Fish lasted the dry season in {prose.series(with_fish)}."
    }
  )

  var lines: List<Text> = ["", "======== Year {game.year()} of {game.years} ========"]
  lines.append(prose.paragraph(news))
  lines
}

pub fn year_closing(game: Game) -> List<Text> {
  var lines: List<Text> = ["", "======== The dry season ends year {game.year()} ========"]
  lines.append(ledger.of_season(game.season))
  if not game.season.broods.is_empty() { lines.append(["", pool_results(game.season)]) }
  if game.next_eggs() > 0 {
    lines.append([
      "",
      "The new frogs will lay {in_clutches(game.next_eggs())}. The goal is {goal_clutches} clutches.",
    ])
  }

  lines
}

fn in_clutches(eggs: Size) -> Text {
  "{eggs.with_noun("egg", "eggs")} in {clutches_of(eggs).with_noun("clutch", "clutches")}"
}

fn pool_results(season: Season) -> Text {
  var rows: List<List<Text>> = [["Pool", "Eggs", "Frogs", "Mean size", "Next year's eggs"]]
  for site in Site.all {
    broods = season.broods.filter(brood => brood.site == site)
    if broods.is_empty() { continue }
    frogs_mg = broods.flat_map(brood => copy brood.frogs_mg)
    mean = if frogs_mg.is_empty() { "-" } else { "{frogs_mg.sum() / frogs_mg.size} mg" }
    laid = broods.sum(brood => brood.laid)
    rows.push([site.title, "{laid}", "{frogs_mg.size}", mean, "{eggs_from_broods(broods)}"])
  }

  figures(rows)
}

pub fn history(results: [YearResult]) -> List<Text> {
  if results.is_empty() { return ["No year has ended yet."] }
  var rows: List<List<Text>> = [["Year", "Eggs", "Frogs", "Next year's clutches"]]
  for at, year in results {
    title = "{at + 1}, {year.outlook.words}"
    rows.push([title, "{year.eggs}", "{year.frogs}", "{clutches_of(year.next_eggs)}"])
  }

  ["", figures(rows)]
}

// Lines up a table whose first column has words, and whose others have numbers.
fn figures(rows: [List<Text>]) -> Text {
  "{unicode.format_table(rows, [:left, :right, :right, :right, :right]).trim_end()}"
}

// Returns the last words of the game, or nothing if it goes on.
pub fn ending(game: Game) -> List<Text> {
  how = game.ending() else return []
  var lines = history(game.results())
  lines.push("")
  lines.append(prose.paragraph(verdict(how, game.year())))
  lines.push("To play the same weather again, use --seed {game.seed}.")
  lines
}

fn verdict(ending: Ending, year: Int) -> Text {
  match ending {
    :won => "Every pool will be white with foam, and the chorus carries for miles. You win, in year {year}!"
    :out_of_years => "Your time is up. The frogs live on, but short of the {goal_clutches} clutches that would fill the marsh."
    :died_out => "The rains will come again, but no frog will answer them. The marsh is silent."
  }
}
