import random
import ./helpers { pass_weeks, season_with }
import ./tadpole { Tadpole }

test "a flood's report says what it joined, and where fish are new" {
  var marsh = Marsh()
  marsh.pass_week(:storm)
  expect flood_news(Marsh(), marsh) == []

  var before = copy marsh
  marsh.pass_week(:storm)
  expect flood_news(before, marsh) == [
    "A flood joins Oxbow to the creek, Lily to Oxbow, Wallow to Lily and Claypan to Sedge.",
    "Fish have swum into Lily!",
  ]

  before = marsh
  marsh.pass_week(:storm)
  expect flood_news(before, marsh)[1] == "Fish have swum into Wallow and Sedge!"
}

fn brood_lines(before: Season, season: Season) -> List<Text> {
  week(before, season).filter(line => line.starts_with("  "))
}

test "the report follows a brood from its nest to its end, and then drops it" {
  var season = season_with([:dry])
  var before = copy season, lines = List<Text>()
  season.lay(:hoofprint, 1)
  expect brood_lines(before, season) == ["  #1: 40 eggs in foam."]
  for _ in 0..4 {
    before = season
    season.pass_week()
    lines.append(brood_lines(before, season))
  }

  expect lines.size == 3
  expect lines[0] == "  #1: 40 tadpoles of 15-25 mg."
  expect lines[2] == "  #1: None left in the water. Lost: 40 stranded in a dried pool."
}

test "the prompt warns of the last chance to lay" {
  var season = season_with([:rain])
  expect prompt(season) == "Week 1 forecast: steady rain. 6 clutches to lay by week 8."
  pass_weeks(edit season, 7)
  expect prompt(season) == "Week 8 forecast: steady rain. 6 clutches to lay now or never!"
  before = copy season
  season.pass_week()
  expect week(before, season).has("It's too late to lay your last 240 eggs.")
  expect prompt(season) == "Week 9 forecast: steady rain."
}

test "each frog is reported once, in the week that it leaves" {
  var season = season_with([:rain]), reported = 0
  season.lay(:claypan, 1)
  while not season.is_over() {
    before = copy season
    season.pass_week()
    for line in brood_lines(before, season) {
      words = line.words().list()
      if words.find_where(word => word.starts_with("frog")) is some(at) {
        reported += words[at - 1].to_int() else panic("a count comes before its noun")
      }
    }
  }

  expect 0 < reported == season.ledger().frogs
}

test "the prompt warns of the flood that the forecast would bring" {
  var season = season_with([:storm], eggs: 0)
  for expected in [
    "1 forecast: a storm.",
    "2 forecast: a storm (flood).",
    "3 forecast: a storm (high flood).",
  ] {
    expect prompt(season) == "Week {expected}"
    season.pass_week()
  }
}

test "undersized frogs are said to hurry, and a long list of losses starts a new line" {
  var brood = Brood(:rut, 3), luck = random.new(1)
  brood.hatch(edit luck)
  was = copy brood
  brood.settle([:dies(:larvae), :lives(Tadpole { weight_mg: 210, vigor: 100 }), :dies(:starved)])
  brood.leave_water(1)
  expect brood_news(4, was, brood) == [
    "  #4: None left in the water. 1 frog of 210 mg hurried out!",
    "      Lost: 1 starved, 1 eaten by dragonfly larvae.",
  ]
}
