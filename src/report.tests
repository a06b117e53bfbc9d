import random
import ./helpers { busy_weeks, pass_weeks, season_with }
import ./reading { count_before, find_row }
import ./tadpole { Tadpole }

test "a flood's report says what it joined, and where fish are new" {
  var marsh = Marsh()
  marsh.pass_week(:storm)
  expect flood_news(Marsh(), marsh) == []

  var before = copy marsh
  marsh.pass_week(:storm)
  expect flood_news(before, marsh) == [
    "A flood joins Oxbow to the creek, Lily to Oxbow, Wallow to Lily and Claypan to Sedge.",
    "Fish have swum into Lily!",
  ]

  before = marsh
  marsh.pass_week(:storm)
  expect flood_news(before, marsh)[1] == "Fish have swum into Wallow and Sedge!"
}

fn brood_lines(before: Season, season: Season) -> List<Text> {
  week(before, season).filter(line => line.starts_with("  "))
}

test "the report follows a brood from its nest to its end, and then drops it" {
  var season = season_with([:dry])
  var before = copy season, lines = List<Text>()
  season.lay(:hoofprint, 1)
  expect brood_lines(before, season) == ["  #1: 40 eggs in foam."]
  for _ in 0..4 {
    before = season
    season.pass_week()
    lines.append(brood_lines(before, season))
  }

  expect lines.size == 3
  expect lines[0] == "  #1: 40 tadpoles of 15-25 mg."
  expect lines[2] == "  #1: None left in the water. Lost: 40 stranded in a dried pool."
}

test "the report says when it's too late to lay" {
  var season = season_with([:rain])
  pass_weeks(edit season, 7)
  before = copy season
  season.pass_week()
  expect week(before, season).has("It's too late to lay your last 240 eggs.")
}

test "each frog is reported once, in the week that it leaves" {
  var season = season_with([:rain]), reported = 0
  season.lay(:claypan, 1)
  while not season.is_over() {
    before = copy season
    season.pass_week()
    reported += count_before(brood_lines(before, season).join(" "), "frog")
  }

  expect 0 < reported == season.ledger().frogs
}

test "undersized frogs are said to hurry, and a long list of losses starts a new line" {
  var brood = Brood(:rut, 3), luck = random.new(1)
  brood.hatch(edit luck)
  was = copy brood
  brood.settle([:dies(:larvae), :lives(Tadpole { weight_mg: 210, vigor: 100 }), :dies(:starved)])
  brood.leave_water(1)
  expect brood_news(4, was, brood) == [
    "  #4: None left in the water. 1 frog of 210 mg hurried out!",
    "      Lost: 1 starved, 1 eaten by dragonfly larvae.",
  ]
}

// What a report says of one brood, and the pool that it's listed under.
data Entry { pool: Text, number: Int, news: Text }

fn entries_in(lines: [Text]) -> List<Entry> {
  var entries = List<Entry>(), pool = ""
  for line in lines {
    if line.strip_prefix("  #")?.cut(':') is some((digits, some(news))) {
      entries.push(Entry { pool, number: digits.to_int() else panic("a brood has a number"), news })
    } else if line.starts_with(" ") {
      entries[entries.size - 1].news.add(" {line.trim()}")
    } else {
      pool = line.cut(' ').0
    }
  }

  entries
}

test "a week's report follows each brood that was in the water, and accounts for all of it" {
  for (before, after) in busy_weeks(each(0..20)) {
    entries = entries_in(week(before, after))
    for at, was in before.broods {
      own = entries.filter(entry => entry.number == at + 1)
      expect own.size == if was.is_in_water() { 1 } else { 0 }
      entry = own.first() else continue
      expect entry.pool == was.site.title

      now = after.broods[at]
      (news, losses) = entry.news.cut_text("Lost:")
      expect count_before(news, "egg") == now.eggs
        and count_before(news, "tadpole") == now.tadpoles.size
      expect count_before(news, "frog") == now.frogs_mg.size - was.frogs_mg.size
      for cause in Cause.all {
        expect was.lost.to(cause) + count_before(losses else "", cause.words) == now.lost.to(cause)
      }
    }
  }
}

test "each pool's row gives its water, its algae and its predators" {
  for (before, after) in busy_weeks(each(0..20)) {
    lines = week(before, after)
    for site in Site.all {
      pool = after.marsh.pool(site)
      shown = lines[find_row(lines, site)]
      expect shown.ends_with("dry") == pool.is_dry()
      expect 0 <= 10 * count_before(shown, "cm") - pool.depth_mm < 10
      expect count_before(shown, "week") == after.marsh.weeks_of_water(site)
      expect pool.is_dry() or shown.contains(" {prose.grams(after.algae.mg_in(site))}")
      expect count_before(shown, "larva") == pool.larvae
        and count_before(shown, "fish") == pool.fish
    }
  }
}

test "a flood whose channels are all dammed lists no joins" {
  before = Marsh().after_week(:storm)
  var marsh = copy before
  for channel in Channel.all { marsh.dam(channel) }
  expect flood_news(before, marsh.after_week(:storm)) == [
    "The dam from Oxbow to the creek holds.",
    "The dam from Lily to Oxbow holds.",
    "The dam from Wallow to Lily holds.",
    "The dam from Claypan to Sedge holds.",
  ]
}

test "a dam is said to hold in a week that slips by" {
  var season = season_with([:storm], eggs: 0)
  season.work(:dam(:claypan_sedge))
  season.pass_week()
  before = copy season
  season.pass_week()
  expect flood_in_passing(before, season) == [
    "Week 2: A flood joins Oxbow to the creek, Lily to Oxbow and Wallow to Lily.",
    "        Fish have swum into Lily! The dam from Claypan to Sedge holds.",
  ]
}
