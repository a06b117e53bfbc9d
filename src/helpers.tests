// Helps tests to set up broods, seasons and games.
import random
import ./brood { Brood }
import ./game { Game }
import ./marsh { Marsh, Site }
import ./season { Season }
import ./tadpole { Fate, Tadpole }
import ./weather { Sky, Weather, Week, season_weeks }

// Returns a brood that has one tadpole of each of these weights.
pub fn brood_weighing(site: Site, weights_mg: List<Size>) -> Brood {
  var brood = Brood(site, weights_mg.size), luck = random.new(1)
  brood.hatch(edit luck)
  brood.settle(weights_mg.map(weight_mg => Fate.lives(Tadpole { weight_mg, vigor: 100 })))
  brood
}

// Returns a first season that has these skies, as forecast, and then repeats the last of them.
pub fn season_with(skies: [Sky], eggs: Size = 240, seed: Int = 1) -> Season {
  weeks = List.filled_by(season_weeks, at => {
    sky = skies[min(at, skies.size - 1)]
    Week { sky, forecast: sky }
  })

  Season(Weather { outlook: :ordinary, weeks }, random.new(seed), Marsh(), eggs)
}

pub fn pass_weeks(edit season: Season, weeks: Int) {
  for _ in 0..weeks { season.pass_week() }
}

// Returns each week of a busy season, as it was before and after. Up to 35 clutches are laid, at
// random, in the seed's weather.
pub fn busy_weeks(seed: Int) -> List<(Season, Season)> {
  var season = Season(weather.for_year(seed, 2), random.new(seed), Marsh(), 1400)
  var choices = random.new(-seed), weeks = List<(Season, Season)>()
  while not season.is_over() {
    for _ in 0..min(choices.below(9), season.clutches_in_hand()) {
      season.lay(Site.all[choices.below(Site.all.size)], 1)
    }

    before = copy season
    season.pass_week()
    weeks.push((before, copy season))
  }

  weeks
}

// Lays every clutch in hand, dealing them around these pools one at a time.
pub fn deal_clutches(edit game: Game, sites: [Site]) {
  for at in 0..game.season.clutches_in_hand() { game.lay(sites[at % sites.size], 1) }
}
