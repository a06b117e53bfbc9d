import random
import ./marsh { Marsh }
import ./season { Season }
import ./weather { Sky, Weather, Week, season_weeks }

// Returns a first season that has these skies, as forecast, and then repeats the last of them.
pub fn season_with(skies: [Sky], eggs: Size = 240, seed: Int = 1) -> Season {
  weeks = List.filled_by(season_weeks, at => {
    sky = skies[min(at, skies.size - 1)]
    Week { sky, forecast: sky }
  })

  Season(Weather { outlook: :ordinary, weeks }, random.new(seed), Marsh(), eggs)
}

pub fn pass_weeks(edit season: Season, weeks: Int) {
  for _ in 0..weeks { season.pass_week() }
}
