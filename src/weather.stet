// The rain of each season. It depends only on the seed and the year, and never on the player.
import random
import ./streams

pub const season_weeks = 16

// After this week the rains tail off, whatever the outlook was.
const last_rainy_week = 10

pub table Sky | rain_mm: Int | words: Str {
  dry         | 0            | "no rain"
  showers     | 15           | "showers"
  rain        | 40           | "steady rain"
  storm       | 80           | "a storm"
}

// The odds are for each Sky in turn, in percent.
pub table Outlook | words: Str         | odds: [F64; 4] {
  drought         | "poor rains"       | [46.0, 27.0, 21.0, 6.0]
  ordinary        | "ordinary rains"   | [30.0, 24.0, 30.0, 16.0]
  monsoon         | "very heavy rains" | [16.0, 18.0, 34.0, 32.0]
}

const late_odds = [65.0, 25.0, 10.0, 0.0]
const chance_of_same_sky = 0.25
const chance_of_right_forecast = 0.7

pub data Week { sky: Sky, forecast: Sky }
pub data Weather { outlook: Outlook, weeks: List<Week> } where weeks.size == season_weeks

pub fn for_year(seed: Int, year: Int) -> Weather {
  require year >= 1

  outlook = outlook_for(seed, year)
  var rng = streams.open(seed, :weather(year)), weeks = List<Week>()
  for week in 1..=season_weeks {
    odds = if week <= last_rainy_week { outlook.odds } else { late_odds }
    var sky = Sky.all[rng.weighted(odds) else panic("the odds add up to 100")]

    // Weather comes in spells, and it's the dry spells that empty the puddles.
    if weeks.last() is some(before) and rng.chance(chance_of_same_sky) { sky = before.sky }
    weeks.push(Week { sky, forecast: forecast_of(sky, edit rng) })
  }

  Weather { outlook, weeks }
}

// The first year is ordinary. Each three after it have one of every outlook, so that no game is
// all droughts.
fn outlook_for(seed: Int, year: Int) -> Outlook {
  if year == 1 { return :ordinary }
  var rng = streams.open(seed, :outlooks(1 + (year - 2) / 3))
  var deck = [Outlook.drought, :ordinary, :monsoon]
  rng.shuffle(edit deck)
  deck[(year - 2) % 3]
}

// A wrong forecast is one step too wet or too dry.
fn forecast_of(sky: Sky, edit rng: random.Rng) -> Sky {
  if rng.chance(chance_of_right_forecast) { return sky }
  match sky {
    :dry => :showers
    :showers => if rng.chance(0.5) { :dry } else { :rain }
    :rain => if rng.chance(0.5) { :showers } else { :storm }
    :storm => :rain
  }
}
