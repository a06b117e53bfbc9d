// The weekly report on the pools.
import ./marsh { Marsh, Pool, Site }
import ./season { Season }
import ./weather { season_weeks }

const gauge_width = 8

pub fn week(season: Season) -> List<Text> {
  var lines: List<Text> = ["", heading(season), ""]
  lines.push(row("Pool", "Water", "Lasts", "Algae"))
  for site in Site.all { lines.push(pool_row(season.marsh, site)) }
  lines
}

// Returns the line that asks for the player's next order.
pub fn prompt(season: Season) -> Text {
  forecast = season.forecast() else return "The season is over."
  "Forecast for week {season.weeks_done + 1}: {forecast.words}."
}

fn heading(season: Season) -> Text {
  sky = season.last_sky() else return "-- The first rains have filled the pools --"
  "-- Week {season.weeks_done} of {season_weeks}: {sky.words} --"
}

fn row(title: Str, water: Str, lasts: Str, algae: Str) -> Text {
  "{title.pad_end(11)}{water.pad_end(20)}{lasts.pad_start(8)}   {algae}"
}

fn pool_row(marsh: Marsh, site: Site) -> Text {
  pool = marsh.pool(site)
  if pool.is_dry() { return "{site.title.pad_end(11)}{gauge(pool, site)}    dry" }
  depth = "{pool.depth_mm.ceil_div(10)} cm"
  lasts = marsh.weeks_of_water(site).with_noun("week", "weeks")
  row(site.title, "{gauge(pool, site)} {depth.pad_start(6)}", lasts, algae(pool))
}

fn gauge(pool: Pool, site: Site) -> Text {
  filled = (pool.depth_mm * gauge_width).ceil_div(site.brim_mm)
  "[{"~".repeat(filled).pad_end(gauge_width)}]"
}

fn algae(pool: Pool) -> Text { "{(F64(pool.algae_mg) / 1000.0).to_fixed(1).pad_start(4)} g" }
