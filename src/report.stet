// The weekly report on the pools.
import ./brood { Brood }
import ./marsh { Channel, Marsh, Pool, Site }
import ./phrases
import ./prose
import ./season { Season }
import ./tadpole { full_frog_mg }
import ./tally { Cause }
import ./weather { season_weeks }

const gauge_width = 8

// `before` is the season as it was a week ago, or as it opened.
pub fn week(before: Season, season: Season) -> List<Text> {
  var lines: List<Text> = ["", heading(season)]
  for news in flood_news(before.marsh, season.marsh) { lines.append(prose.paragraph(news)) }
  expired = season.ledger().lost.to(:never_laid) - before.ledger().lost.to(:never_laid)
  if expired > 0 {
    lines.push("It's too late to lay your last {expired.with_noun("egg", "eggs")}.")
  }

  lines.append(["", row("Pool", "Water", "Lasts", "Algae", "Predators")])
  for site in Site.all {
    lines.push(pool_row(season.marsh, site, season.algae.mg_in(site)))
    for at, brood in season.broods {
      if brood.site != site { continue }

      // A brood that's newer than last week's report has nothing to be compared with.
      was = before.broods.get(at) else brood
      if was.is_in_water() { lines.append(brood_news(at + 1, was, brood)) }
    }
  }

  if not season.is_over() { lines.append(jobs_and_dams(season)) }
  lines
}

fn jobs_and_dams(season: Season) -> List<Text> {
  var lines: List<Text> = ["Jobs left (dig or dam): {season.jobs_left}"]
  for channel in Channel.all {
    if season.marsh.is_dammed(channel) { lines.push(phrases.dammed(season, channel)) }
  }

  lines
}

pub const slipping_by = "No eggs or tadpoles are left, and the rest of the season slips by."

// Returns just the news of a flood, if there was one, for a week that gets no report.
pub fn flood_in_passing(before: Season, season: Season) -> List<Text> {
  news = flood_news(before.marsh, season.marsh)
  if news.is_empty() {
    []
  } else {
    prose.paragraph(news.join(" "), "Week {season.weeks_done}: ")
  }
}

fn heading(season: Season) -> Text {
  sky = season.last_sky() else return "-- The first rains have filled the pools --"
  "-- Week {season.weeks_done} of {season_weeks}: {sky.words} --"
}

fn flood_news(before: Marsh, marsh: Marsh) -> List<Text> {
  var news = List<Text>()
  joins = Channel.all.filter(channel => marsh.is_open(channel)).map(phrases.channel_name)
  if not joins.is_empty() {
    flood = if marsh.flood() == :high { "A high flood" } else { "A flood" }
    news.push("{flood} joins {prose.series(joins)}.")
  }

  invaded = Site.all.filter(site => marsh.pool(site).fish > 0 and before.pool(site).fish == 0)
  if not invaded.is_empty() {
    news.push("Fish have swum into {prose.series(invaded.map(site => "{site.title}"))}!")
  }

  for channel in Channel.all {
    if marsh.dam_held(channel) {
      news.push("The dam from {phrases.channel_name(channel)} holds.")
    }
  }

  news
}

fn row(title: Str, water: Str, lasts: Str, algae: Str, predators: Str) -> Text {
  cells =
    "{title.pad_end(11)}{water.pad_end(17)}{lasts.pad_start(10)}{algae.pad_start(9)}   {predators}"
  "{cells.trim_end()}"
}

fn pool_row(marsh: Marsh, site: Site, algae_mg: Size) -> Text {
  pool = marsh.pool(site)
  if pool.is_dry() { return "{site.title.pad_end(11)}{gauge(pool, site)}    dry" }
  row(
    site.title,
    "{gauge(pool, site)} {phrases.depth(pool).pad_start(6)}",
    phrases.lasting(marsh, site),
    prose.grams(algae_mg),
    predators(pool),
  )
}

fn gauge(pool: Pool, site: Site) -> Text {
  filled = (pool.depth_mm * gauge_width).ceil_div(site.brim_mm)
  "[{"~".repeat(filled).pad_end(gauge_width)}]"
}

fn predators(pool: Pool) -> Text {
  var kinds = List<Text>()
  if pool.larvae > 0 { kinds.push(pool.larvae.with_noun("larva", "larvae")) }
  if pool.fish > 0 { kinds.push("{pool.fish} fish") }
  kinds.join(", ")
}

// Says what's left of the brood, and what happened to it since it was `was`.
fn brood_news(number: Int, was: Brood, brood: Brood) -> List<Text> {
  label = "  #{number}: "
  var news = living(brood)
  new_frogs = brood.frogs_mg[was.frogs_mg.size..]
  if not new_frogs.is_empty() {
    verb = if new_frogs.any(weight_mg => weight_mg < full_frog_mg) { "hurried" } else { "hopped" }
    news.add(" {phrases.frogs(new_frogs)} {verb} out!")
  }

  losses = Cause.all
    .filter(cause => brood.lost.to(cause) > was.lost.to(cause))
    .map(cause => "{brood.lost.to(cause) - was.lost.to(cause)} {cause.words}")
  if losses.is_empty() { return prose.paragraph(news, label) }

  // The losses get lines of their own, unless everything fits on one.
  lost = "Lost: {losses.join(", ")}."
  together = prose.paragraph("{news} {lost}", label)
  if together.size == 1 { together } else { prose.paragraph("{news}\n{lost}", label) }
}

fn living(brood: Brood) -> Text {
  if brood.eggs > 0 { return "{brood.eggs.with_noun("egg", "eggs")} in foam." }
  if brood.tadpoles.is_empty() { return "None left in the water." }
  "{phrases.tadpoles(brood.tadpoles_mg())}."
}
