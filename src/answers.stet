// What the game says to a lay, a job, a call or `quit`, and the prompt that follows. A line that
// isn't an order gets its message from the table of mistakes in command.stet.
import ./marsh { Site }
import ./phrases { dammed, depth, frogs, lasting, tadpoles }
import ./season { Job, Refusal, Season, last_laying_week }
import ./tadpole { min_frog_mg }

pub const too_few_clutches = "You don't have that many clutches."
pub const farewell = "You leave the marsh to the frogs."

// `season` is as the lay left it, so its last brood is the new one.
pub fn laid(season: Season, site: Site) -> List<Text> {
  number = season.broods.size
  eggs = season.broods[number - 1].eggs.with_noun("egg", "eggs")
  var lines: List<Text> = ["Brood #{number}: {eggs} in foam at {site.title}."]
  if season.marsh.pool(site).is_dry() {
    lines.push("That pool is dry. The foam will last only if it fills within two weeks.")
  }

  lines
}

// `season` is as the job left it.
pub fn worked(season: Season, job: Job) -> Text {
  marsh = season.marsh
  match job {
    :dig(site) =>
      "Dug: {site.title} has {depth(marsh.pool(site))}, and lasts {lasting(marsh, site)}."
    :dam(channel) => dammed(season, channel)
  }
}

pub fn refused(refusal: Refusal) -> Text {
  match refusal {
    :no_jobs_left => "The frogs have no jobs left this season."
    :already_full(site) => "{site.title} is already full."
    :already_dammed => "That channel is already dammed."
  }
}

// `season` is as the call left it.
pub fn called(season: Season, site: Site, frogs_mg: [Size]) -> List<Text> {
  came_out = if frogs_mg.is_empty() {
    "No frogs come out of {site.title}."
  } else {
    "Called out of {site.title}: {frogs(frogs_mg)}."
  }

  stayed_mg = season.tadpoles_mg_in(site)
  if stayed_mg.is_empty() { return [came_out] }
  [came_out, "Too small to leave: {tadpoles(stayed_mg)}. A frog needs {min_frog_mg} mg."]
}

// Returns the line that asks for the player's next order.
pub fn prompt(season: Season) -> Text {
  forecast = season.forecast() else return "Press Enter to wait for the next rains."
  warning = match season.marsh.after_week(forecast).flood() {
    :no_flood => ""
    :low => " (flood)"
    :high => " (high flood)"
  }

  outlook = "Week {season.weeks_done + 1} forecast: {forecast.words}{warning}."
  if season.eggs_in_hand == 0 { return outlook }
  clutches = season.clutches_in_hand().with_noun("clutch", "clutches")
  deadline = if season.is_last_chance_to_lay() {
    "now or never!"
  } else {
    "by week {last_laying_week}."
  }

  "{outlook} {clutches} to lay {deadline}"
}
