// Plays games with jobs at random, and checks what they print against a plain record of the jobs.
import random
import ./answers
import ./marsh { Channel, Site }
import ./reading { count_before, find_row }
import ./session { Session }

// These are in the order that floods list them.
const channel_names: List<Text> = [
  "Oxbow to the creek", "Lily to Oxbow", "Wallow to Lily", "Rut to Wallow", "Sedge to Oxbow",
  "Claypan to Sedge",
]

data Dam { channel: Text, first_week: Int, last_week: Int }

// What the player knows of this season's jobs.
data Record { jobs: Int = 0, dams: List<Dam> = [] }

fn Record.dam_in(self, channel: Str, week: Int) -> Dam? {
  @dams.first_where(dam => dam.channel == channel and dam.first_week <= week <= dam.last_week)
}

fn Dam.line(self) -> Text { "Dammed: {@channel}, through week {@last_week}." }

// Returns the answer that the order should get after this week.
fn Record.dam(edit self, channel: Str, week: Int) -> Text {
  if @jobs == 2 or week == 16 { return "The frogs have no jobs left this season." }
  if @dam_in(channel, week + 1) is not none { return "That channel is already dammed." }
  @jobs += 1
  dam = Dam { channel, first_week: week + 1, last_week: min(week + 2, 16) }
  @dams.push(dam)
  dam.line()
}

fn Record.dig(edit self, site: Site, depth_mm: Int, week: Int) -> Text {
  if @jobs == 2 or week == 16 { return "The frogs have no jobs left this season." }
  if depth_mm.ceil_div(10) == site.brim_mm.ceil_div(10) { return "{site.title} is already full." }
  @jobs += 1
  dug_mm = min(depth_mm + 100, site.brim_mm)
  "Dug: {site.title} has {dug_mm.ceil_div(10)} cm, and lasts {dug_mm.ceil_div(site.loss_mm)} weeks."
}

// Returns the lines that this week's report should end with.
fn Record.footer(self, week: Int) -> List<Text> {
  if week == 16 { return [] }
  ["Jobs left (dig or dam): {2 - @jobs}"]
    + channel_names.filter_map(channel => @dam_in(channel, week + 1).map(dam => dam.line()))
}

// Returns the heading and the news of the week that `look` shows.
fn news_in(lines: [Text]) -> Text { "{lines.join(" ").cut_text("Pool  ").0}" }

// Checks the week's report, and returns how many dams held in it.
fn audit(edit session: Session, record: Record) -> Int {
  season = copy session.game.season
  lines = session.answer("look")
  expect lines.filter(line => line.starts_with("Jobs") or line.starts_with("Dammed"))
    == record.footer(season.weeks_done)

  news = news_in(lines)
  for at, name in channel_names {
    is_reached = Int(season.marsh.flood()) >= Int(Channel.all[at].flood)
    is_dammed = record.dam_in(name, season.weeks_done) is not none
    expect news.count(name) == if is_reached { 1 } else { 0 }
    expect news.contains("The dam from {name} holds.") == (is_reached and is_dammed)
  }

  news.count("holds.")
}

fn work_at_random(edit session: Session, edit record: Record, edit choices: random.Rng) {
  season = copy session.game.season
  news = news_in(session.answer("look"))
  (answer, expected) = if choices.chance(0.3) {
    site = Site.all[choices.below(Site.all.size)]
    depth_mm = season.marsh.pool(site).depth_mm
    (session.answer("dig {site.name}"), record.dig(site, depth_mm, season.weeks_done))
  } else {
    name = channel_names[choices.below(channel_names.size)]
    ends = name.replace(" to ", " ").replace("the ", "")
    (session.answer("dam {ends}"), record.dam(name, season.weeks_done))
  }

  // The forecast is as it was, and so is the week's news.
  expect answer == [expected, "", answers.prompt(season)]
  expect news_in(session.answer("look")) == news
}

test "jobs are answered, counted and reported as the record says, year after year" {
  set_time_limit(120s)

  var held = 0
  for seed in 0..40 {
    var session = Session(seed, 3), record = Record {}, choices = random.new(seed)
    while not session.is_over() {
      while choices.chance(0.25) { work_at_random(edit session, edit record, edit choices) }
      held += audit(edit session, record)
      _ = session.answer("lay {Site.all[choices.below(6)].name} 2")
      if session.game.season.is_over() { record = Record {} }
      _ = session.answer("next")
    }
  }

  expect held > 20
}

// Returns the depth in the pool's row of `look`, which is 0 for a dry one.
fn shown_cm(edit session: Session, site: Site) -> Int {
  lines = session.answer("look")
  count_before(lines[find_row(lines, site)], "cm")
}

test "a dig uses a job just when the pool then shows deeper, and only a full one doesn't" {
  var session = Session(each(0..20), 1)
  _ = session.answer("lay oxbow")
  while not session.is_over() {
    for site in Site.all {
      var dug = copy session
      before_cm = shown_cm(edit dug, site)
      _ = dug.answer("dig {site.name}")
      after_cm = shown_cm(edit dug, site)
      expect dug.game.season.jobs_left == if after_cm > before_cm { 1 } else { 2 }
      expect after_cm > before_cm or 10 * before_cm == site.brim_mm
    }

    _ = session.answer("next")
  }
}
