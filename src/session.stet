// Answers each line that the player types. It uses no ports.
import random
import ./command { Command }
import ./ledger
import ./map
import ./marsh { Marsh, Site }
import ./report
import ./season { Season, TooFewClutches }
import ./weather

const first_eggs = 240

const help = """
  lay POOL [COUNT]   lay a clutch in a pool, or several
  next [WEEKS]       let a week pass, or several (so does an empty line)
  look               show this week's report again
  ledger             show what has become of this year's eggs
  map                show which floods join which pools
  help               show this list
  quit               stop playing
  """

pub type Session { season: Season, last_week: Season, has_quit: Bool = false }

pub fn Session.new(seed: Int) -> Session {
  season = Season(weather.for_year(seed, 1), random.new(seed), Marsh(), first_eggs)
  Session { season, last_week: season }
}

pub fn Session.is_over(self) -> Bool { @has_quit or @season.is_over() }

pub fn Session.opening(self) -> List<Text> { @with_prompt(report.week(@last_week, @season)) }

pub fn Session.answer(edit self, line: Str) -> List<Text> {
  require not @is_over()

  order = command.parse(line) catch mistake { return ["{mistake.message}"] }
  lines = @obey(order)
  @with_prompt(lines)
}

fn Session.with_prompt(self, take lines: List<Text>) -> List<Text> {
  if not @is_over() { lines.append(["", report.prompt(@season)]) }
  lines
}

fn Session.obey(edit self, order: Command) -> List<Text> {
  match order {
    :lay(site, clutches) => @lay(site, clutches)
    :ledger => ledger.of_season(@season)
    :next(weeks) => @pass_weeks(weeks)
    :look => report.week(@last_week, @season)
    :map => ["", map.drawing]
    :help => ["", help]
    :quit => {
      @has_quit = true
      ["You leave the marsh to the frogs."]
    }
  }
}

fn Session.lay(edit self, site: Site, clutches: Int) -> List<Text> {
  @season.lay(site, clutches) catch TooFewClutches {} {
    return ["You don't have that many clutches."]
  }

  number = @season.broods.size
  eggs = @season.broods[number - 1].eggs.with_noun("egg", "eggs")
  var lines: List<Text> = ["Brood #{number}: {eggs} in foam at {site.title}."]
  if @season.marsh.pool(site).is_dry() {
    lines.push("That pool is dry. The foam will last only if it fills within two weeks.")
  }

  lines
}

fn Session.pass_weeks(edit self, weeks: Int) -> List<Text> {
  var lines = List<Text>()
  for _ in 0..weeks {
    @last_week = @season
    @season.pass_week()
    lines.append(report.week(@last_week, @season))
    if @season.is_over() { break }
  }

  lines
}
