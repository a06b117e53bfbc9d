// Carries out each line that the player types, and chooses what to answer. It uses no ports, so the
// same seed and the same orders give the same game.
import ./answers
import ./command { Command }
import ./game { Game, Years }
import ./guide
import ./ledger
import ./marsh { Site }
import ./report
import ./season { Job, Season, TooFewClutches }
import ./yearbook

pub type Session {
  pub readonly game: Game,
  season_a_week_ago: Season,  // or as it opened, for reports to find the week's news
  has_quit: Bool = false,
}

pub fn Session.new(seed: Int, years: Years) -> Session uses nothing {
  game = Game(seed, years)
  Session { season_a_week_ago: game.season, game }
}

pub fn Session.is_over(self) -> Bool { @has_quit or @game.is_over() }

pub fn Session.opening(self) -> List<Text> uses nothing {
  var lines: List<Text> = [guide.introduction(@game.seed, @game.years)]
  lines.append(@year_opening())
  @with_prompt(lines)
}

pub fn Session.answer(edit self, line: Str) -> List<Text> uses nothing {
  require not @is_over()

  // A mistake, a question, a refused order and a call that brings out no frogs each leave the whole
  // game as it was.
  claim if command.parse failed _ { identical(self, old self) }
  claim every command.parse returned order {
    if (old self).is_idle(order) { identical(self, old self) }
  }

  // Any other order to lay, dig, dam or call is carried out as it was given.
  claim every command.parse returned order {
    if not (old self).is_idle(order) { @has_obeyed(old self, order) }
  }

  order = command.parse(line) catch mistake { return ["{mistake.message}"] }
  lines = @obey(order)
  @with_prompt(lines)
}

// Says whether the order only asks to see something, or asks for more clutches than are in hand, or
// for a job that can't be done, or calls a pool with no tadpole that's big enough to be a frog.
spec fn Session.is_idle(self, order: Command) -> Bool {
  match order {
    :look | :ledger | :history | :map | :rules | :help => true
    :lay(_, clutches) => not @game.season.can_lay(clutches)
    :work(job) => not @game.season.can_do(job)
    :call(site) => not @game.season.can_call(site)
    :next(_) | :quit => false
  }
}

// Says whether the clutches were laid, the job done or the pool called, just as the order named.
spec fn Session.has_obeyed(self, was: Session, order: Command) -> Bool {
  (before, now) = (was.game.season, @game.season)
  match order {
    :lay(site, clutches) => now.has_laid(before, site, clutches)
    :work(job) => now.has_done(before, job)
    :call(site) => now.has_called(before, site)
    :next(_) | :look | :ledger | :history | :map | :rules | :help | :quit => true
  }
}

fn Session.with_prompt(self, take lines: List<Text>) -> List<Text> {
  if not @is_over() { lines.append(["", answers.prompt(@game.season)]) }
  lines
}

fn Session.obey(edit self, order: Command) -> List<Text> {
  claim if (old self).is_idle(order) {
    identical(self, old self)
  } else {
    @has_obeyed(old self, order)
  }

  match order {
    :lay(site, clutches) => @lay(site, clutches)
    :work(job) => [@work(job)]
    :call(site) => @call(site)
    :next(weeks) => if @game.season.is_over() { @start_next_year() } else { @pass_weeks(weeks) }
    :look => @week_report()
    :ledger => ledger.of_season(@game.season)
    :history => yearbook.history(@game.results())
    :map => guide.map()
    :rules => ["", guide.rules()]
    :help => ["", guide.help]
    :quit => {
      @has_quit = true
      [answers.farewell]
    }
  }
}

fn Session.week_report(self) -> List<Text> { report.week(@season_a_week_ago, @game.season) }

fn Session.year_opening(self) -> List<Text> { yearbook.year_opening(@game) + @week_report() }

fn Session.year_closing(self) -> List<Text> {
  yearbook.year_closing(@game) + yearbook.ending(@game)
}

fn Session.lay(edit self, site: Site, clutches: Int) -> List<Text> {
  @game.lay(site, clutches) catch TooFewClutches {} { return [answers.too_few_clutches] }
  answers.laid(@game.season, site)
}

fn Session.work(edit self, job: Job) -> Text {
  @game.work(job) catch refusal { return answers.refused(refusal) }
  answers.worked(@game.season, job)
}

fn Session.call(edit self, site: Site) -> List<Text> {
  frogs_mg = @game.call(site)
  answers.called(@game.season, site, frogs_mg)
}

// Runs on to the season's end once there's nothing left to watch.
fn Session.pass_weeks(edit self, weeks: Int) -> List<Text> {
  var lines = @report_weeks(weeks)
  if @game.season.is_settled() {
    lines.append(@let_season_slip_by())
    lines.append(@year_closing())
  }

  lines
}

// Passes the weeks with a full report of each. Stops early at the last chance to lay, or once every
// egg has become a frog or been lost, as all have by the season's end.
fn Session.report_weeks(edit self, weeks: Int) -> List<Text> {
  var lines = List<Text>()
  for _ in 0..weeks {
    @pass_week()
    lines.append(@week_report())
    if @game.season.is_settled() or @game.season.is_last_chance_to_lay() { break }
  }

  lines
}

// Passes any weeks that the season has left, and reports only their floods.
fn Session.let_season_slip_by(edit self) -> List<Text> {
  if @game.season.is_over() { return [] }
  var lines: List<Text> = ["", report.slipping_by]
  while not @game.season.is_over() {
    @pass_week()
    lines.append(report.flood_in_passing(@season_a_week_ago, @game.season))
  }

  lines
}

fn Session.pass_week(edit self) {
  @season_a_week_ago = @game.season
  @game.pass_week()
}

fn Session.start_next_year(edit self) -> List<Text> {
  // allow(slow-guard): The check adds up the frogs, and runs only once a year.
  @game.start_next_year()
  @season_a_week_ago = @game.season
  @year_opening()
}
