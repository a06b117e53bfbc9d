// The years of a game: each season's frogs lay the next season's eggs.
import ./brood { Brood }
import ./marsh { Channel, Marsh, Site, fish_came_by_water }
import ./season { Job, Season, callable_in, clutches_of }
import ./streams
import ./tadpole { min_frog_mg }
import ./weather { Outlook }

pub const first_eggs = 240

// The player wins as soon as a year's frogs will lay this many clutches.
pub const goal_clutches = 40

// The smallest frog is good for one egg, and each this much more weight adds another.
pub const mg_per_extra_egg = 150

pub type Years = Int where it >= 1

// Returns how many of next year's eggs a new frog of this weight will be good for.
pub fn eggs_from_frog(weight_mg: Size) -> Size {
  claim (result > 0) == (weight_mg >= min_frog_mg)

  if weight_mg < min_frog_mg { return 0 }
  1 + (weight_mg - min_frog_mg) / mg_per_extra_egg
}

pub proof fn a_bigger_frog_never_leaves_fewer_eggs(small_mg: Size, big_mg: Size) {
  require small_mg <= big_mg

  claim eggs_from_frog(small_mg) <= eggs_from_frog(big_mg)
}

pub fn eggs_from_broods(broods: [Brood]) -> Size {
  // No frog is left out, and no eggs come from anything else.
  claim result >= broods.sum(brood => brood.frogs_mg.size)
  claim if broods.all(brood => brood.frogs_mg.is_empty()) { result == 0 }

  // Each frog counts by its own weight, with the figures of the rules page.
  claim result == broods.sum(brood => brood.frogs_mg.sum(weight_mg => 1 + (weight_mg - 200) / 150))

  broods.sum(brood => brood.frogs_mg.sum(weight_mg => eggs_from_frog(weight_mg)))
}

pub data YearResult { outlook: Outlook, eggs: Size, frogs: Size, next_eggs: Size }

pub type Ending = won | out_of_years | died_out

pub type Game {
  pub readonly seed: Int,
  pub readonly years: Years,
  pub readonly season: Season,
  past: List<YearResult> = [],
}
  // Each year's skies and forecasts come from the seed and the year alone.
  claim @season.whole_weather() == weather.for_year(@seed, @past.size + 1)
  claim every method { @seed == old @seed }

  // Only a new year brings more jobs.
  claim every method {
    @season.jobs_left <= (old @season).jobs_left or @past.size > (old @past).size
  }

  // Fish reach a new pool only through connected water.
  claim every method { fish_came_by_water((old @season).marsh, @season.marsh) }

pub fn Game.new(seed: Int, years: Years) -> Game {
  Game { seed, years, season: open_season(seed, 1, Marsh(), first_eggs) }
}

fn open_season(seed: Int, year: Int, marsh: Marsh, eggs: Size) -> Season {
  Season(weather.for_year(seed, year), streams.open(seed, :luck(year)), marsh, eggs)
}

pub fn Game.year(self) -> Int { @past.size + 1 }

// Returns the eggs that this year's frogs, so far, will lay next year.
pub fn Game.next_eggs(self) -> Size { eggs_from_broods(@season.broods) }

// Returns how the game ended, or none if it goes on.
pub fn Game.ending(self) -> Ending? {
  if not @season.is_over() { return none }
  if @next_eggs() == 0 { return :died_out }
  if clutches_of(@next_eggs()) >= goal_clutches { return :won }
  if @year() >= @years { :out_of_years } else { none }
}

pub fn Game.is_over(self) -> Bool { @ending() is not none }

// Returns the result of each season that has ended.
pub fn Game.results(self) -> List<YearResult> {
  if not @season.is_over() { return @past }
  frogs = @season.ledger().frogs
  @past + [
    YearResult {
      outlook: @season.outlook(),
      eggs: @season.eggs_given,
      frogs,
      next_eggs: @next_eggs(),
    },
  ]
}

pub fn Game.lay(edit self, site: Site, clutches: Int) {
  claim fails == not (old @season).can_lay(clutches)
  claim if fails {
    identical(self, old self)
  } else {
    @season.has_laid(old @season, site, clutches)
  }

  @season.lay(site, clutches)
}

pub fn Game.work(edit self, job: Job) {
  claim fails == not (old @season).can_do(job)
  claim if fails { identical(self, old self) } else { @season.has_done(old @season, job) }

  @season.work(job)
}

pub fn Game.call(edit self, site: Site) -> List<Size> {
  claim @season.has_called(old @season, site) and result == callable_in(site, (old @season).broods)
  claim if not (old @season).can_call(site) { identical(self, old self) }

  @season.call(site)
}

pub fn Game.pass_week(edit self) {
  // It's the same season a week later, so no eggs come back into hand.
  claim @season.weeks_done == (old @season).weeks_done + 1
  claim @season.eggs_given == (old @season).eggs_given
  claim @season.eggs_in_hand <= (old @season).eggs_in_hand

  @season.pass_week()
}

pub fn Game.start_next_year(edit self) {
  require @season.is_over() and not @is_over()

  // The new season has just the eggs of the last one's frogs, and no fish have moved in between.
  claim @season.eggs_given == eggs_from_broods((old @season).broods)
  claim @season.eggs_in_hand == @season.eggs_given and @season.broods.is_empty()
  claim every site: Site {
    @season.marsh.pool(site).fish <= (old @season).marsh.pool(site).fish
  }

  // It has two jobs, however many were left unused, and no dams.
  claim @season.jobs_left == 2
  claim every channel: Channel { not @season.marsh.is_dammed(channel) }

  // The marsh that it opens with doesn't depend on what was laid.
  claim @season.marsh == (old @season).marsh.after_dry_season()

  season = open_season(@seed, @year() + 1, @season.marsh.after_dry_season(), @next_eggs())
  @past = @results()
  @season = season
}
