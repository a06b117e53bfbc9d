// Plays whole games by simple strategies, to check that the game rewards what it's about.
import ./game { Ending, Game }
import ./marsh { Site }
import ./season { Season }

type Strategy =
  | only(Site)  // Lays everything in one pool, at once.
  | evenly      // Deals the clutches around all the pools, at once.
  | carefully   // Weighs algae, water and predators, and holds clutches back from a poor prospect.

// Returns the pool for the next clutch, or none to let the week pass.
fn Strategy.choose(self, season: Season) -> Site? {
  if season.eggs_in_hand == 0 { return none }
  match self {
    :only(site) => site
    :evenly => Site.all[season.broods.size % Site.all.size]
    :carefully => {
      best = Site.all.max_by(site => promise(season, site)) else panic("there are pools")
      if promise(season, best) >= 8 * (10 - season.weeks_done) or season.is_last_chance_to_lay() {
        best
      } else {
        none
      }
    }
  }
}

// Returns roughly the algae that each tadpole would get with one more clutch, less for the risks.
fn promise(season: Season, site: Site) -> Int {
  pool = season.marsh.pool(site)
  broods = season.broods.filter(brood => brood.site == site)
  mouths = 40 + broods.sum(brood => brood.eggs + 2 * brood.tadpoles.size)
  rain_mm = (season.forecast()?.rain_mm else 0) + 30 * Int(season.outlook())
  weeks = (pool.depth_mm + rain_mm * site.runoff) * site.warmth / 100 / site.loss_mm
  water = (weeks - 2).clamp(0, 4)
  min(site.algae_mg / mouths, 120) * water * 10 / (40 + 2 * pool.larvae + 12 * pool.fish)
}

fn play(strategy: Strategy, seed: Int) -> Game {
  var game = Game(seed, 7)
  while not game.is_over() {
    if game.season.is_over() {
      game.start_next_year()
    } else if strategy.choose(game.season) is some(site) {
      game.lay(site, 1)
    } else {
      game.pass_week()
    }
  }

  game
}

// Counts the games, of 40, that end in this way.
fn count(strategy: Strategy, ending: Ending) -> Int {
  List.filled_by(40, seed => play(strategy, seed).ending()).count(how => how == ending)
}

test "no one pool can win, and trusting in one often kills the frogs" {
  site = each(Site.all)
  expect count(:only(site), :won) == 0
  expect count(:only(site), :died_out) >= 8
}

test "spreading the nests keeps the frogs alive, but it takes care to win most games" {
  expect count(:evenly, :died_out) <= 1
  expect 4 <= count(:evenly, :won) <= 16
  expect count(:carefully, :won) >= 24
}

test "a game is won in the first year that leaves 40 clutches" {
  for seed in 0..10 {
    game = play(:carefully, seed)
    eggs = game.results().map(year => year.next_eggs)
    expect eggs[..eggs.size - 1].all(left => left <= 39 * 40)
    expect (game.ending() == :won) == (eggs[eggs.size - 1] > 39 * 40)
  }
}
