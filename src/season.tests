import ./helpers { brood_weighing, pass_weeks, season_with }

test "only the clutches in hand can be laid, and the last may be a small one" {
  var season = season_with([:rain], eggs: 90)
  expect season.lay(:rut, each(4, Int.max_value())) fails TooFewClutches {}
  season.lay(:rut, 2)
  season.lay(:lily, 1)
  expect season.broods.map(brood => (brood.site, brood.eggs)) == [(Site.rut, 80), (Site.lily, 10)]
  expect season.lay(:rut, 1) fails TooFewClutches {}
}

test "a clutch can be held until week 8, and then counts as never laid" {
  var season = season_with([:rain])
  pass_weeks(edit season, 7)
  season.lay(:rut, 1)
  season.pass_week()
  expect season.ledger().lost.to(:never_laid) == 200
  expect season.lay(:rut, 1) fails TooFewClutches {}
}

test "a nest hatches after a week, and its tadpoles are stranded if the pool dries" {
  var season = season_with([:dry], eggs: 40)
  season.lay(:hoofprint, 1)
  season.pass_week()
  expect season.ledger() == Tally { tadpoles: 40 }
  pass_weeks(edit season, 2)
  expect season.ledger().lost.to(:stranded) == 40
}

test "foam keeps a nest through one week without water, but not two" {
  second_week = each(Sky.dry, Sky.rain)
  var season = season_with([:dry, :dry, :dry, second_week], eggs: 40)
  pass_weeks(edit season, 2)
  season.lay(:hoofprint, 1)
  season.pass_week()
  expect season.ledger() == Tally { eggs: 40 }
  season.pass_week()
  ledger = season.ledger()
  expect (ledger.tadpoles, ledger.lost.to(:nest_dried))
    == if second_week == :rain { (40, 0) } else { (0, 40) }
}

test "a flood washes away half of a nest, but only in a pool that it joins" {
  var season = season_with([:rain, :storm])
  season.pass_week()
  season.lay(:claypan, 1)
  season.lay(:rut, 1)
  season.pass_week()
  expect season.broods.map(brood => brood.lost.to(:washed_away)) == [20, 0]
}

type Step = lay(Site, Few) | wait
type Few = Int where 1 <= it <= 3

test "every egg is accounted for each week, and none is left in the water" (
  seed: Int,
  year: Few,
  eggs: u8,
  steps: List<Step>,
) {
  var season = Season(weather.for_year(seed, year), random.new(seed), Marsh(), eggs)
  for step in steps + List.filled(season_weeks, Step.wait) {
    match step {
      :lay(site, clutches) => season.lay(site, clutches) catch TooFewClutches {} {}
      :wait => if not season.is_over() { season.pass_week() }
    }

    ledger = season.ledger()
    expect ledger.eggs + ledger.tadpoles + ledger.frogs + ledger.lost.total() == eggs
  }

  expect season.ledger().eggs == 0 and season.ledger().tadpoles == 0
}

fn frogs_from(site: Site, clutches: Int, skies: [Sky]) -> List<Size> {
  var season = season_with(skies, eggs: 1000)
  season.lay(site, clutches)
  pass_weeks(edit season, season_weeks)
  season.broods[0].frogs_mg
}

test "a pool that lasts makes full-sized frogs" {
  frogs = frogs_from(:claypan, 1, [:rain])
  expect frogs.size > 30 and frogs.all(weight => weight >= 500)
}

test "a shrinking pool hurries its tadpoles out undersized" {
  frogs = frogs_from(:claypan, 1, [:rain, :dry])
  expect frogs.size > 30 and frogs.all(weight => 200 <= weight < 500)
  expect frogs.any(weight => weight < 350)
}

// Returns which of six tadpoles leave the pool as it is when a game opens.
fn leavers(site: Site, weeks_left: Int) -> List<Size> {
  var brood = brood_weighing(site, [199, 200, 349, 350, 499, 500]), luck = random.new(1)
  end_week(edit brood, Marsh(), weeks_left, edit luck)
  brood.frogs_mg
}

test "the season's last two weeks hurry tadpoles out of a pool that has water to spare" {
  site = each(Site.all)
  expect leavers(site, 2) == [500]
  expect leavers(site, 1) == [350, 499, 500]
  expect leavers(site, 0) == [200, 349, 350, 499, 500]
}

test "a pool that dries too fast makes no frogs at all" {
  expect frogs_from(:hoofprint, 1, [:dry]) == []
}

test "crowding a pool leaves fewer frogs" {
  expect frogs_from(:rut, 25, [:rain]).size < frogs_from(:rut, 1, [:rain]).size
}

test "broods compete only with those in the same pool" {
  var season = season_with([:rain], eggs: 1000)
  season.lay(:rut, 1)
  season.lay(:hoofprint, 1)
  season.lay(:rut, 23)
  pass_weeks(edit season, 3)
  expect season.broods[0].tadpoles.all(tadpole => tadpole.weight_mg < 50)
  expect season.broods[1].tadpoles.all(tadpole => tadpole.weight_mg > 50)
}

test "an older brood eats a younger one in its pool, and not one in another" {
  var season = season_with([:rain])
  season.lay(:claypan, 1)
  pass_weeks(edit season, 3)
  season.lay(:claypan, 1)
  season.lay(:wallow, 1)
  pass_weeks(edit season, 3)
  expect season.broods.map(brood => brood.lost.to(:cannibals) > 0) == [false, true, false]
}

test "fish eat a brood only once a flood has let them in" {
  var season = season_with([:rain, :rain, :storm])
  season.lay(:lily, 2)
  pass_weeks(edit season, 2)
  expect season.ledger().lost.to(:fish) == 0
  season.pass_week()
  expect season.ledger().lost.to(:fish) > 0
}

test "a flood's predators eat the broods in the pools that they reach, and no others" {
  var season = season_with([:rain, :storm, :dry], eggs: 480)
  for site in [Site.oxbow, :claypan, :lily, :claypan] { season.lay(site, 3) }
  pass_weeks(edit season, 3)
  expect season.broods.map(brood => brood.lost.to(:fish) > 0) == [true, false, true, false]
  expect season.broods.map(brood => brood.lost.to(:larvae) > 0) == [true, false, true, false]
}

test "a season has two jobs, and a refused one changes nothing" {
  var season = season_with([:dry])
  var before = copy season
  expect season.work(:dig(:hoofprint)) fails :already_full(:hoofprint)
  expect season.marsh == before.marsh and season.jobs_left == 2

  season.work(:dig(:lily))
  season.pass_week()
  season.work(:dig(:rut))
  before = season
  expect season.work(:dig(each(Site.all))) fails :no_jobs_left
  expect season.marsh == before.marsh and season.weeks_done == 1
}

test "jobs last until the season's final week has passed" {
  var season = season_with([:dry])
  pass_weeks(edit season, 15)
  season.work(:dig(:rut))
  season.pass_week()
  expect season.work(:dig(:rut)) fails :no_jobs_left
}

test "digging saves a brood that would have been stranded" {
  var season = season_with([:dry], eggs: 40)
  season.lay(:hoofprint, 1)
  for _ in 0..2 {
    pass_weeks(edit season, 2)
    season.work(:dig(:hoofprint))
  }

  pass_weeks(edit season, 12)
  expect season.ledger().frogs == 40
}

test "a channel can be dammed again only once its dam won't stand in the coming week" {
  var season = season_with([:dry])
  season.work(:dam(:lily_oxbow))
  for _ in 0..2 {
    expect season.work(:dam(:lily_oxbow)) fails :already_dammed
    expect season.jobs_left == 1 and season.last_week_of_dam(:lily_oxbow) == 2
    season.pass_week()
  }

  season.work(:dam(:lily_oxbow))
  expect season.last_week_of_dam(:lily_oxbow) == 4
  expect season.work(:dam(:lily_oxbow)) fails :no_jobs_left
}

test "dams save a nest only if they close each flooded channel of its pool" {
  var season = season_with([:rain, :storm])
  season.pass_week()
  for site in [Site.claypan, :sedge, :lily, :oxbow] { season.lay(site, 1) }
  season.work(:dam(:claypan_sedge))
  season.work(:dam(:lily_oxbow))
  season.pass_week()
  expect season.broods.map(brood => brood.lost.to(:washed_away)) == [0, 0, 20, 20]
}

test "a call brings out a tadpole of 200 mg, and leaves one of 199 mg in the water" {
  var brood = brood_weighing(:lily, [482, 199, 200, 15, 200])
  expect brood.call() == [482, 200, 200]
  expect brood.call() == []
  expect brood.frogs_mg == [482, 200, 200]
  expect brood.tadpoles.map(tadpole => tadpole.weight_mg) == [199, 15]
}

test "a call reaches each brood of its pool, but not a nest or another pool" {
  var season = season_with([:rain])
  for site in [Site.claypan, :rut, :claypan] { season.lay(site, 1) }
  pass_weeks(edit season, 4)
  season.lay(:claypan, 1)
  before = copy season
  frogs_mg = season.call(:claypan)
  expect season.ledger().frogs == before.ledger().frogs + frogs_mg.size
  expect List.filled_by(4, at => season.broods[at] == before.broods[at])
    == [false, true, false, true]
  expect season.jobs_left == 2 and season.weeks_done == 4
}

test "a call saves tadpoles from the fish that a flood is about to bring" {
  var season = season_with([:rain, :showers, :showers, :showers, :rain, :rain, :storm], eggs: 40)
  season.lay(:lily, 1)
  pass_weeks(edit season, 6)
  var called = copy season
  _ = called.call(:lily)
  pass_weeks(edit season, 10)
  pass_weeks(edit called, 10)
  expect called.ledger().lost.to(:fish) == 0 < season.ledger().lost.to(:fish)
  expect called.ledger().frogs > season.ledger().frogs
}
