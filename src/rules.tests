// Measures each figure of the rules page in the game itself, and expects the page to give it.
import random
import ./game { eggs_from_frog }
import ./guide
import ./helpers { brood_weighing, pass_weeks, season_with }
import ./hunting { hunt }
import ./marsh { Pool, Site }
import ./season { Season }
import ./session { Session }
import ./tadpole { Fate, Tadpole, leaving_weight_mg }
import ./tally { Cause }

fn expect_rule(sentence: Str) {
  expect guide.rules().words().list().join(" ").contains(sentence)
}

table in_words(number: Int) -> Str {
  1    => "one"
  2    => "two"
  3    => "three"
  else => "many"
}

fn weeks_until(take season: Season, is_done: fn(Season) -> Bool) -> Int {
  start = season.weeks_done
  while not is_done(season) { season.pass_week() }
  season.weeks_done - start
}

// A new cause of loss won't compile until it has a row here.
table warning_of(cause: Cause) -> Str {
  :never_laid  => "Lay by week 8 of 16, or they're lost"
  :nest_dried  => "its foam can sit out one dry week"
  :washed_away => "A flood that joins its pool to another takes half its eggs"
  :starved     => "In a crowd they stall, and then starve"
  :cannibals   => "A tadpole can swallow one"
  :larvae      => "Dragonfly larvae gather in a pool"
  :fish        => "Fish eat tadpoles"
  :stranded    => "die if the pool dries"
  :dry_season  => "or the season ends"
}

test "the rules warn of every way in which an egg can be lost" {
  expect_rule(warning_of(each(Cause.all)))
}

test "the rules give a clutch's size, its deadline, and the time that it takes to hatch" {
  var season = season_with([:rain])
  season.lay(:wallow, 1)
  deadline = weeks_until(season, later => later.eggs_in_hand == 0)
  length = weeks_until(season, later => later.is_over())
  expect_rule("A clutch is {season.broods[0].eggs} eggs. Lay by week {deadline} of {length},")

  expect_rule("hatches after a week in water")
  expect weeks_until(season, later => not later.broods[0].tadpoles.is_empty()) == 1
}

test "the rules and the warning give the time that foam lasts in a dry pool" {
  var season = season_with([:dry])
  pass_weeks(edit season, 3)
  season.lay(:hoofprint, 1)
  weeks = weeks_until(season, later => later.broods[0].eggs == 0)
  expect_rule("its foam can sit out {in_words(weeks - 1)} dry week.")

  var session = Session(11, 7)  // Hoofprint is dry in this seed's week 5.
  _ = session.answer("next 5")
  expect session.answer("lay hoofprint")[1].ends_with("fills within {in_words(weeks)} weeks.")
}

test "the rules give what a flood takes from a nest, and how far it lets fish swim" {
  var season = season_with([:storm])
  season.pass_week()
  season.lay(:claypan, 1)
  season.pass_week()
  expect_rule("takes half its eggs")
  expect 2 * season.broods[0].lost.to(:washed_away) == season.broods[0].laid

  // This first flood joins Oxbow to Lily, and Lily to Wallow.
  expect season.marsh.joined_to(:lily).size == 2
  crossed = [Site.lily, :wallow].count(site => season.marsh.pool(site).fish > 0)
  expect_rule("cross {in_words(crossed)} flooded channel a week")
}

test "the rules give the time that most well-fed tadpoles take to grow" {
  var season = season_with([:rain])
  season.lay(:wallow, 1)  // Its warmth is the middling one.
  season.pass_week()
  weeks = weeks_until(season, later => {
    later.broods[0].tadpoles.count(tadpole => tadpole.weight_mg >= 200) > 20
  })

  expect_rule("they reach 200 mg about {in_words(weeks)} weeks after hatching")
}

test "the rules give the weights at which tadpoles leave the water" {
  expect_rule("become frogs at {leaving_weight_mg(each(3, 4, 99))} mg,")
  expect_rule("settle for {leaving_weight_mg(2)} mg with two weeks of water left,")
  expect_rule("and for {leaving_weight_mg(1)} mg with one.")
}

test "the rules say that small tadpoles die with the season, even in a pool that never dries" {
  var season = season_with([:rain], eggs: 1200)
  pass_weeks(edit season, 7)
  season.lay(:oxbow, 30)
  pass_weeks(edit season, 9)
  expect season.ledger().lost.to(:dry_season) > 0

  expect season.marsh.after_dry_season().pool(:oxbow).fish > 0  // So it never dried.
  expect_rule("can't leave, and die if the pool dries or the season ends.")
}

// Returns the heaviest weight at which a crowd loses any to this cause, beside a tadpole of 600 mg.
fn heaviest_lost_to(cause: Cause, pool: Pool) -> Int {
  for weight_mg in reverse 1..=600 {
    weights = [600] + List.filled(60, weight_mg)
    var fates = weights.map(weight => Fate.lives(Tadpole { weight_mg: weight, vigor: 100 }))
    var luck = random.new(1)
    hunt(edit fates, pool, true, edit luck)
    if fates[1..].has(:dies(cause)) { return weight_mg }
  }

  0
}

test "the rules give the size of tadpole that each hunter can take" {
  expect_rule("can swallow one a third of its weight")
  expect heaviest_lost_to(:cannibals, Pool {}) == 600 / 3

  expect_rule("can't catch a tadpole of {heaviest_lost_to(:larvae, Pool { larvae: 9 }) + 1} mg")

  expect_rule("Fish eat tadpoles of any size")
  expect heaviest_lost_to(:fish, Pool { fish: 1 }) == 600
}

test "the rules give the wet weeks that pass before larvae gather" {
  weeks = weeks_until(season_with([:rain]), later => later.marsh.pool(:wallow).larvae > 0)
  expect_rule("gather in a pool after {weeks - 1} wet weeks")
}

test "the rules give the eggs that a frog is good for" {
  var steps_mg = List<Int>()
  for weight_mg in 1..2000 {
    more = eggs_from_frog(weight_mg) - eggs_from_frog(weight_mg - 1)
    expect more is 0 | 1
    if more == 1 { steps_mg.push(weight_mg) }
  }

  expect_rule("A frog of {steps_mg[0]} mg is good for one egg,")
  for at in 1..steps_mg.size {
    expect_rule("each {steps_mg[at] - steps_mg[at - 1]} mg more adds another")
  }
}

test "the rules give a season's jobs, the water that a dig adds, and the time that a dam stands" {
  var season = season_with([:storm]), jobs = 0
  var dug = copy season
  dug.work(:dig(:oxbow))
  added_mm = dug.marsh.pool(:oxbow).depth_mm - season.marsh.pool(:oxbow).depth_mm
  expect_rule("A dig adds {added_mm / 10} cm of water")

  while dug.refusal(:dig(:lily)) is none {
    dug.work(:dig(:lily))
    jobs += 1
  }

  expect_rule("The frogs have {in_words(1 + jobs)} jobs a season.")

  pass_weeks(edit season, 3)
  season.work(:dam(:lily_oxbow))
  season.pass_week()
  weeks = weeks_until(season, later => later.marsh.is_open(:lily_oxbow))
  expect_rule("closes one channel for the next {in_words(weeks)} weeks,")
}

test "the rules give the weight at which a tadpole can be called ashore" {
  var brood = brood_weighing(:lily, List.filled_by(600, weight_mg => weight_mg))
  lightest_mg = brood.call().min() else panic("some are big enough")
  expect_rule("A call brings a pool's tadpoles of {lightest_mg} mg or more ashore")
}
