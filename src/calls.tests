// Plays games with calls at random, and checks what they print against a plain record of the frogs.
import random
import ./answers
import ./brood { Brood }
import ./marsh { Site }
import ./orders { Order }
import ./reading { count_before, find_row }
import ./session { Session }

// What the player has been told of this season's frogs.
data Record { frogs: Int = 0, this_week: Int = 0 }

// Adds up the counts in phrases such as "3 frogs of 201-267 mg", for this noun.
fn count_in(lines: [Text], noun: Str) -> Int {
  text = lines.join(" ")
  count_before(text, "{noun} of") + count_before(text, "{noun}s of")
}

// Returns the weights of the brood's tadpoles and frogs together, from the lightest.
fn weights_in(brood: Brood) -> List<Size> {
  (brood.tadpoles.map(tadpole => tadpole.weight_mg) + brood.frogs_mg).sorted()
}

// Returns a phrase such as "3 frogs of 201-267 mg", or none if there are no weights.
fn phrase_for(weights_mg: [Size], noun: Str) -> Text? {
  (low, high) = (try weights_mg.min(), try weights_mg.max())
  range = if low == high { "{low}" } else { "{low}-{high}" }
  "{weights_mg.size.with_noun(noun)} of {range} mg"
}

// Returns the answer that a call should get, if the pool has tadpoles of these weights.
fn answer_for(site: Site, weights_mg: [Size]) -> List<Text> {
  var lines: List<Text> = ["No frogs come out of {site.title}."]
  if phrase_for(weights_mg.filter(weight_mg => weight_mg >= 200), "frog") is some(frogs) {
    lines = ["Called out of {site.title}: {frogs}."]
  }

  if phrase_for(weights_mg.filter(weight_mg => weight_mg < 200), "tadpole") is some(tadpoles) {
    lines.push("Too small to leave: {tadpoles}. A frog needs 200 mg.")
  }

  lines
}

// Checks the call, and says whether it brought out some tadpoles and left others.
fn call(edit session: Session, edit record: Record, site: Site) -> Bool {
  before = copy session.game.season
  tadpoles_mg = before.broods
    .filter(brood => brood.site == site)
    .flat_map(brood => brood.tadpoles.map(tadpole => tadpole.weight_mg))
  called_mg = tadpoles_mg.filter(weight_mg => weight_mg >= 200)
  expect session.answer("call {site.name}")
    == answer_for(site, tadpoles_mg) + ["", answers.prompt(before)]

  after = copy session.game.season
  expect (after.marsh, after.algae, after.jobs_left)
    == (before.marsh, before.algae, before.jobs_left)
  for at, was in before.broods {
    now = after.broods[at]
    expect (weights_in(now), now.eggs, now.lost) == (weights_in(was), was.eggs, was.lost)
    expect now.frogs_mg.all(weight_mg => weight_mg >= 200)
    expect was.site == site or now == was
  }

  record.frogs += called_mg.size
  record.this_week += called_mg.size
  expect count_in(session.answer("look"), "frog") == record.this_week
  0 < called_mg.size < tadpoles_mg.size
}

// Checks that the next report has just the broods that are in the water, and just its own frogs.
fn pass_week(edit session: Session, edit record: Record) {
  before = copy session.game.season
  lines = session.answer("next")
  expect lines[1].starts_with("-- Week {before.weeks_done + 1} of 16")
  for at, brood in before.broods {
    expect lines.any(line => line.starts_with("  #{at + 1}: ")) == brood.is_in_water()
  }

  record.this_week = count_in(lines, "frog")
  record.frogs += record.this_week
  expect session.game.season.ledger().frogs == record.frogs

  // A week that slips by has no frogs.
  if session.game.season.weeks_done > before.weeks_done + 1 { record.this_week = 0 }
}

test "each called frog is announced, shown by look, and counted once, year after year" {
  set_time_limit(120s)

  var partial_calls = 0
  for seed in 0..30 {
    var session = Session(seed, 3), record = Record {}, choices = random.new(seed)
    while not session.is_over() {
      while choices.chance(0.6) {
        site = Site.all[choices.below(Site.all.size)]
        if call(edit session, edit record, site) { partial_calls += 1 }
      }

      if session.game.season.is_over() {
        expect session.game.results().last()?.frogs == record.frogs
        record = Record {}
        _ = session.answer("next")
      } else {
        for _ in 0..2 { _ = session.answer("lay {Site.all[choices.below(6)].name}") }
        pass_week(edit session, edit record)
      }
    }
  }

  expect partial_calls > 20
}

// Checks the answer that a call to the pool would get, against the reports before and after it.
fn expect_whole_pool_counted(session: Session, site: Site) {
  var called = copy session
  had = tadpoles_shown(edit called, site)
  answer = called.answer("call {site.name}")
  expect count_in(answer, "frog") + count_in(answer, "tadpole") == had
  expect count_in(answer, "tadpole") == tadpoles_shown(edit called, site)
}

// Returns how many tadpoles `look` lists under the pool's row.
fn tadpoles_shown(edit session: Session, site: Site) -> Int {
  lines = session.answer("look")
  below = lines[find_row(lines, site) + 1..]
  end = below.find_where(line => not line.starts_with(" ")) else below.size
  count_in(below[..end], "tadpole")
}

// Weeks pass one at a time, so that the pools are checked in each of them.
type Step = Order where it is :lay(_, _) | :call(_) | :next(1)
type Steps = List<Step> where it.size <= 20

test "a call's answer counts each of the pool's tadpoles once" (seed: Int, steps: Steps) {
  var session = Session(seed, 1)
  for step in steps + List.filled(4, Order.next(1)) {
    _ = session.answer(step.line())
    if session.is_over() { break }
    for site in Site.all { expect_whole_pool_counted(session, site) }
  }
}
