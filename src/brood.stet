// The eggs that were laid together in one pool, and what has become of each.
import random
import ./marsh { Site }
import ./tadpole { Fate, Tadpole, hatchling, leaving_weight_mg, min_frog_mg }
import ./tally { Cause, Losses, Tally }

// Foam keeps a nest alive through one week without water, but not two.
const weeks_of_foam = 2

pub type Brood {
  pub readonly site: Site,
  pub readonly laid: Size,
  pub readonly eggs: Size,
  pub readonly tadpoles: List<Tadpole> = [],
  pub readonly frogs_mg: List<Size> = [],  // each frog's weight, in the order that they left
  pub readonly lost: Losses = Losses {},
  dry_weeks: Size = 0,
}
  // Every egg is living, or lost to a named cause.
  claim @laid == @eggs + @tadpoles.size + @frogs_mg.size + @lost.counts.sum()

  // No tadpole becomes a frog below the minimum size, which is written out so that a slip in
  // min_frog_mg can't lower it.
  claim every weight_mg in @frogs_mg { weight_mg >= 200 }
  claim every method { @laid == old @laid and @site == old @site }

  // A frog stays a frog, and a loss keeps its cause.
  claim every method {
    (old @frogs_mg).is_prefix_of(@frogs_mg)
      and every cause: Cause { @lost.to(cause) >= (old @lost).to(cause) }
  }

pub fn Brood.new(site: Site, eggs: Size) -> Brood { Brood { site, laid: eggs, eggs } }

pub fn Brood.tally(self) -> Tally {
  claim result.accounted_for() == @laid

  Tally { eggs: @eggs, tadpoles: @tadpoles.size, frogs: @frogs_mg.size, lost: @lost }
}

pub fn Brood.is_in_water(self) -> Bool { @eggs > 0 or not @tadpoles.is_empty() }

pub fn Brood.tadpoles_mg(self) -> List<Size> { @tadpoles.map(tadpole => tadpole.weight_mg) }

pub fn Brood.hatch(edit self, edit luck: random.Rng) {
  @tadpoles.append(List.filled_by(@eggs, _ => hatchling(edit luck)))
  @eggs = 0
}

// Gives each tadpole its fate, in order.
pub fn Brood.settle(edit self, fates: [Fate]) {
  require fates.size == @tadpoles.size

  claim @has_met(old self, fates)

  @tadpoles.clear()
  for at, fate in fates {
    invariant @tadpoles.size + @lost.counts.sum() == at + (old @lost).counts.sum()
    invariant every cause: Cause {
      @lost.to(cause) == (old @lost).to(cause) + fates[..at].count(each => each == :dies(cause))
    }

    match fate {
      :lives(tadpole) => @tadpoles.push(tadpole)
      :dies(cause) => @lost.add(cause, 1)
    }
  }
}

// Says whether this is the brood that `was` becomes when its tadpoles meet these fates.
pub spec fn Brood.has_met(self, was: Brood, fates: [Fate]) -> Bool {
  @site == was.site
    and @eggs == was.eggs
    and @frogs_mg == was.frogs_mg
    and @tadpoles == fates.filter_map(each => survivor(each))
    and every cause: Cause {
      @lost.to(cause) == was.lost.to(cause) + fates.count(each => each == :dies(cause))
    }
}

spec fn survivor(fate: Fate) -> Tadpole? {
  if fate is :lives(tadpole) { tadpole } else { none }
}

// The tadpoles that are heavy enough, for the water that's left, become frogs.
pub fn Brood.leave_water(edit self, weeks_of_water: Int) {
  // With one week of water left, no tadpole that could be a frog stays to be stranded.
  claim if weeks_of_water <= 1 {
    every tadpole in @tadpoles { tadpole.weight_mg < min_frog_mg }
  }

  // Nobody's weight is rounded up to reach the minimum.
  claim @frogs_mg.sum() + @tadpoles.sum(tadpole => tadpole.weight_mg)
    == (old @frogs_mg).sum() + (old @tadpoles).sum(tadpole => tadpole.weight_mg)

  // Each tadpole stays, or is one of the new frogs.
  claim (old @frogs_mg).is_prefix_of(@frogs_mg)
  claim every tadpole in old @tadpoles {
    @tadpoles.has(tadpole) or @frogs_mg[(old @frogs_mg).size..].has(tadpole.weight_mg)
  }

  _ = @send_ashore(leaving_weight_mg(weeks_of_water))
}

// Every tadpole that's big enough to be a frog becomes one now. Returns the new frogs' weights.
pub fn Brood.call(edit self) -> List<Size> {
  claim @was_called(old self) and result == (old self).callable_mg()

  // A call loses nobody, and changes nobody's weight.
  claim @has_same_young(old self)

  @send_ashore(min_frog_mg)
}

// Returns the weights of the tadpoles that are big enough to be frogs.
pub spec fn Brood.callable_mg(self) -> [Size] {
  @tadpoles.filter(tadpole => tadpole.weight_mg >= 200).map(tadpole => tadpole.weight_mg)
}

// Says whether this is the brood that `was` becomes when it's called. Only its tadpoles and its
// frogs change.
pub spec fn Brood.was_called(self, was: Brood) -> Bool {
  @frogs_mg == was.frogs_mg + was.callable_mg()
    and @tadpoles == was.tadpoles.filter(tadpole => tadpole.weight_mg < 200)
    and (@site, @laid, @eggs, @dry_weeks) == (was.site, was.laid, was.eggs, was.dry_weeks)
    and @lost == was.lost
}

// Says whether it has as many young of each weight as `was`, whether they're tadpoles or frogs.
pub spec fn Brood.has_same_young(self, was: Brood) -> Bool {
  every weight_mg: Size { @young_of(weight_mg) == was.young_of(weight_mg) }
}

spec fn Brood.young_of(self, weight_mg: Size) -> Int {
  @tadpoles.count(tadpole => tadpole.weight_mg == weight_mg)
    + @frogs_mg.count(frog_mg => frog_mg == weight_mg)
}

// The tadpoles of this weight or more become frogs. Returns their weights.
fn Brood.send_ashore(edit self, needed_mg: Int) -> List<Size> {
  proved require needed_mg >= min_frog_mg

  leaving = @tadpoles.filter(tadpole => tadpole.weight_mg >= needed_mg)
  weights_mg = leaving.map(tadpole => tadpole.weight_mg)
  @frogs_mg.extend(weights_mg)
  @tadpoles.retain(tadpole => tadpole.weight_mg < needed_mg)
  weights_mg
}

// A flood carries off half of the eggs that are still in their nests.
pub fn Brood.flood(edit self) {
  swept = @eggs / 2
  @eggs -= swept
  @lost.add(:washed_away, swept)
}

pub fn Brood.pass_dry_week(edit self) {
  @lost.add(:stranded, @tadpoles.size)
  @tadpoles.clear()
  @dry_weeks += 1
  if @dry_weeks >= weeks_of_foam {
    @lost.add(:nest_dried, @eggs)
    @eggs = 0
  }
}

pub fn Brood.end_season(edit self) {
  // The dry season takes no tadpole that was big enough to be a frog.
  proved require every tadpole in @tadpoles { tadpole.weight_mg < 200 }

  claim not @is_in_water()

  @lost.add(:dry_season, @eggs + @tadpoles.size)
  @eggs = 0
  @tadpoles.clear()
}
