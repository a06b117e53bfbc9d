// The eggs that were laid together in one pool, and what has become of each.
import random
import ./marsh { Site }
import ./tally { Cause, Losses, Tally }

// Foam keeps a nest alive through one week without water, but not two.
const weeks_of_foam = 2

// A tadpole's vigor, in percent, scales its appetite. It's what makes one outgrow its siblings.
pub data Tadpole { weight_mg: Size, vigor: Size }

pub type Brood {
  pub readonly site: Site,
  pub readonly laid: Size,
  pub readonly eggs: Size,
  pub readonly tadpoles: List<Tadpole> = [],
  pub readonly lost: Losses = Losses {},
  dry_weeks: Size = 0,
}
  // Every egg is living, or lost to a named cause.
  claim @laid == @eggs + @tadpoles.size + @lost.counts.sum()
  claim every method { @laid == old @laid and @site == old @site }

pub fn Brood.new(site: Site, eggs: Size) -> Brood { Brood { site, laid: eggs, eggs } }

pub fn Brood.tally(self) -> Tally {
  claim result.accounted_for() == @laid

  Tally { eggs: @eggs, tadpoles: @tadpoles.size, lost: @lost }
}

pub fn Brood.is_in_water(self) -> Bool { @eggs > 0 or not @tadpoles.is_empty() }

pub fn Brood.hatch(edit self, edit rng: random.Rng) {
  @tadpoles.append(List.filled_by(@eggs, _ => hatchling(edit rng)))
  @eggs = 0
}

fn hatchling(edit rng: random.Rng) -> Tadpole {
  Tadpole { weight_mg: rng.between(15, 25), vigor: rng.between(80, 120) }
}

// A flood carries off half of the eggs that are still in their nests.
pub fn Brood.flood(edit self) {
  swept = @eggs / 2
  @eggs -= swept
  @lost.add(:washed_away, swept)
}

pub fn Brood.pass_dry_week(edit self) {
  @lost.add(:stranded, @tadpoles.size)
  @tadpoles.clear()
  @dry_weeks += 1
  if @dry_weeks >= weeks_of_foam {
    @lost.add(:nest_dried, @eggs)
    @eggs = 0
  }
}

pub fn Brood.end_season(edit self) {
  claim not @is_in_water()

  @lost.add(:dry_season, @eggs + @tadpoles.size)
  @eggs = 0
  @tadpoles.clear()
}
