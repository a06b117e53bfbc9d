// One rainy season, a week at a time: the clutches and jobs in hand, and the broods in the pools.
import random
import ./algae { Algae }
import ./brood { Brood }
import ./feeding { crowd, feed_pools }
import ./marsh { Channel, Marsh, Site, fish_came_by_water, has_same_flood, was_dammed, was_dug }
import ./tally { Cause, Tally }
import ./weather { Outlook, Sky, Weather, season_weeks }

pub const clutch_size = 40
pub const last_laying_week = 8
pub const jobs_per_season = 2

pub type Season {
  weather: Weather,
  luck: random.Rng,
  pub readonly marsh: Marsh,
  pub readonly algae: Algae,
  pub readonly weeks_done: Size = 0,
  pub readonly eggs_given: Size,
  pub readonly eggs_in_hand: Size,
  never_laid: Size = 0,
  pub readonly jobs_left: Size = jobs_per_season,
  pub readonly broods: List<Brood> = [],
} where weeks_done <= season_weeks
  // Every egg that the season gave is in hand, in a brood, or was never laid.
  claim @eggs_given == @eggs_in_hand + @never_laid + @broods.sum(brood => brood.laid)

  // When the season is over, every egg has become a frog or been lost.
  claim if @weeks_done >= last_laying_week { @eggs_in_hand == 0 }
  claim if @weeks_done == season_weeks {
    every brood in @broods { brood.eggs == 0 and brood.tadpoles.is_empty() }
  }

  // No tadpole that could be a frog is left in a pool that one rainless week would dry.
  claim every brood in @broods { is_ready_to_dry(brood, @marsh) }
  claim every method {
    @eggs_given == old @eggs_given and @eggs_in_hand <= old @eggs_in_hand
  }

  // A season has two jobs at most, and none comes back. Only a job or a week changes the marsh.
  claim @jobs_left <= 2 and (@weeks_done < season_weeks or @jobs_left == 0)
  claim every method { @jobs_left <= old @jobs_left }
  claim every method {
    @marsh == old @marsh or @jobs_left < old @jobs_left or @weeks_done > old @weeks_done
  }

  // No job is used for nothing that the player can see.
  claim every method {
    if @jobs_left < old @jobs_left and @weeks_done == old @weeks_done {
      (any site: Site {
        @marsh.pool(site).shown_cm() > (old @marsh).pool(site).shown_cm()
      })
        or any channel: Channel {
          @marsh.is_dammed(channel) and not (old @marsh).is_dammed(channel)
        }
    }
  }

  // Nothing that the player does changes the weather.
  claim every method { @weather == old @weather }

  // Fish reach a new pool only through connected water.
  claim every method { fish_came_by_water(old @marsh, @marsh) }

spec fn is_ready_to_dry(brood: Brood, marsh: Marsh) -> Bool {
  marsh.pool(brood.site).depth_mm > brood.site.loss_mm
    or every tadpole in brood.tadpoles { tadpole.weight_mg < 200 }
}

pub fn Season.new(
  take weather: Weather,
  take luck: random.Rng,
  marsh: Marsh,
  eggs: Size,
) -> Season {
  Season { weather, luck, marsh, algae: Algae(), eggs_given: eggs, eggs_in_hand: eggs }
}

// Only claims can read the weeks to come.
pub spec fn Season.whole_weather(self) -> Weather { @weather }

pub fn Season.outlook(self) -> Outlook { @weather.outlook }

pub fn Season.is_over(self) -> Bool { @weeks_done == season_weeks }

// Returns the sky of the week that has just passed, or none before the first.
pub fn Season.last_sky(self) -> Sky? { @weather.weeks.get(@weeks_done - 1)?.sky }

// Returns the forecast for the coming week, or none after the last.
pub fn Season.forecast(self) -> Sky? { @weather.weeks.get(@weeks_done)?.forecast }

// The last clutch is a small one if the eggs don't divide evenly.
pub fn clutches_of(eggs: Size) -> Size { eggs.ceil_div(clutch_size) }

pub fn Season.clutches_in_hand(self) -> Size { clutches_of(@eggs_in_hand) }

pub fn Season.is_last_chance_to_lay(self) -> Bool {
  @eggs_in_hand > 0 and @weeks_done + 1 == last_laying_week
}

// Says whether every egg has become a frog or been lost.
pub fn Season.is_settled(self) -> Bool {
  @eggs_in_hand == 0 and not @broods.any(brood => brood.is_in_water())
}

pub fn Season.ledger(self) -> Tally {
  // The ledger accounts for every egg that the season gave.
  claim result.accounted_for() == @eggs_given

  // It counts each under the heading that its brood does.
  claim @is_tallied(@broods, result)

  var ledger = Tally { eggs: @eggs_in_hand }
  ledger.lost.add(:never_laid, @never_laid)
  for at, brood in @broods {
    invariant ledger.accounted_for()
      == @eggs_in_hand + @never_laid + @broods[..at].sum(each => each.laid)
    invariant @is_tallied(@broods[..at], ledger)

    ledger.add(brood.tally())
  }

  ledger
}

// Says whether each figure is that of these broods and the eggs that haven't been laid.
spec fn Season.is_tallied(self, broods: [Brood], tally: Tally) -> Bool {
  tally.eggs == @eggs_in_hand + broods.sum(brood => brood.eggs)
    and tally.tadpoles == broods.sum(brood => brood.tadpoles.size)
    and tally.frogs == broods.sum(brood => brood.frogs_mg.size)
    and every cause: Cause {
      tally.lost.to(cause)
        == (if cause == :never_laid { @never_laid } else { 0 })
          + broods.sum(brood => brood.lost.to(cause))
    }
}

pub type TooFewClutches {}

// Lays the clutches as one new brood.
pub fn Season.lay(edit self, site: Site, clutches: Int) {
  require clutches >= 1

  // An order is refused just when it asks for more than is in hand, and then nothing changes.
  claim fails == ((clutches - 1) * 40 >= old @eggs_in_hand)
  claim if fails { identical(self, old self) }
  claim @weeks_done == old @weeks_done and @marsh == old @marsh and @algae == old @algae
  claim @jobs_left == old @jobs_left
  claim if succeeds {
    @clutches_in_hand() == (old self).clutches_in_hand() - clutches
      and @broods.size == (old @broods).size + 1
      and @broods[@broods.size - 1].site == site
  }

  // The new brood is all eggs, 40 to a clutch while they last, and the others are left alone.
  claim if succeeds {
    @broods[..@broods.size - 1] == old @broods
      and @broods[@broods.size - 1].eggs == min(clutches * 40, old @eggs_in_hand)
      and @eggs_in_hand == old @eggs_in_hand - @broods[@broods.size - 1].eggs
  }

  if clutches > @clutches_in_hand() { fail TooFewClutches {} }
  eggs = min(clutches * clutch_size, @eggs_in_hand)
  @eggs_in_hand -= eggs
  @broods.push(Brood(site, eggs))
}

pub type Job = dig(Site) | dam(Channel)
pub type Refusal = no_jobs_left | already_full(Site) | already_dammed

// Returns the first reason that the job can't be done now, or none if it can.
pub fn Season.refusal(self, job: Job) -> Refusal? {
  if @jobs_left == 0 { return :no_jobs_left }
  match job {
    :dig(site) => if @marsh.is_full(site) { :already_full(site) } else { none }
    :dam(channel) => if @marsh.is_dammed(channel) { :already_dammed } else { none }
  }
}

// Does the job at once, and lets no time pass.
pub fn Season.work(edit self, job: Job) {
  // A job is refused just when it can't be done, and then nothing changes.
  claim fails == not (old self).can_do(job)
  claim if fails { identical(self, old self) } else { @has_done(old self, job) }

  if @refusal(job) is some(reason) { fail reason }
  @jobs_left -= 1
  match job {
    :dig(site) => @marsh.dig(site)
    :dam(channel) => @marsh.dam(channel)
  }
}

pub spec fn Season.can_do(self, job: Job) -> Bool {
  @jobs_left > 0 and @weeks_done < 16 and match job {
    :dig(site) => @marsh.pool(site).depth_mm + 10 <= site.brim_mm
    :dam(channel) => @marsh.weeks_of_dam(channel) == 0
  }
}

// Says whether this is the season that `was` becomes when the job is done. It uses one job, and
// leaves alone the week, the weather, the luck, the algae, the eggs and the past week's flood.
pub spec fn Season.has_done(self, was: Season, job: Job) -> Bool {
  @jobs_left == was.jobs_left - 1
    and @weeks_done == was.weeks_done
    and @weather == was.weather
    and identical(@luck, was.luck)
    and @algae == was.algae
    and @eggs_in_hand == was.eggs_in_hand
    and @broods == was.broods
    and has_same_flood(was.marsh, @marsh)
    and match job {
      :dig(site) => was_dug(was.marsh, @marsh, site)
      :dam(channel) => was_dammed(was.marsh, @marsh, channel)
    }
}

// Returns the last week that the channel's dam will stand.
pub fn Season.last_week_of_dam(self, channel: Channel) -> Int {
  min(@weeks_done + @marsh.weeks_of_dam(channel), season_weeks)
}

// Returns the weights of the pool's tadpoles, from all of its broods.
pub fn Season.tadpoles_mg_in(self, site: Site) -> List<Size> {
  @broods.flat_map(brood => if brood.site == site { brood.tadpoles_mg() } else { [] })
}

// Calls the pool's tadpoles ashore at once, and returns the weights of the new frogs. Those that
// are too small to be frogs stay in the water.
pub fn Season.call(edit self, site: Site) -> List<Size> {
  claim @has_called(old self, site) and result == callable_in(site, old @broods)
  claim if not (old self).can_call(site) { identical(self, old self) }

  // A call loses nobody, and changes nobody's weight.
  claim every at, was in old @broods { @broods[at].has_same_young(was) }

  var frogs_mg = List<Size>()
  for edit brood in @broods {
    if brood.site == site { frogs_mg.append(brood.call()) }
  }

  frogs_mg
}

// Returns the weights of the pool's tadpoles that are big enough to be frogs.
pub spec fn callable_in(site: Site, broods: [Brood]) -> [Size] {
  broods.flat_map(brood => if brood.site == site { brood.callable_mg() } else { [] })
}

pub spec fn Season.can_call(self, site: Site) -> Bool {
  any brood in @broods {
    brood.site == site and any tadpole in brood.tadpoles { tadpole.weight_mg >= 200 }
  }
}

// Says whether this is the season that `was` becomes when the pool is called. Nothing changes but
// that pool's broods.
pub spec fn Season.has_called(self, was: Season, site: Site) -> Bool {
  @weeks_done == was.weeks_done
    and @weather == was.weather
    and identical(@luck, was.luck)
    and @marsh == was.marsh
    and @algae == was.algae
    and @jobs_left == was.jobs_left
    and @eggs_in_hand == was.eggs_in_hand
    and @never_laid == was.never_laid
    and @broods.size == was.broods.size
    and every at, brood in was.broods {
      if brood.site == site { @broods[at].was_called(brood) } else { @broods[at] == brood }
    }
}

// Each tadpole that a called pool had is a new frog or is still there, and then it's too small.
pub proof fn a_call_accounts_for_every_tadpole(was: Season, now: Season, site: Site) {
  require now.has_called(was, site)

  claim callable_in(site, was.broods).size + now.tadpoles_mg_in(site).size
    == crowd(site, was.broods)
  claim every weight_mg in now.tadpoles_mg_in(site) { weight_mg < 200 }

  called_broods_add_up(was.broods, now.broods, site)
}

proof fn called_broods_add_up(was: [Brood], now: [Brood], site: Site) {
  require now.size == was.size
  require every at, brood in was {
    if brood.site == site { now[at].was_called(brood) } else { now[at] == brood }
  }

  claim callable_in(site, was).size
      + now.flat_map(brood => if brood.site == site { brood.tadpoles_mg() } else { [] }).size
    == crowd(site, was)

  if was.size > 0 {
    called_broods_add_up(was[..was.size - 1], now[..now.size - 1], site)
  }
}

pub fn Season.pass_week(edit self) {
  require not @is_over()

  claim @weeks_done == old @weeks_done + 1 and @broods.size == (old @broods).size

  // Eggs stay in hand until the last week for laying has passed.
  claim if @weeks_done < last_laying_week { @eggs_in_hand == old @eggs_in_hand }

  // Jobs stay in hand until the season ends.
  claim if not @is_over() { @jobs_left == old @jobs_left }

  // The water, the floods and the predators follow the week's sky, whatever has been laid.
  claim @marsh == (old @marsh).after(@weather.weeks[old @weeks_done].sky)

  // A brood stays in its pool, and each of its losses is named for something that happened there.
  claim every at, was in old @broods {
    @broods[at].site == was.site and every cause: Cause {
      count = @broods[at].lost.to(cause) - was.lost.to(cause)
      may_lose(was, count, cause, @marsh, @weeks_done == season_weeks)
    }
  }

  // No nest loses eggs by a dammed channel.
  claim every at, was in old @broods {
    if @broods[at].lost.to(:washed_away) > was.lost.to(:washed_away) {
      any channel: Channel {
        (channel.upper == was.site or channel.lower == :pool(was.site))
          and @marsh.is_open(channel)
          and not (old @marsh).is_dammed(channel)
      }
    }
  }

  // None that's stranded was big enough to be a frog.
  claim every at, was in old @broods {
    if @broods[at].lost.to(:stranded) > was.lost.to(:stranded) {
      every tadpole in was.tadpoles { tadpole.weight_mg < 200 }
    }
  }

  // A brood loses any to cannibals only if its pool had a tadpole of three times the weight of one
  // of its own.
  claim every at, was in old @broods {
    if @broods[at].lost.to(:cannibals) != was.lost.to(:cannibals) {
      any small in was.tadpoles {
        any other in 0..@broods.size {
          @broods[other].site == was.site
            and may_have_reached((old @broods)[other], @broods[other], 3 * small.weight_mg)
        }
      }
    }
  }

  @marsh.pass_week(@weather.weeks[@weeks_done].sky)
  @algae.grow(@marsh)
  @weeks_done += 1
  feed_pools(edit @broods, @marsh, edit @algae, edit @luck)

  weeks_left = season_weeks - @weeks_done
  spec fed = @broods
  for done, edit brood in @broods {
    invariant every at in 0..done { was_weathered(fed[at], @broods[at], @marsh, weeks_left == 0) }
    invariant every at in 0..done {
      if not @marsh.pool(fed[at].site).is_dry() {
        every tadpole in fed[at].tadpoles {
          may_have_reached(fed[at], @broods[at], tadpole.weight_mg)
        }
      }
    }

    invariant every at in 0..done { is_ready_to_dry(@broods[at], @marsh) }
    invariant if weeks_left == 0 {
      every at in 0..done { not @broods[at].is_in_water() }
    }

    end_week(edit brood, @marsh, weeks_left, edit @luck)
  }

  if @weeks_done >= last_laying_week {
    @never_laid += @eggs_in_hand
    @eggs_in_hand = 0
  }

  if weeks_left == 0 { @jobs_left = 0 }
}

// Says whether a brood can lose this many to the cause, in a week that leaves the marsh like this.
spec fn may_lose(was: Brood, count: Int, cause: Cause, marsh: Marsh, is_last_week: Bool) -> Bool {
  pool = marsh.pool(was.site)
  count >= 0 and match cause {
    :never_laid => count == 0
    :nest_dried => count == 0 or (pool.depth_mm == 0 and count == was.eggs)
    :washed_away => count == if marsh.is_flooded(was.site) { was.eggs / 2 } else { 0 }
    :starved | :cannibals => count == 0 or pool.depth_mm > 0
    :larvae => count == 0 or pool.larvae > 0
    :fish => count == 0 or pool.fish > 0
    :stranded => count == if pool.depth_mm == 0 { was.tadpoles.size } else { 0 }
    :dry_season => count == 0 or is_last_week
  }
}

// Says whether the brood ended the week with a tadpole or a new frog of this weight, or else lost
// one that may have been as heavy, since the weights of the dead aren't kept.
spec fn may_have_reached(was: Brood, now: Brood, weight_mg: Int) -> Bool {
  (any tadpole in now.tadpoles { tadpole.weight_mg >= weight_mg })
    or (any at in was.frogs_mg.size..now.frogs_mg.size { now.frogs_mg[at] >= weight_mg })
    or now.lost.to(:fish) > was.lost.to(:fish)
    or now.lost.to(:larvae) > was.lost.to(:larvae)
    or (now.lost.to(:dry_season) > was.lost.to(:dry_season) and weight_mg < 200)
}

// Says whether the brood is in the same pool, and has lost only what the weather took.
spec fn was_weathered(was: Brood, now: Brood, marsh: Marsh, is_last_week: Bool) -> Bool {
  now.site == was.site and every cause: Cause {
    count = now.lost.to(cause) - was.lost.to(cause)
    if cause is :starved | :cannibals | :larvae | :fish {
      count == 0
    } else {
      may_lose(was, count, cause, marsh, is_last_week)
    }
  }
}

fn end_week(edit brood: Brood, marsh: Marsh, weeks_left: Int, edit luck: random.Rng) {
  claim was_weathered(old brood, brood, marsh, weeks_left == 0)
  claim is_ready_to_dry(brood, marsh)
  claim if not marsh.pool(brood.site).is_dry() {
    every tadpole in (old brood).tadpoles { may_have_reached(old brood, brood, tadpole.weight_mg) }
  }

  claim brood.laid == old brood.laid
  claim if weeks_left == 0 { not brood.is_in_water() }

  site = brood.site

  // The claims look for an open channel, where the code lists the places that one leads to.
  prove marsh.is_flooded(site) == not marsh.joined_to(site).is_empty()
  if marsh.pool(site).is_dry() {
    brood.pass_dry_week()
  } else {
    if not marsh.joined_to(site).is_empty() { brood.flood() }
    brood.hatch(edit luck)

    // The dry season hurries tadpoles as a shrinking pool does.
    brood.leave_water(min(marsh.weeks_of_water(site), weeks_left + 1))
  }

  if weeks_left == 0 { brood.end_season() }
}
