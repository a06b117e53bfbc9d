// A week of the season: its weather, its eating, and what each brood loses by them.
part of season

pub fn Season.pass_week(edit self) {
  require not @is_over()

  claim @weeks_done == old @weeks_done + 1 and @broods.size == (old @broods).size

  // Eggs stay in hand until the last week for laying has passed.
  claim if @weeks_done < last_laying_week { @eggs_in_hand == old @eggs_in_hand }

  // Jobs stay in hand until the season ends.
  claim if not @is_over() { @jobs_left == old @jobs_left }

  // The water, the floods and the predators follow the week's sky, whatever has been laid.
  claim @marsh == (old @marsh).after_week(@weather.weeks[old @weeks_done].sky)

  // A brood stays in its pool, and each of its losses is named for something that happened there.
  claim every at, was in old @broods {
    @broods[at].site == was.site and every cause: Cause {
      count = @broods[at].lost.to(cause) - was.lost.to(cause)
      may_lose(was, count, cause, @marsh, @weeks_done == season_weeks)
    }
  }

  // No nest loses eggs by a dammed channel.
  claim every at, was in old @broods {
    if @broods[at].lost.to(:washed_away) > was.lost.to(:washed_away) {
      any channel: Channel {
        (channel.upper == was.site or channel.lower == :pool(was.site))
          and @marsh.is_open(channel)
          and not (old @marsh).is_dammed(channel)
      }
    }
  }

  // None that's stranded was big enough to be a frog.
  claim every at, was in old @broods {
    if @broods[at].lost.to(:stranded) > was.lost.to(:stranded) {
      every tadpole in was.tadpoles { tadpole.weight_mg < 200 }
    }
  }

  // A brood loses any to cannibals only if its pool had a tadpole of three times the weight of one
  // of its own.
  claim every at, was in old @broods {
    if @broods[at].lost.to(:cannibals) != was.lost.to(:cannibals) {
      any small in was.tadpoles {
        any other in 0..@broods.size {
          @broods[other].site == was.site
            and may_have_reached((old @broods)[other], @broods[other], 3 * small.weight_mg)
        }
      }
    }
  }

  @marsh.pass_week(@weather.weeks[@weeks_done].sky)
  @algae.grow(@marsh)
  @weeks_done += 1
  feed_pools(edit @broods, @marsh, edit @algae, edit @luck)

  weeks_left = season_weeks - @weeks_done
  spec fed = @broods
  for done, edit brood in @broods {
    invariant every at in 0..done { was_weathered(fed[at], @broods[at], @marsh, weeks_left == 0) }
    invariant every at in 0..done {
      if not @marsh.pool(fed[at].site).is_dry() {
        every tadpole in fed[at].tadpoles {
          may_have_reached(fed[at], @broods[at], tadpole.weight_mg)
        }
      }
    }

    invariant every at in 0..done { is_ready_to_dry(@broods[at], @marsh) }
    invariant if weeks_left == 0 {
      every at in 0..done { not @broods[at].is_in_water() }
    }

    end_week(edit brood, @marsh, weeks_left, edit @luck)
  }

  if @weeks_done >= last_laying_week {
    @never_laid += @eggs_in_hand
    @eggs_in_hand = 0
  }

  if weeks_left == 0 { @jobs_left = 0 }
}

// Says whether a brood can lose this many to the cause, in a week that leaves the marsh like this.
spec fn may_lose(was: Brood, count: Int, cause: Cause, marsh: Marsh, is_last_week: Bool) -> Bool {
  pool = marsh.pool(was.site)
  count >= 0 and match cause {
    :never_laid => count == 0
    :nest_dried => count == 0 or (pool.depth_mm == 0 and count == was.eggs)
    :washed_away => count == if marsh.is_flooded(was.site) { was.eggs / 2 } else { 0 }
    :starved | :cannibals => count == 0 or pool.depth_mm > 0
    :larvae => count == 0 or pool.larvae > 0
    :fish => count == 0 or pool.fish > 0
    :stranded => count == if pool.depth_mm == 0 { was.tadpoles.size } else { 0 }
    :dry_season => count == 0 or is_last_week
  }
}

// Says whether the brood ended the week with a tadpole or a new frog of this weight, or else lost
// one that may have been as heavy, since the weights of the dead aren't kept.
spec fn may_have_reached(was: Brood, now: Brood, weight_mg: Int) -> Bool {
  (any tadpole in now.tadpoles { tadpole.weight_mg >= weight_mg })
    or (any at in was.frogs_mg.size..now.frogs_mg.size { now.frogs_mg[at] >= weight_mg })
    or now.lost.to(:fish) > was.lost.to(:fish)
    or now.lost.to(:larvae) > was.lost.to(:larvae)
    or (now.lost.to(:dry_season) > was.lost.to(:dry_season) and weight_mg < 200)
}

// Says whether the brood is in the same pool, and has lost only what the weather took.
spec fn was_weathered(was: Brood, now: Brood, marsh: Marsh, is_last_week: Bool) -> Bool {
  now.site == was.site and every cause: Cause {
    count = now.lost.to(cause) - was.lost.to(cause)
    if cause is :starved | :cannibals | :larvae | :fish {
      count == 0
    } else {
      may_lose(was, count, cause, marsh, is_last_week)
    }
  }
}

fn end_week(edit brood: Brood, marsh: Marsh, weeks_left: Int, edit luck: random.Rng) {
  claim was_weathered(old brood, brood, marsh, weeks_left == 0)
  claim is_ready_to_dry(brood, marsh)
  claim if not marsh.pool(brood.site).is_dry() {
    every tadpole in (old brood).tadpoles { may_have_reached(old brood, brood, tadpole.weight_mg) }
  }

  claim brood.laid == old brood.laid
  claim if weeks_left == 0 { not brood.is_in_water() }

  site = brood.site

  // The claims look for an open channel, where the code lists the places that one leads to.
  prove marsh.is_flooded(site) == not marsh.joined_to(site).is_empty()
  if marsh.pool(site).is_dry() {
    brood.pass_dry_week()
  } else {
    if not marsh.joined_to(site).is_empty() { brood.flood() }
    brood.hatch(edit luck)

    // The dry season hurries tadpoles as a shrinking pool does.
    brood.leave_water(min(marsh.weeks_of_water(site), weeks_left + 1))
  }

  if weeks_left == 0 { brood.end_season() }
}
