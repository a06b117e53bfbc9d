// Calling a pool's tadpoles ashore.
part of season

// Returns the weights of the pool's tadpoles, from all of its broods.
pub fn Season.tadpoles_mg_in(self, site: Site) -> List<Size> {
  claim result.size == crowd(site, @broods)

  @broods.flat_map(brood => if brood.site == site { brood.tadpoles_mg() } else { [] })
}

// Calls the pool's tadpoles ashore at once, and returns the weights of the new frogs. Those that
// are too small to be frogs stay in the water.
pub fn Season.call(edit self, site: Site) -> List<Size> {
  claim @has_called(old self, site) and result == callable_in(site, old @broods)
  claim if not (old self).can_call(site) { identical(self, old self) }

  // A call loses nobody, and changes nobody's weight.
  claim every at, was in old @broods { @broods[at].has_same_young(was) }

  var frogs_mg = List<Size>()
  for edit brood in @broods {
    if brood.site == site { frogs_mg.append(brood.call()) }
  }

  frogs_mg
}

// Returns the weights of the pool's tadpoles that are big enough to be frogs.
pub spec fn callable_in(site: Site, broods: [Brood]) -> [Size] {
  broods.flat_map(brood => if brood.site == site { brood.callable_mg() } else { [] })
}

pub spec fn Season.can_call(self, site: Site) -> Bool {
  any brood in @broods {
    brood.site == site and any tadpole in brood.tadpoles { tadpole.weight_mg >= 200 }
  }
}

// Says whether this is the season that `was` becomes when the pool is called. Nothing changes but
// that pool's broods.
pub spec fn Season.has_called(self, was: Season, site: Site) -> Bool {
  @weeks_done == was.weeks_done
    and @weather == was.weather
    and identical(@luck, was.luck)
    and @marsh == was.marsh
    and @algae == was.algae
    and @jobs_left == was.jobs_left
    and @eggs_in_hand == was.eggs_in_hand
    and @never_laid == was.never_laid
    and were_called(was.broods, @broods, site)
}

// Says whether each of the pool's broods has been called, and the others are as they were.
spec fn were_called(was: [Brood], now: [Brood], site: Site) -> Bool {
  now.size == was.size and every at, brood in was {
    if brood.site == site { now[at].was_called(brood) } else { now[at] == brood }
  }
}

// Each tadpole that a called pool had is a new frog or is still there, and then it's too small.
pub proof fn a_call_accounts_for_every_tadpole(was: Season, now: Season, site: Site) {
  require now.has_called(was, site)

  claim callable_in(site, was.broods).size + now.tadpoles_mg_in(site).size
    == crowd(site, was.broods)
  claim every weight_mg in now.tadpoles_mg_in(site) { weight_mg < 200 }

  called_broods_add_up(was.broods, now.broods, site)
}
