// A week's eating in one pool. Its tadpoles live together, whichever broods they came from.
import random
import ./brood { Brood }
import ./grazing
import ./hunting { hunts_in, weighs_at_least }
import ./marsh { Marsh, Pool, Site }
import ./tadpole { Fate, Tadpole }
import ./tally { Cause }

part proofs/feeding

pub fn feed_pool(site: Site, edit broods: List<Brood>, edit marsh: Marsh, edit luck: random.Rng) {
  claim broods.sum(brood => brood.laid) == (old broods).sum(brood => brood.laid)
  claim broods.size == (old broods).size
  claim every at in 0..broods.size {
    broods[at].site == (old broods)[at].site and broods[at].frogs_mg == (old broods)[at].frogs_mg
  }

  // Nothing happens to a brood in another pool.
  claim every at in 0..broods.size {
    if broods[at].site != site { broods[at] == (old broods)[at] }
  }

  // A brood's tadpoles die only of hunger, or of something that's in the pool.
  claim every at in 0..broods.size {
    every cause: Cause {
      if broods[at].lost.to(cause) != (old broods)[at].lost.to(cause) {
        cause is :starved | :cannibals or hunts_in(cause, (old marsh).pool(site))
      }
    }
  }

  // One that's swallowed leaves another in the pool of three times its weight.
  claim every at in 0..broods.size {
    if broods[at].lost.to(:cannibals) != (old broods)[at].lost.to(:cannibals) {
      any small in (old broods)[at].tadpoles {
        may_hold(site, old broods, broods, 3 * small.weight_mg)
      }
    }
  }

  pool = marsh.pool(site)
  if pool.is_dry() { return }

  tadpoles = gather(site, broods)
  var meal = grazing.graze(tadpoles, pool.algae_mg, site.warmth, edit luck)
  marsh.remove_algae(site, meal.eaten_mg)
  hunting.hunt(edit meal.fates, pool, meal.is_short, edit luck)
  hand_back(site, edit broods, meal.fates)
  proof eaters_are_in_broods(site, old broods, broods, tadpoles, meal.fates)
}

// Says whether the pool now has a tadpole of this weight, or a predator has just caught one that
// may have been as heavy.
pub spec fn may_hold(site: Site, before: [Brood], after: [Brood], weight_mg: Int) -> Bool {
  before.size == after.size and any at in 0..after.size {
    after[at].site == site
      and ((any tadpole in after[at].tadpoles { tadpole.weight_mg >= weight_mg })
        or after[at].lost.to(:fish) > before[at].lost.to(:fish)
        or after[at].lost.to(:larvae) > before[at].lost.to(:larvae))
  }
}

// Returns how many tadpoles these broods have in the pool.
spec fn crowd(site: Site, broods: [Brood]) -> Int {
  broods.sum(brood => if brood.site == site { brood.tadpoles.size } else { 0 })
}

// Says whether the list has this brood's tadpoles, right after those of the broods before it.
spec fn is_listed(site: Site, broods: [Brood], at: Int, tadpoles: [Tadpole]) -> Bool {
  if not (0 <= at < broods.size) or broods[at].site != site { return true }
  first = crowd(site, broods[..at])
  end = first + broods[at].tadpoles.size
  0 <= first and end <= tadpoles.size and tadpoles[first..end] == broods[at].tadpoles
}

// Returns the pool's tadpoles, a brood at a time.
fn gather(site: Site, broods: [Brood]) -> List<Tadpole> {
  claim result.size == crowd(site, broods)
  claim every at in 0..broods.size { is_listed(site, broods, at, result) }

  var tadpoles = List<Tadpole>()
  for done, brood in broods {
    invariant tadpoles.size == crowd(site, broods[..done])
    invariant every at in 0..done { is_listed(site, broods, at, tadpoles) }

    if brood.site == site { tadpoles.extend(brood.tadpoles) }
  }

  tadpoles
}

// Gives each brood the fates of its own tadpoles, which are in the order that `gather` gave.
fn hand_back(site: Site, edit broods: List<Brood>, fates: [Fate]) {
  proved require fates.size == crowd(site, broods)

  claim broods.sum(brood => brood.laid) == (old broods).sum(brood => brood.laid)
  claim broods.size == (old broods).size
  claim every at in 0..broods.size { has_its_fates(site, old broods, broods[at], at, fates) }

  var first = 0
  for done, edit brood in broods {
    invariant first == crowd(site, (old broods)[..done])
    invariant every at in 0..done { has_its_fates(site, old broods, broods[at], at, fates) }

    if brood.site != site { continue }
    end = first + brood.tadpoles.size
    brood.settle(fates[first..end])
    first = end
  }
}

// Says whether `now` is the brood that was at this index, after the fates from its place in the
// list.
spec fn has_its_fates(site: Site, before: [Brood], now: Brood, at: Int, fates: [Fate]) -> Bool {
  if not (0 <= at < before.size) { return false }
  was = before[at]
  first = crowd(site, before[..at])
  end = first + was.tadpoles.size
  if was.site != site {
    now == was
  } else {
    0 <= first and end <= fates.size and now.has_met(was, fates[first..end])
  }
}
