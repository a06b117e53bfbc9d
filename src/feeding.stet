// A week's eating. The tadpoles of a pool live together, whichever broods they came from.
import random
import ./algae { Algae }
import ./brood { Brood }
import ./grazing
import ./hunting { hunts_in, weighs_at_least }
import ./marsh { Marsh, Pool, Site }
import ./tadpole { Fate, Tadpole }
import ./tally { Cause }

part proofs/feeding

pub fn feed_pools(
  edit broods: List<Brood>,
  marsh: Marsh,
  edit algae: Algae,
  edit luck: random.Rng,
) {
  claim broods.sum(brood => brood.laid) == (old broods).sum(brood => brood.laid)
  claim broods.size == (old broods).size
  claim every at in 0..broods.size { was_fed(old broods, broods, at, marsh) }

  for done, site in Site.all {
    invariant every at in 0..broods.size { was_fed(old broods, broods, at, marsh) }

    // The broods in the pools that are still to come haven't been touched.
    invariant every at in 0..broods.size {
      if Int(broods[at].site) >= done { broods[at] == (old broods)[at] }
    }

    feed_pool(site, edit broods, marsh, edit algae, edit luck)
  }
}

// Says whether the brood at this index lost tadpoles only to hunger, to a predator that its pool
// has, or to a tadpole there of three times their weight. In a dry pool, nothing happens to it.
pub spec fn was_fed(before: [Brood], after: [Brood], at: Int, marsh: Marsh) -> Bool {
  if before.size != after.size or not (0 <= at < after.size) { return false }
  (was, now) = (before[at], after[at])
  now.site == was.site
    and (now == was or not marsh.pool(now.site).is_dry())
    and now.eggs == was.eggs
    and now.frogs_mg == was.frogs_mg
    and (every cause: Cause {
      if now.lost.to(cause) != was.lost.to(cause) {
        now.lost.to(cause) > was.lost.to(cause)
          and (cause is :starved | :cannibals or hunts_in(cause, marsh.pool(now.site)))
      }
    })
    and (now.lost.to(:cannibals) == was.lost.to(:cannibals)
      or any small in was.tadpoles { may_hold(now.site, before, after, 3 * small.weight_mg) })
}

fn feed_pool(
  site: Site,
  edit broods: List<Brood>,
  marsh: Marsh,
  edit algae: Algae,
  edit luck: random.Rng,
) {
  claim broods.sum(brood => brood.laid) == (old broods).sum(brood => brood.laid)
  claim broods.size == (old broods).size
  claim every at in 0..broods.size { was_fed(old broods, broods, at, marsh) }

  // Nothing happens to a brood in another pool.
  claim every at in 0..broods.size {
    if broods[at].site != site { broods[at] == (old broods)[at] }
  }

  pool = marsh.pool(site)
  if pool.is_dry() { return }

  tadpoles = gather(site, broods)
  var meal = grazing.graze(tadpoles, algae.mg_in(site), site.warmth, edit luck)
  algae.remove(site, meal.eaten_mg)
  hunting.hunt(edit meal.fates, pool, meal.is_short, edit luck)
  hand_back(site, edit broods, meal.fates)
  proof eaters_are_in_broods(site, old broods, broods, tadpoles, meal.fates)
}

// Says whether the pool now has a tadpole of this weight, or a predator has just caught one that
// may have been as heavy.
pub spec fn may_hold(site: Site, before: [Brood], after: [Brood], weight_mg: Int) -> Bool {
  before.size == after.size and any at in 0..after.size {
    after[at].site == site
      and ((any tadpole in after[at].tadpoles { tadpole.weight_mg >= weight_mg })
        or after[at].lost.to(:fish) > before[at].lost.to(:fish)
        or after[at].lost.to(:larvae) > before[at].lost.to(:larvae))
  }
}

// Returns how many tadpoles these broods have in the pool.
pub spec fn crowd(site: Site, broods: [Brood]) -> Int {
  broods.sum(brood => if brood.site == site { brood.tadpoles.size } else { 0 })
}

// Says whether the list has this brood's tadpoles, right after those of the broods before it.
spec fn is_listed(site: Site, broods: [Brood], at: Int, tadpoles: [Tadpole]) -> Bool {
  if not (0 <= at < broods.size) or broods[at].site != site { return true }
  first = crowd(site, broods[..at])
  end = first + broods[at].tadpoles.size
  0 <= first and end <= tadpoles.size and tadpoles[first..end] == broods[at].tadpoles
}

// Returns the pool's tadpoles, a brood at a time.
fn gather(site: Site, broods: [Brood]) -> List<Tadpole> {
  claim result.size == crowd(site, broods)
  claim every at in 0..broods.size { is_listed(site, broods, at, result) }

  var tadpoles = List<Tadpole>()
  for brood in broods {
    if brood.site == site { tadpoles.extend(brood.tadpoles) }
  }

  tadpoles
}

// Gives each brood the fates of its own tadpoles, which are in the order that `gather` gave.
fn hand_back(site: Site, edit broods: List<Brood>, fates: [Fate]) {
  proved require fates.size == crowd(site, broods)

  claim broods.sum(brood => brood.laid) == (old broods).sum(brood => brood.laid)
  claim broods.size == (old broods).size
  claim every at in 0..broods.size { has_its_fates(site, old broods, broods[at], at, fates) }

  var first = 0
  for done, edit brood in broods {
    invariant first == crowd(site, (old broods)[..done])

    if brood.site != site { continue }
    end = first + brood.tadpoles.size
    brood.settle(fates[first..end])
    first = end
  }
}

// Says whether `now` is the brood that was at this index, after the fates from its place in the
// list.
spec fn has_its_fates(site: Site, before: [Brood], now: Brood, at: Int, fates: [Fate]) -> Bool {
  if not (0 <= at < before.size) { return false }
  was = before[at]
  first = crowd(site, before[..at])
  end = first + was.tadpoles.size
  if was.site != site {
    now == was
  } else {
    0 <= first and end <= fates.size and now.has_met(was, fates[first..end])
  }
}
