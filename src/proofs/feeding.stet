// Carries what a hunt claims of a pool's list of tadpoles over to the broods that they came from.
part of feeding

// Returns the brood whose tadpole is at this position in the pool's list.
spec fn owner(site: Site, broods: [Brood], position: Int) -> Int {
  claim if 0 <= position < crowd(site, broods) {
    0 <= result < broods.size
      and broods[result].site == site
      and 0 <= position - crowd(site, broods[..result]) < broods[result].tadpoles.size
  }

  if broods.size == 0 { return 0 }
  last = broods.size - 1
  if position >= crowd(site, broods[..last]) { last } else { owner(site, broods[..last], position) }
}

// A heavy tadpole in the list, or one that a predator caught, shows in the brood that owns it.
proof fn eater_is_in_a_brood(
  site: Site,
  before: [Brood],
  after: [Brood],
  fates: [Fate],
  eater: Int,
  weight_mg: Int,
) {
  require before.size == after.size, 0 <= eater < fates.size, fates.size == crowd(site, before)
  require every at in 0..after.size { has_its_fates(site, before, after[at], at, fates) }
  require weighs_at_least(fates[eater], weight_mg) or fates[eater] is :dies(:fish | :larvae)

  claim may_hold(site, before, after, weight_mg)

  at = owner(site, before, eater)
  prove has_its_fates(site, before, after[at], at, fates)
}

// Finds the tadpole that a brood lost in the list, and then its eater, and then the eater's brood.
proof fn eaters_are_in_broods(
  site: Site,
  before: [Brood],
  after: [Brood],
  tadpoles: [Tadpole],
  fates: [Fate],
) {
  require before.size == after.size, tadpoles.size == fates.size, fates.size == crowd(site, before)
  require every at in 0..before.size { is_listed(site, before, at, tadpoles) }
  require every at in 0..after.size { has_its_fates(site, before, after[at], at, fates) }
  require every prey in 0..fates.size {
    if fates[prey] == :dies(:cannibals) {
      any eater in fates {
        weighs_at_least(eater, 3 * tadpoles[prey].weight_mg) or eater is :dies(:fish | :larvae)
      }
    }
  }

  claim every at in 0..after.size {
    if after[at].lost.to(:cannibals) != before[at].lost.to(:cannibals) {
      any small in before[at].tadpoles { may_hold(site, before, after, 3 * small.weight_mg) }
    }
  } by {
    first = crowd(site, before[..at])
    own = fates[first..first + before[at].tadpoles.size]
    if own.find_where(each => each == :dies(:cannibals)) is some(nth) {
      small = before[at].tadpoles[nth]
      if fates.find_where(
        each => weighs_at_least(each, 3 * small.weight_mg) or each is :dies(:fish | :larvae)
      ) is some(eater) {
        eater_is_in_a_brood(site, before, after, fates, eater, 3 * small.weight_mg)
      }
    }
  }
}
