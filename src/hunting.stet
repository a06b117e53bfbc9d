// How the tadpoles of one pool are eaten: by each other, by dragonfly larvae and by fish.
import random
import ./marsh { Pool }
import ./tadpole { Fate, Tadpole }
import ./tally { Cause }

// A tadpole can swallow one that's at most a third of its weight.
pub const cannibal_ratio = 3

// A dragonfly larva can't hold a tadpole of this weight.
pub const too_big_for_larvae_mg = 300

// A strike lands on one of the tadpoles or on one of this many empty spots. So predators mostly
// miss in a pool with few tadpoles, and can't keep up with a crowd.
const hiding_places = 50

const strikes_per_larva = 2
const strikes_per_fish = 10
const strikes_per_fed_tadpole = 1
const strikes_per_hungry_tadpole = 3

pub fn hunt(edit fates: List<Fate>, pool: Pool, is_algae_short: Bool, edit luck: random.Rng) {
  // No tadpole is newly lost to fish in a pool without fish, and the same goes for larvae.
  claim fates.size == (old fates).size
  claim every at in 0..fates.size {
    if fates[at] != (old fates)[at] and fates[at] is :dies(cause) {
      cause == :cannibals
        or (cause == :fish and pool.fish > 0)
        or (cause == :larvae and pool.larvae > 0)
    }
  }

  strikes = if is_algae_short { strikes_per_hungry_tadpole } else { strikes_per_fed_tadpole }
  for hunter in 0..fates.size {
    for _ in 0..strikes {
      if aim(fates, edit luck) is some(prey) { try_to_swallow(edit fates, hunter, prey) }
    }
  }

  for _ in 0..pool.larvae * strikes_per_larva {
    prey = aim(fates, edit luck) else continue
    if fates[prey] is :lives(tadpole) and tadpole.weight_mg < too_big_for_larvae_mg {
      fates[prey] = :dies(:larvae)
    }
  }

  for _ in 0..pool.fish * strikes_per_fish {
    prey = aim(fates, edit luck) else continue
    if fates[prey] is :lives(_) { fates[prey] = :dies(:fish) }
  }
}

// Returns the position of the tadpole that a strike lands on, or none if it misses.
fn aim(fates: [Fate], edit luck: random.Rng) -> Size? {
  spot = luck.below(fates.size + hiding_places)
  if spot < fates.size { spot } else { none }
}

// The hunter gains half of its meal's weight.
fn try_to_swallow(edit fates: List<Fate>, hunter: Size, prey: Size) {
  // Only the prey can die, and only if the hunter is alive and at least three times its weight.
  claim fates.size == (old fates).size
  claim every at in 0..fates.size {
    if fates[at] != (old fates)[at] and fates[at] is :dies(cause) {
      at == prey
        and cause == :cannibals
        and (old fates)[hunter] is :lives(eater)
        and (old fates)[prey] is :lives(eaten)
        and eater.weight_mg >= 3 * eaten.weight_mg
    }
  }

  :lives(big) = fates[hunter] else return
  :lives(small) = fates[prey] else return
  if hunter == prey or big.weight_mg < small.weight_mg * cannibal_ratio { return }
  fates[hunter] = :lives(Tadpole { ..big, weight_mg: big.weight_mg + small.weight_mg / 2 })
  fates[prey] = :dies(:cannibals)
}
