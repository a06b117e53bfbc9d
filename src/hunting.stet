// How the tadpoles of one pool are eaten: by each other, by dragonfly larvae and by fish.
import random
import ./marsh { Pool }
import ./tadpole { Fate, Tadpole }
import ./tally { Cause }

// A tadpole can swallow one that's at most a third of its weight.
pub const cannibal_ratio = 3

// A dragonfly larva can't hold a tadpole of this weight.
pub const too_big_for_larvae_mg = 300

// A strike lands on one of the tadpoles or on one of this many empty spots. So predators mostly
// miss in a pool with few tadpoles, and can't keep up with a crowd.
const hiding_places = 50

const strikes_per_larva = 2
const strikes_per_fish = 10
const strikes_per_fed_tadpole = 1
const strikes_per_hungry_tadpole = 3

pub fn hunt(edit fates: List<Fate>, pool: Pool, is_algae_short: Bool, edit luck: random.Rng) {
  claim fates.size == (old fates).size
  claim every at in 0..fates.size { could_become((old fates)[at], fates[at]) }

  // A tadpole dies only by being eaten, and only by something that's in the pool.
  claim every at in 0..fates.size {
    if (old fates)[at] is :lives(_) and fates[at] is :dies(cause) {
      cause == :cannibals or hunts_in(cause, pool)
    }
  }

  // One that's swallowed leaves another of three times its weight, unless a predator has caught
  // that one since.
  claim every prey in 0..fates.size {
    if (old fates)[prey] is :lives(small) and fates[prey] == :dies(:cannibals) {
      any eater in 0..fates.size {
        weighs_at_least(fates[eater], 3 * small.weight_mg)
          or ((old fates)[eater] is :lives(_) and fates[eater] is :dies(:fish | :larvae))
      }
    }
  }

  // An eater can fatten as it hunts. Even so, nobody is swallowed unless another was twice its
  // weight before the hunt.
  claim every prey in 0..fates.size {
    if (old fates)[prey] is :lives(small) and fates[prey] == :dies(:cannibals) {
      any eater in old fates { weighs_at_least(eater, 2 * small.weight_mg) }
    }
  }

  eat_each_other(edit fates, is_algae_short, edit luck)
  feed_predators(edit fates, pool, edit luck)
}

pub spec fn weighs_at_least(fate: Fate, weight_mg: Int) -> Bool {
  fate is :lives(tadpole) and tadpole.weight_mg >= weight_mg
}

// The dead stay dead, of the same cause, and the living lose no weight.
pub spec fn could_become(before: Fate, after: Fate) -> Bool {
  match before {
    :lives(tadpole) => after is :dies(_) or weighs_at_least(after, tadpole.weight_mg)
    :dies(_) => after == before
  }
}

// Says whether the cause is a predator that the pool has.
pub spec fn hunts_in(cause: Cause, pool: Pool) -> Bool {
  (cause == :fish and pool.fish > 0) or (cause == :larvae and pool.larvae > 0)
}

fn eat_each_other(edit fates: List<Fate>, is_algae_short: Bool, edit luck: random.Rng) {
  claim is_fairly_eaten(old fates, fates)

  strikes = if is_algae_short { strikes_per_hungry_tadpole } else { strikes_per_fed_tadpole }
  for hunter in 0..fates.size {
    // Those that haven't had their turn yet have gained nothing.
    invariant every at in hunter..fates.size {
      fates[at] is :dies(_) or fates[at] == (old fates)[at]
    }

    for strike in 0..strikes {
      // An eater that's swallowed in its turn leaves one that's heavier still.
      invariant is_fairly_eaten(old fates, fates)

      // A meal adds at most a sixth to its weight, and it gets at most three strikes.
      invariant if strike < 3 and fates[hunter] is :lives(big) {
        (old fates)[hunter] is :lives(was) and 4 * big.weight_mg <= (4 + strike) * was.weight_mg
      }

      if aim(fates, edit luck) is some(prey) { try_to_swallow(edit fates, hunter, prey) }
    }
  }
}

// Says whether each that died was swallowed, in a pool that began with a tadpole of twice its
// weight and now has one of three times.
spec fn is_fairly_eaten(before: [Fate], after: [Fate]) -> Bool {
  before.size == after.size
    and (every at in 0..after.size { could_become(before[at], after[at]) })
    and every prey in 0..after.size {
      if before[prey] is :lives(small) and after[prey] is :dies(cause) {
        cause == :cannibals
          and (any eater in before { weighs_at_least(eater, 2 * small.weight_mg) })
          and (any eater in after { weighs_at_least(eater, 3 * small.weight_mg) })
      }
    }
}

fn feed_predators(edit fates: List<Fate>, pool: Pool, edit luck: random.Rng) {
  // All that changes is that living tadpoles are caught, by predators that the pool has.
  claim fates.size == (old fates).size
  claim every at in 0..fates.size {
    fates[at] == (old fates)[at]
      or ((old fates)[at] is :lives(_) and fates[at] is :dies(cause) and hunts_in(cause, pool))
  }

  for _ in 0..pool.larvae * strikes_per_larva {
    prey = aim(fates, edit luck) else continue
    if fates[prey] is :lives(tadpole) and tadpole.weight_mg < too_big_for_larvae_mg {
      fates[prey] = :dies(:larvae)
    }
  }

  for _ in 0..pool.fish * strikes_per_fish {
    prey = aim(fates, edit luck) else continue
    if fates[prey] is :lives(_) { fates[prey] = :dies(:fish) }
  }
}

// Returns the position of the tadpole that a strike lands on, or none if it misses.
fn aim(fates: [Fate], edit luck: random.Rng) -> Size? {
  spot = luck.below(fates.size + hiding_places)
  if spot < fates.size { spot } else { none }
}

// The hunter gains half of its meal's weight.
fn try_to_swallow(edit fates: List<Fate>, hunter: Size, prey: Size) {
  // Only the prey can die, and only if the hunter is alive and at least three times its weight.
  claim fates.size == (old fates).size
  claim every at in 0..fates.size {
    if fates[at] != (old fates)[at] and fates[at] is :dies(cause) {
      at == prey
        and cause == :cannibals
        and (old fates)[hunter] is :lives(eater)
        and (old fates)[prey] is :lives(eaten)
        and eater.weight_mg >= 3 * eaten.weight_mg
    }
  }

  :lives(big) = fates[hunter] else return
  :lives(small) = fates[prey] else return
  if hunter == prey or big.weight_mg < small.weight_mg * cannibal_ratio { return }
  fates[hunter] = :lives(Tadpole { ..big, weight_mg: big.weight_mg + small.weight_mg / 2 })
  fates[prey] = :dies(:cannibals)
}
