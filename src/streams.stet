// The generators that come from a game's seed, one for each use.
//
// Only a seed's low 64 bits count, so they're told apart by their stream's index, and never by
// changing the seed.
import random

// No game lasts this many years, so the tadpoles' indexes are clear of the weather's.
const first_luck_index = 1 << 61

pub type Use =
  | weather(year: Ordinal)    // a year's skies and forecasts
  | outlooks(round: Ordinal)  // the order of three years' outlooks
  | luck(year: Ordinal)       // all that's left to chance for a year's tadpoles

type Ordinal = Int where 1 <= it < 1 << 60

pub fn open(seed: Int, use: Use) -> random.Rng { random.stream(seed, index_of(use)) }

fn index_of(use: Use) -> Int {
  match use {
    :weather(year) => year
    :outlooks(round) => -round
    :luck(year) => first_luck_index + year
  }
}

// This is what `random.stream` asks of two indexes, for their generators to start differently.
pub proof fn no_two_uses_share_a_stream(one: Use, other: Use) {
  require one != other

  claim 0 < (index_of(one) - index_of(other)).abs() < 1 << 62
}
