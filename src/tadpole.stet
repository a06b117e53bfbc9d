// One tadpole: how it starts, what it needs, and when it's ready to be a frog.
import random
import ./tally { Cause }

pub const min_frog_mg = 200
pub const hurried_frog_mg = 350
pub const full_frog_mg = 500

// A tadpole's vigor, in percent, scales its appetite. It's what makes one outgrow its siblings.
pub data Tadpole { weight_mg: Size, vigor: Size }

// What a week in the pool does to a tadpole.
pub type Fate = lives(Tadpole) | dies(Cause)

pub fn hatchling(edit luck: random.Rng) -> Tadpole {
  Tadpole { weight_mg: luck.between(15, 25), vigor: luck.between(70, 130) }
}

// Returns the most algae that it can eat in a week, in water of this warmth in percent.
pub fn Tadpole.appetite_mg(self, warmth: Size) -> Size {
  (40 + @weight_mg * 2 / 3) * @vigor * warmth / 10_000
}

// Returns what it has to eat in a week just to keep its weight.
pub fn Tadpole.upkeep_mg(self) -> Size { 8 + @weight_mg / 8 }

// Returns the weight at which a tadpole leaves the water. It settles for less as the water shrinks.
pub fn leaving_weight_mg(weeks_of_water: Int) -> Int {
  if weeks_of_water >= 3 { return full_frog_mg }
  if weeks_of_water == 2 { hurried_frog_mg } else { min_frog_mg }
}
