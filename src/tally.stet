// Counts what has become of some eggs.

pub table Cause | words: Str {
  never_laid    | "never laid"
  nest_dried    | "dried in the nest"
  washed_away   | "washed away by a flood"
  starved       | "starved"
  cannibals     | "eaten by bigger tadpoles"
  larvae        | "eaten by dragonfly larvae"
  fish          | "eaten by fish"
  stranded      | "stranded in a dried pool"
  dry_season    | "too small when the dry season came"
}

const cause_count = 9

pub data Losses { counts: [Size; cause_count] = [0; cause_count] }

pub fn Losses.to(self, cause: Cause) -> Size { @counts[Int(cause)] }

pub fn Losses.total(self) -> Int { @counts.sum() }

pub fn Losses.add(edit self, cause: Cause, count: Size) {
  claim @counts.sum() == (old @counts).sum() + count

  @counts[Int(cause)] += count
}

pub data Tally { eggs: Size = 0, tadpoles: Size = 0, frogs: Size = 0, lost: Losses = Losses {} }

pub spec fn Tally.accounted_for(self) -> Int { @eggs + @tadpoles + @frogs + @lost.counts.sum() }

pub fn Tally.add(edit self, other: Tally) {
  claim @accounted_for() == (old self).accounted_for() + other.accounted_for()
  claim every cause: Cause {
    @lost.to(cause) == (old @lost).to(cause) + other.lost.to(cause)
  }

  @eggs += other.eggs
  @tadpoles += other.tadpoles
  @frogs += other.frogs
  for cause in Cause.all { @lost.add(cause, other.lost.to(cause)) }
}
