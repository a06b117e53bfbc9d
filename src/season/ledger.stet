// Counts what has become of the season's eggs.
part of season

pub fn Season.ledger(self) -> Tally {
  // The ledger accounts for every egg that the season gave.
  claim result.accounted_for() == @eggs_given

  // It counts each under the heading that its brood does.
  claim @is_tallied(@broods, result)

  var ledger = Tally { eggs: @eggs_in_hand }
  ledger.lost.add(:never_laid, @never_laid)
  for at, brood in @broods {
    invariant ledger.accounted_for()
      == @eggs_in_hand + @never_laid + @broods[..at].sum(each => each.laid)
    invariant @is_tallied(@broods[..at], ledger)

    ledger.add(brood.tally())
  }

  ledger
}

// Says whether each figure is that of these broods and the eggs that haven't been laid.
spec fn Season.is_tallied(self, broods: [Brood], tally: Tally) -> Bool {
  tally.eggs == @eggs_in_hand + broods.sum(brood => brood.eggs)
    and tally.tadpoles == broods.sum(brood => brood.tadpoles.size)
    and tally.frogs == broods.sum(brood => brood.frogs_mg.size)
    and every cause: Cause {
      tally.lost.to(cause)
        == (if cause == :never_laid { @never_laid } else { 0 })
          + broods.sum(brood => brood.lost.to(cause))
    }
}
