// The clutches in hand, and laying them.
part of season

// The last clutch is a small one if the eggs don't divide evenly.
pub fn clutches_of(eggs: Size) -> Size { eggs.ceil_div(clutch_size) }

pub fn Season.clutches_in_hand(self) -> Size { clutches_of(@eggs_in_hand) }

pub fn Season.is_last_chance_to_lay(self) -> Bool {
  @eggs_in_hand > 0 and @weeks_done + 1 == last_laying_week
}

pub type TooFewClutches {}

// Lays the clutches as one new brood.
pub fn Season.lay(edit self, site: Site, clutches: Int) {
  require clutches >= 1

  // An order is refused just when it asks for more than is in hand, and then nothing changes.
  claim fails == not (old self).can_lay(clutches)
  claim if fails { identical(self, old self) } else { @has_laid(old self, site, clutches) }

  if clutches > @clutches_in_hand() { fail TooFewClutches {} }
  eggs = min(clutches * clutch_size, @eggs_in_hand)
  @eggs_in_hand -= eggs
  @broods.push(Brood(site, eggs))
}

// The last clutch may be a small one, so it's enough that the full clutches before it, of 40 eggs
// each, leave at least one egg in hand.
pub spec fn Season.can_lay(self, clutches: Int) -> Bool { (clutches - 1) * 40 < @eggs_in_hand }

// Says whether this is the season that `was` becomes when the clutches are laid. They leave the
// hand and make one new brood in the pool, all eggs, 40 to a clutch while they last. The week, the
// marsh, the algae, the jobs and the other broods are left alone.
pub spec fn Season.has_laid(self, was: Season, site: Site, clutches: Int) -> Bool {
  brood = @broods.last() else return false
  brood.site == site
    and brood.eggs == min(clutches * 40, was.eggs_in_hand)
    and @eggs_in_hand == was.eggs_in_hand - brood.eggs
    and @clutches_in_hand() == was.clutches_in_hand() - clutches
    and @broods[..@broods.size - 1] == was.broods
    and @weeks_done == was.weeks_done
    and @marsh == was.marsh
    and @algae == was.algae
    and @jobs_left == was.jobs_left
}
