// The clutches in hand, and laying them.
part of season

// The last clutch is a small one if the eggs don't divide evenly.
pub fn clutches_of(eggs: Size) -> Size { eggs.ceil_div(clutch_size) }

pub fn Season.clutches_in_hand(self) -> Size { clutches_of(@eggs_in_hand) }

pub fn Season.is_last_chance_to_lay(self) -> Bool {
  @eggs_in_hand > 0 and @weeks_done + 1 == last_laying_week
}

pub type TooFewClutches {}

// Lays the clutches as one new brood.
pub fn Season.lay(edit self, site: Site, clutches: Int) {
  require clutches >= 1

  // An order is refused just when it asks for more than is in hand, and then nothing changes.
  claim fails == ((clutches - 1) * 40 >= old @eggs_in_hand)
  claim if fails { identical(self, old self) }
  claim @weeks_done == old @weeks_done and @marsh == old @marsh and @algae == old @algae
  claim @jobs_left == old @jobs_left
  claim if succeeds {
    @clutches_in_hand() == (old self).clutches_in_hand() - clutches
      and @broods.size == (old @broods).size + 1
      and @broods[@broods.size - 1].site == site
  }

  // The new brood is all eggs, 40 to a clutch while they last, and the others are left alone.
  claim if succeeds {
    @broods[..@broods.size - 1] == old @broods
      and @broods[@broods.size - 1].eggs == min(clutches * 40, old @eggs_in_hand)
      and @eggs_in_hand == old @eggs_in_hand - @broods[@broods.size - 1].eggs
  }

  if clutches > @clutches_in_hand() { fail TooFewClutches {} }
  eggs = min(clutches * clutch_size, @eggs_in_hand)
  @eggs_in_hand -= eggs
  @broods.push(Brood(site, eggs))
}
