// Adds up what a call does to each brood, to account for the whole pool.
part of season

proof fn called_broods_add_up(was: [Brood], now: [Brood], site: Site) {
  require now.size == was.size
  require every at, brood in was {
    if brood.site == site { now[at].was_called(brood) } else { now[at] == brood }
  }

  claim callable_in(site, was).size
      + now.flat_map(brood => if brood.site == site { brood.tadpoles_mg() } else { [] }).size
    == crowd(site, was)

  if was.size > 0 {
    called_broods_add_up(was[..was.size - 1], now[..now.size - 1], site)
  }
}
