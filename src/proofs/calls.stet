// Adds up what a call does to each brood, to account for the whole pool.
part of season

proof fn called_broods_add_up(was: [Brood], now: [Brood], site: Site) {
  require were_called(was, now, site)

  claim callable_in(site, was).size + crowd(site, now) == crowd(site, was)

  if was.size > 0 {
    called_broods_add_up(was[..was.size - 1], now[..now.size - 1], site)
  }
}
