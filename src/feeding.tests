import ./helpers { busy_weeks }
import ./season { Season }

// Returns what each of the pool's tadpoles weighed once it had grazed, as the week's hunt began.
fn grazed_mg(site: Site, before: Season, after: Season) -> List<Size> {
  var algae = copy before.algae, luck = random.new(1)
  algae.grow(after.marsh)
  tadpoles = gather(site, before.broods)
  fates = grazing.graze(tadpoles, algae.mg_in(site), site.warmth, edit luck).fates

  // Luck decides only which of those that didn't grow will starve.
  List.filled_by(fates.size, at => {
    if fates[at] is :lives(fed) { fed.weight_mg } else { tadpoles[at].weight_mg }
  })
}

// The claim on a whole week lets off a pool in which a predator caught a tadpole, and doesn't limit
// how many are swallowed.
test "a brood loses no more to cannibals than it had of half their weight, even among predators" {
  var among_predators = 0
  for seed in 0..60 {
    for (before, after) in busy_weeks(seed) {
      for site in Site.all {
        weights_mg = grazed_mg(site, before, after)
        heaviest_mg = weights_mg.max() else 0
        var first = 0
        for at, was in before.broods {
          if was.site != site { continue }
          own_mg = weights_mg[first..first + was.tadpoles.size]
          first += own_mg.size
          lost = after.broods[at].lost
          swallowed = lost.to(:cannibals) - was.lost.to(:cannibals)
          expect swallowed <= own_mg.count(weight_mg => 2 * weight_mg <= heaviest_mg)
          if lost.to(:fish) > was.lost.to(:fish) { among_predators += swallowed }
        }
      }
    }
  }

  expect among_predators > 100
}
