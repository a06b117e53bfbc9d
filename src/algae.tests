import ./weather { Sky }

fn after(skies: [Sky]) -> Algae {
  var marsh = Marsh(), algae = Algae()
  for sky in skies {
    marsh.pass_week(sky)
    algae.grow(marsh)
  }

  algae
}

test "no pool hoards algae" (skies: List<Sky>, site: Site) {
  expect after(skies).mg_in(site) <= 2 * site.algae_mg
}

test "a pool grows less algae as it empties, and has none once it's dry" {
  expect after([]).mg_in(:hoofprint) == 6000
  expect after([:rain]).mg_in(:hoofprint) == 6000 + 6000
  expect after([:dry]).mg_in(:hoofprint) == 6000 + 4821  // It has 85 of its 140 mm.
  expect after([:dry, :dry, :dry]).mg_in(:hoofprint) == 0
}
