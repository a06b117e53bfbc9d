fn after(skies: [Sky]) -> Marsh {
  var marsh = Marsh.new()
  for sky in skies { marsh.pass_week(sky) }
  marsh
}

test "a puddle dries in three rainless weeks, and steady rain brings it back" {
  expect after([:dry, :dry]).pool(:hoofprint).depth_mm == 20
  expect after([:dry, :dry, :dry]).pool(:hoofprint) == Pool {}
  expect after([:dry, :dry, :dry, :showers]).pool(:hoofprint).is_dry()
  expect after([:dry, :dry, :dry, :rain]).pool(:hoofprint).depth_mm == 25
}

test "a pool lasts exactly as many rainless weeks as it says" (skies: List<Sky>, site: Site) {
  var marsh = after(skies)
  for _ in 0..marsh.weeks_of_water(site) {
    expect not marsh.pool(site).is_dry()
    marsh.pass_week(:dry)
  }

  expect marsh.pool(site).is_dry()
}

test "no pool rises over its brim or hoards algae" (skies: List<Sky>, site: Site) {
  pool = after(skies).pool(site)
  expect pool.depth_mm <= site.brim_mm and pool.algae_mg <= 2 * site.algae_mg
}
