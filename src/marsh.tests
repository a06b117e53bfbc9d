fn after(skies: [Sky]) -> Marsh {
  var marsh = Marsh.new()
  for sky in skies { marsh.pass_week(sky) }
  marsh
}

test "a puddle dries in three rainless weeks, and steady rain brings it back" {
  expect after([:dry, :dry]).pool(:hoofprint).depth_mm == 30
  expect after([:dry, :dry, :dry]).pool(:hoofprint) == Pool {}
  expect after([:dry, :dry, :dry, :showers]).pool(:hoofprint).is_dry()
  expect after([:dry, :dry, :dry, :rain]).pool(:hoofprint).depth_mm == 65
}

test "a pool lasts exactly as many rainless weeks as it says" (skies: List<Sky>, site: Site) {
  var marsh = after(skies)
  for _ in 0..marsh.weeks_of_water(site) {
    expect not marsh.pool(site).is_dry()
    marsh.pass_week(:dry)
  }

  expect marsh.pool(site).is_dry()
}

test "no pool rises over its brim" (skies: List<Sky>, site: Site) {
  expect after(skies).pool(site).depth_mm <= site.brim_mm
}

fn with_fish(marsh: Marsh) -> List<Site> { Site.all.filter(site => marsh.pool(site).fish > 0) }

test "a storm floods only ground that's already wet" {
  expect after([:storm]).flood() == :no_flood
  expect after([:rain, :storm]).flood() == :low
  expect after([:rain, :storm, :storm]).flood() == :high
  expect after([:rain, :storm, :storm, :dry]).flood() == :no_flood
}

test "fish cross one flooded channel a week, and never reach Hoofprint" {
  expect with_fish(after([:storm])) == [:oxbow]
  expect with_fish(after([:storm, :storm])) == [:lily, :oxbow]
  expect with_fish(after([:storm, :storm, :storm])) == [:wallow, :sedge, :lily, :oxbow]
  expect with_fish(after([Sky.storm; 20])) == [:rut, :claypan, :wallow, :sedge, :lily, :oxbow]
}

test "drying kills a pool's predators, and only the creek brings fish back" {
  var marsh = after([Sky.dry; 30])
  marsh.pass_week(:storm)
  expect marsh.pools.all(pool => pool.fish == 0 and pool.larvae == 0)
  marsh.pass_week(:storm)
  expect with_fish(marsh) == [:oxbow]
}

test "larvae collect in a pool that lasts, and faster when a flood joins it to another" {
  expect after([Sky.rain; 4]).pool(:lily).larvae == 0
  expect after([Sky.rain; 7]).pool(:lily).larvae == 3
  expect after([:rain, :storm]).pool(:lily).larvae == 3  // a quarter of Oxbow's 10, rounded up
}

test "only a deep pool carries its predators through the dry season" {
  var marsh = after([Sky.storm; 6] + [Sky.dry; 4])
  marsh.pass_dry_season()
  expect with_fish(marsh) == [:oxbow] and marsh.pool(:lily).larvae == 0
  expect marsh.pools.all(pool => not pool.is_dry()) and marsh.flood() == :no_flood

  marsh = after([Sky.storm; 6])
  marsh.pass_dry_season()
  expect with_fish(marsh) == [:lily, :oxbow]
}

test "digging adds 10 cm, up to the brim, and changes nothing else" (skies: List<Sky>, site: Site) {
  var marsh = after(skies), expected = after(skies)
  expected.pools[Int(site)].depth_mm = min(marsh.pool(site).depth_mm + 100, site.brim_mm)
  marsh.dig(site)
  expect marsh == expected
}

test "a dry pool that's dug starts afresh, and gathers larvae after four wet weeks" {
  var marsh = after([Sky.storm; 6] + [Sky.dry; 30])
  marsh.dig(:lily)
  expect marsh.pool(:lily) == Pool { depth_mm: 100 }
  for _ in 0..4 { marsh.pass_week(:showers) }
  expect marsh.pool(:lily).larvae == 0 and marsh.after_week(:showers).pool(:lily).larvae == 1
}

expect Channel.all.size == channel_count

test "a dam stands through two weeks of any flood, and only on its own channel" {
  channel = each(Channel.all)
  var marsh = after([Sky.storm; 3])
  marsh.dam(channel)
  expect marsh.is_open(channel) and not marsh.dam_held(channel)  // That flood came before it.
  for _ in 0..2 {
    expect marsh.is_dammed(channel)
    marsh.pass_week(:storm)
    expect Channel.all.filter(other => not marsh.is_open(other)) == [channel]
    expect Channel.all.filter(other => marsh.dam_held(other)) == [channel]
  }

  expect not marsh.is_dammed(channel) and marsh.after_week(:storm).is_open(channel)

  // Building it again doesn't change the past week either.
  marsh.dam(channel)
  expect marsh.dam_held(channel) and not marsh.is_open(channel)
}

test "a dam keeps predators out, but not those that are in or that come another way" {
  var marsh = after([:storm])
  marsh.dam(:lily_oxbow)
  expect marsh.after_week(:storm).pool(:lily) == Pool { depth_mm: 710, wet_weeks: 2 }

  marsh = after([:storm, :storm])
  marsh.dam(:lily_oxbow)
  marsh.dam(:oxbow_creek)
  later = marsh.after_week(:storm)
  expect with_fish(later) == [:wallow, :sedge, :lily, :oxbow]
  expect [Site.lily, :oxbow].all(site => later.pool(site).fish == marsh.pool(site).fish)
}

test "a dam holds only against a flood that reaches it, and is gone by the next season" {
  var marsh = after([:storm])
  marsh.dam(:sedge_oxbow)
  marsh.pass_week(:storm)
  expect marsh.flood() == :low and not marsh.dam_held(:sedge_oxbow)
  expect marsh.is_dammed(:sedge_oxbow) and not marsh.after_dry_season().is_dammed(:sedge_oxbow)
}
