// The pools: their water, the floods and dams between them, and the predators that they collect.
import ./weather { Sky }

// A pool rises by `runoff` times the rainfall, up to its brim, and falls by loss_mm every week.
// algae_mg is what it grows in a week when it's full, and `room` is how many fish it can hold.
// Tadpoles feed and grow faster in shallow water, by `warmth` in percent.
pub table Site | title: Str | brim_mm: Int | runoff: Int | loss_mm: Int | algae_mg: Int
    | warmth: Int | room: Int {
  hoofprint | "Hoofprint" | 140  | 3 | 55 | 6000  | 140 | 1
  rut       | "Rut"       | 190  | 2 | 50 | 6500  | 125 | 2
  claypan   | "Claypan"   | 250  | 2 | 60 | 13000 | 115 | 4
  wallow    | "Wallow"    | 330  | 2 | 50 | 7000  | 100 | 3
  sedge     | "Sedge"     | 460  | 2 | 45 | 7500  | 95  | 4
  lily      | "Lily"      | 850  | 3 | 50 | 10000 | 85  | 6
  oxbow     | "Oxbow"     | 1100 | 4 | 50 | 14000 | 80  | 10
}

// Every brim is a whole number of centimetres. So a pool shows the depth of its brim just when it's
// less than 1 cm under it, and `Marsh.is_full` agrees with `Season.can_do`.
claim every site: Site { site.brim_mm % 10 == 0 }

pub const pool_count = 7

// The creek never dries, and always has fish.
pub type Place = creek | pool(Site)

// A flood rises when the ground has soaked up this much rain.
pub table Flood | soak_mm: Int {
  no_flood      | 0
  low           | 95
  high          | 125
}

// A flood of this height or more joins the two places, unless the channel is dammed.
pub table Channel | upper: Site | lower: Place   | flood: Flood {
  oxbow_creek     | :oxbow      | :creek         | :low
  lily_oxbow      | :lily       | :pool(:oxbow)  | :low
  wallow_lily     | :wallow     | :pool(:lily)   | :low
  rut_wallow      | :rut        | :pool(:wallow) | :high
  sedge_oxbow     | :sedge      | :pool(:oxbow)  | :high
  claypan_sedge   | :claypan    | :pool(:sedge)  | :low
}

const channel_count = 6

// This much rain falls before the first week of a season.
const first_rains_mm = 110

// Between two seasons, no rain falls for this long.
const dry_season_weeks = 14

// Digging a pool adds this much water.
pub const dug_mm = 100

// A dam stands through this many weeks, unless the season ends first.
const dam_weeks = 2

// Dragonfly larvae start to hatch in a pool once it has held water for this long.
pub const weeks_before_larvae = 4
const larvae_per_fish_room = 3

// A flooded channel brings this many fish from a place that has any.
const fish_per_crossing = 2

// From a pool, it also brings one larva for every this many that are there, rounded up.
const larvae_per_migrant = 4

pub data Pool { depth_mm: Size = 0, wet_weeks: Size = 0, larvae: Size = 0, fish: Size = 0 }

pub fn Pool.is_dry(self) -> Bool { @depth_mm == 0 }

// Returns the depth as the player is shown it.
pub fn Pool.shown_cm(self) -> Int { @depth_mm.ceil_div(10) }

// `stood` is about the week that has just passed, whose flood a dam that's built since can't undo.
data Dam { weeks_left: Size = 0, stood: Bool = false }

pub type Marsh {
  pub readonly pools: [Pool; pool_count],
  dams: [Dam; channel_count] = [Dam {}; channel_count],
  soak_mm: Size = 0,
}
  // No predator lives in a dry pool.
  claim every pool in @pools {
    if pool.depth_mm == 0 { pool.fish == 0 and pool.larvae == 0 }
  }

  // The rain that raises a flood wets every pool, so digging a dry one can't open a channel.
  claim @soak_mm < 2 * Sky.storm.rain_mm
  claim if @soak_mm >= Flood.low.soak_mm {
    every pool in @pools { pool.depth_mm > 0 }
  }

  // Fish reach a new pool only through connected water.
  claim every method { fish_came_by_water(old self, self) }

pub spec fn fish_came_by_water(was: Marsh, now: Marsh) -> Bool {
  every site: Site {
    if now.pools[Int(site)].fish > 0 and was.pools[Int(site)].fish == 0 {
      any channel: Channel { could_swim(was, now, channel, site) }
    }
  }
}

// Says whether the channel is under water now with no dam, and leads to the site from a place that
// had fish.
spec fn could_swim(was: Marsh, now: Marsh, channel: Channel, site: Site) -> Bool {
  upper = Int(channel.upper)
  now.soak_mm >= channel.flood.soak_mm > 0
    and not now.dams[Int(channel)].stood
    and now.pools[upper].depth_mm > 0
    and match channel.lower {
      :creek => site == channel.upper
      :pool(lower) => now.pools[Int(lower)].depth_mm > 0
        and ((site == channel.upper and was.pools[Int(lower)].fish > 0)
          or (site == lower and was.pools[upper].fish > 0))
    }
}

// The reports name the channels that are open, so none that fish use is left out.
pub proof fn fish_use_only_open_channels(was: Marsh, now: Marsh, channel: Channel, site: Site) {
  require could_swim(was, now, channel, site)

  claim now.is_open(channel)
}

// Says whether the marsh is as it was, apart from the depth of the pool, which has 10 cm more or is
// at its brim.
pub spec fn was_dug(was: Marsh, now: Marsh, site: Site) -> Bool {
  now.soak_mm == was.soak_mm and now.dams == was.dams and every other: Site {
    pool = was.pool(other)
    depth_mm = if other == site { min(pool.depth_mm + 100, site.brim_mm) } else { pool.depth_mm }
    now.pool(other).depth_mm == depth_mm
      and now.pool(other) == Pool { ..pool, depth_mm: now.pool(other).depth_mm }
  }
}

// Says whether the marsh is as it was, apart from a dam of two weeks on the channel.
pub spec fn was_dammed(was: Marsh, now: Marsh, channel: Channel) -> Bool {
  now.soak_mm == was.soak_mm and now.pools == was.pools and every other: Channel {
    now.weeks_of_dam(other) == (if other == channel { 2 } else { was.weeks_of_dam(other) })
      and now.dams[Int(other)].stood == was.dams[Int(other)].stood
  }
}

// Says whether the past week's flood, and what it did at each channel, are the same in both.
pub spec fn has_same_flood(was: Marsh, now: Marsh) -> Bool {
  now.flood() == was.flood() and every channel: Channel {
    now.is_open(channel) == was.is_open(channel) and now.dam_held(channel) == was.dam_held(channel)
  }
}

// Returns the marsh as it is when the first season opens. Only Oxbow has lasted from the year
// before.
pub fn Marsh.new() -> Marsh {
  var marsh = Marsh { pools: [Pool {}; pool_count] }
  marsh.pools[Int(Site.oxbow)] = Pool { depth_mm: 300, wet_weeks: 52, larvae: 8, fish: 4 }
  marsh.open_season()
  marsh
}

pub fn Marsh.pool(self, site: Site) -> Pool { @pools[Int(site)] }

// Returns how many rainless weeks it would take to dry the pool.
pub fn Marsh.weeks_of_water(self, site: Site) -> Int { @pool(site).depth_mm.ceil_div(site.loss_mm) }

pub fn Marsh.flood(self) -> Flood {
  if @soak_mm >= Flood.high.soak_mm { return :high }
  if @soak_mm >= Flood.low.soak_mm { :low } else { :no_flood }
}

// Returns the marsh as a week of this sky would leave it.
pub fn Marsh.after_week(self, sky: Sky) -> Marsh {
  var later = copy self
  later.pass_week(sky)
  later
}

// Returns the marsh as it will be when the next season opens.
pub fn Marsh.after_dry_season(self) -> Marsh {
  var later = copy self
  later.pass_dry_season()
  later
}

// Returns how many of the coming weeks the channel's dam will stand, if the season lasts.
pub fn Marsh.weeks_of_dam(self, channel: Channel) -> Size { @dams[Int(channel)].weeks_left }

// Says whether the channel will be dammed in the coming week.
pub fn Marsh.is_dammed(self, channel: Channel) -> Bool { @weeks_of_dam(channel) > 0 }

// Says whether the past week's flood joined the channel's ends.
pub fn Marsh.is_open(self, channel: Channel) -> Bool {
  @flood_reaches(channel) and not @dams[Int(channel)].stood
}

// Says whether it would have, but for a dam.
pub fn Marsh.dam_held(self, channel: Channel) -> Bool {
  @flood_reaches(channel) and @dams[Int(channel)].stood
}

fn Marsh.flood_reaches(self, channel: Channel) -> Bool {
  Int(@flood()) >= Int(channel.flood)
    and @has_water(:pool(channel.upper))
    and @has_water(channel.lower)
}

fn Marsh.has_water(self, place: Place) -> Bool {
  match place {
    :creek => true
    :pool(site) => not @pool(site).is_dry()
  }
}

// Returns the places that this week's flood joins directly to the site.
pub fn Marsh.joined_to(self, site: Site) -> List<Place> {
  Channel.all.filter_map(channel => if @is_open(channel) { channel.far_end(site) } else { none })
}

// Says whether one of the pool's channels is open.
pub spec fn Marsh.is_flooded(self, site: Site) -> Bool {
  any channel: Channel {
    @is_open(channel) and (channel.upper == site or channel.lower == :pool(site))
  }
}

fn Channel.far_end(self, site: Site) -> Place? {
  if @upper == site { @lower } else if @lower == :pool(site) { :pool(@upper) } else { none }
}

fn Marsh.open_season(edit self) {
  for site in Site.all {
    edit pool = @pools[Int(site)]
    pool.depth_mm = min(pool.depth_mm + first_rains_mm * site.runoff, site.brim_mm)
  }
}

// Says whether the pool shows the depth of its brim. It may be just under, since depths are shown
// rounded up.
pub fn Marsh.is_full(self, site: Site) -> Bool { @pool(site).shown_cm() >= site.brim_mm / 10 }

pub fn Marsh.dig(edit self, site: Site) {
  claim was_dug(old self, self, site) and has_same_flood(old self, self)

  edit pool = @pools[Int(site)]
  pool.depth_mm = min(pool.depth_mm + dug_mm, site.brim_mm)
}

pub fn Marsh.dam(edit self, channel: Channel) {
  claim was_dammed(old self, self, channel) and has_same_flood(old self, self)

  @dams[Int(channel)].weeks_left = dam_weeks
}

// Runs on from the end of one season to the opening of the next.
pub fn Marsh.pass_dry_season(edit self) {
  claim every site: Site { @pool(site).fish <= (old self).pool(site).fish }
  claim every channel: Channel { not @is_dammed(channel) and not @dam_held(channel) }

  @soak_mm = 0
  @dams = [Dam {}; channel_count]
  for site in Site.all {
    for _ in 0..dry_season_weeks { @pools[Int(site)] = pool_after_rain(@pool(site), site, :dry) }
  }

  @open_season()
}

pub fn Marsh.pass_week(edit self, sky: Sky) {
  // A pool dries only if it was down to its last week of water.
  claim every site: Site {
    if (old self).pool(site).depth_mm > site.loss_mm { @pool(site).depth_mm > 0 }
  }

  // A dam has a week less to stand. A flood joins each channel that it reaches, unless it's dammed.
  claim every channel: Channel {
    @weeks_of_dam(channel) == max((old self).weeks_of_dam(channel) - 1, 0)
      and @is_open(channel) == (@flood_reaches(channel) and not (old self).is_dammed(channel))
  }

  // No fish or larva crosses a dammed channel: a pool gains no more than its other channels bring.
  claim every channel: Channel {
    if (old self).is_dammed(channel) { not (old self).after_rain(sky).is_open(channel) }
  }

  claim every site: Site { (old self).after_rain(sky).could_bring(site, @pool(site)) }

  // Predators set out from where they were before the flood, so they cross one channel a week.
  before = @after_rain(sky)
  var pools = before.pools
  for site in Site.all { pools[Int(site)] = before.after_flood(site) }
  self = Marsh { ..before, pools }
}

// Returns the marsh a week later, before any predator has crossed a channel.
fn Marsh.after_rain(self, sky: Sky) -> Marsh {
  claim every site: Site {
    if @pool(site).depth_mm > site.loss_mm { result.pool(site).depth_mm > 0 }
  }

  claim every site: Site {
    if result.pool(site).depth_mm > 0 { result.pool(site).fish == @pool(site).fish }
  }

  var pools = @pools, dams = @dams
  for site in Site.all { pools[Int(site)] = pool_after_rain(@pool(site), site, sky) }
  for edit dam in dams { dam = dam.one_week_older() }
  Marsh { pools, dams, soak_mm: @soak_mm / 2 + sky.rain_mm }
}

// Says whether the pool has no more predators than the site has now, with those that its open
// channels can bring.
spec fn Marsh.could_bring(self, site: Site, pool: Pool) -> Bool {
  own = @pool(site)
  pool.fish <= own.fish + Channel.all.sum(channel => @fish_from(@source(channel, site)))
    and pool.larvae <= own.larvae + Channel.all.sum(channel => @larvae_from(@source(channel, site)))
}

spec fn Marsh.source(self, channel: Channel, site: Site) -> Place? {
  if @is_open(channel) { channel.far_end(site) } else { none }
}

spec fn Marsh.fish_from(self, place: Place?) -> Int {
  match place {
    some(:creek) => 2
    some(:pool(site)) => if @pool(site).fish > 0 { 2 } else { 0 }
    none => 0
  }
}

spec fn Marsh.larvae_from(self, place: Place?) -> Int {
  if place is some(:pool(site)) { @pool(site).larvae.ceil_div(4) } else { 0 }
}

fn Dam.one_week_older(self) -> Dam {
  if @weeks_left == 0 { Dam {} } else { Dam { weeks_left: @weeks_left - 1, stood: true } }
}

// Returns the pool after a week of this sky, with any larvae that hatch in it, but before any
// flood.
fn pool_after_rain(pool: Pool, site: Site, sky: Sky) -> Pool {
  depth_mm = min(pool.depth_mm + sky.rain_mm * site.runoff - site.loss_mm, site.brim_mm)
  if depth_mm <= 0 { return Pool {} }

  hatched = if pool.wet_weeks >= weeks_before_larvae { 1 } else { 0 }
  Pool {
    depth_mm,
    wet_weeks: pool.wet_weeks + 1,
    larvae: min(pool.larvae + hatched, site.room * larvae_per_fish_room),
    fish: pool.fish,
  }
}

// Each joined place that has fish sends some in, and each joined pool sends in larvae too.
fn Marsh.after_flood(self, site: Site) -> Pool {
  claim result.depth_mm == @pool(site).depth_mm
  claim if @pool(site).is_dry() { result == @pool(site) }
  claim if result.fish > 0 and @pool(site).fish == 0 {
    any channel: Channel { could_swim(self, self, channel, site) }
  }

  claim @could_bring(site, result)

  var pool = @pool(site)
  places = @joined_to(site)

  // The claim adds up over the channels, where the code lists the places that they lead to.
  prove places.sum(each => @fish_from(each))
    == Channel.all.sum(channel => @fish_from(@source(channel, site)))
  prove places.sum(each => @larvae_from(each))
    == Channel.all.sum(channel => @larvae_from(@source(channel, site)))
  for done, place in places {
    invariant pool.fish <= @pool(site).fish + places[..done].sum(each => @fish_from(each))
    invariant pool.larvae <= @pool(site).larvae + places[..done].sum(each => @larvae_from(each))

    has_fish = match place {
      :creek => true
      :pool(other) => @pool(other).fish > 0
    }

    if has_fish { pool.fish = min(pool.fish + fish_per_crossing, site.room) }
    if place is :pool(other) {
      migrants = @pool(other).larvae.ceil_div(larvae_per_migrant)
      pool.larvae = min(pool.larvae + migrants, site.room * larvae_per_fish_room)
    }
  }

  pool
}
