// The pools, and the water and algae in them.
import ./weather { Sky }

// Each pool is brim_mm deep when it's full, loses loss_mm every week, and grows algae_mg in a week.
pub table Site | title: Str  | brim_mm: Int | loss_mm: Int | algae_mg: Int {
  hoofprint    | "Hoofprint" | 130          | 55           | 2200
  rut          | "Rut"       | 190          | 55           | 2600
  claypan      | "Claypan"   | 250          | 65           | 6000
  wallow       | "Wallow"    | 330          | 60           | 3600
  sedge        | "Sedge"     | 460          | 60           | 4400
  lily         | "Lily"      | 850          | 50           | 6000
  oxbow        | "Oxbow"     | 1100         | 50           | 8000
}

const pool_count = 7

// Water runs in from the ground around a pool, which so rises by this many times the rainfall.
const runoff = 2

// The rains that open the season leave about this much in every pool.
const first_rains_mm = 220

// Uneaten algae builds up to this many weeks' growth.
const algae_weeks = 2

pub data Pool { depth_mm: Size = 0, algae_mg: Size = 0 }

pub fn Pool.is_dry(self) -> Bool { @depth_mm == 0 }

pub type Marsh { pub readonly pools: [Pool; pool_count] }

// Returns the marsh as it is when the first season opens.
pub fn Marsh.new() -> Marsh {
  var marsh = Marsh { pools: [Pool {}; pool_count] }
  marsh.open_season()
  marsh
}

pub fn Marsh.pool(self, site: Site) -> Pool { @pools[Int(site)] }

// Returns how many rainless weeks it would take to dry the pool.
pub fn Marsh.weeks_of_water(self, site: Site) -> Int { @pool(site).depth_mm.ceil_div(site.loss_mm) }

fn Marsh.open_season(edit self) {
  for site in Site.all {
    edit pool = @pools[Int(site)]
    pool.depth_mm = min(pool.depth_mm + first_rains_mm, site.brim_mm)
    pool.algae_mg = site.algae_mg
  }
}

pub fn Marsh.pass_week(edit self, sky: Sky) {
  for site in Site.all { @pools[Int(site)] = after_week(@pool(site), site, sky) }
}

fn after_week(pool: Pool, site: Site, sky: Sky) -> Pool {
  depth_mm = min(pool.depth_mm + sky.rain_mm * runoff - site.loss_mm, site.brim_mm)
  if depth_mm <= 0 { return Pool {} }

  // A nearly empty pool grows half as much algae as a full one.
  growth = site.algae_mg * (site.brim_mm + depth_mm) / (2 * site.brim_mm)
  Pool { depth_mm, algae_mg: min(pool.algae_mg + growth, site.algae_mg * algae_weeks) }
}
