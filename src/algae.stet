// The algae in each pool. The player's tadpoles eat it, so it's kept out of the marsh, whose water
// and predators mustn't depend on what has been laid.
import ./marsh { Marsh, Site, pool_count }

// Uneaten algae builds up to this many weeks' growth.
const algae_weeks = 2

pub type Algae { pools_mg: [Size; pool_count] }

// Every season opens with a week's growth in each pool.
pub fn Algae.new() -> Algae {
  var algae = Algae { pools_mg: [0; pool_count] }
  for site in Site.all { algae.pools_mg[Int(site)] = site.algae_mg }
  algae
}

pub fn Algae.mg_in(self, site: Site) -> Size { @pools_mg[Int(site)] }

// Adds a week's growth. A nearly empty pool grows half as much as a full one, and a dry one loses
// what it had.
pub fn Algae.grow(edit self, marsh: Marsh) {
  for site in Site.all {
    pool = marsh.pool(site)
    growth_mg = site.algae_mg * (site.brim_mm + pool.depth_mm) / (2 * site.brim_mm)
    @pools_mg[Int(site)] = if pool.is_dry() {
      0
    } else {
      min(@mg_in(site) + growth_mg, site.algae_mg * algae_weeks)
    }
  }
}

pub fn Algae.remove(edit self, site: Site, eaten_mg: Size) {
  proved require eaten_mg <= @mg_in(site)

  @pools_mg[Int(site)] -= eaten_mg
}
