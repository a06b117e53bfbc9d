// One rainy season: the clutches and jobs in hand, and the broods in the pools. This file has
// what's true of every season, and each thing that can be done with one has a part in season/.
import random
import ./algae { Algae }
import ./brood { Brood }
import ./feeding { crowd, feed_pools }
import ./marsh { Channel, Marsh, Site, fish_came_by_water, has_same_flood, was_dammed, was_dug }
import ./tally { Cause, Tally }
import ./weather { Outlook, Sky, Weather, season_weeks }

part season/laying, season/jobs, season/calls, season/week, season/ledger, proofs/calls

pub const clutch_size = 40
pub const last_laying_week = 8
pub const jobs_per_season = 2

pub type Season {
  weather: Weather,
  luck: random.Rng,
  pub readonly marsh: Marsh,
  pub readonly algae: Algae,
  pub readonly weeks_done: Size = 0,
  pub readonly eggs_given: Size,
  pub readonly eggs_in_hand: Size,
  never_laid: Size = 0,
  pub readonly jobs_left: Size = jobs_per_season,
  pub readonly broods: List<Brood> = [],
} where weeks_done <= season_weeks
  // Every egg that the season gave is in hand, in a brood, or was never laid.
  claim @eggs_given == @eggs_in_hand + @never_laid + @broods.sum(brood => brood.laid)

  // The season gives its eggs once, and none comes back into hand.
  claim every method {
    @eggs_given == old @eggs_given and @eggs_in_hand <= old @eggs_in_hand
  }

  // When the season is over, every egg has become a frog or been lost.
  claim if @weeks_done >= last_laying_week { @eggs_in_hand == 0 }
  claim if @weeks_done == season_weeks {
    every brood in @broods { brood.eggs == 0 and brood.tadpoles.is_empty() }
  }

  // No tadpole that could be a frog is left in a pool that one rainless week would dry.
  claim every brood in @broods { is_ready_to_dry(brood, @marsh) }

  // A season has two jobs at most, and none comes back. Only a job or a week changes the marsh.
  claim @jobs_left <= 2 and (@weeks_done < season_weeks or @jobs_left == 0)
  claim every method { @jobs_left <= old @jobs_left }
  claim every method {
    @marsh == old @marsh or @jobs_left < old @jobs_left or @weeks_done > old @weeks_done
  }

  // No job is used for nothing that the player can see.
  claim every method {
    if @jobs_left < old @jobs_left and @weeks_done == old @weeks_done {
      (any site: Site {
        @marsh.pool(site).shown_cm() > (old @marsh).pool(site).shown_cm()
      })
        or any channel: Channel {
          @marsh.is_dammed(channel) and not (old @marsh).is_dammed(channel)
        }
    }
  }

  // Nothing that the player does changes the weather.
  claim every method { @weather == old @weather }

  // Fish reach a new pool only through connected water.
  claim every method { fish_came_by_water(old @marsh, @marsh) }

spec fn is_ready_to_dry(brood: Brood, marsh: Marsh) -> Bool {
  marsh.pool(brood.site).depth_mm > brood.site.loss_mm
    or every tadpole in brood.tadpoles { tadpole.weight_mg < 200 }
}

pub fn Season.new(
  take weather: Weather,
  take luck: random.Rng,
  marsh: Marsh,
  eggs: Size,
) -> Season {
  Season { weather, luck, marsh, algae: Algae(), eggs_given: eggs, eggs_in_hand: eggs }
}

// Only claims can read the weeks to come.
pub spec fn Season.whole_weather(self) -> Weather { @weather }

pub fn Season.outlook(self) -> Outlook { @weather.outlook }

pub fn Season.is_over(self) -> Bool { @weeks_done == season_weeks }

// Returns the sky of the week that has just passed, or none before the first.
pub fn Season.last_sky(self) -> Sky? { @weather.weeks.get(@weeks_done - 1)?.sky }

// Returns the forecast for the coming week, or none after the last.
pub fn Season.forecast(self) -> Sky? { @weather.weeks.get(@weeks_done)?.forecast }

// Says whether every egg has become a frog or been lost.
pub fn Season.is_settled(self) -> Bool {
  @eggs_in_hand == 0 and not @broods.any(brood => brood.is_in_water())
}
