// One rainy season, a week at a time.
import ./marsh { Marsh }
import ./weather { Outlook, Sky, Weather, season_weeks }

pub type Season { weather: Weather, pub readonly marsh: Marsh, pub readonly weeks_done: Size = 0 }
  where weeks_done <= season_weeks

pub fn Season.new(take weather: Weather, marsh: Marsh) -> Season { Season { weather, marsh } }

pub fn Season.outlook(self) -> Outlook { @weather.outlook }

pub fn Season.is_over(self) -> Bool { @weeks_done == season_weeks }

// Returns the sky of the week that has just passed, or none before the first.
pub fn Season.last_sky(self) -> Sky? { @weather.weeks.get(@weeks_done - 1)?.sky }

// Returns the forecast for the coming week, or none after the last.
pub fn Season.forecast(self) -> Sky? { @weather.weeks.get(@weeks_done)?.forecast }

pub fn Season.pass_week(edit self) {
  require not @is_over()

  @marsh.pass_week(@weather.weeks[@weeks_done].sky)
  @weeks_done += 1
}
