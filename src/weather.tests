fn rain_in(weeks: [Week]) -> Int { weeks.sum(week => week.sky.rain_mm) }

test "a forecast is never more than one step out" (seed: Int, year: u8) {
  for week in for_year(seed, Int(year) + 1).weeks {
    expect (Int(week.sky) - Int(week.forecast)).abs() <= 1
  }
}

test "an ordinary first year is followed by one of each outlook in every three" (seed: Int) {
  expect for_year(seed, 1).outlook == :ordinary
  for first in [2, 5, 8] {
    outlooks = [first, first + 1, first + 2].map(year => for_year(seed, year).outlook)
    expect Outlook.all.all(outlook => outlooks.has(outlook))
  }
}

test "the outlook tells how much rain falls, and the rains tail off" {
  var totals = [0, 0, 0], early = 0, late = 0
  for seed in 0..50 {
    for year in 2..=4 {
      weather = for_year(seed, year)
      totals[Int(weather.outlook)] += rain_in(weather.weeks)
      early += rain_in(weather.weeks[..4])
      late += rain_in(weather.weeks[12..])
    }
  }

  expect totals[0] < totals[1] < totals[2]
  expect late * 2 < early
}
