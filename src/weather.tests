fn rain_in(weeks: [Week]) -> Int { weeks.sum(week => week.sky.rain_mm) }

test "a forecast is never more than one step out" (seed: Int, year: u8) {
  for week in for_year(seed, Int(year) + 1).weeks {
    expect (Int(week.sky) - Int(week.forecast)).abs() <= 1
  }
}

test "an ordinary first year is followed by one of each outlook in every three" (seed: Int) {
  expect for_year(seed, 1).outlook == :ordinary
  for first in [2, 5, 8] {
    outlooks = [first, first + 1, first + 2].map(year => for_year(seed, year).outlook)
    expect Outlook.all.all(outlook => outlooks.has(outlook))
  }
}

test "the outlook tells how much rain falls, and the rains tail off" {
  var totals = [0, 0, 0], early = 0, late = 0
  for seed in 0..50 {
    for year in 2..=4 {
      weather = for_year(seed, year)
      totals[Int(weather.outlook)] += rain_in(weather.weeks)
      early += rain_in(weather.weeks[..4])
      late += rain_in(weather.weeks[12..])
    }
  }

  expect totals[0] < totals[1] < totals[2]
  expect late * 2 < early
}

// Returns the outlook, and then each week's sky and forecast, from 0 for dry to 3 for a storm.
fn in_brief(seed: Int, year: Int) -> Text {
  weather = for_year(seed, year)
  weeks = weather.weeks.map(week => "{Int(week.sky)}{Int(week.forecast)}")
  "{weather.outlook.name} {weeks.join(" ")}"
}

// Players are told that a seed brings back its weather, so these mustn't change.
test in_brief {
  5, 1  => "ordinary 12 11 00 01 22 01 00 11 10 11 11 01 01 10 01 12"
  5, 2  => "drought 22 00 00 11 00 00 23 32 32 33 22 23 01 10 01 23"
  5, 7  => "drought 33 01 22 22 11 22 01 21 12 00 00 12 11 01 11 11"
  -1, 1 => "ordinary 00 01 00 01 00 22 22 22 00 00 12 11 12 00 01 01"
  -1, 2 => "drought 00 32 12 00 21 11 22 00 11 00 11 00 00 11 00 01"
  -1, 7 => "drought 11 11 00 01 22 00 00 12 11 10 00 00 01 00 00 00"
}
