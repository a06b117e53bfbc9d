// Audits the floods and fish that whole games print.
import ./marsh { Channel, Marsh, Place, Site }
import ./session { Session }
import ./weather

// What was printed about one week. Week 0 is the report that opens a year.
data Report {
  year: Int,
  week: Int,
  prose: Text = "",
  rows: List<Text> = [],  // the table of pools, which a week that slips by doesn't get
}

// Plays four years, dealing clutches to these pools, and returns every line that was printed.
fn play(seed: Int, sites: [Site]) -> List<Text> {
  var session = Session(seed, 4)
  var lines = session.opening()
  while not session.is_over() {
    for at in 0..40 {
      lines.append(session.answer("lay {sites[at % sites.size].name}"))
    }

    lines.append(session.answer("next 16"))
    if not session.is_over() { lines.append(session.answer("next")) }
  }

  lines
}

fn reports_in(lines: [Text]) -> List<Report> {
  var reports = List<Report>(), year = 0
  for line in lines {
    words = line.words().list()
    match words {
      ["--", "The", "first", "rains", ..] => {
        year += 1
        reports.push(Report { year, week: 0 })
      }
      ["--", "Week", week, ..] => reports.push(Report { year, week: number(week) })
      ["Week", week, ..] if week.ends_with(":") =>
        reports.push(Report { year, week: number(week.trim_suffix(":")) })
      else => {}
    }

    if reports.is_empty() { continue }
    edit report = reports[reports.size - 1]
    if line.contains(" [") { report.rows.push(line) } else { report.prose.add(" {line.trim()}") }
  }

  reports
}

fn number(word: Str) -> Int { word.to_int() else panic("a week has a number") }

// Returns the items of a list such as "a, b and c", which stands between these two texts.
fn Report.listed(self, start: Str, end: Str) -> List<Text> {
  rest = @prose.cut_text(start).1 else return []
  rest.cut_text(end).0.replace(" and ", ", ").split_text(", ").map(item => "{item}")
}

fn Report.joins(self) -> List<Text> { @listed("flood joins ", ".") }

fn Report.arrivals(self) -> List<Text> { @listed("Fish have swum into ", "!") }

// Returns the pools whose row in the table ends with this word.
fn Report.pools_ending(self, word: Str) -> List<Text> {
  @rows.filter(row => row.ends_with(word)).map(row => "{row.cut(' ').0}")
}

fn name(place: Place) -> Text {
  match place {
    :creek => "the creek"
    :pool(site) => "{site.title}"
  }
}

// Checks the reports against each other, as a player could.
fn audit(reports: [Report]) {
  var with_fish = reports[0].pools_ending("fish")
  for report in reports {
    for pool in report.arrivals() {
      expect (with_fish + ["the creek"]).any(source => {
        report.joins().any(join => join == "{pool} to {source}" or join == "{source} to {pool}")
      })
    }

    // The flood is high enough for each channel that it names, and neither end is dry.
    for join in report.joins() {
      expect Channel.all.any(channel => {
        join == "{channel.upper.title} to {name(channel.lower)}"
          and (channel.flood == :low or report.prose.contains("A high flood"))
      })

      expect not report.pools_ending("dry").any(pool => join.contains(pool))
    }

    if report.rows.is_empty() {
      with_fish.append(report.arrivals())
    } else {
      shown = report.pools_ending("fish")
      expect shown.filter(pool => not with_fish.has(pool)) == report.arrivals()
      with_fish = shown
    }
  }
}

// Returns each pool that fish reach in these years, with when, from a marsh that has no frogs.
fn true_arrivals(seed: Int, years: Int) -> List<(Int, Int, Text)> {
  var marsh = Marsh(), arrivals = List<(Int, Int, Text)>()
  for year in 1..=years {
    for at, week in weather.for_year(seed, year).weeks {
      before = copy marsh
      marsh.pass_week(week.sky)
      for site in Site.all {
        if before.pool(site).fish == 0 and marsh.pool(site).fish > 0 {
          arrivals.push((year, at + 1, "{site.title}"))
        }
      }
    }

    marsh.pass_dry_season()
  }

  arrivals
}

test "each arrival of fish is printed, with a flood that joins the pool to fish" {
  set_time_limit(120s)

  // Puddles empty early, so their games have more of the weeks that slip by without a table.
  plans: List<List<Site>> = [[:hoofprint, :rut], [:rut, :claypan, :wallow, :sedge, :lily]]
  var seen = Set<(Text, Bool)>()
  for seed in 0..40 {
    reports = reports_in(play(seed, plans[seed % 2]))
    audit(reports)

    printed = reports.flat_map(report => {
      report.arrivals().map(pool => (report.year, report.week, copy pool))
    })

    expect printed == true_arrivals(seed, reports[reports.size - 1].year)
    for report in reports {
      for pool in report.arrivals() { seen.add((pool, report.rows.is_empty())) }
    }
  }

  // These games bring fish to every pool that they can reach, and in both kinds of report.
  expect Site.all.filter(site => not seen.has(("{site.title}", false))) == [:hoofprint]
  expect seen.any(((_, is_in_passing)) => is_in_passing)
}
