import ./marsh { Channel, Flood, Marsh, Place }
import ./weather

test "every page fits an 80-column screen" {
  page = each(introduction(Int.min_value(), 100), "{help}", map().join("\n"), rules())
  expect page.lines().all(line => line.size < 80)
}

// Two places that a flood joins, in either order.
data Link { ends: Set<Text>, flood: Flood }

fn link(one: Str, other: Str, flood: Flood) -> Link {
  Link { ends: Set.of(["{one}", "{other}"]), flood }
}

fn name(place: Place) -> Str {
  match place {
    :creek => "creek"
    :pool(site) => site.title
  }
}

// Returns the word that covers this column of the row.
fn word_at(row: Str, column: Int) -> Str {
  start = (row[..column].find_last(' ') else -1) + 1
  row[start..].cut(' ').0
}

// Reads the drawing as a player would, with a colon as a dotted line from the name above it to the
// name below.
fn drawn_links(rows: [Str]) -> List<Link> {
  var links = List<Link>()
  for down, row in rows {
    text = row.replace("the creek", "creek")
    words = text.words().list()
    for at, word in words {
      if word.starts_with("=") { links.push(link(words[at - 1], words[at + 1], :low)) }
      if word.starts_with(".") { links.push(link(words[at - 1], words[at + 1], :high)) }
    }

    for column, mark in row.bytes {
      if mark == ':' {
        links.push(link(word_at(rows[down - 1], column), word_at(rows[down + 1], column), :high))
      }
    }
  }

  links
}

test "the map draws each pool and each channel once, and no others" {
  page = map().join("\n")
  (picture, legend) = page.cut_text("\n\n")
  expect (legend else "").starts_with(
    "  ===== joined by any flood    ..... joined only by a high flood\n"
  )
  expect Site.all.all(site => picture.count(site.title) == 1)

  drawn = drawn_links(picture.lines())
  expect drawn.size == Channel.all.size
  for channel in Channel.all {
    expect drawn.has(link(channel.upper.title, name(channel.lower), channel.flood))
  }
}

// Returns the flood that joins the pool directly to Oxbow, or none if none does.
fn flood_from_oxbow(site: Site) -> Flood? {
  Channel.all.first_where(
    channel => channel.upper == site and channel.lower == :pool(:oxbow)
  )?.flood
}

test "what the map says of the way to each pool is true of the channels" {
  expect character(:hoofprint).contains("No fish can get here")
  expect Channel.all.all(
    channel => channel.upper != :hoofprint and channel.lower != :pool(:hoofprint)
  )

  expect character(:sedge).contains("Only a high flood lets Oxbow in")
  expect flood_from_oxbow(:sedge) == :high

  expect character(:lily).contains("one small flood away from Oxbow")
  expect flood_from_oxbow(:lily) == :low
}

// Says whether Oxbow's fish die in the dry season after this seed's first, ordinary rains.
fn empties_oxbow(seed: Int) -> Bool {
  var marsh = Marsh()
  for week in weather.for_year(seed, 1).weeks { marsh.pass_week(week.sky) }
  marsh.pool(:oxbow).fish > 0 and marsh.after_dry_season().pool(:oxbow).fish == 0
}

test "the map says that Oxbow can dry, and doesn't blame it on a drought" {
  expect 0 < List.filled_by(40, seed => empties_oxbow(seed)).count(is_empty => is_empty) < 20
  expect character(:oxbow).contains("some dry seasons empty it")
  expect not character(:oxbow).contains("drought")
}

expect help.contains("dig POOL") and help.contains("dam PLACE PLACE")
expect help.contains("call POOL")
