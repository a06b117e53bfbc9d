// The account of a season's eggs, as the player reads it.
import ./season { Season }
import ./tally { Cause }

pub fn of_season(season: Season) -> List<Text> {
  ledger = season.ledger()
  var entries: List<(Int, Str)> = [
    (season.eggs_in_hand, "not yet laid"),
    (ledger.eggs - season.eggs_in_hand, "in foam nests"),
    (ledger.tadpoles, "swimming as tadpoles"),
    (ledger.frogs, "left the water as frogs"),
  ]
  for cause in Cause.all { entries.push((ledger.lost.to(cause), cause.words)) }

  var lines: List<Text> = ["", "Of this year's {season.eggs_given.with_noun("egg", "eggs")}:"]
  for (count, words) in entries {
    if count > 0 { lines.push("{"{count}".pad_start(6)}  {words}") }
  }

  lines
}
